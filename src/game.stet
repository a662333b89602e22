// The player's work on one puzzle. First the needles are set, and then the route is sewn.
import ./bar { Bar, Column }
import ./cloth { Direction, Thread }
import ./machine { Machine, NeedleIndex, Step }
import ./puzzle { Puzzle, Verdict }
import ./tape { Tape }

pub type Phase = threading | sewing

pub type Action =
  | move_cursor(Direction)  // Up and down move the whole bar.
  | slide_bar(Direction)
  | put_needle(Thread)
  | remove_needle
  | start_sewing
  | move_bar(Direction)
  | toggle_pause(NeedleIndex)
  | toggle_cut
  | undo
  | redo
  | undo_all
  | redo_all
  | rethread

pub type NoNeedles {}

pub type Game {
  pub readonly puzzle: Puzzle,
  pub readonly tape: Tape,
  pub readonly phase: Phase = :threading,
  // Where the next needle would go.
  pub readonly cursor: Column = cloth.columns / 2,
  // The lowest cost at which the player has finished.
  pub readonly best: Int? = none,
}

pub fn Game.new(take puzzle: Puzzle) -> Game {
  Game { puzzle, tape: Tape.new(Machine.new(Bar.new(cloth.rows / 2))) }
}

pub fn Game.is_started(self) -> Bool {
  not @tape.machine.bar.needles.is_empty() or not @tape.undone.is_empty() or @best is not none
}

pub fn Game.verdict(self) -> Verdict { @puzzle.judge(@tape.machine) }

// Returns the reason if the action is refused.
pub fn Game.act(edit self, action: Action) -> Text? {
  var refusal: Text? = none
  @perform(action) catch e {
    refusal = match e {
      bar.Refusal(reason) => reason.message
      machine.Refusal(reason) => reason.message
      NoNeedles(_) => "Put a needle on the bar first, with r, y, g or b."
    }
  }

  if @verdict() is :finished(_) {
    cost = @tape.machine.cost()
    @best = min(cost, @best else cost)
  }

  refusal
}

fn Game.perform(edit self, action: Action) {
  match action {
    :move_cursor(direction) if direction.dy == 0 => {
      @cursor = Column.of(@cursor + direction.dx) else fail bar.Refusal.frame
    }
    :move_cursor(direction) | :slide_bar(direction) =>
      @change_bar((edit setup) => setup.slide(direction))
    :put_needle(thread) => {
      column = @cursor
      @change_bar((edit setup) => setup.put(column, thread))
    }
    :remove_needle => {
      column = @cursor
      @change_bar((edit setup) => setup.remove(column))
    }
    :start_sewing => {
      if @tape.machine.bar.needles.is_empty() { fail NoNeedles {} }
      @phase = :sewing
    }
    :move_bar(direction) =>
      @tape.record(if @tape.machine.is_lifted { :travel(direction) } else { :stitch(direction) })
    :toggle_pause(index) =>
      @tape.record(if @tape.machine.paused[index] { :resume(index) } else { :pause(index) })
    :toggle_cut => @tape.record(if @tape.machine.is_lifted { :lower } else { :cut })
    :undo => @tape.undo()
    :redo => @tape.redo()
    :undo_all => @tape.rewind()
    :redo_all => @tape.redo_all()
    :rethread => {
      @tape.rewind()
      @phase = :threading
    }
  }
}

fn Game.change_bar<E>(edit self, change: fn(edit Bar) fails E) {
  var setup = copy @tape.machine.bar
  change(edit setup)
  @tape.restart_with(setup)
}
