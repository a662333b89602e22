// The player's work on one puzzle. First the needles are set, and then the route is sewn.
part game_rules

import ./bar { Bar, Column }
import ./cloth { Direction, Span, Thread }
import ./machine { Machine, NeedleIndex, Step }
import ./pairing { OldNeedles }
import ./puzzle { Puzzle, Verdict }
import ./tape { Tape }

pub type Phase = threading | sewing

pub type Action =
  | move_cursor(Direction)  // Up and down move the whole bar.
  | slide_bar(Direction)
  | put_needle(Thread)
  | remove_needle
  | start_sewing
  | move_bar(Direction)
  | toggle_pause(NeedleIndex)
  | toggle_cut
  | undo
  | redo
  | undo_all
  | redo_all
  | drop_step  // Drops the step that would be redone next.
  | rethread

pub type NoNeedles {}

pub type Game {
  pub readonly puzzle: Puzzle,
  pub readonly tape: Tape,
  pub readonly old_needles: OldNeedles,
  pub readonly phase: Phase = :threading,
  // Where the next needle would go.
  pub readonly cursor: Column = cloth.columns / 2,
  // The earliest of the player's cheapest tries, as it was at the step that finished.
  pub readonly best_try: Machine? = none,
}
  claim if @best_try is some(made) { @puzzle.is_finished_on(made) }
  claim every method { identical(@puzzle, old @puzzle) }

  // A best cost is never lost or raised, and a new one is that of a finished cloth.
  claim every pub method {
    if (old self).best() is some(earlier) { @best() is some(cost) and cost <= earlier }
  }

  claim every pub method {
    @best() == (old self).best() or @has_finished_at_best_since(old self)
  }

  // On a tie, the earlier try stays. A new best has these needles, and a start of this route.
  claim every pub method { @has_best_try_since(old self) }

pub fn Game.new(take puzzle: Puzzle) -> Game {
  claim identical(result.puzzle, old puzzle) and not result.has_work()
  claim result.has_counted_cloth()

  setup = Bar.new(cloth.rows / 2)
  Game { puzzle, tape: Tape.new(Machine.new(setup)), old_needles: OldNeedles.new(setup) }
}

// Returns the game with these parts, or none if they break its rules.
pub fn Game.restore(
  take puzzle: Puzzle,
  take tape: Tape,
  take old_needles: OldNeedles,
  phase: Phase,
  cursor: Column,
  take best_try: Machine?,
) -> Game? {
  claim if result is some(game) {
    identical(game.puzzle, old puzzle) and game.has_counted_cloth()
  }

  made = tape.machine
  suits_phase = match phase {
    :threading => made.route.is_empty()
    :sewing => not made.bar.needles.is_empty() and old_needles == OldNeedles.new(made.bar)
  }

  if not suits_phase { return none }

  // The steps to redo needn't fit the frame or be in turn, since any of them can be dropped.
  if not machine.has_needles_for(tape.undone, old_needles.bar.needles.size) { return none }

  // The best has to finish the design, and a finished cloth has to have been counted.
  if best_try is some(best) and not cloth.looks_like(best.sewn, puzzle.design()) { return none }
  if cloth.looks_like(made.sewn, puzzle.design()) and is_cheaper(made, best_try) { return none }
  Game { puzzle, tape, old_needles, phase, cursor, best_try }
}

// Returns this game with the lower of the two bests. On a tie, the earlier one stays.
pub fn Game.with_best_of(self, earlier: Game) -> Game {
  proved require identical(@puzzle, earlier.puzzle)
  claim result.is_but_for_best(self)
  claim if @best() is some(mine) and (earlier.best() else mine + 1) > mine {
    identical(result.best_try, @best_try)
  } else {
    identical(result.best_try, earlier.best_try)
  }

  if @best_try is some(made) and is_cheaper(made, earlier.best_try) { return self }
  Game { ..self, best_try: earlier.best_try }
}

pub fn Game.is_started(self) -> Bool {
  claim result == @has_work()

  has_route = not @tape.machine.route.is_empty() or not @tape.undone.is_empty()
  not @tape.machine.bar.needles.is_empty() or has_route or @best_try is not none
}

// The lowest cost at which the player has finished.
pub fn Game.best(self) -> Int? { (try @best_try).cost() }

pub fn Game.verdict(self) -> Verdict { @puzzle.judge(@tape.machine) }

// Returns the reason if the action is refused.
pub fn Game.act(edit self, action: Action) -> Text? {
  claim never panics
  claim terminates
  claim (result is none) == (old self).accepts(action)
  claim if result is none {
    @has_needles_after(old self, action)
      and @tape.machine.route.size == (old self).steps_sewn_after(action)
      and @has_old_needles_after(old self, action)
      and @cursor == (old self).cursor_after(action)
      and @phase == (old self).phase_after(action)
  }

  // A new step comes after the steps that are sewn, starting to sew settles whose pauses are whose,
  // and dropping takes out one step. Nothing else changes the kept route.
  claim if result is none and (old self).step_for(action) is some(step) {
    @tape.kept() == old @tape.machine.route + [step]
  } else if result is none and action is :start_sewing {
    @tape.kept() == (old self).settled_route()
  } else if result is none and action is :drop_step {
    @tape.kept() == (old @tape).kept_but_next()
  } else {
    @tape.kept() == (old @tape).kept()
  }

  // Dropping leaves the needles, the cloth, the cost and the best alone.
  claim if action is :drop_step and old @phase is :sewing and (old self).has_counted_cloth() {
    @has_sewing_of(old self)
  }

  // A refusal changes nothing, but `redo_all` keeps the steps that came before the refused one.
  claim if result is not none {
    @phase == old @phase
      and @cursor == old @cursor
      and @old_needles == old @old_needles
      and @tape.machine.bar == old @tape.machine.bar
      and if action is :redo_all { @tape.is_stuck() } else { identical(@tape, old @tape) }
  }

  // Every finish counts toward the best cost, even one that the action sews on past.
  claim if @is_finished() { @best() is some(cost) and cost <= @tape.machine.cost() }
  claim @has_counted_finishes_since(old self)

  // Only `redo_all` can earn a best cost with a cloth that it doesn't leave.
  claim if action is not :redo_all {
    @best() == (old self).best() or (@is_finished() and @best() == @tape.machine.cost())
  }

  var refusal: Text? = none
  @perform(action) catch e {
    refusal = match e {
      bar.Refusal(reason) => reason.message
      machine.Refusal(reason) => reason.message
      NoNeedles(_) => "Put a needle on the bar first, with r, y, g or b."
      tape.NothingToDrop(_) => "There's no step to drop."
    }
  }

  _ = @count_finish()
  refusal
}

// Returns whether the cloth is finished, and if so counts it toward the best cost.
fn Game.count_finish(edit self) -> Bool {
  if not cloth.looks_like(@tape.machine.sewn, @puzzle.design()) { return false }

  if is_cheaper(@tape.machine, @best_try) { @best_try = @tape.machine }
  true
}

fn is_cheaper(made: Machine, earlier: Machine?) -> Bool {
  made.cost() < (earlier else return true).cost()
}

fn Game.perform(edit self, action: Action) {
  match action {
    :move_cursor(direction) if direction.dy == 0 => {
      @cursor = Column.of(@cursor + direction.dx) else fail bar.Refusal.frame
    }
    :move_cursor(direction) | :slide_bar(direction) => {
      @change_bar((edit setup) => setup.slide(direction))
      if not @tape.machine.bar.needles.is_empty() { @old_needles.slide(direction) }
    }
    :put_needle(thread) => {
      column = @cursor
      @change_bar((edit setup) => setup.put(column, thread))
    }
    :remove_needle => {
      column = @cursor
      @change_bar((edit setup) => setup.remove(column))
    }
    :start_sewing => {
      if @tape.machine.bar.needles.is_empty() { fail NoNeedles {} }
      @tape.renumber(@old_needles)
      @old_needles = OldNeedles.new(@tape.machine.bar)
      @phase = :sewing
    }
    :move_bar(direction) =>
      @tape.record(if @tape.machine.is_lifted { :travel(direction) } else { :stitch(direction) })
    :toggle_pause(index) =>
      @tape.record(if @tape.machine.paused[index] { :resume(index) } else { :pause(index) })
    :toggle_cut => @tape.record(if @tape.machine.is_lifted { :lower } else { :cut })
    :undo => @tape.undo()
    :redo => @tape.redo()
    :undo_all => @tape.rewind()
    :redo_all => @redo_all()
    :drop_step => @tape.drop_step()
    :rethread => {
      @tape.rewind()
      @phase = :threading
    }
  }
}

fn Game.redo_all(edit self) {
  claim @has_counted_finishes_since(old self)
  claim @has_best_try_since(old self)
  claim @best() == (old self).best() or @has_finished_at_best_since(old self) by {
    // The best try says where on the way the finish was.
    prove if @best() != (old self).best() and @best_try is some(made) {
      (old @tape.machine.route).size < made.route.size <= @tape.machine.route.size
        and @is_finished_by(@tape.machine.route[..made.route.size])
        and @best() == machine.cost_of(@tape.machine.route[..made.route.size])
    }
  }

  // No step lowers the cost, so the first finish on the way is the only one that needs counting.
  while not @tape.undone.is_empty() {
    invariant identical(@best_try, old @best_try)
    invariant every size in (old @tape.machine.route).size + 1..=@tape.machine.route.size {
      not @is_finished_by(@tape.kept()[..size])
    }

    @tape.redo()
    if @count_finish() { break }
  }

  proof machine.cost_never_falls(@tape.kept(), @tape.machine.route.size)
  @tape.redo_all()
}

fn Game.change_bar<E>(edit self, change: fn(edit Bar) fails E) {
  var setup = copy @tape.machine.bar
  change(edit setup)
  @tape.restart_with(setup)
}
