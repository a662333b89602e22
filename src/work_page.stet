// Draws the page that has the cloth, with the player's work or a route that they're watching.
import extra/tui { Frame, Run }
import ./app { App }
import ./board { Board }
import ./cloth { Cloth, Direction, Faults }
import ./demo { Subject }
import ./game { Game }
import ./hints
import ./hoop
import ./machine { Machine, Step }
import ./styles { aside, faint, good, plain, strong, warning }

// Below the hoop are the route, the cost, the status and three lines of hints.
pub const height = hoop.height + 6

pub fn draw(edit frame: Frame, top: Int, state: App) {
  tape = if state.demo is some(shown) { shown.tape } else { state.game.tape }
  frame.put_frame(0, top, draw_hoop(state, tape.machine))
  if state.look is not :both {
    frame.put(3, top + 1, " only the {state.look.name} (v) ", aside)
  }

  below = top + hoop.height
  route = route_line(tape.machine.route, if state.demo is none { tape.undone } else { [] })
  frame.put_row(1, below, route)
  frame.put(1, below + 1, cost_line(tape.machine, state.game), plain)
  frame.put_row(1, below + 2, [status(state)])
  for row, line in hints.below_cloth(state) { frame.put_row(1, below + 3 + row, line) }
}

fn draw_hoop(state: App, made: Machine) -> Frame {
  game = state.game
  has_letters = state.has_letters
  blank = Cloth()
  picture = match state.look {
    :both => Board { design: game.puzzle.design(), sewn: made.sewn, has_letters }
    :design => Board { design: game.puzzle.design(), sewn: blank, has_letters }
    :stitches => Board { design: none, sewn: made.sewn, has_letters }
  }

  cursor: Int? = if game.phase is :threading and state.demo is none { game.cursor } else { none }

  // A finished piece is shown without the needles in the way.
  shows_needles = state.look is not :design and game.puzzle.judge(made) is :unfinished(_)
  hoop.draw(picture, made, cursor, shows_needles, state.has_few_colors)
}

table arrow(direction: Direction) -> Str {
  :left  => "←"
  :right => "→"
  :up    => "↑"
  :down  => "↓"
}

fn symbol(step: Step) -> Text {
  match step {
    :stitch(direction) | :travel(direction) => arrow(direction)
    :pause(index) => "-{index + 1}"
    :resume(index) => "+{index + 1}"
    :cut => "("
    :lower => ")"
  }
}

// Shows the end of the route, and then faintly the first of the steps that can be redone.
fn route_line(route: [Step], undone: [Step]) -> List<Run> {
  room = hoop.width - 10
  ahead = undone.last_items(room).reversed().map(step => symbol(step)).join("").char_list()
  behind = route.last_items(room + 1).map(step => symbol(step)).join("").char_list()
  shown = behind.last_items(room - min(ahead.size, room / 4))
  [
    Run { text: if shown.size < behind.size { "Route …" } else { "Route  " } },
    Run { text: Text.from_chars(shown), style: strong },
    Run { text: Text.from_chars(ahead.first_items(room - shown.size)), style: faint },
  ]
}

// The bill is on the left and the scores are on the right. If they'd meet, the bill has no items.
fn cost_line(made: Machine, game: Game) -> Text {
  right = scores(game)
  room = hoop.width - 2 - right.char_count()
  total = "Cost   {made.cost()}"
  itemized = "{total} for {items(made)}"
  left = if itemized.size + 2 <= room { itemized } else { total }
  left.pad_end(room) + right
}

fn items(made: Machine) -> Text {
  stitches = made.route.count(step => step is :stitch(_)).with_noun("stitch", "stitches")
  pauses = made.route.count(step => step is :pause(_)).with_noun("pause", "pauses")
  cuts = made.route.count(step => step is :cut).with_noun("cut", "cuts")
  "{stitches}, {pauses}, {cuts}"
}

fn scores(game: Game) -> Text {
  best = if game.best() is some(cost) { "your best {cost} · " } else { "" }
  "{best}machine {game.puzzle.par()}"
}

table title(subject: Subject) -> Str {
  :machine => "the machine's own route"
  :best    => "your best route"
}

fn status(state: App) -> Run {
  if state.notice is some(text) { return Run { text, style: warning } }
  if state.demo is some(shown) {
    return Run { text: "This is {title(shown.subject)}. Your work is safe.", style: aside }
  }

  tape = state.game.tape
  match state.game.verdict() {
    :finished(over_par) => Run { text: comparison(over_par), style: good }
    :unfinished(_) if state.game.phase is :threading => Run {
      text: "Put each needle on the hole where it starts, and then press Enter.",
    }
    :unfinished(_) if tape.machine.is_lifted => Run {
      text: "The threads are cut, so the bar moves without sewing. Press c to lower it.",
    }
    :unfinished(_) if tape.machine.route.is_empty() and not tape.undone.is_empty() => Run {
      text: "Sew a new route, or press R to sew your last one again.",
    }
    :unfinished(faults) => Run { text: progress(faults) }
  }
}

fn comparison(over_par: Int) -> Text {
  if over_par < 0 {
    "Finished, and you beat the machine by {-over_par}! Press n for another design."
  } else if over_par == 0 {
    "Finished, and you matched the machine! Press n for another design."
  } else {
    "Finished, for {over_par} more than the machine. There's a cheaper way."
  }
}

fn progress(faults: Faults) -> Text {
  var parts: List<Text> = ["{faults.missing} to sew"]
  if faults.miscolored > 0 { parts.push("{faults.miscolored} to sew over (!)") }
  if faults.stray > 0 { parts.push("{faults.stray} to undo (×)") }
  "Cloth  {parts.join(", ")}"
}
