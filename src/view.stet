// What the screen shows.
import screen_io { ScreenIo }
import extra/term_ui as ui
import extra/tui { Frame, Run, Style }
import ./app { App }
import ./board { Board }
import ./cloth { Cloth, Direction, Faults }
import ./demo { Subject }
import ./game { Game }
import ./help
import ./hoop
import ./level
import ./list_page
import ./machine { Machine, Step }
import ./trouble { Warnings }

// The page is the hoop, with two lines above it and six below.
const page_width = hoop.width
const page_height = hoop.height + 8

const plain = Style {}
const faint = Style { dim: true }
const strong = Style { bold: true }
const good = Style { color: :green, bold: true }
const aside = Style { color: :cyan, bold: true }
const warning = Style { color: :red, bold: true }

pub fn fits(columns: Int, rows: Int) -> Bool { columns >= page_width and rows >= page_height }

// Shows the page in the middle of a terminal that it fits.
pub fn show(state: App, columns: Int, rows: Int) {
  (left, top) = ((columns - page_width) / 2, (rows - page_height) / 2)
  ui.canvas((edit frame) => frame.put_frame(left, top, page(state)))
}

// Clears the screen once the view has ended, and says what the player is waiting for.
pub fn show_waiting() {
  _ = ScreenIo.draw("\x1b[0m\x1b[2J\x1b[H Work not saved yet. Still saving…")
}

pub fn ask_for_room(warnings: Warnings) {
  ui.text(
    "The cloth needs a terminal of {page_width} by {page_height}. Enlarge it, or press q to quit."
  )
  for line in warning_lines(warnings) { ui.text(line, style: warning) }
}

// Returns one line, or two if they don't all fit on one.
fn warning_lines(warnings: Warnings) -> List<Text> {
  var lines = List<Text>()
  for text in warnings.sentences() {
    if edit lines.last() is some(line) and line.size + 1 + text.size <= page_width - 2 {
      line.add(" {text}")
    } else {
      lines.push(text)
    }
  }

  lines
}

fn page(state: App) -> Frame {
  var frame = Frame.new((page_width, page_height))
  warnings = warning_lines(state.warnings)

  // A second line of warnings takes the title's place, and the design's too if it has to.
  heading = warnings.get(1) else "Every Needle at Once"
  design = "level {Int(state.id.level) + 1}: {state.id.level.name} · design {state.id.number}"
  frame.put(1, 0, heading, if warnings.size > 1 { warning } else { strong })
  if heading.size + 2 + design.char_count() <= page_width - 2 { put_right(edit frame, 0, design) }

  if warnings.first() is some(line) { frame.put(1, 1, line, warning) }
  if state.is_help_open {
    for row, line in help.text().lines() { frame.put(1, 2 + row, line, plain) }
    return frame
  }

  if state.list is some(list) {
    frame.put_frame(0, 2, list_page.draw(list, page_width))
    frame.put_row(1, page_height - 1, key_line(list_keys))
    return frame
  }

  if warnings.is_empty() { frame.put(1, 1, level.advice(state.id.level), faint) }

  game = state.game
  tape = if state.demo is some(shown) { shown.tape } else { game.tape }
  machine = tape.machine
  blank = Cloth()
  has_letters = state.has_letters
  picture = match state.look {
    :both => Board { design: game.puzzle.design(), sewn: machine.sewn, has_letters }
    :design => Board { design: game.puzzle.design(), sewn: blank, has_letters }
    :stitches => Board { design: none, sewn: machine.sewn, has_letters }
  }

  cursor: Int? = if game.phase is :threading and state.demo is none { game.cursor } else { none }

  // A finished piece is shown without the needles in the way.
  shows_needles = state.look is not :design and game.puzzle.judge(machine) is :unfinished(_)
  frame.put_frame(0, 2, hoop.draw(picture, machine, cursor, shows_needles, state.has_few_colors))

  if state.look is not :both { frame.put(3, 3, " only the {state.look.name} (v) ", aside) }

  below = 2 + hoop.height
  frame.put_row(
    1,
    below,
    route_line(machine.route, if state.demo is none { tape.undone } else { [] }),
  )
  frame.put(1, below + 1, cost_line(machine, game), plain)
  frame.put_row(1, below + 2, [status(state)])
  frame.put_row(1, below + 3, key_line(mode_keys(state)))
  frame.put_row(1, below + 4, key_line(browsing_keys))
  frame.put_row(1, below + 5, key_line(shared_keys))
  frame
}

fn put_right(edit frame: Frame, row: Int, text: Str) {
  frame.put(page_width - 1 - text.char_count(), row, text, plain)
}

table arrow(direction: Direction) -> Str {
  :left  => "←"
  :right => "→"
  :up    => "↑"
  :down  => "↓"
}

fn symbol(step: Step) -> Text {
  match step {
    :stitch(direction) | :travel(direction) => arrow(direction)
    :pause(index) => "-{index + 1}"
    :resume(index) => "+{index + 1}"
    :cut => "("
    :lower => ")"
  }
}

// Shows the end of the route, and then faintly the first of the steps that can be redone.
fn route_line(route: [Step], undone: [Step]) -> List<Run> {
  room = page_width - 10
  ahead = undone.last_items(room).reversed().map(step => symbol(step)).join("").char_list()
  behind = route.last_items(room + 1).map(step => symbol(step)).join("").char_list()
  shown = behind.last_items(room - min(ahead.size, room / 4))
  [
    Run { text: if shown.size < behind.size { "Route …" } else { "Route  " } },
    Run { text: Text.from_chars(shown), style: strong },
    Run { text: Text.from_chars(ahead.first_items(room - shown.size)), style: faint },
  ]
}

// The bill is on the left and the scores are on the right. If they'd meet, the bill has no items.
fn cost_line(made: Machine, game: Game) -> Text {
  right = scores(game)
  room = page_width - 2 - right.char_count()
  total = "Cost   {made.cost()}"
  itemized = "{total} for {items(made)}"
  left = if itemized.size + 2 <= room { itemized } else { total }
  left.pad_end(room) + right
}

fn items(made: Machine) -> Text {
  stitches = made.route.count(step => step is :stitch(_)).with_noun("stitch", "stitches")
  pauses = made.route.count(step => step is :pause(_)).with_noun("pause", "pauses")
  cuts = made.route.count(step => step is :cut).with_noun("cut", "cuts")
  "{stitches}, {pauses}, {cuts}"
}

fn scores(game: Game) -> Text {
  best = if game.best() is some(cost) { "your best {cost} · " } else { "" }
  "{best}machine {game.puzzle.par()}"
}

table title(subject: Subject) -> Str {
  :machine => "the machine's own route"
  :best    => "your best route"
}

fn status(state: App) -> Run {
  if state.notice is some(text) { return Run { text, style: warning } }
  if state.demo is some(shown) {
    return Run { text: "This is {title(shown.subject)}. Your work is safe.", style: aside }
  }

  tape = state.game.tape
  match state.game.verdict() {
    :finished(over_par) => Run { text: comparison(over_par), style: good }
    :unfinished(_) if state.game.phase is :threading => Run {
      text: "Put each needle on the hole where it starts, and then press Enter.",
    }
    :unfinished(_) if tape.machine.is_lifted => Run {
      text: "The threads are cut, so the bar moves without sewing. Press c to lower it.",
    }
    :unfinished(_) if tape.machine.route.is_empty() and not tape.undone.is_empty() => Run {
      text: "Sew a new route, or press R to sew your last one again.",
    }
    :unfinished(faults) => Run { text: progress(faults) }
  }
}

fn comparison(over_par: Int) -> Text {
  if over_par < 0 {
    "Finished, and you beat the machine by {-over_par}! Press n for another design."
  } else if over_par == 0 {
    "Finished, and you matched the machine! Press n for another design."
  } else {
    "Finished, for {over_par} more than the machine. There's a cheaper way."
  }
}

fn progress(faults: Faults) -> Text {
  var parts: List<Text> = ["{faults.missing} to sew"]
  if faults.miscolored > 0 { parts.push("{faults.miscolored} to sew over (!)") }
  if faults.stray > 0 { parts.push("{faults.stray} to undo (×)") }
  "Cloth  {parts.join(", ")}"
}

fn mode_keys(state: App) -> List<(Str, Str)> {
  if state.demo is some(shown) {
    back = if shown.subject is :best { "B" } else { "m" }
    return [("← →", "step"), ("Space", "play or stop"), (back, "back to your work")]
  }

  match state.game.phase {
    :threading => [
      ("arrows", "move"),
      ("r y g b", "put a needle"),
      ("x", "remove"),
      ("< >", "slide all"),
      ("Enter", "sew"),
    ]
    :sewing => [
      ("arrows", "stitch"),
      ("1-6", "pause"),
      ("c", "cut"),
      ("u", "undo"),
      ("r", "redo"),
      ("x", "drop"),
      ("Tab", "change needles"),
    ]
  }
}

const browsing_keys: List<(Str, Str)> = [
  ("m", "machine's route"),
  ("B", "best route"),
  ("o", "list of designs"),
  ("n p", "design"),
  ("[ ]", "level"),
]

const shared_keys: List<(Str, Str)> = [
  ("v", "view"),
  ("t", "letters"),
  ("?", "help"),
  ("q", "quit"),
]

const list_keys: List<(Str, Str)> = [
  ("↑ ↓", "select"),
  ("PgUp PgDn", "page"),
  ("Enter", "open"),
  ("o", "back"),
  ("q", "quit"),
]

fn key_line(entries: [(Str, Str)]) -> List<Run> {
  entries.flat_map(((key, meaning)) => [
    Run { text: key, style: strong },
    Run { text: " {meaning}  ", style: faint },
  ])
}
