// The lines at the foot of a page that say which keys to press.
import extra/tui { Run }
import ./app { App }
import ./styles { faint, strong }

pub fn below_cloth(state: App) -> List<List<Run>> {
  [key_line(mode_keys(state)), key_line(browsing_keys), key_line(shared_keys)]
}

pub fn below_list() -> List<Run> { key_line(list_keys) }

fn mode_keys(state: App) -> List<(Str, Str)> {
  if state.demo is some(shown) {
    back = if shown.subject is :best { "B" } else { "m" }
    return [("← →", "step"), ("Space", "play or stop"), (back, "back to your work")]
  }

  match state.game.phase {
    :threading => [
      ("arrows", "move"),
      ("r y g b", "put a needle"),
      ("x", "remove"),
      ("< >", "slide all"),
      ("Enter", "sew"),
    ]
    :sewing => [
      ("arrows", "stitch"),
      ("1-6", "pause"),
      ("c", "cut"),
      ("u", "undo"),
      ("r", "redo"),
      ("x", "drop"),
      ("Tab", "change needles"),
    ]
  }
}

const browsing_keys: List<(Str, Str)> = [
  ("m", "machine's route"),
  ("B", "best route"),
  ("o", "list of designs"),
  ("n p", "design"),
  ("[ ]", "level"),
]

const shared_keys: List<(Str, Str)> = [
  ("v", "view"),
  ("t", "letters"),
  ("?", "help"),
  ("q", "quit"),
]

const list_keys: List<(Str, Str)> = [
  ("↑ ↓", "select"),
  ("PgUp PgDn", "page"),
  ("Enter", "open"),
  ("o", "back"),
  ("q", "quit"),
]

fn key_line(entries: [(Str, Str)]) -> List<Run> {
  entries.flat_map(((key, meaning)) => [
    Run { text: key, style: strong },
    Run { text: " {meaning}  ", style: faint },
  ])
}
