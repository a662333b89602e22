// The keys that tests type, and the games and the work that they make with no screen. Enter is
// "\r", as a terminal sends it, so the same keys suit every kind of test.
import extra/tui { Key }
import /src/app { App }
import /src/design_id { DesignId }
import /src/keys
import /src/work { Work }

pub const first_design = DesignId { level: :echo, number: 1 }

// These finish the first design for 15, as in README.md. It isn't the machine's route.
pub const set_needles = "kyhhhhhhhrllllllllllllllg\r"
pub const sew = "kkljjhjhjjjhkkl"
pub const solving = set_needles + sew

// This finishes it for 17.
pub const solving_dearly = "{set_needles}kj{sew}"

// These finish echo 2 for 14 against the machine's 12, and overlay 170 for 18 against its 19.
pub const solving_echo_2 = "kkkhhrllllllllllb\rjkjjhjhhhhjhjj"
pub const solving_overlay_170 = "kkhhhhhhhbllrllllllyllb\rhhjjllljlklllkkhhh"

table key_for(char: Char) -> Key {
  '\r' => :enter
  '\t' => :tab
  else => :char(char)
}

pub fn types(edit state: App, typed: Str) {
  for char in typed.chars { keys.press(edit state, key_for(char)) }
}

// Returns the game after these characters are typed on the first design, and then the keys `last`.
pub fn after(typed: Str, last: [Key] = []) -> App {
  var state = App.new(first_design)
  types(edit state, typed)
  for key in last { keys.press(edit state, key) }
  state
}

// Returns the work on the design that's open.
pub fn work_in(state: App) -> Work { Work.new(state.id, state.game) }

pub fn work_after(typed: Str) -> Work { work_in(after(typed)) }
