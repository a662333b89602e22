// Presses keys with no screen, to make work for tests.
import /src/app { App, DesignId }
import /src/keys

// The keys that finish the first design, as in README.md.
pub const solving = "kyhhhhhhhrllllllllllllllg\nkkljjhjhjjjhkkl"

pub fn types(edit state: App, typed: Str) {
  for char in typed.chars {
    keys.press(edit state, match char {
      '\n' => :enter
      '\t' => :tab
      else => :char(char)
    })
  }
}

// Returns the game after these characters are typed on the first design.
pub fn after(typed: Str) -> App {
  var state = App.new(DesignId { level: :echo, number: 1 })
  types(edit state, typed)
  state
}
