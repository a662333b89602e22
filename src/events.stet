// Connects the game to the terminal's events: keys, resizes and the beat of a route that's playing.
import extra/term_ui as ui
import ./app { App }
import ./keys
import ./view

const demo_step_time = 250ms

// Handles the latest event, if there is one, and then shows the game.
pub fn respond(edit state: App) {
  ui.with_size((columns, rows) => {
    has_room = view.fits(columns, rows)
    ui.on_event(event => {
      response = keys.handle(edit state, event, has_room)
      if response is :leave { ui.quit() }
      response is not :unused
    })

    if has_room {
      play_demo(edit state)
      view.show(state, columns, rows)
    } else {
      view.ask_for_room(state.warnings)
    }
  })
}

// A route that's playing waits while the cloth is hidden.
fn play_demo(edit state: App) {
  if not state.shows_cloth() { return }
  if edit state.demo is some(shown) and shown.is_playing and ui.every("demo", demo_step_time) {
    shown.advance()
  }
}
