// What the screen shows.
import extra/term_ui as ui

pub fn show() {
  ui.label("Every Needle at Once")
  if ui.is_pressed(:char('q')) { ui.quit() }
}
