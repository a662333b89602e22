// What the screen shows: a heading with any warnings, and the page that's open.
import screen_io { ScreenIo }
import extra/term_ui as ui
import extra/tui { Frame }
import ./app { App }
import ./help
import ./hoop
import ./level
import ./list_page
import ./styles { faint, plain, strong, warning }
import ./trouble { Warnings }
import ./work_page

const heading_height = 2
const page_width = hoop.width
const page_height = heading_height + work_page.height

// Text has a margin of one column on each side.
const text_width = page_width - 2

pub fn fits(columns: Int, rows: Int) -> Bool { columns >= page_width and rows >= page_height }

// Shows the page in the middle of a terminal that it fits.
pub fn show(state: App, columns: Int, rows: Int) {
  (left, top) = ((columns - page_width) / 2, (rows - page_height) / 2)
  ui.canvas((edit frame) => frame.put_frame(left, top, page(state)))
}

pub fn ask_for_room(warnings: Warnings) {
  ui.text(
    "The cloth needs a terminal of {page_width} by {page_height}. Enlarge it, or press q to quit."
  )
  for line in warning_lines(warnings) { ui.text(line, style: warning) }
}

// Says what the player is waiting for. The view has ended by then, so term_ui can't draw it, and it
// goes straight to the terminal.
pub fn show_waiting() {
  (reset_style, clear_screen, go_to_top_left) = ("\x1b[0m", "\x1b[2J", "\x1b[H")
  _ = ScreenIo.draw("{reset_style}{clear_screen}{go_to_top_left} Work not saved yet. Still saving…")
}

fn page(state: App) -> Frame {
  var frame = Frame.new((page_width, page_height))
  draw_heading(edit frame, state)
  if state.is_help_open {
    help.draw(edit frame, heading_height)
  } else if state.list is some(list) {
    list_page.draw(edit frame, heading_height, list)
  } else {
    work_page.draw(edit frame, heading_height, state)
  }

  frame
}

// Warnings take the place of the level's advice. A second line of them takes the title's, and the
// design's too if it has to.
fn draw_heading(edit frame: Frame, state: App) {
  warnings = warning_lines(state.warnings)
  title = warnings.get(1) else "Every Needle at Once"
  frame.put(1, 0, title, if warnings.size > 1 { warning } else { strong })

  design = "level {Int(state.id.level) + 1}: {state.id.level.name} · design {state.id.number}"
  indent = text_width - design.char_count()
  if title.size + 2 <= indent { frame.put(1 + indent, 0, design, plain) }

  if warnings.first() is some(line) {
    frame.put(1, 1, line, warning)
  } else if state.shows_cloth() {
    frame.put(1, 1, level.advice(state.id.level), faint)
  }
}

// Returns one line, or two if they don't all fit on one.
fn warning_lines(warnings: Warnings) -> List<Text> {
  var lines = List<Text>()
  for text in warnings.sentences() {
    if edit lines.last() is some(line) and line.size + 1 + text.size <= text_width {
      line.add(" {text}")
    } else {
      lines.push(text)
    }
  }

  lines
}
