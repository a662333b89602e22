// Draws the frame around the cloth, the bar above it, and the needles.
import extra/tui { Frame, Style }
import ./board { Board }
import ./cloth { Hole }
import ./machine { Machine }

pub const width = board.width + 2
pub const height = board.height + 3

// The bar and the frame's top edge are above the cloth.
const cloth_top = 2

const wood = Style { color: :numbered(137) }
const steel = Style { color: :numbered(245) }

fn cell_of(hole: Hole) -> (Int, Int) {
  (x, y) = board.cell_of(hole)
  (x + 1, y + cloth_top)
}

// `cursor` is the column where the next needle would go.
pub fn draw(
  picture: Board,
  machine: Machine,
  cursor: Int?,
  shows_needles: Bool,
  has_few_colors: Bool = false,
) -> Frame {
  // The nearest of 16 colors to wood is red, which would look like thread.
  rim = if has_few_colors { steel } else { wood }
  var frame = Frame.new((width, height))
  edge = "─".repeat(board.width)
  frame.put(0, cloth_top - 1, "╭{edge}╮", rim)
  frame.put(0, height - 1, "╰{edge}╯", rim)
  for y in cloth_top..height - 1 {
    frame.put(0, y, "│", rim)
    frame.put(width - 1, y, "│", rim)
  }

  frame.put_frame(1, cloth_top, picture.draw())
  draw_bar(edit frame, machine)
  if shows_needles { draw_needles(edit frame, machine) }
  if cursor is some(column) {
    (x, y) = cell_of(Hole { column, row: machine.bar.row })
    style = Style { ..board.fabric, color: :numbered(231), bold: true }
    frame.put(x - 1, y, "[", style)
    frame.put(x + 1, y, "]", style)
  }

  frame
}

// Each needle on the bar has its number, and its thread's letter or a dash if it's paused.
fn draw_bar(edit frame: Frame, machine: Machine) {
  columns = machine.bar.needles.map(needle => cell_of(machine.hole_of(needle)).0)
  if columns.first() is some(first) and columns.last() is some(last) {
    frame.put(first - 3, 0, "═".repeat(last - first + 7), steel)
  }

  for index, needle in machine.bar.needles {
    label = if machine.paused[index] { '-' } else { needle.thread.letter }
    style = Style {
      color: board.thread_color(needle.thread),
      background: board.fabric.background,
      reverse: not machine.paused[index],
    }

    frame.put(columns[index] - 1, 0, "{index + 1}:{label}", style)
  }
}

// A needle that would sew is a solid block, and one that's paused or lifted is a bare number.
fn draw_needles(edit frame: Frame, machine: Machine) {
  for index, needle in machine.bar.needles {
    (x, y) = cell_of(machine.hole_of(needle))
    is_down = not machine.paused[index] and not machine.is_lifted
    color = board.thread_color(needle.thread)
    frame.put(x, y, "{index + 1}", Style { ..board.fabric, color, reverse: is_down })
  }
}
