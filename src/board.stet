// Draws the cloth. The design is printed in thin lines, and stitches cover them in thick ones.
import extra/tui { Color, Frame, Style }
import ./cloth { Cloth, Direction, Hole, Span, Thread }

// A terminal's cells are about twice as tall as they're wide, so this spacing looks square.
const hole_width = 4
const hole_height = 2
const margin = 2

pub const width = (cloth.columns - 1) * hole_width + 1 + 2 * margin
pub const height = (cloth.rows - 1) * hole_height + 1

// The cloth has a color of its own, so that threads look the same on light and dark terminals.
pub const fabric = Style { color: :numbered(239), background: :numbered(234) }
const fault_mark = Style { ..fabric, color: :numbered(231), bold: true }

pub table thread_color(thread: Thread) -> Color {
  :red    => :numbered(203)
  :yellow => :numbered(221)
  :green  => :numbered(84)
  :blue   => :numbered(75)
}

table print_color(thread: Thread) -> Color {
  :red    => :numbered(167)
  :yellow => :numbered(179)
  :green  => :numbered(71)
  :blue   => :numbered(68)
}

table Weight | across: Str | upright: Str {
  bare       | "   "       | " "
  printed    | "───"       | "│"
  sewn       | "━━━"       | "┃"
}

// The row is chosen by the weights to the left and the right of a hole, and the column by those
// above and below it.
const junctions = [
  "·╷╻╵│╽╹╿┃",
  "╶┌┎└├┟┖┞┠",
  "╺┍┏┕┝┢┗┡┣",
  "╴┐┒┘┤┧┚┦┨",
  "─┬┰┴┼╁┸╀╂",
  "╼┮┲┶┾╆┺╄╊",
  "╸┑┓┙┥┪┛┩┫",
  "╾┭┱┵┽╅┹╃╉",
  "━┯┳┷┿╈┻╇╋",
]

// What's seen in one span.
data Line { weight: Weight, style: Style }

pub data Board {
  // With no design, only the stitches are drawn, and none is marked as a fault.
  design: read Cloth?,
  sewn: read Cloth,
  // Labels each line with its thread's letter, for a player who can't tell the colors apart.
  has_letters: Bool = false,
}

// Returns the cell at which a hole is drawn.
pub fn cell_of(hole: Hole) -> (Int, Int) {
  (margin + hole.column * hole_width, hole.row * hole_height)
}

fn Board.wanted(self, span: Span) -> Thread? { (try @design).get(span) }

fn Board.line(self, span: Span) -> Line {
  if @sewn.get(span) is some(thread) {
    Line { weight: :sewn, style: Style { ..fabric, color: thread_color(thread) } }
  } else if @wanted(span) is some(thread) {
    Line { weight: :printed, style: Style { ..fabric, color: print_color(thread) } }
  } else {
    Line { weight: :bare, style: fabric }
  }
}

// Returns the mark for a stitch that differs from the design, which names the thread that belongs.
fn Board.fault(self, span: Span) -> Text? {
  shown = try @sewn.get(span)
  wanted = (try @design).get(span) else return "×"
  if shown == wanted { none } else { "!{wanted.letter}" }
}

fn Board.draw_span(self, edit frame: Frame, span: Span) {
  (x, y) = cell_of(span.start)
  line = @line(span)
  if span.is_upright {
    frame.put(x, y + 1, line.weight.upright, line.style)
  } else {
    frame.put(x + 1, y, line.weight.across, line.style)
  }

  (label_x, label_y) = if span.is_upright { (x + 1, y + 1) } else { (x + 2, y) }
  if @fault(span) is some(mark) {
    frame.put(label_x, label_y, mark, fault_mark)
  } else if @has_letters and (@sewn.get(span) else @wanted(span)) is some(thread) {
    frame.put(label_x, label_y, "{thread.letter}", line.style)
  }
}

// A hole takes the color that most of its thickest lines have.
fn Board.draw_hole(self, edit frame: Frame, hole: Hole) {
  arm = Direction.all.map(direction => @line(hole.span(direction)))
  [left, right, up, down] =
    arm.map(line => Int(line.weight)) else panic("there are four directions")
  main = arm.max_by(line => (Int(line.weight), arm.count(other => other == line)))
    else panic("there are four directions")

  (x, y) = cell_of(hole)
  frame.put(x, y, "{junctions[left * 3 + right].char_list()[up * 3 + down]}", main.style)
}

pub fn Board.draw(self) -> Frame {
  var frame = Frame.new((width, height))
  for y in 0..height { frame.put(0, y, " ".repeat(width), fabric) }
  for row in 0..cloth.rows {
    for column in 0..cloth.columns {
      hole = Hole { column, row }
      @draw_hole(edit frame, hole)
      @draw_span(edit frame, hole.span(:right))
      @draw_span(edit frame, hole.span(:down))
    }
  }

  frame
}
