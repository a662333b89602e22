// The cloth, the stitches that show on it, and how it's judged against a design.

// The cloth's size in holes, chosen so that it fits a terminal of 80 by 24.
pub const columns = 19
pub const rows = 7

pub table Thread | letter: Char {
  red            | 'r'
  yellow         | 'y'
  green          | 'g'
  blue           | 'b'
}

pub table Direction | dx: Int | dy: Int {
  left              | -1      | 0
  right             | 1       | 0
  up                | 0       | -1
  down              | 0       | 1
}

// Holes are counted from the top left.
pub data Hole { column: Int, row: Int }

pub fn Hole.next(self, direction: Direction) -> Hole {
  Hole { column: @column + direction.dx, row: @row + direction.dy }
}

pub fn Hole.is_on_cloth(self) -> Bool { 0 <= @column < columns and 0 <= @row < rows }

// The place for one stitch, between two neighboring holes. It's named by the left or upper one, so
// that it's the same place whichever way a needle crosses it.
pub data Span { start: Hole, is_upright: Bool }

pub fn Hole.span(self, direction: Direction) -> Span {
  claim result.leads(@column, @row, direction)

  match direction {
    :right => Span { start: self, is_upright: false }
    :down => Span { start: self, is_upright: true }
    :left => Span { start: @next(:left), is_upright: false }
    :up => Span { start: @next(:up), is_upright: true }
  }
}

// Whether this is the span that leads in `direction` from the hole at `column` and `row`.
pub spec fn Span.leads(self, column: Int, row: Int, direction: Direction) -> Bool {
  match direction {
    :right => not @is_upright and @start.column == column and @start.row == row
    :left => not @is_upright and @start.column + 1 == column and @start.row == row
    :down => @is_upright and @start.column == column and @start.row == row
    :up => @is_upright and @start.column == column and @start.row + 1 == row
  }
}

// The thread that shows in each span. Nothing is kept of what lies underneath, or of the order.
pub type Cloth = Map<Span, Thread>

// How a cloth differs from a design, in stitches.
pub data Faults { missing: Int, miscolored: Int, stray: Int }

pub fn faults(sewn: Cloth, design: Cloth) -> Faults {
  Faults {
    missing: design.count((span, _) => not sewn.has(span)),
    miscolored: design.count((span, wanted) => sewn.get(span) is some(shown) and shown != wanted),
    stray: sewn.count((span, _) => not design.has(span)),
  }
}

pub fn looks_like(sewn: Cloth, design: Cloth) -> Bool {
  claim result == every span: Span { sewn.get(span) == design.get(span) }

  sewn == design
}
