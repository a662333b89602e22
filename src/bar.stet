// The needle bar, as the player sets it up before the first stitch.
import ./cloth { Direction, Hole, Thread }

pub const max_needles = 6

pub type Column = Int where 0 <= it < cloth.columns
pub type Row = Int where 0 <= it < cloth.rows

// `column` is where the needle starts.
pub data Needle { column: Column, thread: Thread }

pub table Refusal | message: Str {
  full            | "The bar holds six needles at most."
  frame           | "The bar is against the frame."
}

pub type Bar { pub readonly row: Row, pub readonly needles: List<Needle> = [] }
  claim @needles.size <= max_needles

  // The needles are in order from the left, and no two share a place.
  claim every right in 0..@needles.size {
    every left in 0..right { @needles[left].column < @needles[right].column }
  }

pub fn Bar.new(row: Row) -> Bar { Bar { row } }

// Puts a needle at `column`, or changes the thread of the one that's there.
pub fn Bar.put(edit self, column: Column, thread: Thread) {
  claim if succeeds { @needles.has(Needle { column, thread }) }
  claim if fails { self == old self }

  at = @needles.find_where(needle => needle.column >= column) else @needles.size
  if at < @needles.size and @needles[at].column == column {
    @needles[at].thread = thread
    return
  }

  if @needles.size == max_needles { fail Refusal.full }
  @needles.insert(at, Needle { column, thread })
}

pub fn Bar.remove(edit self, column: Column) {
  if @needles.find_where(needle => needle.column == column) is some(at) { _ = @needles.remove(at) }
}

// Moves the place where the whole bar starts, and keeps its spacing.
pub fn Bar.slide(edit self, direction: Direction) {
  claim if fails { self == old self }

  row = Row.of(@row + direction.dy) else fail Refusal.frame
  if not @needles.all(needle => Hole { column: needle.column + direction.dx, row }.is_on_cloth()) {
    fail Refusal.frame
  }

  @row = row
  @needles = @needles.map(needle => Needle { ..needle, column: needle.column + direction.dx })
}
