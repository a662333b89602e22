// The needle bar, as the player sets it up before the first stitch.
import json { Json }
import ./cloth { Direction, Hole, Thread }

pub const max_needles = 6

pub type Column = Int where 0 <= it < cloth.columns
pub type Row = Int where 0 <= it < cloth.rows

// `column` is where the needle starts.
pub data Needle { column: Column, thread: Thread }

pub table Refusal | message: Str {
  full            | "The bar holds six needles at most."
  frame           | "The bar is against the frame."
}

pub type Bar { pub readonly row: Row, pub readonly needles: List<Needle> = [] }
  claim @needles.size <= max_needles

  // The needles are in order from the left, and no two share a place.
  // allow(slow-guard): The claim above is tested first, so there are six at most.
  claim every right in 0..@needles.size {
    every left in 0..right { @needles[left].column < @needles[right].column }
  }

pub Bar is Json

pub fn Bar.new(row: Row) -> Bar { Bar { row } }

// Whether this bar is `before` with a needle of `thread` at `column`, or with no needle there.
pub spec fn Bar.is_changed_at(self, before: Bar, column: Column, thread: Thread?) -> Bool {
  @row == before.row and every needle: Needle {
    @needles.has(needle)
      == if needle.column == column { thread == needle.thread } else { before.needles.has(needle) }
  }
}

// Whether this bar is `before`, moved by one hole in `direction`.
pub spec fn Bar.is_slid(self, before: Bar, direction: Direction) -> Bool {
  @row == before.row + direction.dy
    and @needles.size == before.needles.size
    and every at, needle in before.needles {
      @needles[at].column == needle.column + direction.dx and @needles[at].thread == needle.thread
    }
}

pub spec fn Bar.has_room_at(self, column: Column) -> Bool {
  @needles.size < 6 or any needle in @needles { needle.column == column }
}

pub spec fn Bar.can_slide(self, direction: Direction) -> Bool {
  0 <= @row + direction.dy < cloth.rows
    and every needle in @needles { 0 <= needle.column + direction.dx < cloth.columns }
}

// Puts a needle at `column`, or changes the thread of the one that's there.
pub fn Bar.put(edit self, column: Column, thread: Thread) {
  claim succeeds == (old self).has_room_at(column)
  claim if succeeds { @is_changed_at(old self, column, thread) }
  claim if fails { self == old self }

  at = @needles.find_where(needle => needle.column >= column) else @needles.size
  if at < @needles.size and @needles[at].column == column {
    @needles[at].thread = thread
    return
  }

  if @needles.size == max_needles { fail Refusal.full }
  @needles.insert(at, Needle { column, thread })
}

pub fn Bar.remove(edit self, column: Column) {
  claim @is_changed_at(old self, column, none)

  if @needles.find_where(needle => needle.column == column) is some(at) { _ = @needles.remove(at) }
}

// Moves the place where the whole bar starts, and keeps its spacing.
pub fn Bar.slide(edit self, direction: Direction) {
  claim succeeds == (old self).can_slide(direction)
  claim if succeeds { @is_slid(old self, direction) }
  claim if fails { self == old self }

  row = Row.of(@row + direction.dy) else fail Refusal.frame
  if not @needles.all(needle => Hole { column: needle.column + direction.dx, row }.is_on_cloth()) {
    fail Refusal.frame
  }

  @row = row
  @needles = @needles.map(needle => Needle { ..needle, column: needle.column + direction.dx })
}
