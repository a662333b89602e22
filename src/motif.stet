// Random symmetric paths, from which hidden routes are made. A plain random walk looks like a
// scribble, but one that's followed by its own reflection looks like an ornament.
import random { Rng }
import ./cloth { Direction, Hole }

// A path that starts at the origin, and never goes over the same span twice.
pub type Motif { pub readonly path: List<Direction> }

// The smallest box around some holes, with its edges included.
pub data Bounds { left: Int, right: Int, top: Int, bottom: Int }

pub fn Bounds.width(self) -> Int { @right - @left }
pub fn Bounds.height(self) -> Int { @bottom - @top }

pub const origin = Hole { column: 0, row: 0 }

// Returns the holes that a path visits, including the first.
pub fn holes(start: Hole, path: [Direction]) -> List<Hole> {
  var visited: List<Hole> = [start], at = start
  for direction in path {
    at = at.next(direction)
    visited.push(at)
  }

  visited
}

pub fn bounds(path: [Direction]) -> Bounds {
  var box = Bounds { left: 0, right: 0, top: 0, bottom: 0 }, hole = origin
  for direction in path {
    hole = hole.next(direction)
    box = Bounds {
      left: min(box.left, hole.column),
      right: max(box.right, hole.column),
      top: min(box.top, hole.row),
      bottom: max(box.bottom, hole.row),
    }
  }

  box
}

// Inventing a design tries thousands of paths, and starting the game invents every saved design. So
// for speed, each span is known by one number: that of its middle, on a grid of half steps that's
// wider than the path can wander.
fn retraces(path: [Direction]) -> Bool {
  width = 4 * path.size
  var middles = List<Int>(), at = 0
  middles.reserve(path.size)
  for direction in path {
    half_step = direction.dx + width * direction.dy
    if middles.has(at + half_step) { return true }
    middles.push(at + half_step)
    at += 2 * half_step
  }

  false
}

pub fn Motif.turns(self) -> Int { @path.chunks_by(direction => direction).size - 1 }

type Symmetry =
  | arch  // The same on the left and the right, like a U.
  | wave  // The same when it's turned upside down, like an S.
  | ring  // An arch that's closed by its reflection, like an O.

table opposite(direction: Direction) -> Direction {
  :left  => :right
  :right => :left
  :up    => :down
  :down  => :up
}

// Follows `half` with its mirror image, walked backward.
fn arch(half: [Direction], middle: [Direction]) -> List<Direction> {
  half + middle + half.reversed().map(way => if way.dx == 0 { opposite(way) } else { way })
}

// Returns short straight runs, with a turn between each and the next.
fn wander(edit rng: Rng, size: Int) -> List<Direction> {
  run_sizes = [1, 1, 1, 1, 2, 2, 2, 3]
  var path = List<Direction>(), is_upright = rng.chance(0.5)
  while path.size < size {
    ways: [Direction; 2] = if is_upright { [:up, :down] } else { [:left, :right] }
    path.grow_by(min(run_sizes[rng.below(run_sizes.size)], size - path.size), ways[rng.below(2)])
    is_upright = not is_upright
  }

  path
}

fn symmetric_path(edit rng: Rng, size: Int) -> List<Direction> {
  middle = List.filled(rng.below(2), Direction.right)
  match Symmetry.all[rng.below(Symmetry.all.size)] {
    :arch => arch(wander(edit rng, size / 2), middle)
    :wave => {
      half = wander(edit rng, size / 2)
      half + middle + half.reversed()
    }
    :ring => {
      upper = arch(wander(edit rng, size / 4), middle)
      upper + upper.map(way => opposite(way))
    }
  }
}

// Returns a motif of about `size` stitches, or none if this try went over its own stitches.
pub fn Motif.random(edit rng: Rng, size: Int) -> Motif? {
  path = symmetric_path(edit rng, size)
  if retraces(path) { return none }
  Motif { path }
}
