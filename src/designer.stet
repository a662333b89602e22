// Invents hidden routes. It only proposes them: the machine sews each one, and the first that makes
// a good design is kept.
import graph { UnionFind }
import random { Rng }
import ./bar { Bar }
import ./cloth { Cloth, Direction, Hole, Thread }
import ./level { Level }
import ./machine { Machine, Step }
import ./motif { Motif }

// A design that leaves more columns than this bare looks lost on the cloth.
const max_spare_columns = 6

// Returns a machine that has sewn a design for this level.
pub fn invent(edit rng: Rng, level: Level) -> Machine {
  loop {
    if attempt(edit rng, level) is some(made) and is_good(made, level) { return made }
  }
}

fn attempt(edit rng: Rng, level: Level) -> Machine? {
  count = level.needles[rng.below(2)]
  main = try Motif.random(edit rng, level.stitches + 2 * rng.below(3))
  box = motif.bounds(main.path)
  if box.width() < 2 or box.height() < 3 or main.turns() < 6 { return none }

  var route = stitches(main.path)
  add_pauses(edit rng, edit route, count, level.pauses)
  if level.cuts > 0 { route += try leap_from(edit rng, main) }

  // At the first level the copies stand apart. After that they touch or overlap.
  gaps = if level.joins == 0 {
    symmetric_gaps(edit rng, count, box.width() + 1, box.width() + 4)
  } else {
    symmetric_gaps(edit rng, count, 2, box.width())
  }

  setup = try centered_bar(gaps, threads(edit rng, count), route)
  machine.sew(setup, route) catch reason { panic("the route was made to fit: {reason.message}") }
}

fn stitches(path: [Direction]) -> List<Step> { path.map(direction => Step.stitch(direction)) }

// Returns where the bar goes, whether or not it's sewing.
fn path_of(route: [Step]) -> List<Direction> {
  route.filter_map(step => match step {
    :stitch(direction) | :travel(direction) => some(direction)
    :pause(_) | :resume(_) | :cut | :lower => none
  })
}

// Rests needles for a stretch in the middle of the motif, which keeps its symmetry. One pause goes
// to the middle needle, and two go to a pair that mirror each other.
fn add_pauses(edit rng: Rng, edit route: List<Step>, needles: Int, pauses: Int) {
  if pauses == 0 { return }
  first = rng.below(needles / 2)
  resting: List<Int> = if pauses == 2 { [first, needles - 1 - first] } else { [needles / 2] }

  start = rng.between(route.size / 4, route.size / 2 - 2)
  end = route.size - start
  route = route[..start]
    + resting.map(index => Step.pause(index))
    + route[start..end]
    + resting.map(index => Step.resume(index))
    + route[end..]
}

// Returns the steps that cut the threads after `main`, and sew a small motif above or below it.
fn leap_from(edit rng: Rng, main: Motif) -> List<Step>? {
  small = try Motif.random(edit rng, 4 + 2 * rng.below(3))
  (box, small_box) = (motif.bounds(main.path), motif.bounds(small.path))
  spare_columns = box.width() - small_box.width()
  if spare_columns % 2 != 0 or small_box.height() == 0 { return none }

  start = Hole {
    column: box.left + spare_columns / 2 - small_box.left,
    row: if rng.chance(0.5) {
      box.top - 1 - small_box.bottom
    } else {
      box.bottom + 1 - small_box.top
    },
  }

  end = motif.holes(motif.origin, main.path)[main.path.size]
  (dx, dy) = (start.column - end.column, start.row - end.row)

  var steps: List<Step> = [:cut]
  steps.grow_by(dx.abs(), :travel(if dx < 0 { :left } else { :right }))
  steps.grow_by(dy.abs(), :travel(if dy < 0 { :up } else { :down }))
  steps.push(:lower)
  steps + stitches(small.path)
}

// Returns the distances between neighboring needles, which read the same from either end.
fn symmetric_gaps(edit rng: Rng, needles: Int, least: Int, most: Int) -> List<Int> {
  var gaps = List.filled(needles - 1, rng.between(least, most))
  if rng.chance(0.5) { return gaps }
  for at in 0..needles / 2 {
    gaps[at] = rng.between(least, most)
    gaps[needles - 2 - at] = gaps[at]
  }

  gaps
}

// Returns a thread for each needle, in a sequence that repeats.
fn threads(edit rng: Rng, needles: Int) -> List<Thread> {
  palette = rng.sample(Thread.all, rng.between(2, 3))
  List.filled_by(needles, index => palette[index % palette.size])
}

// Returns the bar that sews `route` in the middle of the cloth, or none if it doesn't suit the
// cloth's size.
fn centered_bar(gaps: [Int], colors: [Thread], route: [Step]) -> Bar? {
  box = motif.bounds(path_of(route))
  spare_columns = cloth.columns - 1 - box.width() - gaps.sum()
  spare_rows = cloth.rows - 1 - box.height()
  if not (0 <= spare_columns <= max_spare_columns) or spare_rows < 0 { return none }

  var setup = Bar.new(spare_rows / 2 - box.top)
  for index, thread in colors {
    column = spare_columns / 2 - box.left + gaps[..index].sum()
    setup.put(column, thread) catch _ { panic("no level has more needles than the bar holds") }
  }

  setup
}

fn is_good(made: Machine, level: Level) -> Bool {
  hidden = covers(made)
  has_right_covers = if level.covers == 0 {
    hidden == 0
  } else {
    level.covers <= hidden <= made.sewn.size / 4
  }

  has_right_covers
    and joins(made) >= level.joins
    and not is_crowded(made.sewn)
    and not has_slack(made)
}

// Returns how many regions the stitches enclose.
fn closed_shapes(sewn: Cloth) -> Int {
  var joined = UnionFind.new(), shapes = 0
  for span, _ in sewn {
    from = span.start.row * cloth.columns + span.start.column
    if not joined.union(from, from + if span.is_upright { cloth.columns } else { 1 }) {
      shapes += 1
    }
  }

  shapes
}

// Returns what one needle would have sewn with the others taken off the bar.
fn sewn_alone(made: Machine, index: Int) -> Cloth {
  var setup = copy made.bar
  for other, needle in made.bar.needles {
    if other != index { setup.remove(needle.column) }
  }

  route = made.route.filter_map(step => match step {
    :pause(which) => if which == index { some(Step.pause(0)) } else { none }
    :resume(which) => if which == index { some(Step.resume(0)) } else { none }
    :stitch(_) | :travel(_) | :cut | :lower => some(step)
  })

  (machine.sew(setup, route) catch _ { panic("a needle can go alone where all of them went") }).sewn
}

fn each_alone(made: Machine) -> List<Cloth> {
  List.filled_by(made.bar.needles.size, index => sewn_alone(made, index))
}

// Returns how many more closed shapes the needles make together than apart.
fn joins(made: Machine) -> Int {
  closed_shapes(made.sewn) - each_alone(made).sum(own => closed_shapes(own))
}

// Returns how many stitches are hidden under another color.
fn covers(made: Machine) -> Int {
  each_alone(made).sum(own => cloth.faults(made.sewn, own).miscolored)
}

// A design with many of the smallest squares looks like graph paper.
fn is_crowded(sewn: Cloth) -> Bool {
  squares = sewn.count((span, _) => {
    corner = span.start.next(:right).next(:down)
    span.is_upright
      and [span.start.span(:right), corner.span(:up), corner.span(:left)].all(
        side => sewn.has(side)
      )
  })

  squares * 14 > sewn.size
}

// Whether the design comes out the same without the last stitch, or without one of the pauses.
fn has_slack(made: Machine) -> Bool {
  var shorter: List<List<Step>> = [copy made.route[..made.route.size - 1]]
  for step in made.route {
    if step is :pause(index) {
      shorter.push(made.route.filter(other => other != step and other != :resume(index)))
    }
  }

  shorter.any(route => {
    trial = machine.sew(made.bar, route) catch _ { panic("the bar goes where it went before") }
    cloth.looks_like(trial.sewn, made.sewn)
  })
}
