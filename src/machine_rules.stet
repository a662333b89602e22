part of machine

// What a route does, said without the machine's state. Only claims use these, and they share no
// code with the machine.

spec fn moves(route: [Step], direction: Direction) -> Int {
  route.count(step => step == :stitch(direction) or step == :travel(direction))
}

spec fn moved_right(route: [Step]) -> Int { moves(route, :right) - moves(route, :left) }
spec fn moved_down(route: [Step]) -> Int { moves(route, :down) - moves(route, :up) }

spec fn is_paused_after(route: [Step], index: Int) -> Bool {
  last = route.last() else return false
  if last is :pause(which) and which == index { return true }
  if last is :resume(which) and which == index { return false }
  is_paused_after(route[..route.size - 1], index)
}

spec fn is_lifted_after(route: [Step]) -> Bool {
  last = route.last() else return false
  last is :cut or (last is not :lower and is_lifted_after(route[..route.size - 1]))
}

// The needle that passes over `span` if the bar has moved by `dx` and `dy` and goes in `direction`.
// There's one at most, since no two needles share a place.
spec fn needle_over(span: Span, setup: Bar, dx: Int, dy: Int, direction: Direction) -> Int? {
  setup.needles.find_where(needle => span.leads(needle.column + dx, setup.row + dy, direction))
}

// The thread of the latest stitch that a needle made in `span` while it wasn't paused.
pub spec fn latest_thread(setup: Bar, route: [Step], span: Span) -> Thread? {
  last = route.last() else return none
  before = route[..route.size - 1]
  if last is :stitch(direction)
      and needle_over(span, setup, moved_right(before), moved_down(before), direction)
        is some(index)
      and not is_paused_after(before, index) {
    return setup.needles[index].thread
  }

  latest_thread(setup, before, span)
}

pub spec fn cost_of(route: [Step]) -> Int {
  route.count(step => step is :stitch(_))
    + 2 * route.count(step => step is :pause(_))
    + 4 * route.count(step => step is :cut)
}

spec fn stays_on_cloth(setup: Bar, route: [Step]) -> Bool {
  every needle in setup.needles {
    0 <= needle.column + moved_right(route) < cloth.columns
      and 0 <= setup.row + moved_down(route) < cloth.rows
  }
}

// Whether `step` may come next.
pub spec fn allows(setup: Bar, route: [Step], step: Step) -> Bool {
  match step {
    :stitch(_) => not is_lifted_after(route) and stays_on_cloth(setup, route + [step])
    :travel(_) => is_lifted_after(route) and stays_on_cloth(setup, route + [step])
    :pause(index) => index < setup.needles.size and not is_paused_after(route, index)
    :resume(index) => index < setup.needles.size and is_paused_after(route, index)
    :cut => not is_lifted_after(route)
    :lower => is_lifted_after(route)
  }
}

// Whether every step of `route` may follow the ones before it.
pub spec fn is_legal(setup: Bar, route: [Step]) -> Bool {
  last = route.last() else return true
  before = route[..route.size - 1]
  is_legal(setup, before) and allows(setup, before, last)
}

pub proof fn legal_from_the_start(setup: Bar, route: [Step], size: Int) {
  require 0 <= size <= route.size
  claim if is_legal(setup, route) { is_legal(setup, route[..size]) }

  if size < route.size { legal_from_the_start(setup, route[..route.size - 1], size) }
}

pub proof fn cost_never_falls(route: [Step], start: Int) {
  require 0 <= start <= route.size
  claim every size in start..=route.size { cost_of(route[..start]) <= cost_of(route[..size]) }
}
