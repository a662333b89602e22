part of pairing

// NOTES.md's rules for whose pauses are whose, said without the code. Only claims use these.

pub spec fn places_on(setup: Bar) -> [Int] { setup.needles.map(needle => Int(needle.column)) }

// Where the old needles are, now that slides have carried them along.
pub spec fn OldNeedles.places(self) -> [Int] {
  @bar.needles.map(
    needle => needle.column
      + @slides.count(way => way is :right)
      - @slides.count(way => way is :left)
  )
}

// How many of the first `size` of `places` aren't among `others`.
spec fn unmatched(places: [Int], size: Int, others: [Int]) -> Int {
  places[..size.clamp(0, places.size)].count(place => not others.has(place))
}

// Whether the needle at `after[to]` takes the pauses of the one that was at `before[from]`.
spec fn are_partners(before: [Int], after: [Int], from: Int, to: Int) -> Bool {
  if not (0 <= from < before.size and 0 <= to < after.size) { return false }
  if after.has(before[from]) or before.has(after[to]) { return before[from] == after[to] }
  unmatched(before, from, after) == unmatched(after, to, before)
}

spec fn partner_among(before: [Int], after: [Int], from: Int) -> Int? {
  range_list(0, bar.max_needles).find_where(to => are_partners(before, after, from, to))
}

spec fn step_for(before: [Int], after: [Int], step: Step) -> Step? {
  match step {
    :pause(from) => Step.pause(try partner_among(before, after, from))
    :resume(from) => Step.resume(try partner_among(before, after, from))
    else => step
  }
}

// What becomes of `route` when the player starts sewing with `setup`.
pub spec fn OldNeedles.route_for(self, route: [Step], setup: Bar) -> [Step] {
  route.filter_map(step => step_for(@places(), places_on(setup), step))
}

pub spec fn without_pauses(route: [Step]) -> [Step] {
  route.filter(step => step is not :pause(_) | :resume(_))
}

// What one needle goes through, whatever its number: the bar's steps, and its own pauses.
pub spec fn part_of(route: [Step], index: Int) -> [Step] {
  route.filter_map(step => match step {
    :pause(which) => if which == index { Step.pause(0) } else { none }
    :resume(which) => if which == index { Step.resume(0) } else { none }
    else => step
  })
}

// Changing the needles never loses, adds or reorders a stitch or a cut.
pub proof fn only_pauses_change(old_needles: OldNeedles, route: [Step], setup: Bar) {
  claim without_pauses(old_needles.route_for(route, setup)) == without_pauses(route)
}

// A needle that stays on the bar keeps exactly its own pauses, each at the same point of the route.
pub proof fn a_needle_that_stays_keeps_its_part(
  old_needles: OldNeedles,
  route: [Step],
  setup: Bar,
  from: Int,
  to: Int,
) {
  require 0 <= from < old_needles.bar.needles.size, 0 <= to < setup.needles.size
  require old_needles.places()[from] == setup.needles[to].column
  claim part_of(old_needles.route_for(route, setup), to) == part_of(route, from)

  (before, after) = (old_needles.places(), places_on(setup))
  prove every index: Int { are_partners(before, after, index, to) == (index == from) }
  prove every index: Int { are_partners(before, after, from, index) == (index == to) }
  prove every index in 0..bar.max_needles {
    (partner_among(before, after, index) == to) == (index == from)
  }

  if route.size > 0 {
    a_needle_that_stays_keeps_its_part(old_needles, route[..route.size - 1], setup, from, to)
  }
}

// No needle is given the pauses of two.
pub proof fn no_partner_is_shared(old_needles: OldNeedles, setup: Bar, one: Int, other: Int) {
  require one < other
  claim if partner_among(old_needles.places(), places_on(setup), one) is some(to) {
    partner_among(old_needles.places(), places_on(setup), other) != to
  }
}
