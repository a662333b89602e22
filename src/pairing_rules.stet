part of pairing

// README.md's rules for whose pauses are whose, said without the code. Only claims use these.

pub spec fn places_on(setup: Bar) -> [Int] { setup.needles.map(needle => Int(needle.column)) }

// Where the old needles are, now that slides have carried them along.
pub spec fn OldNeedles.places(self) -> [Int] {
  @bar.needles.map(
    needle => needle.column
      + @slides.count(way => way is :right)
      - @slides.count(way => way is :left)
  )
}

// How many of the first `size` of `places` aren't among `others`.
spec fn unmatched(places: [Int], size: Int, others: [Int]) -> Int {
  places[..size.clamp(0, places.size)].count(place => not others.has(place))
}

// Whether the needle at `after[to]` takes the pauses of the one that was at `before[from]`.
spec fn are_partners(before: [Int], after: [Int], from: Int, to: Int) -> Bool {
  if not (0 <= from < before.size and 0 <= to < after.size) { return false }
  if after.has(before[from]) or before.has(after[to]) { return before[from] == after[to] }
  unmatched(before, from, after) == unmatched(after, to, before)
}

spec fn partner_among(before: [Int], after: [Int], from: Int) -> Int? {
  range_list(0, bar.max_needles).find_where(to => are_partners(before, after, from, to))
}

spec fn step_for(before: [Int], after: [Int], step: Step) -> Step? {
  match step {
    :pause(from) => Step.pause(try partner_among(before, after, from))
    :resume(from) => Step.resume(try partner_among(before, after, from))
    else => step
  }
}

// What becomes of `route` when the player starts sewing with `setup`.
pub spec fn OldNeedles.route_for(self, route: [Step], setup: Bar) -> [Step] {
  route.filter_map(step => step_for(@places(), places_on(setup), step))
}
