// Which needle has each pause of a kept route, once the needles have been changed.
part pairing_rules

import json { Json }
import ./bar { Bar }
import ./cloth { Direction }
import ./machine { NeedleIndex, Step }

// The needles that the player last sewed with, which are the ones that a kept route numbers.
// `slides` are those that have carried their places along since, perhaps off the cloth. They're
// listed, since the places have no bound and a running total could overflow.
pub type OldNeedles { pub readonly bar: Bar, pub readonly slides: List<Direction> = [] }

pub OldNeedles is Json

pub fn OldNeedles.new(take bar: Bar) -> OldNeedles { OldNeedles { bar } }

pub fn OldNeedles.slide(edit self, direction: Direction) { @slides.push(direction) }

// Returns which of the needles at `after` takes the pauses of the one that was at `before[index]`.
fn partner(before: [Int], after: [Int], index: Int) -> NeedleIndex? {
  proved require after.size <= bar.max_needles
  claim result == partner_among(before, after, index)

  if after.find(try before.get(index)) is some(same) { return same }

  // The needles that have gone are paired with the new ones, in order from the left.
  gone = before[..index].count(place => not after.has(place))
  var added = 0
  for at, place in after {
    invariant added == unmatched(after, at, before) and added <= gone
    invariant every to in 0..at { not are_partners(before, after, index, to) }

    if before.has(place) { continue }
    if added == gone { return at }
    added += 1
  }

  none
}

// Returns `route` with the numbers of `setup`, and without the pauses that no needle takes.
pub fn OldNeedles.renumber(self, route: [Step], setup: Bar) -> List<Step> {
  claim result == @route_for(route, setup)

  shift = @slides.count(way => way is :right) - @slides.count(way => way is :left)
  before = @bar.needles.map(needle => needle.column + shift)
  after = setup.needles.map(needle => Int(needle.column))
  route.filter_map(step => match step {
    :pause(index) => Step.pause(try partner(before, after, index))
    :resume(index) => Step.resume(try partner(before, after, index))
    else => step
  })
}
