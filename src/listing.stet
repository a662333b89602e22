// The list of the designs that have work, and the player's place in it.
import ./design_id { DesignId }

// How many entries are in view at once.
pub const screenful = 18

pub type Standing = started | finished | matched | beaten

// `par` is the machine's cost.
pub data Entry { id: DesignId, best: Int?, par: Int }

pub fn Entry.standing(self) -> Standing {
  best = @best else return :started
  if best > @par { :finished } else if best == @par { :matched } else { :beaten }
}

pub type Listing {
  pub readonly entries: List<Entry>,
  pub readonly selected: Size = 0,
  // The first entry that's in view.
  pub readonly top: Size = 0,
}
  // The selection is an entry, if there are any, and it's in view.
  claim @selected < max(@entries.size, 1) and @top <= @selected < @top + screenful

// The selection begins on the design that's `open`, or else on the first.
pub fn Listing.new(entries: [Entry], open: DesignId) -> Listing {
  claim every entry: Entry { result.entries.has(entry) == entries.has(entry) }

  var listing = Listing { entries: entries.sorted_by(entry => entry.id.rank()) }

  listing.move(listing.entries.find_where(entry => entry.id == open) else 0)
  listing
}

// Moves the selection down by `offset`, and stops it at the ends.
pub fn Listing.move(edit self, offset: Int) {
  @selected = (@selected + offset).clamp(0, max(@entries.size - 1, 0))
  @top = @top.clamp(@selected - screenful + 1, @selected)
}

pub fn Listing.chosen(self) -> DesignId? { @entries.get(@selected)?.id }
