// Draws the list of designs.
import extra/tui { Frame, Style }
import ./hints
import ./listing { Entry, Listing, Standing }
import ./styles { plain, strong }

pub fn draw(edit frame: Frame, top: Int, list: Listing) {
  counts = Standing.all.map(standing => {
    "{list.entries.count(entry => entry.standing() == standing)} {standing.name}"
  })

  frame.put(1, top, counts.join(" · "), strong)

  entries_top = top + 2
  if list.entries.is_empty() {
    frame.put(1, entries_top, "The list is empty, since no design has any work yet.", plain)
  }

  for row, entry in list.entries[list.top..].first_items(listing.screenful) {
    is_selected = list.top + row == list.selected
    text = "{if is_selected { ">" } else { " " }} {line(entry)}"
    frame.put(1, entries_top + row, text, Style { reverse: is_selected })
  }

  frame.put_row(1, frame.rows - 1, hints.below_list())
}

// The first column has room for the longest design number.
fn line(entry: Entry) -> Text {
  design = "{entry.id.level.name} {entry.id.number}"
  best = if entry.best is some(cost) { "best {cost}" } else { "" }
  par = "machine {entry.par}"
  "{design.pad_end(30)} {best.pad_end(14)} {par.pad_end(14)} {entry.standing().name.pad_end(9)}"
}
