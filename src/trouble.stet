// What can go wrong with saved work, and when each warning of it comes and goes.
//
// - "Not saved" shows for as long as the latest save has failed, or a change is overdue.
// - The others come when loading or a save meets that trouble, and go when they're dismissed, which
//   opening a design does.
// - An unread design is named at the start if it's the first, and later only if it's open or has
//   changes waiting. That warning also goes once the design has been saved.
import io
import ./design_id { DesignId }

// What was met in loading, in a save, or in several of those.
pub data Trouble {
  // Why the latest save failed, even if only for one file.
  failure: io.Error? = none,
  // The designs whose files couldn't be read.
  unread: Set<DesignId> = Set(),
  // Whether loading failed with no design to name, as when the whole folder can't be read.
  has_load_failed: Bool = false,
  has_set_aside: Bool = false,
  // The names of the copies in which replaced work was kept.
  copies: Set<Text> = Set(),
}

// Adds what a `later` save met, and takes away what it has mended.
fn Trouble.add_save(edit self, later: Trouble, saved: Set<DesignId>) {
  @failure = later.failure
  @unread.add_all(later.unread)
  @unread.retain(id => not saved.has(id))
  if later.has_set_aside { @has_set_aside = true }
  @copies.add_all(later.copies)
}

// The troubles are frozen because this is copied at each key, with the rest of the state.
pub type Warnings {
  since_start: Frozen<Trouble>,
  since_dismissal: Frozen<Trouble>,
  is_overdue: Bool = false,
  // The screen only has room to name one of the unread designs.
  named: DesignId?,
}

pub fn Warnings.new(in_loading: Trouble = Trouble {}) -> Warnings {
  met = Frozen.of(in_loading)
  Warnings { since_start: met, since_dismissal: met, named: first_of(met.unread) }
}

fn first_of(designs: Set<DesignId>) -> DesignId? { designs.keys().min_by(id => id.rank()) }

pub fn Warnings.note_save(edit self, met: Trouble, saved: Set<DesignId>) {
  @since_start.edit_value(total => total.add_save(met, saved))
  @since_dismissal.edit_value(total => total.add_save(met, saved))
}

// Catches up with the player. `is_waiting` says whether a design has unsaved changes, and
// `is_overdue` whether any have waited too long.
pub fn Warnings.refresh(
  edit self,
  open: DesignId,
  is_overdue: Bool,
  is_waiting: fn(DesignId) -> Bool,
) {
  @is_overdue = is_overdue

  unread = @since_start.unread
  if @named is some(id) and unread.has(id) { return }
  @named = if unread.has(open) { open } else { first_of(unread.filter(id => is_waiting(id))) }
}

// Ends the warnings about what's past. Those that still apply stay, or come back at `refresh`.
pub fn Warnings.dismiss(edit self) {
  @since_dismissal = Frozen.of(Trouble {})
  @named = none
}

// Returns what the screen has to say.
pub fn Warnings.sentences(self) -> List<Text> {
  recent = @since_dismissal
  var sentences = List<Text>()
  if @since_start.failure is not none or @is_overdue { sentences.push("Work not saved.") }
  if @named is some(id) {
    sentences.push("Work on {id.level.name} {id.number} couldn't be read.")
  } else if recent.has_load_failed {
    sentences.push("Some work couldn't be read.")
  }

  if recent.has_set_aside { sentences.push("Damaged saved work was set aside.") }
  if not recent.copies.is_empty() { sentences.push("Other work was replaced and kept.") }
  sentences
}

// Writes to standard error, since the screen is closing.
pub fn Warnings.log_on_leaving(self, has_unsaved_changes: Bool) {
  if @since_dismissal.has_set_aside { Log.line("needles: damaged saved work was set aside") }
  if has_unsaved_changes and @since_start.failure is some(e) {
    Log.line("needles: your work is not saved: {e}")
  }

  // These are all named, since the screen may only have told of one for a moment.
  for name in @since_start.copies {
    Log.line("needles: other work was replaced, and kept as {name}")
  }
}
