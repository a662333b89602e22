// Saves in a task of its own, so that a slow disk or another window doesn't hold up the keys.
import io
import tasks
import ./app { App, DesignId, Trouble }
import ./saves { Outcome }
import ./work { Work }

// The pause after each try. What changes meanwhile is saved together.
const interval = 250ms

const posted = tasks.Notify.new()

// This is woken after each try.
pub const tried = tasks.Notify.new()

pub shared port Outbox = Unsaved { post, settle, batch, is_empty, report, last_failure }

// What's waiting to be saved. It stays here until it's on the disk.
pub type Unsaved {
  works: Map<DesignId, Work> = Map(),
  open: DesignId,
  saved_open: DesignId? = none,
  // Why the latest try failed.
  failure: io.Error? = none,
  // Whether a try has set work aside since the last report.
  has_set_aside: Bool = false,
}

pub fn Unsaved.new(open: DesignId) -> Unsaved { Unsaved { open } }

fn Unsaved.post(edit self, take works: List<Work>, open: DesignId) {
  for work in take works { @works[work.id] = work }
  @open = open
  if not @is_empty() { posted.wake_all() }
}

fn Unsaved.is_empty(self) -> Bool { @works.is_empty() and @saved_open == @open }

data Batch { works: List<Work>, open: DesignId }

fn Unsaved.batch(self) -> Batch { Batch { works: @works.values(), open: @open } }

fn Unsaved.settle(edit self, batch: Batch, outcome: Outcome) {
  for work in batch.works {
    // Work that changed again during the save has to wait for the next.
    if outcome.saved.has(work.id) and @works.get(work.id) == work { @works.swap_remove(work.id) }
  }

  @saved_open = if outcome.failure is none { batch.open } else { none }
  @failure = outcome.failure
  if outcome.has_set_aside { @has_set_aside = true }
  tried.wake_all()
}

// A failure is reported until a try succeeds, but setting work aside only once.
fn Unsaved.report(edit self) -> Trouble {
  Trouble {
    has_save_failed: @failure is not none,
    has_set_aside: replace(edit @has_set_aside, false),
  }
}

fn Unsaved.last_failure(self) -> io.Error? { @failure }

// Tells the player how the saving is going.
pub fn report(edit state: App) {
  news = Outbox.report()
  state.trouble.has_save_failed = news.has_save_failed
  if news.has_set_aside { state.trouble.has_set_aside = true }
}

// Hands the player's latest changes over to be saved.
pub fn post(edit state: App) { Outbox.post(state.take_changes(), state.id) }

fn try_saving() {
  batch = Outbox.batch()
  Outbox.settle(batch, saves.save(batch.works, batch.open))
}

// Saves whatever is posted, until it's canceled.
pub fn keep_saving() {
  while posted.wait_until(() => not Outbox.is_empty()) {
    try_saving()
    if tasks.sleep(interval) is not :woke { return }
  }
}

// Makes one more try, however long it takes, and even after a signal.
pub fn catch_up(edit state: App) {
  post(edit state)
  as_cleanup(try_saving)
}

// Returns whether all the work is saved. The screen is closing, so any trouble goes to standard
// error.
pub fn finish() -> Bool {
  if Outbox.report().has_set_aside { Log.line("needles: damaged saved work was set aside") }
  if Outbox.batch().works.is_empty() { return true }
  if Outbox.last_failure() is some(e) { Log.line("needles: your work is not saved: {e}") }
  false
}
