// The changes that are waiting to be saved, and how long they've waited.
import ./design_id { DesignId }
import ./saves { Outcome }
import ./work { Work }

// How long a change may wait before it's overdue.
const patience = 2s

// A change stays here until it's on the disk.
pub port type Backlog {
  works: Map<DesignId, Work> = Map(),
  open: DesignId,
  // The design that the latest try saved as the open one, unless that try failed.
  saved_open: DesignId? = none,
  clock: OverdueClock = OverdueClock {},
}

// What one try has to save.
pub data Batch { works: List<Work>, open: DesignId }

pub fn Backlog.new(open: DesignId) -> Backlog { Backlog { open } }

pub fn Backlog.post(edit self, take works: List<Work>, open: DesignId, now: MonotonicTime) {
  if not works.is_empty() { @clock.note_change(now) }
  for work in take works { @works[work.id] = work }
  @open = open
}

pub fn Backlog.has_changes(self) -> Bool { not @works.is_empty() }

pub fn Backlog.has_changes_to(self, id: DesignId) -> Bool { @works.has(id) }

pub fn Backlog.needs_try(self) -> Bool { @has_changes() or @saved_open != @open }

pub fn Backlog.begin_try(edit self) -> Batch {
  @clock.note_try()
  Batch { works: @works.values(), open: @open }
}

pub fn Backlog.end_try(edit self, batch: Batch, outcome: Outcome, now: MonotonicTime) {
  for work in batch.works {
    // Work that changed again during the try has to wait for the next.
    if outcome.saved.has(work.id) and @works.get(work.id) == work { @works.swap_remove(work.id) }
  }

  @saved_open = if outcome.trouble.failure is none { batch.open } else { none }
  if not @has_changes() {
    @clock = OverdueClock {}
  } else if outcome.saved.size == batch.works.size {
    @clock.note_batch_saved(now)
  }
}

// Returns 0s if a change is overdue already, and none if none is waiting.
pub fn Backlog.time_until_overdue(self, now: MonotonicTime) -> Duration? { @clock.time_left(now) }

type OverdueClock {
  oldest_change: MonotonicTime? = none,
  // The oldest of the changes that came too late for the latest try.
  oldest_untried_change: MonotonicTime? = none,
}

fn OverdueClock.note_change(edit self, now: MonotonicTime) {
  @oldest_change = @oldest_change else now
  @oldest_untried_change = @oldest_untried_change else now
}

fn OverdueClock.note_try(edit self) { @oldest_untried_change = none }

// Once a change has been overdue, the newer ones count as overdue too, until all are saved.
fn OverdueClock.note_batch_saved(edit self, now: MonotonicTime) {
  if @time_left(now) != 0s { @oldest_change = @oldest_untried_change }
}

fn OverdueClock.time_left(self, now: MonotonicTime) -> Duration? {
  max((try @oldest_change) + patience - now, 0s)
}
