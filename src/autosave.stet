// Saves in a task of its own, so that a slow disk or another window doesn't hold up the keys.
import tasks
import extra/term_ui as ui
import ./app { App }
import ./design_id { DesignId }
import ./saves { Loaded, Outcome }
import ./trouble { Warnings }
import ./view
import ./work { Fingerprint, Work }

// The pause after each try. What changes meanwhile is saved together.
const interval = 250ms

// How long a change may wait before the screen says that it's not saved.
const patience = 2s

// How long saving may go on after a signal such as SIGHUP.
pub const time_to_stop = 30s

const posted = tasks.Notify.new()
const stopped = tasks.Notify.new()

// This is woken after each try.
pub const tried = tasks.Notify.new()

pub shared port Outbox = Unsaved {
  post,
  batch,
  settle,
  take_outcomes,
  was_last_try_busy,
  has_changes_to,
  has_changes,
  time_until_overdue,
  current_stage,
  enter,
  wants_try,
}

// Once the view has ended, a try is only made when it's asked for.
type Stage = playing | last_try_asked | last_try_begun | last_try_over

// What's waiting to be saved. It stays here until it's on the disk.
pub type Unsaved {
  works: Map<DesignId, Work> = Map(),
  open: DesignId,
  saved_open: DesignId? = none,
  stage: Stage = :playing,
  // When the oldest change in `works` was made. Once that's overdue, it stays until all are saved.
  oldest_change: MonotonicTime? = none,
  // The same, for the changes that came too late for the latest try.
  oldest_untried_change: MonotonicTime? = none,
  was_busy: Bool = false,
  // What the tries have done since the last report.
  outcomes: List<Outcome> = [],
  // The needles and routes that this window has loaded or written.
  known: Set<Fingerprint>,
}

pub fn Unsaved.new(open: DesignId, loaded: Loaded) -> Unsaved {
  Unsaved { open, known: loaded.fingerprints() }
}

fn Unsaved.post(edit self, take works: List<Work>, open: DesignId, now: MonotonicTime) {
  for work in take works {
    @works[work.id] = work
    @oldest_change = @oldest_change else now
    @oldest_untried_change = @oldest_untried_change else now
  }

  @open = open
  if @wants_try() { posted.wake_all() }
}

fn Unsaved.has_changes(self) -> Bool { not @works.is_empty() }

fn Unsaved.has_changes_to(self, id: DesignId) -> Bool { @works.has(id) }

fn Unsaved.time_until_overdue(self, now: MonotonicTime) -> Duration {
  max((@oldest_change else return forever) + patience - now, 0s)
}

fn Unsaved.current_stage(self) -> Stage { @stage }

fn Unsaved.enter(edit self, stage: Stage) {
  @stage = stage
  posted.wake_all()
}

fn Unsaved.wants_try(self) -> Bool {
  match @stage {
    :playing => @has_changes() or @saved_open != @open
    :last_try_asked => true
    :last_try_begun | :last_try_over => false
  }
}

data Batch { works: List<Work>, open: DesignId, known: Set<Fingerprint> }

// Begins a try.
fn Unsaved.batch(edit self) -> Batch {
  if @stage is :last_try_asked { @stage = :last_try_begun }
  @oldest_untried_change = none
  Batch { works: @works.values(), open: @open, known: @known }
}

fn Unsaved.settle(edit self, batch: Batch, outcome: Outcome, now: MonotonicTime) {
  for work in batch.works {
    // Work that changed again during the save has to wait for the next.
    if outcome.saved.has(work.id) and @works.get(work.id) == work { @works.swap_remove(work.id) }
  }

  if not @has_changes() {
    @oldest_change = none
  } else if outcome.saved.size == batch.works.size and @time_until_overdue(now) > 0s {
    @oldest_change = @oldest_untried_change
  }

  @saved_open = if outcome.trouble.failure is none { batch.open } else { none }
  @was_busy = outcome.trouble.failure?.reason == :busy
  @outcomes.push(outcome)
  @known.extend(outcome.written)
  if @stage is :last_try_begun { @stage = :last_try_over }
  tried.wake_all()
}

fn Unsaved.take_outcomes(edit self) -> List<Outcome> { replace(edit @outcomes, []) }

fn Unsaved.was_last_try_busy(self) -> Bool { @was_busy }

fn note_outcomes(edit warnings: Warnings) {
  for outcome in Outbox.take_outcomes() { warnings.note_save(outcome.trouble, outcome.saved) }
}

// Tells the player how the saving is going, and has the view run again when a change is overdue.
pub fn report(edit state: App) {
  time_left = Outbox.time_until_overdue(Clock.monotonic())
  note_outcomes(edit state.warnings)
  state.warnings.refresh(state.id, time_left == 0s, id => Outbox.has_changes_to(id))
  if 0s < time_left <= patience { _ = ui.after("overdue", time_left) }
}

// Hands the player's latest changes over to be saved.
pub fn post(edit state: App) {
  Outbox.post(state.take_changes(), state.id, Clock.monotonic())
}

// Saves what's posted while `play` runs, and once more after it. Nothing is being saved once this
// returns.
pub fn while_saving<R>(play: fn() -> R) -> R {
  Outbox.enter(:playing)
  (result, _) = tasks.all(
    () => {
      ending = play()
      catch_up()
      stopped.wake_all()
      ending
    },
    // A signal mustn't throw away a slow try that may be nearly done.
    () => tasks.uncanceled(forever, () => tasks.cancel_on_wake(stopped, keep_saving)),
  )

  result
}

fn keep_saving() {
  while posted.wait_until(() => Outbox.wants_try()) {
    batch = Outbox.batch()
    outcome = saves.save(batch.works, batch.open, batch.known)
    Outbox.settle(batch, outcome, Clock.monotonic())
    _ = posted.wait_until(interval, () => Outbox.current_stage() is :last_try_asked)
  }
}

// Has one more try made, and waits however long that takes, unless there's a signal.
fn catch_up() {
  Outbox.enter(:last_try_asked)
  wait_for_last_try()
  if not tasks.is_canceled() { return }

  tasks.uncanceled(time_to_stop, () => {
    wait_for_last_try()

    // The time may also go to waiting for another window's slow save.
    while Outbox.has_changes() and Outbox.was_last_try_busy() and tasks.sleep(interval) is :woke {
      Outbox.enter(:last_try_asked)
      wait_for_last_try()
    }
  })
}

fn is_last_try_over() -> Bool { Outbox.current_stage() is :last_try_over }

// The view has ended, but its last frame still shows the player's work.
fn wait_for_last_try() {
  while not tried.wait_until(Outbox.time_until_overdue(Clock.monotonic()), is_last_try_over) {
    if tasks.is_canceled() { return }
    if Outbox.time_until_overdue(Clock.monotonic()) == 0s {
      view.show_waiting()
      _ = tried.wait_until(is_last_try_over)
    }
  }
}

// Tells the player what the screen no longer can, and returns whether all the work is saved.
pub fn finish(edit warnings: Warnings) -> Bool {
  warnings.dismiss()  // The screen has shown these.
  note_outcomes(edit warnings)
  warnings.log_on_leaving(Outbox.has_changes())
  not Outbox.has_changes()
}
