// Saves in a task of its own, so that a slow disk or another window doesn't hold up the keys.
//
// The view posts its changes to the `Outbox`. The saver tries to save them, and leaves the outcome
// of each try in the `Inbox`, from which the view's warnings are brought up to date.
import tasks
import ./app { App }
import ./backlog { Backlog }
import ./saves { Outcome }
import ./trouble { Warnings }
import ./work { Fingerprint }

// The pause after each try. What changes meanwhile is saved together.
const interval = 250ms

// How long saving may go on after a signal such as SIGHUP.
pub const time_after_signal = 30s

// This is woken when the saver has something to save, or the stage changes.
const nudged = tasks.Notify.new()

// This is woken after each try.
pub const tried = tasks.Notify.new()

pub shared port Outbox = Backlog

pub shared port Inbox = Outcomes { add, take_all }

pub data Outcomes { list: List<Outcome> = [] }

fn Outcomes.add(edit self, take outcome: Outcome) {
  @list.push(outcome)
  tried.wake_all()
}

fn Outcomes.take_all(edit self) -> List<Outcome> { replace(edit @list, []) }

// Hands the player's latest changes over to be saved.
pub fn post(edit state: App) {
  Outbox.post(state.take_changes(), state.id, Clock.monotonic())
  if Outbox.needs_try() { nudged.wake_all() }
}

fn time_until_overdue() -> Duration? { Outbox.time_until_overdue(Clock.monotonic()) }

// Brings the warnings up to date. If a change will be overdue later, this returns how much later,
// and has to be called again then.
pub fn update_warnings(edit state: App) -> Duration? {
  time_left = time_until_overdue()
  is_overdue = time_left == 0s
  note_outcomes(edit state.warnings)
  state.warnings.refresh(state.id, is_overdue, id => Outbox.has_changes_to(id))
  if is_overdue { none } else { time_left }
}

// Tells the player what the screen no longer can, and returns whether all the work is saved.
pub fn finish(edit warnings: Warnings) -> Bool {
  warnings.dismiss()  // The screen has shown these.
  note_outcomes(edit warnings)
  warnings.log_on_leaving(Outbox.has_changes())
  not Outbox.has_changes()
}

fn note_outcomes(edit warnings: Warnings) {
  for outcome in Inbox.take_all() { warnings.note_save(outcome.trouble, outcome.saved) }
}

// What the saver knows of the player. Only `while_saving` changes it, and only in this order.
type Stage = playing | leaving | signaled

shared port Progress = CurrentStage { enter, stage }

type CurrentStage { current: Stage = :playing }

fn CurrentStage.enter(edit self, stage: Stage) {
  @current = stage
  nudged.wake_all()
}

fn CurrentStage.stage(self) -> Stage { @current }

fn is_playing() -> Bool { Progress.stage() is :playing }

fn is_signaled() -> Bool { Progress.stage() is :signaled }

// Saves what's posted while `play` runs, and once more after it. That last try is waited for
// however long it takes, unless there's a signal, and `on_overdue` is called if a change is overdue
// meanwhile. Nothing is being saved once this returns.
//
// `known` has the needles and routes that this window has loaded or written.
pub fn while_saving<R>(
  edit known: Set<Fingerprint>,
  on_overdue: concurrent fn(),
  play: fn() -> R,
) -> R {
  with Progress = CurrentStage {} {
    tasks.cancel_when_with(
      edit known,
      () => {
        result = play()
        Progress.enter(:leaving)

        // This is canceled by a signal, or else by the saver's end, when the stage no longer
        // matters.
        _ = tasks.sleep(forever)
        Progress.enter(:signaled)
        result
      },
      // A signal mustn't throw away a slow try that may be nearly done.
      (edit routes) => tasks.uncanceled(forever, () => {
        _ = tasks.race(
          () => keep_saving(edit routes),
          wait_until_out_of_time,
          () => watch_last_try(on_overdue),
        )
      }),
    )
  }
}

fn keep_saving(edit known: Set<Fingerprint>) {
  while nudged.wait_until(() => Outbox.needs_try() or not is_playing()) and is_playing() {
    _ = try_saving(edit known)
    _ = nudged.wait_until(interval, () => not is_playing())
  }

  // This is the last try. After a signal, the time may also go to waiting for another window.
  loop {
    is_busy = try_saving(edit known).trouble.failure?.reason == :busy
    should_retry = is_busy and is_signaled() and Outbox.has_changes()
    if not should_retry or tasks.sleep(interval) is not :woke { return }
  }
}

fn try_saving(edit known: Set<Fingerprint>) -> Outcome {
  batch = Outbox.begin_try()
  outcome = saves.save(batch.works, batch.open, known)
  known.extend(outcome.written)
  Outbox.end_try(batch, outcome, Clock.monotonic())
  Inbox.add(outcome)
  outcome
}

fn wait_until_out_of_time() {
  if nudged.wait_until(is_signaled) { _ = tasks.sleep(time_after_signal) }
}

// The view has ended by the last try, so it can't warn of it. This runs until it's canceled.
fn watch_last_try(on_overdue: fn()) {
  if nudged.wait_until(() => not is_playing()) and becomes_overdue() { on_overdue() }
  _ = tasks.sleep(forever)
}

// Waits until a change is overdue. Returns false if all are saved in time, or this is canceled.
fn becomes_overdue() -> Bool {
  loop {
    time_left = time_until_overdue() else return false
    if time_left == 0s { return true }
    if tasks.sleep(time_left) is not :woke { return false }
  }
}
