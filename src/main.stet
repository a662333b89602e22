// needles
//
// Runs the puzzle on the terminal until the player quits.
import cli
import io
import screen_io { ScreenIo }
import tasks
import terminal
import extra/term_ui as ui
import ./app { App }
import ./autosave { Inbox, Outbox, Outcomes }
import ./backlog { Backlog }
import ./design_id { DesignId }
import ./events
import ./level { Level }
import ./puzzle { DesignNumber }
import ./saves { Loaded }
import ./trouble { Warnings }
import ./view
import ./work { Fingerprint }

// Every Needle at Once, an embroidery puzzle. With no arguments, it opens the design that you
// were last on.
data Options {
  level: Level?,          // echo, neighbors, overlay, rest, leap or sampler
  design: DesignNumber?,  // the number of the design, or else a random one
}

Options is cli.Cli { level as "LEVEL", design as "DESIGN" }

// A random design has a short number, so that it's easy to pass on to a friend.
const random_designs = 999

// After a signal, the program outlasts its saving by a second, to say if that didn't succeed.
const time_to_exit = autosave.time_after_signal + 1s

fn Options.first_design(self, last: DesignId?) -> DesignId {
  if @level is none and last is some(id) { return id }
  DesignId { level: @level else :echo, number: @design else (1 + Random.below(random_designs)) }
}

fn start(options: Options, loaded: Loaded) -> App {
  var state = App.new(options.first_design(loaded.last), loaded.works)
  state.warnings = Warnings.new(loaded.trouble)
  palette = terminal.palette(:output)
  state.has_letters = palette is :plain | :no_color
  state.has_few_colors = palette is :ansi16
  state
}

fn respond_and_save(edit state: App) {
  if autosave.update_warnings(edit state) is some(delay) { _ = ui.after("overdue", delay) }
  events.respond(edit state)
  autosave.post(edit state)
}

// Runs the view until it ends, and its last save is over.
fn run_view(edit state: App, edit known: Set<Fingerprint>) -> ui.Ending {
  options = ui.Options { uses_mouse: false, uses_alt: false, redraw_on: autosave.tried }
  autosave.while_saving(edit known, view.show_waiting, () => {
    ending = ui.run(
      edit state,
      options,
      (edit draft, edit provider) => with ui.View = edit provider { respond_and_save(edit draft) },
    )

    autosave.post(edit state)
    ending
  })
}

// Plays until the player leaves, and returns the exit code.
fn play(options: Options) -> u8 {
  loaded = saves.load()
  var state = start(options, loaded), known = loaded.fingerprints()
  with Outbox = Backlog.new(state.id), Inbox = Outcomes {} {
    var ending = run_view(edit state, edit known)

    // The game is only suspended between views, when it can't be holding the folder's lock.
    while replace(edit state.wants_to_suspend, false) and not tasks.is_canceled() {
      _ = ScreenIo.suspend()
      ending = run_view(edit state, edit known)
    }

    is_saved = autosave.finish(edit state.warnings)
    match ending {
      :quit => if is_saved { 0 } else { 1 }
      :interrupted => 130  // as a shell reports Ctrl-C
    }
  }
}

pub fn main() -> u8 {
  options = cli.read<Options>("needles") catch e { return cli.report(e) }

  // The last save is made before the terminal is put back, so that a second Ctrl-C can't stop it.
  (exit_code, received) = terminal.full_screen(time_to_exit, screen => with ScreenIo = screen.io() {
    play(options)
  }) catch e {
    return io.report(1, "needles: can't use the terminal: {e}")
  }

  // If a signal stopped the program, it exits by that signal once main has returned.
  if received is some(signal) { Signals.exit_with_signal(signal) }
  exit_code
}
