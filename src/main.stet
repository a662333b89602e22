// needles
//
// Runs the puzzle on the terminal until the player quits.
import cli
import io
import screen_io { ScreenIo }
import terminal
import extra/term_ui as ui
import ./app { App, DesignId }
import ./level { Level }
import ./puzzle { DesignNumber }
import ./view

// Every Needle at Once, an embroidery puzzle.
data Options {
  level: Level = :echo,   // echo, neighbors, overlay, rest, leap or sampler
  design: DesignNumber?,  // the number of the design, or else a random one
}

Options is cli.Cli { level as "LEVEL", design as "DESIGN" }

// A random design has a short number, so that it's easy to pass on to a friend.
const random_designs = 999

// How long the program has to finish after a signal such as SIGTERM.
const time_to_stop = 5s

// Takes over the terminal, runs the view until it ends, and then puts the terminal back.
fn run_on_screen(edit state: App) -> ui.Ending {
  options = ui.Options { uses_mouse: false, uses_alt: false }
  (ending, received) = terminal.full_screen(time_to_stop, screen => with ScreenIo = screen.io() {
    ui.run(edit state, options, (edit draft, edit provider) => with ui.View = edit provider {
      view.show(edit draft)
    })
  })

  // If a signal stopped the program, it exits by that signal once main has returned.
  if received is some(signal) { Signals.exit_with_signal(signal) }
  ending
}

fn main() -> u8 {
  options = cli.read<Options>("needles") catch e { return cli.report(e) }
  number = options.design else (1 + Random.below(random_designs))
  var state = App.new(DesignId { level: options.level, number })
  palette = terminal.palette(:output)
  state.has_letters = palette is :plain | :no_color
  state.has_few_colors = palette is :ansi16
  ending = run_on_screen(edit state) catch e {
    return io.report(1, "needles: can't use the terminal: {e}")
  }

  match ending {
    :quit => 0
    :interrupted => 130  // as a shell reports Ctrl-C
  }
}
