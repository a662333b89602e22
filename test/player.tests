// A player for tests of the screen. A Session runs the view with no terminal, and nothing is saved.
import extra/term_ui as ui
import extra/tui { Frame }
import /src/app { App }
import /src/cloth { Direction, Hole }
import /src/design_id { DesignId }
import /src/events
import /src/level { Level }
import /src/machine { Machine }
import ./onlooker { Marker, Sight }

pub data Player { state: App, session: ui.Session }

pub fn Player.new(level: Level = :echo, number: Int = 1, size: (Int, Int) = (80, 24)) -> Player {
  Player { state: App.new(DesignId { level, number }), session: ui.Session.new(size) }
}

pub fn Player.screen(edit self) -> Frame {
  edit state = @state
  @session.render((edit provider) => with ui.View = edit provider { events.respond(edit state) })
}

// Returns the text on the screen after these keys are typed.
pub fn Player.types(edit self, typed: Str) -> ignorable Text {
  @session.send_keys(typed)
  @screen().text()
}

// Waits as long as a playing route takes for this many steps.
pub fn Player.waits(edit self, steps: Int) {
  for _ in 0..steps {
    @session.advance(250ms)
    @types("")
  }
}

pub fn Player.resizes(edit self, size: (Int, Int)) -> ignorable Text {
  @session.resize(size)
  @types("")
}

// Returns the sewn steps on the Route line, and the faint ones after them.
pub fn Player.route_shown(edit self) -> (Text, Text) {
  rows = @screen().runs()
  row = rows.first_where(runs => runs.any(run => run.text.contains("Route"))) else panic("no route")
  (
    row.filter(run => run.style.bold).map(run => run.text).join(""),
    row.filter(run => run.style.dim).map(run => run.text).join(""),
  )
}

// Reads the screen, and expects it to show the design and the cloth that are judged.
pub fn Player.expect_true_screen(edit self) {
  sight = onlooker.look_at(@screen())
  game = @state.game
  made = @state.demo?.tape.machine else game.tape.machine
  design = game.puzzle.solution.sewn
  match @state.look {
    :both => expect sight.design() == design and sight.thick == made.sewn
    :design => expect sight.thin == design and sight.thick.is_empty()
    :stitches => expect sight.thin.is_empty() and sight.thick == made.sewn
  }

  is_threading = game.phase is :threading and @state.demo is none
  expect sight.cursor
    == if is_threading { some(Hole { column: game.cursor, row: made.bar.row }) } else { none }
  expect_needles(sight, made, are_hidden: @state.look is :design or made.sewn == design)
}

fn expect_needles(sight: Sight, made: Machine, are_hidden: Bool) {
  var on_cloth = List<Marker>(), on_bar = List<Marker>()
  for index, needle in made.bar.needles {
    hole = Hole { column: needle.column + made.shift.dx, row: made.bar.row + made.shift.dy }
    (thread, is_paused) = (needle.thread, made.paused[index])
    is_solid = not is_paused and not made.is_lifted
    on_cloth.push(Marker { text: "{index + 1}", hole, thread, is_solid })

    text = "{index + 1}:{if is_paused { "-" } else { thread.name[..1] }}"
    on_bar.push(Marker { text, hole: Hole { ..hole, row: 0 }, thread, is_solid: not is_paused })
  }

  expect sight.needles == if are_hidden { [] } else { on_cloth }
  expect sight.bar == on_bar
}

table arrow_key(direction: Direction) -> Str {
  :left  => "\x1b[D"
  :right => "\x1b[C"
  :up    => "\x1b[A"
  :down  => "\x1b[B"
}

// Returns the keys that copy the hidden needles and route, in a game that hasn't been touched.
fn solving_keys(solution: Machine) -> Text {
  var typed = "kkk" + "j".repeat(solution.bar.row)
  for needle in solution.bar.needles {
    typed += "h".repeat(18) + "l".repeat(needle.column) + "{needle.thread.letter}"
  }

  typed += "\r"
  for step in solution.route {
    typed += match step {
      :stitch(direction) | :travel(direction) => "{arrow_key(direction)}"
      :pause(index) | :resume(index) => "{index + 1}"
      :cut | :lower => "c"
    }
  }

  typed
}

pub fn Player.solves(edit self) -> ignorable Text {
  @types(solving_keys(@state.game.puzzle.solution))
}
