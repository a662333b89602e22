import server/scenarios
import /test/player { Player }
import /test/windows

const all_keys = "hjklrygbx<>\r\tc126uURmBon[]vt? "

type Typed = Int where 0 <= it < 30

// Something that a player may do, besides quitting.
type Happening = key(Typed) | help | list | resize(is_wide: Bool, is_tall: Bool) | wait

fn Player.goes_through(edit self, happening: Happening) {
  match happening {
    :key(at) => @types(all_keys[at..at + 1])
    :help => @types("?")
    :list => @types("o")
    :resize(is_wide, is_tall) =>
      @resizes((if is_wide { 79 } else { 78 }, if is_tall { 24 } else { 23 }))
    :wait => @waits(1)
  }
}

// Returns a player who is setting needles, has steps to redo, or is watching the machine.
fn each_busy_player() -> Player {
  var player = Player.new()
  player.types(each("rllb", "rllb\rlkhuu", "m "))
  player
}

// Keys

test "no keys break the screen, or win without sewing the design" (
  typed: List<Typed>,
  starts_solved: Bool,
) {
  var player = Player.new()
  if starts_solved { player.solves() } else { player.types("rllb\r") }
  for at in typed.first_items(40) {
    screen = player.types(all_keys[at..at + 1])
    game = player.state.game
    expect screen.contains("Every Needle at Once")
    if screen.contains("Finished") { expect game.tape.machine.sewn == game.puzzle.design() }
    if not player.state.is_help_open and player.state.list is none { player.expect_true_screen() }
  }
}

test "Ctrl-J isn't taken for j" {
  var player = Player.new()
  before = player.types("r\r")
  player.session.send_event(:key(:char('j'), :ctrl))
  expect player.types("") == before
}

test "Backspace works on a terminal that sends it as Ctrl-H" {
  var player = Player.new()
  expect not player.types("r\x08").contains("1:r")
  expect player.types("r\rk\x08").contains("Cost   0 for") and player.route_shown() == ("", "↑")
}

test "Alt-j sews, but Alt-Up, a paste and the cloth's keys in the list do nothing" with scenarios {
  windows.on_one_disk(() => {
    window = windows.start_window("echo 1")
    sewn = windows.types(window, "r\r\x1bj")
    expect sewn.contains("Route ↓ Cost 1 ")
    expect windows.types(window, "\x1b[1;3A\x1b[200~hhq\x1b[201~") == sewn
    expect window.exit_code() is none

    list = windows.types(window, "o")
    expect list.contains("1 started")
    for key in "mBnp][vt?".chars { expect windows.types(window, "{key}") == list }
    windows.quits(window)
  })
}

test "on any screen, a key does the same whichever way a terminal sends it" (
  happenings: List<Happening>,
) {
  (usual, other) = each(
    ("\x7f", "\x08"),       // Backspace
    ("\x1b[A", "\x1bOA"),   // Up
    ("\x1b[H", "\x1b[1~"),  // Home
    ("\x1b[F", "\x1b[4~"),  // End
  )

  opening = each("rllb", "rllb\rlkhu", "m ", "r?", "ro")
  states = [usual, other].map(sent => {
    var player = Player.new()
    player.types(opening)
    for happening in happenings.first_items(6) { player.goes_through(happening) }
    player.types(sent)
    player.state
  })

  expect states[0] == states[1]
}

// A hidden cloth

test "a key in a small terminal doesn't sew, or discard the kept route" {
  var player = Player.new()
  before = player.types("r\rlkhuu")
  player.resizes((60, 20))
  player.types("j")
  expect player.resizes((80, 24)) == before
}

test "keys count exactly while the page is shown, and time while the cloth is" (
  happenings: List<Happening>,
) {
  var player = each_busy_player()

  // This player's terminal always fits, and they go through only what the other could see.
  var steady = Player { state: copy player.state, session: ui.Session.new((80, 24)) }
  steady.types("")

  // A quick run draws few inputs, so each begins with some time at one of the four screens.
  opening: List<Happening> = [each(Happening.wait, :help, :list, :resize(false, true)), :wait]
  for happening in opening + happenings.first_items(12) {
    screen = player.types("")
    is_seen = match happening {
      :key(_) | :help | :list => screen.contains("Every Needle at Once")
      :wait => screen.contains("╭")
      :resize(_, _) => false
    }

    if is_seen { steady.goes_through(happening) }
    player.goes_through(happening)
    expect player.state == steady.state
  }
}

// Quitting

test "a small terminal is told what's needed, and q still quits" {
  var player = Player.new(size: (60, 20))
  expect player.types("").contains("79 by 24")
  player.types("q")
  expect player.session.has_quit()
}

test "q quits from a small terminal, even if the help was open" {
  var player = Player.new()
  player.types("?")
  expect player.resizes((60, 20)).contains("q to quit")
  player.types("q")
  expect player.session.has_quit()
}

test "q quits exactly when the screen says that it does" (happenings: List<Happening>) {
  var player = each_busy_player()
  for happening in happenings.first_items(12) { player.goes_through(happening) }

  screen = player.types("").words().list().join(" ")
  expect not player.session.has_quit()
  player.types("q")
  expect player.session.has_quit() == (screen.contains("q quit") or screen.contains("q to quit"))
}

test "q and Ctrl-Z work on a terminal of any size" with scenarios {
  windows.on_one_disk(() => {
    window = windows.start_window("echo 1")
    (columns, rows) = each((0, 0), (0, 24), (1, 1), (60, 20), (80, 24))
    window.resize(columns, rows)
    windows.types(window, "")

    // It leaves the full screen as it suspends.
    windows.types(window, "\x1a")
    expect window.terminal_output().contains("\x1b[?1049l") and window.exit_code() is none
    windows.quits(window)
  })
}
