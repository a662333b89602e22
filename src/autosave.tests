// These tests run copies of the whole program, one after another or at once, on one simulated disk.
import file_details
import io
import extra/tui
import server/scenarios {
  HostProcess, becomes_true, consistently, read_file, start_command, wait, write_file,
}
import /test/onlooker { has_all }
import /test/typist {
  first_design, set_needles, sew, solving, solving_dearly, solving_echo_2, solving_overlay_170,
}
import ./bar { Bar }
import ./machine { Step }
import ./main
import ./saves { first_file }

fn on_one_disk(scene: fn()) {
  scenarios.run(main.main, autostart: false, settings: ["XDG_DATA_HOME=data"], scene: () => scene())
}

fn screen(window: HostProcess) -> Text {
  var pane = tui.Pane.new(80, 24, 0)
  _ = pane.push(window.terminal_output().bytes)
  pane.frame(0).text()
}

fn start_window(arguments: Str) -> HostProcess {
  window = start_command(arguments, has_terminal: true)
  expect becomes_true(1s, () => screen(window).contains("q quit"))
  window
}

// Returns the screen a moment after these keys, with single spaces.
fn types(window: HostProcess, keys: Str) -> ignorable Text {
  window.type_text(keys)
  wait(100ms)
  screen(window).words().list().join(" ")
}

fn quits(window: HostProcess, keys: Str = "") {
  window.type_text("{keys}q")
  expect window.wait_for_exit(5s) == 0
}

fn plays(arguments: Str, keys: Str) { quits(start_window(arguments), keys) }

test "a new start has the last design, with its sewn and undone steps" with scenarios {
  on_one_disk(() => {
    plays("echo 1", "{solving}uuu")
    window = start_window("")
    expect has_all(types(window, ""), [
      "echo · design 1 ",
      "Cost 12 ",
      " 9 to sew",
      "your best 15 · machine 15",
    ])
    expect has_all(types(window, "R"), ["Finished", "Cost 15 "])
  })
}

test "arguments choose the design, and it's the last one even if it has no work" with scenarios {
  on_one_disk(() => {
    plays("leap 1000", "rn")
    expect types(start_window(""), "").contains("leap · design 1001 ")
    expect types(start_window("leap 1000"), "").contains("1:r")

    // No random design has so high a number.
    level = each("echo", "leap")
    shown = types(start_window(level), "")
    expect shown.contains("{level} · design") and not shown.contains("design 1000")
  })
}

test "whose pauses are whose is saved" with scenarios {
  on_one_disk(() => {
    plays("rest 5", "jjlllgllllr\rkhkklk1hhhhhh1jljjhj\thhhhhhhhr")
    shown = types(start_window("rest 5"), "\rR")
    expect has_all(shown, ["Finished", "Cost 20 ", "Route ↑←↑↑→↑-2←←←←←←+2↓→↓↓←↓ "])
  })
}

test "a drop is saved, even if it leaves a resume with no pause" with scenarios {
  on_one_disk(() => {
    plays("echo 1", "{solving}2h2luuuu")
    plays("", "x")

    window = start_window("")
    shown = types(window, "R")
    expect has_all(shown, ["→←+2→ Cost 16 ", "doesn't follow", "your best 15"])
    expect has_all(types(window, "xR"), ["→←→ Cost 17 ", "Finished"])
    expect not shown.contains("set aside")
  })
}

const best_route = "Route ↑↑→↓↓←↓←↓↓↓←↑↑→ Cost 15 "

test "the best route is saved" with scenarios {
  on_one_disk(() => {
    earlier = start_window("echo 1")
    expect types(earlier, "B").contains("no best yet")
    quits(earlier, "{solving}Uj")

    window = start_window("")
    expect has_all(types(window, "B" + "l".repeat(15)), [best_route, "your best route"])
    expect types(window, "m" + "l".repeat(15)).contains("Route ↓↓←↑↑→↑→↑→↑↑←↓↓ ")
    expect has_all(types(window, "\x1b"), ["Route ↓ Cost 1 ", "42 to sew"])
  })
}

test "the list has the work of earlier runs, and loses a design with none" with scenarios {
  on_one_disk(() => {
    plays("leap 1", "r")
    plays("overlay 170", solving_overlay_170)
    plays("echo 2", solving_echo_2)
    plays("echo 1", solving)

    window = start_window("echo 3")
    three = "> echo 1 best 15 machine 15 matched echo 2 best 14 machine 12 finished "
      + "overlay 170 best 18 machine 19 beaten"
    counts = "1 finished · 1 matched · 1 beaten"
    expect types(window, "o").contains("1 started · {counts} {three} leap 1 machine 24 started ↑")
    expect has_all(types(window, "jjjjj\r"), ["leap · design 1 ", "══1:r══"])
    quits(window, "x")
    expect types(start_window(""), "o").contains("0 started · {counts} {three} ↑")
  })
}

test "of three windows, the later work and the lower best stay" with scenarios {
  on_one_disk(() => {
    windows = [1, 2, 3].map(_ => start_window("echo 1"))
    quits(windows[0], solving)
    quits(windows[1], solving_dearly + "nr")
    quits(windows[2], "mmnp")

    window = start_window("echo 1")
    expect has_all(types(window, ""), ["Cost 17 ", "your best 15 "])
    expect types(window, "B" + "l".repeat(15)).contains(best_route)
    expect types(window, "o")
      .contains("echo 1 best 15 machine 15 matched echo 2 machine 12 started")
  })
}

test "a change outlasts a kill or a power cut a second later" with scenarios {
  on_one_disk(() => {
    window = start_window("echo 2")
    types(window, "p{solving}{each("", "?", "o", "m ")}")
    if each(false, true) { window.resize(60, 20) }
    wait(900ms)
    if each(false, true) { window.signal(:kill) } else { scenarios.power_loss() }
    expect has_all(types(start_window(""), ""), ["design 1 ", "Finished", "your best 15 "])
  })
}

test "work is saved at Ctrl-C, and when the terminal closes" with scenarios {
  on_one_disk(() => {
    window = start_window("echo 1")
    expect types(window, solving).contains("Finished")

    // The finish came in the pause between two saves.
    expect not (read_file("data/needles/echo-1.json") else "").contains("best")
    match each("Ctrl-C", "hangup", "end of input", "SIGTERM") {
      "Ctrl-C" => window.type_text("\x03")
      "hangup" => window.signal(:hup)
      "end of input" => window.close_input()
      else => window.signal(:term)
    }

    expect window.wait_for_exit(5s) is some(code) and code != 0
    expect types(start_window(""), "").contains("your best 15 ")
  })
}

test "damaged work is set aside once, and play and saving go on" with scenarios {
  on_one_disk(() => {
    plays("echo 1", solving)
    for name in ["echo-1.json", "last.json"] { write_file("data/needles/{name}", "moth") }

    damaged = start_window(each("echo 1", ""))
    shown = types(damaged, "")
    expect shown.contains("saved work was set aside") and not shown.contains("═")
    expect not shown.contains("your best")
    quits(damaged, "r")

    again = types(start_window(""), "")
    expect again.contains("══1:r══") and not again.contains("set aside")
    expect read_file("data/needles/echo-1.json.damaged-1") == "moth"
  })
}

test "the player is told of damage that a save meets, even the last one" with scenarios {
  on_one_disk(() => {
    window = start_window("echo 1")
    write_file("data/needles/echo-1.json", "moth")
    types(window, "r")
    expect becomes_true(1s, () => screen(window).contains("saved work was set aside"))

    wait(1s)
    write_file("data/needles/last.json", "moth")
    quits(window)
    expect window.terminal_output().contains("needles: damaged saved work was set aside")
  })
}

test "if the folder's name is taken, play goes on, and q says why work is unsaved" with scenarios {
  on_one_disk(() => {
    write_file("data/needles", "mine")
    window = start_window("echo 1")
    expect has_all(types(window, solving), ["Finished", "not saved"])

    (key, exit_code) = each(("q", 1), ("\x03", 130))
    window.type_text(key)
    expect window.wait_for_exit(5s) == exit_code and read_file("data/needles") == "mine"
    expect window.terminal_output().contains("needles: your work is not saved: \"data/needles\"")
  })
}

test "with no work to save, q is a success even if saving fails" with scenarios {
  on_one_disk(() => {
    write_file("data/needles", "mine")
    plays("echo 1", "mn")
  })
}

test "a later try saves all that failed, with no key or at q" with scenarios {
  on_one_disk(() => {
    write_file("data/needles", "mine")
    window = start_window("echo 1")
    types(window, "{solving}nr")
    expect consistently(2s, () => screen(window).contains("not saved"))

    scenarios.remove_file("data/needles")
    if each(false, true) {
      quits(window)
    } else {
      wait(1s)
      expect not screen(window).contains("not saved")
      window.signal(:kill)
    }

    expect types(start_window(""), "o").contains("best 15 machine 15 matched > echo 2 ")
  })
}

test "a change that's made during a slow save is saved too" with scenarios {
  on_one_disk(() => {
    window = start_window("echo 1")
    scenarios.set_disk_fault(:slow(200ms))
    types(window, "r")
    types(window, "lb")
    wait(5s)
    window.signal(:kill)
    scenarios.set_disk_fault(:ok)
    expect types(start_window(""), "").contains("1:r═2:b")
  })
}

test "whatever fails while two windows save, the best stays, and q tells the truth" with scenarios {
  on_one_disk(() => {
    windows = [1, 2].map(_ => start_window("echo 1"))
    plays("echo 1", solving)
    exit_codes = simulate(() => {
      windows[0].type_text("rxq")
      windows[1].type_text("bnrq")
      windows.map(window => window.wait_for_exit(1m))
    })

    for window in windows { window.signal(:kill) }
    scenarios.power_loss()
    shown = types(start_window("echo 3"), "o")
    expect shown.contains("echo 1 best 15 ") and not shown.contains("set aside")
    if exit_codes[1] == 0 { expect shown.contains("echo 2 machine 12 started") }
  })
}

test "Ctrl-Z saves before it suspends" with scenarios {
  on_one_disk(() => {
    window = start_window("echo 1")
    window.type_text("{solving}\x1a")

    // It leaves the full screen as it suspends.
    while not window.terminal_output().contains("\x1b[?1049l") { wait(10ms) }
    window.signal(:kill)
    expect types(start_window(""), "").contains("your best 15 ")
  })
}

// What can keep a save waiting. `lock` stands for another window's slow save.
type Holdup = hung_disk | lock

fn during(holdup: Holdup, scene: fn()) {
  match holdup {
    :hung_disk => {
      scenarios.set_disk_fault(:stalled("data/needles"))
      scene()
      scenarios.set_disk_fault(:ok)
    }
    :lock => scenarios.main_host().run_function(() => {
      _lock = io.lock("data/needles/")
      scene()
    })
  }
}

// What a player may do while a save is waiting.
type Move = nothing | keep_sewing | open_another | list | shrink | suspend | quit | ctrl_c | sigterm

fn makes(window: HostProcess, move: Move) {
  match move {
    :nothing => {}
    :keep_sewing => window.type_text("hl")
    :open_another => window.type_text("n")
    :list => window.type_text("o")
    :shrink => window.resize(78, 24)
    :suspend => window.type_text("\x1a")
    :quit => window.type_text("q")
    :ctrl_c => window.type_text("\x03")
    :sigterm => window.signal(:term)
  }
}

test "whatever holds a change up, the screen says so from two seconds until it's saved"
    with scenarios {
  at = each(1ms, 900ms, 1899ms)
  on_one_disk(() => {
    window = start_window("echo 1")
    wait(1s)
    during(each(Holdup.all), () => {
      window.type_text(solving)
      wait(at)
      makes(window, each(Move.all))
      wait(1900ms - at)
      expect not screen(window).contains("not saved")
      wait(200ms)
      expect consistently(500ms, () => screen(window).contains("not saved"))
    })

    expect becomes_true(1s, () => not screen(window).contains("not saved"))
    window.signal(:kill)
    expect types(start_window("echo 1"), "").contains("your best 15 ")
  })
}

test "steady play isn't warned of while each change is saved in time" with scenarios {
  on_one_disk(() => {
    window = start_window("echo 1")
    types(window, solving)
    scenarios.set_disk_fault(:slow(100ms))
    for at in 0..60 {
      expect not types(window, if at % 2 == 0 { "h" } else { "l" }).contains("not saved")
    }
  })
}

test "after a signal or a closed terminal, the last save has 30 seconds" with scenarios {
  on_one_disk(() => {
    window = start_window("echo 1")
    wait(1s)
    during(each(Holdup.all), () => {
      types(window, solving + each("", "q", "\x1a"))
      window.signal(each(:hup, :term))
      wait(each(0s, 6s, 29s))
    })

    expect window.wait_for_exit(1s) is some(code) and code != 0
    expect types(start_window("echo 1"), "").contains("your best 15 ")
  })
}

test "30 seconds after a signal, the game gives up and says so" with scenarios {
  on_one_disk(() => {
    window = start_window("echo 1")
    wait(1s)
    during(each(Holdup.all), () => {
      types(window, solving)
      window.signal(:term)
      expect window.wait_for_exit(29900ms) is none and window.wait_for_exit(200ms) == 143
      expect window.terminal_output().contains("needles: your work is not saved: ")
    })
  })
}

fn on_the_disk(change: fn() fails io.Error) { scenarios.main_host().run_function(() => change()) }

test "work that may not be read is named and left alone, and comes back" with scenarios {
  on_one_disk(() => {
    plays("echo 1", solving)
    saved = read_file("data/needles/echo-1.json")
    on_the_disk(() => file_details.chmod(first_file, 0o200))

    window = start_window("echo 1")
    expect types(window, "").contains("Work on echo 1 couldn't be read.")
    types(window, "r")
    expect becomes_true(1s, () => screen(window).contains("not saved"))
    window.type_text("nrq")
    expect window.wait_for_exit(5s) == 1 and not window.terminal_output().contains("amaged")
    expect read_file("data/needles/echo-1.json") == saved

    on_the_disk(() => file_details.chmod(first_file, 0o600))
    again = start_window("echo 1")
    expect has_all(types(again, ""), ["Finished", "your best 15 "])
    expect types(again, "n").contains("══1:r══")
  })
}

test "a link to good work is left alone" with scenarios {
  on_one_disk(() => {
    plays("echo 1", solving)
    saved = read_file("data/needles/echo-1.json")
    on_the_disk(() => {
      io.rename(first_file, "data/elsewhere")
      file_details.make_symlink("../elsewhere", first_file)
    })

    window = start_window("echo 1")
    expect types(window, "").contains("Work on echo 1 couldn't be read.")
    quits(window)
    expect not window.terminal_output().contains("amaged")
    expect read_file("data/elsewhere") == saved
    on_the_disk(() => {
      expect file_details.link_target(first_file) == "../elsewhere".bytes
    })
  })
}

test "the first design that can't be read is named, and then any that's opened" with scenarios {
  on_one_disk(() => {
    for design in ["leap 1", "overlay 10", "overlay 9"] {
      plays(design, "r")
      on_the_disk(() => file_details.chmod("data/needles/{design.replace(" ", "-")}.json", 0))
    }

    window = start_window("overlay 8")
    expect types(window, "").contains("Work on overlay 9 couldn't be read.")
    expect not types(window, "p").contains("couldn't be read")
    expect types(window, "nnn").contains("Work on overlay 10 couldn't be read.")
    quits(window)
  })
}

test "a file that can't be read during play is named until its work is saved" with scenarios {
  on_one_disk(() => {
    plays("echo 1", solving)
    window = start_window("echo 1")
    on_the_disk(() => file_details.chmod(first_file, 0))
    types(window, "un")
    wait(1s)
    expect types(window, "n").contains("Work not saved. Work on echo 1 couldn't be read.")

    on_the_disk(() => file_details.chmod(first_file, 0o600))
    expect becomes_true(1s, () => screen(window).contains("Find the shape"))
    quits(window)
    expect has_all(types(start_window("echo 1"), ""), ["Cost 14 ", "your best 15 "])
  })
}

const replaced = "Other work was replaced and kept."
const ten_stitches = "kkljjhjhjj"

// Brings the first kept copy back as README.md says, and expects those ten stitches.
fn brings_back_ten_stitches() {
  on_the_disk(() => io.copy_file("{first_file}.kept-1", first_file))
  expect has_all(types(start_window("echo 1"), ""), [
    "1:r═",
    "2:y═",
    "3:g═",
    "Route ↑↑→↓↓←↓←↓↓ Cost 10 ",
    " 15 to sew",
  ])
}

test "an older window keeps the route that it replaces, and says so" with scenarios {
  on_one_disk(() => {
    plays("echo 1", "ky")
    windows = [1, 2].map(_ => start_window("echo 1"))
    quits(windows[0], set_needles.trim_prefix("ky") + ten_stitches)
    if each(false, true) {
      windows[1].type_text("l")
      expect becomes_true(2s, () => screen(windows[1]).contains(replaced))
      quits(windows[1])
    } else {
      quits(windows[1], "l")
    }

    expect windows[1].terminal_output().contains("replaced, and kept as echo-1.json.kept-1")
    next = start_window("echo 1")
    expect types(next, "").contains("══1:y══") and not screen(next).contains("2:")
    quits(next)
    brings_back_ten_stitches()
  })
}

test "a route is kept if its folder was away at the start" with scenarios {
  on_one_disk(() => {
    on_the_disk(() => {
      io.make_folders("data/drive")
      file_details.make_symlink("drive", "data/needles")
    })

    plays("echo 1", set_needles + ten_stitches)
    on_the_disk(() => io.rename("data/drive", "data/away"))
    window = start_window("echo 1")
    on_the_disk(() => io.rename("data/away", "data/drive"))
    window.type_text("r")
    expect becomes_true(2s, () => screen(window).contains(replaced))
    quits(window)
    brings_back_ten_stitches()
  })
}

fn saved_names() -> List<Text> {
  scenarios.main_host().run_function(() => io.list_names("data/needles"))
}

test "windows on different designs keep no copies, and warn of nothing" with scenarios {
  on_one_disk(() => {
    (first, second) = (start_window("echo 1"), start_window("echo 2"))
    for (window, keys) in [(first, solving), (first, "Uj"), (second, "r")] {
      types(window, keys)
      wait(2s)
    }

    quits(first)
    quits(second, "x")
    third = start_window("echo 1")
    quits(third, "l")
    for window in [first, second, third] {
      output = window.terminal_output()
      expect not output.contains("replaced") and not output.contains("not saved")
    }

    expect saved_names() == ["echo-1.json", "last.json"]
  })
}

// The work in each file of the first design, whether it's the saved one or a copy.
fn files_of_first_design() -> Map<Text, Work> {
  Map.of(saved_names().filter(name => name.starts_with("echo-1.json")), name => {
    contents = read_file("data/needles/{name}") else panic("it's gone")
    (name, Work.decode(first_design, contents) else panic("it's damaged"))
  })
}

// The needles and the steps of the kept route, and those of the best try.
fn routes_in(work: Work?) -> List<(Bar, List<Step>)> {
  game = (work else return []).game
  made = game.tape.machine
  var routes = [(made.bar, made.route + game.tape.undone.reversed())].filter(((setup, steps)) => {
    setup.needles.size + steps.size > 0
  })

  if game.best_try is some(best) { routes.push((best.bar, best.route)) }
  routes
}

// A window, and a model of its game.
type Witness {
  window: HostProcess,
  state: App,
  // The routes that it has loaded or saved.
  known: List<(Bar, List<Step>)>,
  // Those that it made partway through a burst of keys, and so may have saved.
  passed: List<(Bar, List<Step>)> = [],
}

fn Witness.new() -> Witness {
  window = start_window("echo 1")
  saved = files_of_first_design().get("echo-1.json").map(work => work)
  Witness {
    window,
    state: App.new(first_design, if saved is some(work) { [work] } else { [] }),
    known: routes_in(saved),
  }
}

table Burst | keys: Str {
  cursor    | "l"
  needle    | "r"
  remove    | "x"
  stitches  | "\rkh"
  undo      | "u"
  unpick    | "U{"x".repeat(17)}\tx{"hhhhhhhx".repeat(2)}"
  rethread  | "\t"
  finish    | solving
  dear      | solving_dearly
  sew_again | "U{sew}"
}

type Turn = first(Burst) | second(Burst) | restart_first

test "a window keeps a copy of just the routes that it replaces without having had them" (
  turns: List<Turn>,
) with scenarios {
  opening: List<Turn> = each(
    [],
    // In the end, only the dearer best is new to the second window.
    [:first(:dear), :first(:unpick), :second(:finish)],
    [:first(:needle), :second(:needle), :second(:cursor), :first(:remove)],
  )

  on_one_disk(() => {
    var players = [Witness.new(), Witness.new()]
    for turn in opening + turns.first_items(8) {
      match turn {
        :first(burst) => players[0].takes_turn(burst)
        :second(burst) => players[1].takes_turn(burst)
        :restart_first => {
          quits(players[0].window)
          players[0] = Witness.new()
        }
      }
    }
  })
}

fn Witness.takes_turn(edit self, burst: Burst) {
  before = files_of_first_design()
  @window.type_text(burst.keys)
  wait(600ms)
  after = files_of_first_design()
  expect before.all((name, work) => name == "echo-1.json" or after.get(name) == work)

  for key in burst.keys.chars {
    typist.types(edit @state, "{key}")
    @passed.append(routes_in(typist.work_in(@state)))
  }

  if @state.take_changes().is_empty() {
    expect after == before
    return
  }

  @known.append(routes_in(typist.work_in(@state)))
  staying = routes_in(after.get("echo-1.json"))
  unknown = routes_in(before.get("echo-1.json"))
    .filter(route => not @known.has(route) and not staying.has(route))
  copies = after.filter((name, _) => name != "echo-1.json")
  if unknown.is_empty() {
    expect copies.all((name, _) => before.has(name))
  } else if not unknown.all(route => @passed.has(route)) {
    expect unknown.all(
      route => @passed.has(route) or copies.any((_, work) => routes_in(work).has(route))
    )
    expect screen(@window).contains(replaced)
  }
}

test "a route that a window has saved itself needs no copy, even if another made it too"
    with scenarios {
  on_one_disk(() => {
    plays("echo 1", solving)
    windows = [1, 2].map(_ => start_window("echo 1"))
    quits(windows[0], "kh")
    types(windows[1], "kh")
    wait(1s)
    quits(windows[1], "ll")
    expect saved_names() == ["echo-1.json", "last.json"]
  })
}
