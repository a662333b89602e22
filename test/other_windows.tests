// What the whole program does with work that another window has saved.
import file_details
import io
import server/scenarios { HostProcess, becomes_true, consistently, read_file, wait }
import /src/app { App }
import /src/bar { Bar }
import /src/machine { Step }
import /src/saves { first_file }
import /src/work { Work }
import ./onlooker { has_all }
import ./typist { first_design, set_needles, sew, solving, solving_dearly }
import ./windows {
  on_one_disk, on_the_disk, plays, quits, saved_names, screen, start_window, types,
}

test "of three windows, the later work and the lower best stay" with scenarios {
  on_one_disk(() => {
    windows = [1, 2, 3].map(_ => start_window("echo 1"))
    quits(windows[0], solving)
    quits(windows[1], solving_dearly + "nr")
    quits(windows[2], "mmnp")

    window = start_window("echo 1")
    expect has_all(types(window, ""), ["Cost 17 ", "your best 15 "])
    expect types(window, "B" + "l".repeat(15)).contains("Route ↑↑→↓↓←↓←↓↓↓←↑↑→ Cost 15 ")
    expect types(window, "o")
      .contains("echo 1 best 15 machine 15 matched echo 2 machine 12 started")
  })
}

test "whatever fails while two windows save, the best stays, and q tells the truth" with scenarios {
  on_one_disk(() => {
    windows = [1, 2].map(_ => start_window("echo 1"))
    plays("echo 1", solving)
    exit_codes = simulate(() => {
      windows[0].type_text("rxq")
      windows[1].type_text("bnrq")
      windows.map(window => window.wait_for_exit(1m))
    })

    for window in windows { window.signal(:kill) }
    scenarios.power_loss()
    shown = types(start_window("echo 3"), "o")
    expect shown.contains("echo 1 best 15 ") and not shown.contains("set aside")
    if exit_codes[1] == 0 { expect shown.contains("echo 2 machine 12 started") }
  })
}

test "windows on different designs keep no copies, and warn of nothing" with scenarios {
  on_one_disk(() => {
    (first, second) = (start_window("echo 1"), start_window("echo 2"))
    for (window, keys) in [(first, solving), (first, "Uj"), (second, "r")] {
      types(window, keys)
      wait(2s)
    }

    quits(first)
    quits(second, "x")
    third = start_window("echo 1")
    quits(third, "l")
    for window in [first, second, third] {
      output = window.terminal_output()
      expect not output.contains("replaced") and not output.contains("not saved")
    }

    expect saved_names() == ["echo-1.json", "last.json"]
  })
}

test "a route that a window has saved itself needs no copy, even if another made it too"
    with scenarios {
  on_one_disk(() => {
    plays("echo 1", solving)
    windows = [1, 2].map(_ => start_window("echo 1"))
    quits(windows[0], "kh")
    types(windows[1], "kh")
    wait(1s)
    quits(windows[1], "ll")
    expect saved_names() == ["echo-1.json", "last.json"]
  })
}

const replaced = "Other work was replaced and kept."
const ten_stitches = "kkljjhjhjj"

// Brings the first kept copy back as README.md says, and expects those ten stitches.
fn brings_back_ten_stitches() {
  on_the_disk(() => io.copy_file("{first_file}.kept-1", first_file))
  expect has_all(types(start_window("echo 1"), ""), [
    "1:r═",
    "2:y═",
    "3:g═",
    "Route ↑↑→↓↓←↓←↓↓ Cost 10 ",
    " 15 to sew",
  ])
}

test "an older window keeps the route that it replaces, and says so" with scenarios {
  on_one_disk(() => {
    plays("echo 1", "ky")
    windows = [1, 2].map(_ => start_window("echo 1"))
    quits(windows[0], set_needles.trim_prefix("ky") + ten_stitches)
    if each(false, true) {
      windows[1].type_text("l")
      expect becomes_true(2s, () => screen(windows[1]).contains(replaced))
      quits(windows[1])
    } else {
      quits(windows[1], "l")
    }

    expect windows[1].terminal_output().contains("replaced, and kept as echo-1.json.kept-1")
    next = start_window("echo 1")
    expect types(next, "").contains("══1:y══") and not screen(next).contains("2:")
    quits(next)
    brings_back_ten_stitches()
  })
}

test "an older window keeps the route in a file that it removes" with scenarios {
  on_one_disk(() => {
    plays("echo 1", "ky")
    windows = [1, 2].map(_ => start_window("echo 1"))
    quits(windows[0], set_needles.trim_prefix("ky") + ten_stitches)
    quits(windows[1], "x")
    expect windows[1].terminal_output()
      .contains("needles: other work was replaced, and kept as echo-1.json.kept-1")
    expect saved_names() == ["echo-1.json.kept-1", "last.json"]
    brings_back_ten_stitches()
  })
}

test "a copy is still named on leaving, after another design has ended its warning" with scenarios {
  on_one_disk(() => {
    window = start_window("echo 1")
    plays("echo 1", "b")
    window.type_text("r")
    expect becomes_true(1s, () => screen(window).contains(replaced))
    types(window, "nr")
    expect consistently(1s, () => not screen(window).contains(replaced))
    quits(window)
    expect window.terminal_output().count("kept as echo-1.json.kept-1") == 1
  })
}

test "a route is kept if its folder was away at the start" with scenarios {
  on_one_disk(() => {
    on_the_disk(() => {
      io.make_folders("data/drive")
      file_details.make_symlink("drive", "data/needles")
    })

    plays("echo 1", set_needles + ten_stitches)
    on_the_disk(() => io.rename("data/drive", "data/away"))
    window = start_window("echo 1")
    on_the_disk(() => io.rename("data/away", "data/drive"))
    window.type_text("r")
    expect becomes_true(2s, () => screen(window).contains(replaced))
    quits(window)
    brings_back_ten_stitches()
  })
}

// The work in each file of the first design, whether it's the saved one or a copy.
fn files_of_first_design() -> Map<Text, Work> {
  Map.of(saved_names().filter(name => name.starts_with("echo-1.json")), name => {
    contents = read_file("data/needles/{name}") else panic("it's gone")
    (name, Work.decode(first_design, contents) else panic("it's damaged"))
  })
}

// The needles and the steps of the kept route, and those of the best try.
fn routes_in(work: Work?) -> List<(Bar, List<Step>)> {
  game = (work else return []).game
  made = game.tape.machine
  var routes = [(made.bar, made.route + game.tape.undone.reversed())].filter(((setup, steps)) => {
    setup.needles.size + steps.size > 0
  })

  if game.best_try is some(best) { routes.push((best.bar, best.route)) }
  routes
}

// A window, and a model of its game.
type Witness {
  window: HostProcess,
  state: App,
  // The routes that it has loaded or saved.
  known: List<(Bar, List<Step>)>,
  // Those that it made partway through a burst of keys, and so may have saved.
  passed: List<(Bar, List<Step>)> = [],
}

fn Witness.new() -> Witness {
  window = start_window("echo 1")
  saved = files_of_first_design().get("echo-1.json").map(work => work)
  Witness {
    window,
    state: App.new(first_design, if saved is some(work) { [work] } else { [] }),
    known: routes_in(saved),
  }
}

table Burst | keys: Str {
  cursor    | "l"
  needle    | "r"
  remove    | "x"
  stitches  | "\rkh"
  undo      | "u"
  unpick    | "U{"x".repeat(17)}\tx{"hhhhhhhx".repeat(2)}"
  rethread  | "\t"
  finish    | solving
  dear      | solving_dearly
  sew_again | "U{sew}"
}

fn Witness.takes_turn(edit self, burst: Burst) {
  before = files_of_first_design()
  @window.type_text(burst.keys)
  wait(600ms)
  after = files_of_first_design()
  expect before.all((name, work) => name == "echo-1.json" or after.get(name) == work)

  for key in burst.keys.chars {
    typist.types(edit @state, "{key}")
    @passed.append(routes_in(typist.work_in(@state)))
  }

  if @state.take_changes().is_empty() {
    expect after == before
    return
  }

  @known.append(routes_in(typist.work_in(@state)))
  staying = routes_in(after.get("echo-1.json"))
  unknown = routes_in(before.get("echo-1.json"))
    .filter(route => not @known.has(route) and not staying.has(route))
  copies = after.filter((name, _) => name != "echo-1.json")
  if unknown.is_empty() {
    expect copies.all((name, _) => before.has(name))
  } else if not unknown.all(route => @passed.has(route)) {
    expect unknown.all(
      route => @passed.has(route) or copies.any((_, work) => routes_in(work).has(route))
    )
    expect screen(@window).contains(replaced)
  }
}

type Turn = first(Burst) | second(Burst) | restart_first

test "a window keeps a copy of just the routes that it replaces without having had them" (
  turns: List<Turn>,
) with scenarios {
  opening: List<Turn> = each(
    [],
    // In the end, only the dearer best is new to the second window.
    [:first(:dear), :first(:unpick), :second(:finish)],
    [:first(:needle), :second(:needle), :second(:cursor), :first(:remove)],
  )

  on_one_disk(() => {
    var players = [Witness.new(), Witness.new()]
    for turn in opening + turns.first_items(8) {
      match turn {
        :first(burst) => players[0].takes_turn(burst)
        :second(burst) => players[1].takes_turn(burst)
        :restart_first => {
          quits(players[0].window)
          players[0] = Witness.new()
        }
      }
    }
  })
}
