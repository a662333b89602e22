import file_details
import sim
import system { FakeDisk, FakeEnv }
import /test/typist { first_design, solving, solving_dearly, work_after }

fn home() -> FakeEnv {
  var env = FakeEnv.new()
  env.vars["XDG_DATA_HOME"] = "data"
  env
}

with Env = home(), Fs, Disk, FileInfo, FileControl = FakeDisk.new()

pub const first_file: Path = "data/needles/echo-1.json"

// Saves as a window that has just started.
fn saves(typed: Str) {
  work = work_after(typed)
  outcome = save([work], work.id, load().fingerprints())
  expect outcome == Outcome { saved: Set.of([work.id]), written: work.fingerprints() }
}

// Whether the player would be told that some work couldn't be read.
fn Loaded.is_partial(self) -> Bool { @trouble.has_load_failed or not @trouble.unread.is_empty() }

test "with no folder, nothing is saved" { expect load() == Loaded {} }

test "the work on each design is loaded, with the last design" {
  saves("nr")
  saves(solving + "uu")
  expect load()
    == Loaded { works: [work_after(solving + "uu"), work_after("nr")], last: first_design }
}

test "the folder is under ~/.local/share if XDG_DATA_HOME is unset or empty" {
  Env.vars["HOME"] = "home"
  if each(false, true) {
    Env.vars["XDG_DATA_HOME"] = ""
  } else {
    Env.vars.swap_remove("XDG_DATA_HOME")
  }

  saves("r")
  expect io.list_names("home/.local/share/needles") == ["echo-1.json", "last.json"]
}

test "with nowhere to save, that fails" {
  Env.vars.clear()
  expect load() == Loaded {}
    and save([work_after("r")], first_design, Set()).trouble.failure is not none
}

test "a design that no longer has any work loses its file" {
  saves("r")
  saves("rx")
  expect io.list_names("data/needles") == ["last.json"]
}

test "other files are left alone" {
  saves("r")
  for name in ["notes", "echo-01.json", "echo-0.json", "echo-2", "hard-1.json"] {
    io.save("data/needles/{name}", "moth")
  }

  expect load() == Loaded { works: [work_after("r")], last: first_design }
}

test "the later work stays, with the lower best, or the earlier one on a tie" {
  tying = "j{"h".repeat(8)}r{"l".repeat(7)}y{"l".repeat(7)}g\rjjhkklklklkkhjj"
  expect work_after(tying).game.best() == 15 and work_after(solving_dearly).game.best() == 17

  (earlier, later, best) = each(
    (solving, each(solving_dearly, tying, "b", "rx"), solving),
    (each(solving_dearly, "b"), solving, solving),
  )

  saves(earlier)
  saves(later)
  [work] = load().works else panic("one design has work")
  expect work.game.tape == work_after(later).game.tape
    and work.game.cursor == work_after(later).game.cursor
  expect work.game.best_try == work_after(best).game.best_try
}

test "a file that can't be saved doesn't stop the others" {
  saves(solving)
  file_details.chmod(first_file, 0o400)
  outcome = save([work_after("r"), work_after("nr")], first_design, Set())
  expect outcome.saved.keys() == [work_after("nr").id]
    and outcome.trouble.failure?.reason == :denied
  expect load().works == [work_after(solving), work_after("nr")]
}

test "windows that save at once keep all their designs, and the lowest best" {
  saves("nnnr")
  works = [work_after(solving_dearly), work_after(solving), work_after("rx"), work_after("nr")]
  outcomes = simulate(() => tasks.map(works, work => save([work], work.id, Set())))
  Disk.restart(Sim.below(9))

  loaded = load()
  expect not loaded.is_partial() and loaded.works.has(work_after("nnnr"))
  for at, work in works {
    if not outcomes[at].saved.has(work.id) or not work.game.is_started() { continue }
    kept = loaded.works.first_where(other => other.id == work.id) else panic("it was lost")
    if work.game.best() is some(cost) { expect kept.game.best() is some(best) and best <= cost }
  }
}

test "a damaged file is set aside as it's loaded, and costs only what it held" {
  saves("nr")
  saves(solving)
  name = each("echo-1.json", "last.json")
  io.save("data/needles/{name}", "moth")

  expected = if name == "last.json" {
    Loaded { works: [work_after(solving), work_after("nr")] }
  } else {
    Loaded { works: [work_after("nr")], last: first_design }
  }

  expect load() == Loaded { ..expected, trouble: Trouble { has_set_aside: true } }
    and load() == expected
  expect io.read_text("data/needles/{name}.damaged-1") == "moth"
}

test "a file that's damaged during play is set aside, and never over an earlier one" {
  saves("b")
  known = load().fingerprints()
  name = each("echo-1.json", "last.json")
  for damage in ["moth", "rust"] {
    io.save("data/needles/{name}", damage)
    expect save([work_after("r")], first_design, known) == Outcome {
      saved: Set.of([first_design]),
      written: work_after("r").fingerprints(),
      trouble: Trouble { has_set_aside: true },
    }
  }

  expect load() == Loaded { works: [work_after("r")], last: first_design }
  expect [1, 2].map(n => io.read_text("data/needles/{name}.damaged-{n}")) == ["moth", "rust"]
}

test "a damaged file isn't removed with its design's work" {
  saves("r")
  io.save(first_file, "moth")
  expect save([work_after("rx")], first_design, Set()).trouble.has_set_aside
  expect io.read_text("data/needles/echo-1.json.damaged-1") == "moth"
}

test "a folder or a pipe is set aside too, and so is a last.json that can't be read" {
  saves("nr")
  (name, kind) = each(
    (each("echo-1.json", "last.json"), each("folder", "pipe")),
    ("last.json", each("link", "secret")),
  )

  path: Path = "data/needles/{name}"
  io.remove(path)
  match kind {
    "folder" => io.make_folders(path)
    "link" => file_details.make_symlink("nowhere", path)
    "pipe" => file_details.make_pipe(path, 0o600)
    else => {
      io.save(path, "moth")
      file_details.chmod(path, 0o200)
    }
  }

  last: DesignId? = if name == "last.json" { none } else { work_after("nr").id }
  expect load()
    == Loaded { works: [work_after("nr")], last, trouble: Trouble { has_set_aside: true } }
  saves("r")
}

test "a damaged file that can't be set aside is left out, and isn't saved over" {
  saves("nr")
  io.save(first_file, "moth")
  file_details.chmod("data/needles", 0o500)
  expect load() == Loaded {
    works: [work_after("nr")],
    last: work_after("nr").id,
    trouble: Trouble { unread: Set.of([first_design]) },
  }

  expect save([work_after("r")], first_design, Set()).saved.is_empty()
  expect io.read_text(first_file) == "moth"
}

test "a failing disk doesn't get good work set aside, or left out in silence" {
  saves(solving)
  loaded = simulate(() => load())
  expect loaded.is_partial() or loaded.works == [work_after(solving)]
  expect load() == Loaded { works: [work_after(solving)], last: first_design }
}

test "windows that meet the same damage neither destroy it nor set each other's work aside" {
  saves("r")
  io.save(first_file, "moth")
  outcomes = simulate(() => tasks.map([work_after(solving), work_after("b")], work => {
    _ = load()
    save([work], first_design, Set())
  }))

  Disk.restart(Sim.below(9))
  works = load().works
  if outcomes[0].saved.has(first_design) { expect works.map(work => work.game.best()) == [15] }
  expect io.read_text("data/needles/echo-1.json.damaged-1") == "moth"
  expect not io.exists("data/needles/echo-1.json.damaged-2")
}

// What may keep a file from being read.
type Obstacle = write_only | no_rights | forbidden | link | link_to_absent_drive

fn while_out_of_reach(obstacle: Obstacle, scene: fn() fails io.Error) {
  match obstacle {
    :write_only | :no_rights => {
      file_details.chmod(first_file, if obstacle is :write_only { 0o200 } else { 0 })
      scene()
      file_details.chmod(first_file, 0o600)
    }
    :forbidden => {
      Fs.denied = ["data/needles/echo-1.json"]
      scene()
      Fs.denied = []
    }
    :link | :link_to_absent_drive => {
      place: Path = if obstacle is :link { "data/elsewhere" } else { "data/away" }
      io.rename(first_file, place)
      file_details.make_symlink("../elsewhere", first_file)
      scene()
      expect file_details.link_target(first_file) == "../elsewhere".bytes
      io.rename(place, first_file)
    }
  }
}

test "whatever keeps good work from being read, it stays as it is, and others are saved" {
  saves(solving)
  other = work_after("nr")
  while_out_of_reach(each(Obstacle.all), () => {
    if each(false, true) { expect not load().trouble.has_set_aside }
    outcome = save([work_after(each("b", "rx", solving_dearly)), other], first_design, Set())
    expect outcome.saved.keys() == [other.id] and not outcome.trouble.has_set_aside
    expect outcome.trouble.failure is not none and outcome.trouble.unread.keys() == [first_design]
    expect load() == Loaded {
      works: [other],
      last: first_design,
      trouble: Trouble { unread: Set.of([first_design]) },
    }
  })

  expect load() == Loaded { works: [work_after(solving), other], last: first_design }
  expect io.list_names("data/needles") == ["echo-1.json", "echo-2.json", "last.json"]
}

fn copy_of(number: Int) -> Work? {
  Work.decode(first_design, io.read("data/needles/echo-1.json.kept-{number}"))
}

test "work that a window never had is kept, and never over an earlier copy" {
  for typed in ["r\rk", "b"] {
    saves(typed)
    expect save([work_after(each("g", "rx"))], first_design, Set()).trouble.copies.size == 1
  }

  expect [1, 2].map(number => copy_of(number)) == [work_after("r\rk"), work_after("b")]
}

test "the cursor, undoing and a best that stays don't make work another's" {
  (mine, theirs) = each(("r", "rl"), ("r", "r\r"), ("r\rkh", "r\rkhu"), ("r\rkh", "r\rkh\t"))
  saves(solving)
  saves(theirs)
  expect save(
    [work_after("b")],
    first_design,
    Set.of(work_after(mine).fingerprints()),
  ).trouble.copies.is_empty()
}

test "the same needles on another design don't make work known" {
  saves("r")
  expect save(
    [work_after("b")],
    first_design,
    Set.of(work_after("nr").fingerprints()),
  ).trouble.copies.size == 1
}

test "a save that keeps failing keeps one copy" {
  saves("r")
  file_details.chmod(first_file, 0o400)
  for _ in 0..3 {
    expect save([work_after("b")], first_design, Set()).saved.is_empty()
  }

  expect io.list_names("data/needles") == ["echo-1.json", "echo-1.json.kept-1", "last.json"]
}

test "whatever fails, another window's route is in its file or in a copy" {
  saves("r\rkh")
  mine = work_after(each("b", "rx"))
  outcomes = simulate(() => [1, 2].map(_ => save([mine], first_design, Set())))
  Disk.restart(Sim.below(9))
  if not load().works.has(work_after("r\rkh")) {
    expect copy_of(1) == work_after("r\rkh")
      and outcomes.any(outcome => outcome.trouble.copies.size > 0)
  }
}

test "whatever fails, a window makes no copy of its own work" {
  saves("r")
  var known = load().fingerprints()
  simulate(() => {
    for typed in ["r\rk", "r\rkh"] {
      outcome = save([work_after(typed)], first_design, known)
      known.extend(outcome.written)
      expect outcome.trouble.copies.is_empty()
    }
  })
}

test "if the power fails during a save, another window's route is in its file or in a copy" {
  saves("r\rkh")
  Disk.power_loss_after = each(0..16)
  _ = save([work_after(each("b", "rx"))], first_design, Set())
  Disk.restart(each(0..10))
  expect load().works.has(work_after("r\rkh")) or copy_of(1) == work_after("r\rkh")
}
