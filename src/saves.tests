import file_details
import sim
import system { FakeDisk, FakeEnv }
import /test/typist { solving }

fn home() -> FakeEnv {
  var env = FakeEnv.new()
  env.vars["XDG_DATA_HOME"] = "data"
  env
}

with Env = home(), Fs, Disk, FileInfo, FileControl = FakeDisk.new()

const first = DesignId { level: :echo, number: 1 }

// These keys finish the first design for 17.
const dearer = "kyhhhhhhhrllllllllllllllg\nkjkkljjhjhjjjhkkl"

// The work on the design that's open after these keys.
fn after(typed: Str) -> Work {
  state = typist.after(typed)
  Work.new(state.id, state.game)
}

// Saves as a window that has just started.
fn saves(typed: Str) {
  work = after(typed)
  outcome = save([work], work.id, load().fingerprints())
  expect outcome == Outcome { saved: Set.of([work.id]), written: work.fingerprints() }
}

test "with no folder, nothing is saved" { expect load() == Loaded {} }

test "the work on each design is loaded, with the last design" {
  saves("nr")
  saves(solving + "uu")
  expect load() == Loaded { works: [after(solving + "uu"), after("nr")], last: first }
}

test "the folder is under ~/.local/share if XDG_DATA_HOME is unset or empty" {
  Env.vars["HOME"] = "home"
  if each(false, true) {
    Env.vars["XDG_DATA_HOME"] = ""
  } else {
    Env.vars.swap_remove("XDG_DATA_HOME")
  }

  saves("r")
  expect io.list_names("home/.local/share/needles") == ["echo-1.json", "last.json"]
}

test "with nowhere to save, that fails" {
  Env.vars.clear()
  expect load() == Loaded {} and save([after("r")], first, Set()).failure is not none
}

test "a design that no longer has any work loses its file" {
  saves("r")
  saves("rx")
  expect io.list_names("data/needles") == ["last.json"]
}

test "other files are left alone" {
  saves("r")
  for name in ["notes", "echo-01.json", "echo-0.json", "echo-2", "hard-1.json"] {
    io.save("data/needles/{name}", "moth")
  }

  expect load() == Loaded { works: [after("r")], last: first }
}

test "the later work stays, with the lower best, or the earlier one on a tie" {
  tying = "j{"h".repeat(8)}r{"l".repeat(7)}y{"l".repeat(7)}g\njjhkklklklkkhjj"
  expect after(tying).game.best() == 15 and after(dearer).game.best() == 17

  (earlier, later, best) =
    each((solving, each(dearer, tying, "b", "rx"), solving), (each(dearer, "b"), solving, solving))

  saves(earlier)
  saves(later)
  [work] = load().works else panic("one design has work")
  expect work.game.tape == after(later).game.tape and work.game.cursor == after(later).game.cursor
  expect work.game.best_try == after(best).game.best_try
}

test "a file that can't be saved doesn't stop the others" {
  saves(solving)
  file_details.chmod("data/needles/echo-1.json", 0o400)
  outcome = save([after("r"), after("nr")], first, Set())
  expect outcome.saved.keys() == [after("nr").id] and outcome.failure?.reason == :denied
  expect load().works == [after(solving), after("nr")]
}

test "windows that save at once keep all their designs, and the lowest best" {
  saves("nnnr")
  works = [after(dearer), after(solving), after("rx"), after("nr")]
  outcomes = simulate(() => tasks.map(works, work => save([work], work.id, Set())))
  Disk.restart(Sim.below(9))

  loaded = load()
  expect not loaded.is_partial and loaded.works.has(after("nnnr"))
  for at, work in works {
    if not outcomes[at].saved.has(work.id) or not work.game.is_started() { continue }
    kept = loaded.works.first_where(other => other.id == work.id) else panic("it was lost")
    if work.game.best() is some(cost) { expect kept.game.best() is some(best) and best <= cost }
  }
}

test "a damaged file is set aside as it's loaded, and costs only what it held" {
  saves("nr")
  saves(solving)
  name = each("echo-1.json", "last.json")
  io.save("data/needles/{name}", "moth")

  expected = if name == "last.json" {
    Loaded { works: [after(solving), after("nr")] }
  } else {
    Loaded { works: [after("nr")], last: first }
  }

  expect load() == Loaded { ..expected, has_set_aside: true } and load() == expected
  expect io.read_text("data/needles/{name}.damaged-1") == "moth"
}

test "a file that's damaged during play is set aside, and never over an earlier one" {
  saves("b")
  known = load().fingerprints()
  name = each("echo-1.json", "last.json")
  for damage in ["moth", "rust"] {
    io.save("data/needles/{name}", damage)
    expect save([after("r")], first, known)
      == Outcome { saved: Set.of([first]), written: after("r").fingerprints(), has_set_aside: true }
  }

  expect load() == Loaded { works: [after("r")], last: first }
  expect [1, 2].map(n => io.read_text("data/needles/{name}.damaged-{n}")) == ["moth", "rust"]
}

test "a damaged file isn't removed with its design's work" {
  saves("r")
  io.save("data/needles/echo-1.json", "moth")
  expect save([after("rx")], first, Set()).has_set_aside
  expect io.read_text("data/needles/echo-1.json.damaged-1") == "moth"
}

test "a folder or a pipe is set aside too, and so is a last.json that can't be read" {
  saves("nr")
  (name, kind) = each(
    (each("echo-1.json", "last.json"), each("folder", "pipe")),
    ("last.json", each("link", "secret")),
  )

  path: Path = "data/needles/{name}"
  io.remove(path)
  match kind {
    "folder" => io.make_folders(path)
    "link" => file_details.make_symlink("nowhere", path)
    "pipe" => file_details.make_pipe(path, 0o600)
    else => {
      io.save(path, "moth")
      file_details.chmod(path, 0o200)
    }
  }

  last: DesignId? = if name == "last.json" { none } else { after("nr").id }
  expect load() == Loaded { works: [after("nr")], last, has_set_aside: true }
  saves("r")
}

test "a damaged file that can't be set aside is left out, and isn't saved over" {
  saves("nr")
  io.save("data/needles/echo-1.json", "moth")
  file_details.chmod("data/needles", 0o500)
  expect load() == Loaded {
    works: [after("nr")],
    last: after("nr").id,
    is_partial: true,
    unread: Set.of([first]),
  }

  expect save([after("r")], first, Set()).saved.is_empty()
  expect io.read_text("data/needles/echo-1.json") == "moth"
}

test "a failing disk doesn't get good work set aside, or left out in silence" {
  saves(solving)
  loaded = simulate(() => load())
  expect loaded.is_partial or loaded.works == [after(solving)]
  expect load() == Loaded { works: [after(solving)], last: first }
}

test "windows that meet the same damage neither destroy it nor set each other's work aside" {
  saves("r")
  io.save("data/needles/echo-1.json", "moth")
  outcomes = simulate(() => tasks.map([after(solving), after("b")], work => {
    _ = load()
    save([work], first, Set())
  }))

  Disk.restart(Sim.below(9))
  works = load().works
  if outcomes[0].saved.has(first) { expect works.map(work => work.game.best()) == [15] }
  expect io.read_text("data/needles/echo-1.json.damaged-1") == "moth"
  expect not io.exists("data/needles/echo-1.json.damaged-2")
}

// What may keep a file from being read.
type Obstacle = write_only | no_rights | forbidden | link | link_to_absent_drive

const first_file: Path = "data/needles/echo-1.json"

fn while_out_of_reach(obstacle: Obstacle, scene: fn() fails io.Error) {
  match obstacle {
    :write_only | :no_rights => {
      file_details.chmod(first_file, if obstacle is :write_only { 0o200 } else { 0 })
      scene()
      file_details.chmod(first_file, 0o600)
    }
    :forbidden => {
      Fs.denied = ["data/needles/echo-1.json"]
      scene()
      Fs.denied = []
    }
    :link | :link_to_absent_drive => {
      place: Path = if obstacle is :link { "data/elsewhere" } else { "data/away" }
      io.rename(first_file, place)
      file_details.make_symlink("../elsewhere", first_file)
      scene()
      expect file_details.link_target(first_file) == "../elsewhere".bytes
      io.rename(place, first_file)
    }
  }
}

test "whatever keeps good work from being read, it stays as it is, and others are saved" {
  saves(solving)
  other = after("nr")
  while_out_of_reach(each(Obstacle.all), () => {
    if each(false, true) { expect not load().has_set_aside }
    outcome = save([after(each("b", "rx", dearer)), other], first, Set())
    expect outcome.saved.keys() == [other.id] and not outcome.has_set_aside
    expect outcome.failure is not none and outcome.unread.keys() == [first]
    expect load()
      == Loaded { works: [other], last: first, is_partial: true, unread: Set.of([first]) }
  })

  expect load() == Loaded { works: [after(solving), other], last: first }
  expect io.list_names("data/needles") == ["echo-1.json", "echo-2.json", "last.json"]
}

fn copy_of(number: Int) -> Work? {
  Work.decode(first, io.read("data/needles/echo-1.json.kept-{number}"))
}

test "work that a window never had is kept, and never over an earlier copy" {
  for typed in ["r\nk", "b"] {
    saves(typed)
    expect save([after(each("g", "rx"))], first, Set()).copies.size == 1
  }

  expect [1, 2].map(number => copy_of(number)) == [after("r\nk"), after("b")]
}

test "the cursor, undoing and a best that stays don't make work another's" {
  (mine, theirs) = each(("r", "rl"), ("r", "r\n"), ("r\nkh", "r\nkhu"), ("r\nkh", "r\nkh\t"))
  saves(solving)
  saves(theirs)
  expect save([after("b")], first, Set.of(after(mine).fingerprints())).copies.is_empty()
}

test "the same needles on another design don't make work known" {
  saves("r")
  expect save([after("b")], first, Set.of(after("nr").fingerprints())).copies.size == 1
}

test "a save that keeps failing keeps one copy" {
  saves("r")
  file_details.chmod(first_file, 0o400)
  for _ in 0..3 { expect save([after("b")], first, Set()).saved.is_empty() }
  expect io.list_names("data/needles") == ["echo-1.json", "echo-1.json.kept-1", "last.json"]
}

test "whatever fails, another window's route is in its file or in a copy" {
  saves("r\nkh")
  mine = after(each("b", "rx"))
  outcomes = simulate(() => [1, 2].map(_ => save([mine], first, Set())))
  Disk.restart(Sim.below(9))
  if not load().works.has(after("r\nkh")) {
    expect copy_of(1) == after("r\nkh") and outcomes.any(outcome => outcome.copies.size > 0)
  }
}

test "whatever fails, a window makes no copy of its own work" {
  saves("r")
  var known = load().fingerprints()
  simulate(() => {
    for typed in ["r\nk", "r\nkh"] {
      outcome = save([after(typed)], first, known)
      known.extend(outcome.written)
      expect outcome.copies.is_empty()
    }
  })
}

test "if the power fails during a save, another window's route is in its file or in a copy" {
  saves("r\nkh")
  Disk.power_loss_after = each(0..16)
  _ = save([after(each("b", "rx"))], first, Set())
  Disk.restart(each(0..10))
  expect load().works.has(after("r\nkh")) or copy_of(1) == after("r\nkh")
}
