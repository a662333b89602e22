import file_details
import sim
import system { FakeDisk, FakeEnv }
import /test/typist { solving }

fn home() -> FakeEnv {
  var env = FakeEnv.new()
  env.vars["XDG_DATA_HOME"] = "data"
  env
}

with Env = home(), Fs, Disk, FileInfo, FileControl = FakeDisk.new()

const first = DesignId { level: :echo, number: 1 }

// These keys finish the first design for 17.
const dearer = "kyhhhhhhhrllllllllllllllg\nkjkkljjhjhjjjhkkl"

// The work on the design that's open after these keys.
fn after(typed: Str) -> Work {
  state = typist.after(typed)
  Work.new(state.id, state.game)
}

fn saves(typed: Str) {
  work = after(typed)
  expect save([work], work.id) == Outcome { saved: Set.of([work.id]) }
}

test "with no folder, nothing is saved" { expect load() == Loaded {} }

test "the work on each design is loaded, with the last design" {
  saves("nr")
  saves(solving + "uu")
  expect load() == Loaded { works: [after(solving + "uu"), after("nr")], last: first }
}

test "the folder is under ~/.local/share if XDG_DATA_HOME is unset or empty" {
  Env.vars["HOME"] = "home"
  if each(false, true) {
    Env.vars["XDG_DATA_HOME"] = ""
  } else {
    Env.vars.swap_remove("XDG_DATA_HOME")
  }

  saves("r")
  expect io.list_names("home/.local/share/needles") == ["echo-1.json", "last.json"]
}

test "with nowhere to save, that fails" {
  Env.vars.clear()
  expect load() == Loaded {} and save([after("r")], first).failure is not none
}

test "a design that no longer has any work loses its file" {
  saves("r")
  saves("rx")
  expect io.list_names("data/needles") == ["last.json"]
}

test "other files are left alone" {
  saves("r")
  for name in ["notes", "echo-01.json", "echo-0.json", "echo-2", "hard-1.json"] {
    io.save("data/needles/{name}", "moth")
  }

  expect load() == Loaded { works: [after("r")], last: first }
}

test "the later work stays, with the lower best, or the earlier one on a tie" {
  tying = "j{"h".repeat(8)}r{"l".repeat(7)}y{"l".repeat(7)}g\njjhkklklklkkhjj"
  expect after(tying).game.best() == 15 and after(dearer).game.best() == 17

  (earlier, later, best) =
    each((solving, each(dearer, tying, "b", "rx"), solving), (each(dearer, "b"), solving, solving))

  saves(earlier)
  saves(later)
  [work] = load().works else panic("one design has work")
  expect work.game.tape == after(later).game.tape and work.game.cursor == after(later).game.cursor
  expect work.game.best_try == after(best).game.best_try
}

test "a file that can't be saved doesn't stop the others" {
  saves(solving)
  file_details.chmod("data/needles/echo-1.json", 0o400)
  outcome = save([after("r"), after("nr")], first)
  expect outcome.saved.keys() == [after("nr").id] and outcome.failure?.reason == :denied
  expect load().works == [after(solving), after("nr")]
}

test "windows that save at once keep all their designs, and the lowest best" {
  saves("nnnr")
  works = [after(dearer), after(solving), after("rx"), after("nr")]
  outcomes = simulate(() => tasks.map(works, work => save([work], work.id)))
  Disk.restart(Sim.below(9))

  loaded = load()
  expect not loaded.is_partial and loaded.works.has(after("nnnr"))
  for at, work in works {
    if not outcomes[at].saved.has(work.id) or not work.game.is_started() { continue }
    kept = loaded.works.first_where(other => other.id == work.id) else panic("it was lost")
    if work.game.best() is some(cost) { expect kept.game.best() is some(best) and best <= cost }
  }
}
