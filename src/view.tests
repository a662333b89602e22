import io
import /test/player { Player }
import /test/typist { set_needles, sew }
import ./bar { Bar }
import ./design_id { DesignId }
import ./game { Action }
import ./level { Level }
import ./puzzle { Puzzle }
import ./trouble { Trouble }

// The terminal's size

test "79 by 24 is just enough" {
  var enough = Player.new(size: (79, 24)), short = Player.new(size: each((78, 24), (79, 23)))
  expect enough.types("").contains("q quit") and short.types("").contains("79 by 24")
  enough.expect_true_screen()
}

test "a screen of any size can be drawn" (columns: u8, rows: u8) {
  var player = Player.new(size: (Int(columns), Int(rows)))
  player.types("r\rl")
}

// The heading

test "each level has its own advice" {
  chosen = each(Level.all)
  var player = Player.new(chosen)
  screen = player.types("")
  expect Level.all.all(other => screen.contains(level.advice(other)) == (other == chosen))
}

test "the longest design number leaves the title whole" {
  chosen = each(Level.all)
  var player = Player.new(chosen, Int.max_value())
  title = player.types("").lines()[0].words().list().join(" ")
  expect title
    == "Every Needle at Once level {Int(chosen) + 1}: {chosen.name} · design {Int.max_value()}"
}

// Warnings

const failure = io.Error { path: "needles", reason: :full }

test "all trouble with saved work is shown on every page, even in a small terminal" {
  var player = Player.new(size: each((79, 24), (60, 20)))
  player.state.warnings =
    Warnings.new(Trouble { failure, has_set_aside: true, has_load_failed: true })

  screen = player.types(each("", "r\rl", "\r", "m", "?", "o")).words().list().join(" ")
  expect screen.contains(
    "Work not saved. Some work couldn't be read. Damaged saved work was set aside."
  )
}

test "warnings that don't fit on one line are all shown, whichever design they name" {
  id = DesignId { level: each(:echo, :neighbors), number: each(1, Int.max_value()) }
  var player = Player.new(id.level, id.number, size: each((79, 24), (60, 20)))
  has_replaced = each(false, true)
  var met = Trouble { failure, has_set_aside: true, unread: Set.of([id]) }
  if has_replaced { met.copies.add("echo-1.json.kept-1") }
  player.state.warnings = Warnings.new(met)

  screen = player.types(each("", "m", "?", "o")).words().list().join(" ")
  expect screen.contains("Work not saved. Work on {id.level.name} {id.number} couldn't be read.")
  expect screen.contains("Damaged saved work was set aside.")
  expect screen.contains("Other work was replaced and kept.") == has_replaced
  if id.number == 1 and not has_replaced {
    expect screen.contains("design 1 ") or screen.contains("Enlarge it")
  }
}

test "on another design, only a failed save is still shown" {
  var player = Player.new()
  player.state.warnings =
    Warnings.new(Trouble { failure, has_set_aside: true, has_load_failed: true })

  expect player.types("n").lines()[1] == " Work not saved."
}

// Scores and faults

test "a cheaper route is said to beat the machine" {
  expect comparison(-2) == "Finished, and you beat the machine by 2! Press n for another design."
}

test "the scores are the player's best and the machine's, whichever is lower" {
  var player = Player.new()
  player.types(set_needles)
  expect player.types("cc{sew}").contains("your best 19 · machine 15")

  // Two needles can sew in one stitch what this machine took two for.
  var setup = Bar.new(3)
  setup.put(9, :red)
  var game = Game.new(Puzzle { solution: machine.sew(setup, [:stitch(:right), :stitch(:right)]) })
  expect scores(game) == "machine 2"
  for action in [
    Action.put_needle(:red),
    :move_cursor(:right),
    :put_needle(:red),
    :start_sewing,
    :move_bar(:right),
  ] {
    expect game.act(action) is none
  }

  expect scores(game) == "your best 1 · machine 2"
  expect comparison(-1).contains("beat the machine by 1!") and comparison(1).contains("for 1 more")
}

test progress {
  Faults { missing: 5, miscolored: 0, stray: 0 } => "Cloth  5 to sew"
  Faults { missing: 0, miscolored: 1, stray: 0 } => "Cloth  0 to sew, 1 to sew over (!)"
  Faults { missing: 2, miscolored: 0, stray: 1 } => "Cloth  2 to sew, 1 to undo (×)"
}

test "the count of faults fits on its line" {
  line = progress(Faults { missing: 100, miscolored: 100, stray: 100 })
  expect line == "Cloth  100 to sew, 100 to sew over (!), 100 to undo (×)"
}
