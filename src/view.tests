import io
import /test/player { Player }
import ./design_id { DesignId }
import ./level { Level }
import ./trouble { Trouble }

// The terminal's size

test "79 by 24 is just enough" {
  var enough = Player.new(size: (79, 24)), short = Player.new(size: each((78, 24), (79, 23)))
  expect enough.types("").contains("q quit") and short.types("").contains("79 by 24")
  enough.expect_true_screen()
}

test "a screen of any size can be drawn" (columns: u8, rows: u8) {
  var player = Player.new(size: (Int(columns), Int(rows)))
  player.types("r\rl")
}

// The heading

test "each level has its own advice" {
  chosen = each(Level.all)
  var player = Player.new(chosen)
  screen = player.types("")
  expect Level.all.all(other => screen.contains(level.advice(other)) == (other == chosen))
}

test "the longest design number leaves the title whole" {
  chosen = each(Level.all)
  var player = Player.new(chosen, Int.max_value())
  title = player.types("").lines()[0].words().list().join(" ")
  expect title
    == "Every Needle at Once level {Int(chosen) + 1}: {chosen.name} · design {Int.max_value()}"
}

// Warnings

const failure = io.Error { path: "needles", reason: :full }

test "all trouble with saved work is shown on every page, even in a small terminal" {
  var player = Player.new(size: each((79, 24), (60, 20)))
  player.state.warnings =
    Warnings.new(Trouble { failure, has_set_aside: true, has_load_failed: true })

  screen = player.types(each("", "r\rl", "\r", "m", "?", "o")).words().list().join(" ")
  expect screen.contains(
    "Work not saved. Some work couldn't be read. Damaged saved work was set aside."
  )
}

test "warnings that don't fit on one line are all shown, whichever design they name" {
  id = DesignId { level: each(:echo, :neighbors), number: each(1, Int.max_value()) }
  var player = Player.new(id.level, id.number, size: each((79, 24), (60, 20)))
  has_replaced = each(false, true)
  var met = Trouble { failure, has_set_aside: true, unread: Set.of([id]) }
  if has_replaced { met.copies.add("echo-1.json.kept-1") }
  player.state.warnings = Warnings.new(met)

  screen = player.types(each("", "m", "?", "o")).words().list().join(" ")
  expect screen.contains("Work not saved. Work on {id.level.name} {id.number} couldn't be read.")
  expect screen.contains("Damaged saved work was set aside.")
  expect screen.contains("Other work was replaced and kept.") == has_replaced
  if id.number == 1 and not has_replaced {
    expect screen.contains("design 1 ") or screen.contains("Enlarge it")
  }
}

test "on another design, only a failed save is still shown" {
  var player = Player.new()
  player.state.warnings =
    Warnings.new(Trouble { failure, has_set_aside: true, has_load_failed: true })

  expect player.types("n").lines()[1] == " Work not saved."
}
