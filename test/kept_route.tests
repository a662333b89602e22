// What a player sees when they change the needles under a kept route, or drop steps from it.
import ./onlooker { has_all }
import ./player { Player }
import ./typist { set_needles, sew, solving, solving_echo_2 }

// Changing the needles

// Returns the keys that sew the fifth design of `rest`, where `green` is that needle's number.
fn resting_route(green: Int) -> Text { "\rkhkklk{green}hhhhhh{green}jljjhj" }

test "a kept pause stays with its needle when the needles change" {
  (needles, green, change) = each(
    ("jjlllgllllr", 1, "hhhhhhhhr"),            // Add one on the left.
    ("jjhhhbllrllllgllllr", 3, "hhhhhhhhhhx"),  // Remove a spare one on the left.
    ("jjllyllllr", 1, ">hhhghhhhrnp"),          // Slide, change a thread, add one and look away.
    ("jjhrlllgllllr", 2, "xlrhhhhhxlg"),        // Move two, the right one first.
    ("jjlllgllllr", 1, "hhhhxghhhhr"),          // Put the paused one back, and add another.
  )

  var player = Player.new(:rest, 5)
  expect not player.types("{needles}{resting_route(green)}\t{change}\r").contains("dropped")

  screen = player.types("R")
  expect screen.contains("Route  ↑←↑↑→↑-2←←←←←←+2↓→↓↓←↓\n") and screen.contains("Finished")
  expect screen.contains("Cost   20 for") and screen.contains("your best 20")
}

test "the pauses of a needle that's gone for good are dropped, and the screen says so" {
  var player = Player.new(:rest, 5)
  expect not player.types("jjhrllllgllllr{resting_route(2)}\thhhhx").contains("dropped")

  start = player.types(each("\r", "\t"))
  expect start.contains("A needle is gone, so its pauses were dropped from your kept route.")
  expect start.contains("Route  ↑←↑↑→↑←←←←←←↓→↓↓←↓\n")

  screen = player.types("R")
  expect screen.contains("Route  ↑←↑↑→↑←←←←←←↓→↓↓←↓\n") and not screen.contains("dropped")
  expect screen.contains("Cost   18 for 18 stitches, 0 pauses, 0 cuts")
  expect screen.contains("your best 20")
}

test "R and End count a finish that they sew past" {
  var player = Player.new()
  miscolored = set_needles.replace("g", "b")
  expect not player.types("{miscolored}{sew}h\tg\r").contains("your best")

  screen = player.types(each("R", "\x1b[F"))
  expect screen.contains("Cost   16 for") and screen.contains("your best 15 · machine 15")
}

// Dropping a step

const delete_key = "\x1b[3~"

test "x drops wasted stitches, and R sews the rest for a lower best" {
  var player = Player.new()
  expect has_all(player.types("{set_needles}kkljjkjhjhjjjhkkl"), ["Finished", "Cost   17 for"])
  expect has_all(player.types("Urrrrrxx"), ["Cost   5 for", "30 to sew", "your best 17"])
  expect player.route_shown() == ("↑↑→↓↓", "←↓←↓↓↓←↑↑→")
  expect has_all(player.types("R"), ["Finished", "Cost   15 for", "your best 15"])
}

test "Delete drops the first steps of a route" {
  var player = Player.new(:echo, 2)
  expect has_all(player.types(solving_echo_2), ["Finished", "Cost   14 for"])
  expect has_all(player.types("U{delete_key}{delete_key}R"), ["Finished", "Cost   12 for"])
  expect player.route_shown() == ("↓↓←↓←←←←↓←↓↓", "")
}

test "x drops a mistaken pause" {
  var player = Player.new()
  expect has_all(player.types("{set_needles}kkl2jjhjhjjjhkkl"), ["Cost   17 for", "12 to sew"])
  expect has_all(player.types("UrrrxR"), ["Finished", "Cost   15 for 15 stitches, 0 pauses"])
}

test "x drops the step that R has stopped at" {
  var player = Player.new()
  expect has_all(player.types("{solving}\t<\rR"), ["The frame stops the bar", "Cost   11 for"])
  expect player.types("x").contains("Cost   11 for")
  expect has_all(player.types("R"), ["Cost   14 for", "30 to sew", "21 to undo"])
  expect player.route_shown() == ("↑↑→↓↓←↓←↓↓↓↑↑→", "")
}

test "x needs a step to redo, and dropping one leaves the best whole" {
  var player = Player.new()
  expect has_all(player.types("{solving}x"), ["There's no step to drop", "Cost   15 for"])
  expect player.route_shown() == ("↑↑→↓↓←↓←↓↓↓←↑↑→", "")
  expect has_all(player.types("UxuR"), ["The frame stops the bar", "Cost   9 for", "your best 15"])
  expect player.route_shown() == ("↑→↓↓←↓←↓↓", "↓←↑↑→")

  player.types("B" + "l".repeat(15))
  expect player.route_shown() == ("↑↑→↓↓←↓←↓↓↓←↑↑→", "")
}

test "x and Delete drop nothing from another page, or while the needles are being set" {
  key = each("x", delete_key)
  var player = Player.new()
  expect has_all(player.types("{solving}uum{key}mB{key}Bo{key}oR"), ["Finished", "Cost   15 for"])

  screen = player.types("\t{key}")
  expect has_all(screen, ["1:r", "2:y"]) and not screen.contains("3:g")
  expect player.route_shown() == ("", "↑↑→↓↓←↓←↓↓↓←↑↑→")
}

test "R stops at a step that a drop has left out of turn, and that can be dropped too" {
  (typed, stopped, then, ended) = each(
    ("1l1k" + "Ux", ("→", "+1↑"), "xR", "→↑"),         // The pause is dropped,
    ("1l1k1" + "Urrx", ("-1→↑", "-1"), "xR", "-1→↑"),  // or the resume,
    ("lcjck" + "Urx", ("→", "↓)↑"), "xxR", "→↑"),      // or the cut,
    ("cjck" + "Urrx", ("(↓", "↑"), "xR", "(↓"),        // or its end.
  )

  var player = Player.new()
  expect player.types("r\r{typed}R").contains("That step doesn't follow from the one before.")
  expect player.route_shown() == stopped
  player.types(then)
  expect player.route_shown() == (ended, "")
}
