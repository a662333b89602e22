// What the whole program shows when it starts again.
import server/scenarios
import ./onlooker { has_all }
import ./typist { solving, solving_echo_2, solving_overlay_170 }
import ./windows { on_one_disk, plays, quits, start_window, types }

test "a new start has the last design, with its sewn and undone steps" with scenarios {
  on_one_disk(() => {
    plays("echo 1", "{solving}uuu")
    window = start_window("")
    expect has_all(types(window, ""), [
      "echo · design 1 ",
      "Cost 12 ",
      " 9 to sew",
      "your best 15 · machine 15",
    ])
    expect has_all(types(window, "R"), ["Finished", "Cost 15 "])
  })
}

test "arguments choose the design, and it's the last one even if it has no work" with scenarios {
  on_one_disk(() => {
    plays("leap 1000", "rn")
    expect types(start_window(""), "").contains("leap · design 1001 ")
    expect types(start_window("leap 1000"), "").contains("1:r")

    // No random design has so high a number.
    level = each("echo", "leap")
    shown = types(start_window(level), "")
    expect shown.contains("{level} · design") and not shown.contains("design 1000")
  })
}

test "whose pauses are whose is saved" with scenarios {
  on_one_disk(() => {
    plays("rest 5", "jjlllgllllr\rkhkklk1hhhhhh1jljjhj\thhhhhhhhr")
    shown = types(start_window("rest 5"), "\rR")
    expect has_all(shown, ["Finished", "Cost 20 ", "Route ↑←↑↑→↑-2←←←←←←+2↓→↓↓←↓ "])
  })
}

test "a drop is saved, even if it leaves a resume with no pause" with scenarios {
  on_one_disk(() => {
    plays("echo 1", "{solving}2h2luuuu")
    plays("", "x")

    window = start_window("")
    shown = types(window, "R")
    expect has_all(shown, ["→←+2→ Cost 16 ", "doesn't follow", "your best 15"])
    expect has_all(types(window, "xR"), ["→←→ Cost 17 ", "Finished"])
    expect not shown.contains("set aside")
  })
}

test "the best route is saved" with scenarios {
  on_one_disk(() => {
    earlier = start_window("echo 1")
    expect types(earlier, "B").contains("no best yet")
    quits(earlier, "{solving}Uj")

    window = start_window("")
    expect has_all(types(window, "B" + "l".repeat(15)), [
      "Route ↑↑→↓↓←↓←↓↓↓←↑↑→ Cost 15 ",
      "your best route",
    ])
    expect types(window, "m" + "l".repeat(15)).contains("Route ↓↓←↑↑→↑→↑→↑↑←↓↓ ")
    expect has_all(types(window, "\x1b"), ["Route ↓ Cost 1 ", "42 to sew"])
  })
}

test "the list has the work of earlier runs, and loses a design with none" with scenarios {
  on_one_disk(() => {
    plays("leap 1", "r")
    plays("overlay 170", solving_overlay_170)
    plays("echo 2", solving_echo_2)
    plays("echo 1", solving)

    window = start_window("echo 3")
    three = "> echo 1 best 15 machine 15 matched echo 2 best 14 machine 12 finished "
      + "overlay 170 best 18 machine 19 beaten"
    counts = "1 finished · 1 matched · 1 beaten"
    expect types(window, "o").contains("1 started · {counts} {three} leap 1 machine 24 started ↑")
    expect has_all(types(window, "jjjjj\r"), ["leap · design 1 ", "══1:r══"])
    quits(window, "x")
    expect types(start_window(""), "o").contains("0 started · {counts} {three} ↑")
  })
}
