import /test/typist { first_design, set_needles, sew, solving, work_after, work_in }

const work_keys = "hjklrygbx<>\r\tc123uURr"

type Typed = Int where 0 <= it < 21

test "whatever is typed, the work reads back exactly" (typed: List<Typed>) {
  var state = typist.after(each("", "rllyllb\r1l2kc1hcu", "rllyllb\r3l1k\t>x", solving))
  for at in typed.first_items(40) {
    typist.types(edit state, work_keys[at..at + 1])
    work = work_in(state)
    expect Work.decode(first_design, work.encode()) == work
  }
}

test "a kept route that no longer fits the needles reads back" {
  work = work_after("r\rlllllllll\t>\rR" + each("", "\t", "\tx"))
  expect work.game.tape.undone.size > 0 and Work.decode(first_design, work.encode()) == work
}

test "a kept route that's out of turn after a drop reads back" {
  var state = typist.after("rlg\r1l1cjck2h2cU" + "r".repeat(each(0..11)))
  state.act(:drop_step)
  typist.types(edit state, each("", "R", "\t", "\tx\r"))
  work = work_in(state)
  expect Work.decode(first_design, work.encode()) == work
}

test "what can't be understood is refused" {
  saved = work_after(solving).encode()
  contents = each("", "moth", "\{}", saved[..saved.size - 1], saved.replace("best", "bust"))
  expect Work.decode(first_design, contents) is none
}

test "work isn't taken for that on another design" {
  expect Work.decode(DesignId { ..first_design, number: 2 }, work_after("r").encode()) is none
}

test "work that breaks a rule is refused" {
  (typed, right, wrong) = each(
    ("r", `"cursor":9`, `"cursor":19`),
    ("r", `"row":3`, `"row":7`),
    ("rlg", `"column":10`, `"column":9`),  // Two needles share a place.
    ("r\rkkk", `"row":3`, `"row":2`),      // The route leaves the cloth.
    ("r\r1", `"pause":0`, `"pause":1`),    // There's no such needle,
    ("r\r1u", `"pause":0`, `"pause":1`),   // even for an undone step.
    ("r\r11u", `"resume":0`, `"resume":1`),
    ("r\r1", `"pause"`, `"resume"`),  // A sewn step is out of turn.
    ("r\rc", `"cut"`, `"lower"`),
    ("r\rl", `"stitch"`, `"travel"`),
    ("r\rl", `"sewing"`, `"threading"`),     // Stitches are under loose needles.
    ("k", `"threading"`, `"sewing"`),        // An empty bar is sewing.
    ("r\rl\t>", `"threading"`, `"sewing"`),  // The pauses weren't settled.
    (solving + "Uj", `"green"`, `"blue"`),   // The best doesn't finish.
    (solving + "Uj", `,{"stitch":"right"}]}}`, `]}}`),
  )

  saved = work_after(typed).encode()
  expect saved.contains(right) and Work.decode(first_design, saved.replace(right, wrong)) is none
}

test "a finished cloth is refused if the best cost doesn't count it" {
  (cheap, dear) = (work_after(solving).encode(), work_after("{set_needles}cc{sew}").encode())
  (work, _) = cheap.cut_text(`,"best":`)
  (_, some(best)) = dear.cut_text(`,"best":`) else panic("it has a best")
  expect Work.decode(first_design, each("{work}}", "{work},\"best\":{best}")) is none
}

test "whichever byte is damaged, a best that's read finishes the design" (at: u16, byte: u8) {
  var saved = work_after(solving + "uuu").encode().into_bytes()
  saved[at % saved.size] = each(byte, '0' + byte % 10)
  work = Work.decode(first_design, saved) else return
  best = work.game.best_try else panic("one byte can't hide the best")
  expect machine.sew(best.bar, best.route).sewn == Puzzle.new(:echo, 1).design()
  expect work.game.best() == 15
}
