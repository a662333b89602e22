fn one_needle(column: bar.Column) -> Bar {
  var setup = Bar.new(3)
  setup.put(column, :red) catch _ { panic("an empty bar has room") }
  setup
}

test "redoing everything does what redoing each step does, with any needles" (
  steps: List<Step>,
  column: bar.Column,
) {
  var tape = Tape.new(Machine.new(one_needle(9)))
  for step in steps.first_items(60) {
    tape.record(step) catch _ {}
  }

  route = tape.machine.route
  tape.undo()
  tape.restart_with(one_needle(column))

  var by_steps = copy tape
  for _ in route {
    by_steps.redo() catch _ { break }
  }

  tape.redo_all() catch _ { expect column != 9 }
  expect tape == by_steps and tape.machine.route + tape.undone.reversed() == route
}
