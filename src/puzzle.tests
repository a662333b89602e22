import ./bar { Bar }
import ./machine { Step }

const left = Step.stitch(:left)
const right = Step.stitch(:right)

fn sew_red(columns: [bar.Column], route: [Step]) -> Machine {
  var setup = Bar.new(0)
  for column in columns { setup.put(column, :red) }
  machine.sew(setup, route)
}

test "any needles and route that leave the same cloth will do" {
  line = Puzzle { solution: sew_red([0, 2], [right, right]) }
  expect line.judge(sew_red([2, 4], [left, left])) == :finished(0)
  expect line.judge(sew_red([0], [right, right, right, right])) == :finished(2)
  expect line.judge(sew_red([0, 1, 2, 3], [right])) == :finished(-1)
}

test "a stitch too few or too many isn't the design" {
  line = Puzzle { solution: sew_red([0], [right, right]) }
  expect line.judge(sew_red([0], [right]))
    == :unfinished(Faults { missing: 1, miscolored: 0, stray: 0 })
  expect line.judge(sew_red([0, 1], [right, right]))
    == :unfinished(Faults { missing: 0, miscolored: 0, stray: 1 })
}

test "a number names one design, which can be sewn at par" {
  level = each(Level.all)
  number = each(1, 2, Int.max_value())
  puzzle = Puzzle.new(level, number)
  expect puzzle == Puzzle.new(level, number) and puzzle != Puzzle.new(level, 3)
  expect can_be_sewn_at_par(puzzle)
}
