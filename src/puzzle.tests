import /test/fingerprint { of_first, recipe }
import ./bar { Bar }
import ./machine { Step }

const left = Step.stitch(:left)
const right = Step.stitch(:right)

fn sew_red(columns: [bar.Column], route: [Step]) -> Machine {
  var setup = Bar.new(0)
  for column in columns { setup.put(column, :red) }
  machine.sew(setup, route)
}

test "any needles and route that leave the same cloth will do" {
  line = Puzzle { solution: sew_red([0, 2], [right, right]) }
  expect line.judge(sew_red([2, 4], [left, left])) == :finished(0)
  expect line.judge(sew_red([0], [right, right, right, right])) == :finished(2)
  expect line.judge(sew_red([0, 1, 2, 3], [right])) == :finished(-1)
}

test "a stitch too few or too many isn't the design" {
  line = Puzzle { solution: sew_red([0], [right, right]) }
  expect line.judge(sew_red([0], [right]))
    == :unfinished(Faults { missing: 1, miscolored: 0, stray: 0 })
  expect line.judge(sew_red([0, 1], [right, right]))
    == :unfinished(Faults { missing: 0, miscolored: 0, stray: 1 })
}

test "a number names one design, which can be sewn at par" {
  level = each(Level.all)
  number = each(1, 2, Int.max_value())
  puzzle = Puzzle.new(level, number)
  expect puzzle == Puzzle.new(level, number) and puzzle != Puzzle.new(level, 3)
  expect can_be_sewn_at_par(puzzle)
}

// Players pass design numbers on, so if a change alters what's below, mend the change.
test recipe {
  :echo, 1      => "row 4: 1r 8y 15g ↓↓←↑↑→↑→↑→↑↑←↓↓"
  :neighbors, 1 => "row 5: 1y 4r 7y 10r →↑→↓→↑↑→↑↑→↓→↑→"
  :overlay, 1   => "row 5: 3y 5g 7y ←↓→→↑→↑↑→→→↑↑→↑→→↓←"
  :rest, 1      => "row 0: 6b 9y 11b 13y 16b ↓↓→↓↓↓-3←←↑←←↓←←+3↑↑↑→↑↑"
  :leap, 1      => "row 2: 2g 4b 6y 8g 10b →→↑↑→↓↓↓↓→↑↑→→(←↓↓↓)↓←←←←↑"
  :sampler, 1   => "row 2: 3g 6b 8g 10b 13g ↓←↓→→→→↑-1-5←↑↑→+1+5↑←←←←↓→↓(→→→→↓↓↓↓)←↑←←←←↓←"
}

expect recipe(:echo, Int.max_value()) == "row 2: 1g 8y 15g ←↓↓↓→↑↑→↑↑→↓↓↓←"

// A change to the search may alter only a few designs, so one for each level isn't enough.
test of_first {
  40, :echo      => "ff9224beacdbdc50"
  40, :neighbors => "e0b7d5f6574c0d32"
  40, :overlay   => "3fb17d172bc31dcd"
  40, :rest      => "8c6b4c765f2572e8"
  40, :leap      => "bc15a177238a0e37"
  40, :sampler   => "3fcc59a53761d7e9"
}
