const left = Step.stitch(:left)
const right = Step.stitch(:right)
const up = Step.stitch(:up)
const down = Step.stitch(:down)

fn bar_of(needles: [(bar.Column, Thread)], row: bar.Row = 0) -> Bar {
  var made = Bar.new(row)
  for (column, thread) in needles {
    made.put(column, thread) catch _ { panic("too many needles") }
  }

  made
}

// Returns the letter of each stitch along the top row.
fn Machine.top_row(self) -> Text {
  var letters = ""
  for column in 0..cloth.columns - 1 {
    letters.push_char(@sewn.get(Hole { column, row: 0 }.span(:right))?.letter else '.')
  }

  letters.trim_chars(".")
}

test "every needle makes the same stitch, offset by its place" {
  machine = sew(bar_of([(0, :red), (5, :blue)]), [right, right, down])
  expect machine.top_row() == "rr...bb" and machine.sewn.size == 6
  expect machine.sewn.get(Hole { column: 2, row: 0 }.span(:down)) == :red
  expect machine.sewn.get(Hole { column: 7, row: 0 }.span(:down)) == :blue
}

test "the latest color shows, whichever way it was sewn" {
  pair = bar_of([(0, :red), (2, :blue)])
  expect sew(pair, [right, right, right]).top_row() == "rrrbb"
  expect sew(pair, [right, right, right, left, left, left]).top_row() == "rrbbb"
}

test "a paused needle rides along without sewing" {
  machine = sew(bar_of([(0, :red), (5, :blue)]), [right, :pause(1), right, :resume(1), right])
  expect machine.top_row() == "rrr..b.b" and machine.cost() == 5
}

test "after a cut the bar travels for free" {
  route: List<Step> = [right, :cut, :travel(:right), :travel(:right), :lower, right]
  machine = sew(bar_of([(0, :red), (5, :blue)]), route)
  expect machine.top_row() == "r..r.b..b" and machine.cost() == 6
}

test "the frame stops the bar, even if it's lifted or the needle is paused" {
  wide = bar_of([(1, :red), (18, :blue)])
  expect sew(wide, [up]) fails :frame
  expect sew(wide, [:pause(1), right]) fails :frame
  expect sew(wide, [:cut, :travel(:left), :travel(:left)]) fails :frame
}

test "there's no way around a price" {
  one = bar_of([(0, :red)])
  expect sew(one, [:travel(:right)]) fails :out_of_turn
  expect sew(one, [:cut, right]) fails :out_of_turn
  expect sew(one, [:pause(0), :pause(0)]) fails :out_of_turn
  expect sew(one, [:pause(1)]) fails :no_such_needle
}

test "undo uncovers the color that was underneath" {
  var machine = sew(bar_of([(0, :red), (1, :blue)]), [right, right])
  expect machine.top_row() == "rrb"
  expect machine.undo() == right and machine.top_row() == "rb"
  expect machine.undo() == right and machine.undo() is none
}

test "a refused step changes nothing, and undo takes back any other" (steps: List<Step>) {
  var machine = Machine.new(bar_of([(1, :red), (2, :blue), (4, :green)], row: 1))
  for step in steps.first_items(60) {
    before = machine
    machine.apply(step) catch _ {
      expect machine == before
      continue
    }

    var undone = copy machine
    expect undone.undo() == step and undone == before
  }
}
