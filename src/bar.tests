fn bar_with(places: [Column]) -> Bar {
  var bar = Bar.new(0)
  for column in places { bar.put(column, :red) }
  bar
}

fn Bar.places(self) -> List<Int> { @needles.map(needle => Int(needle.column)) }

test "needles are kept in order from the left" { expect bar_with([7, 2, 4]).places() == [2, 4, 7] }

test "a full bar takes no more needles, but one can be rethreaded" {
  var bar = bar_with([0, 1, 2, 3, 4, 5])
  expect bar.put(9, :blue) fails :full
  bar.put(2, :blue)
  expect bar.places() == [0, 1, 2, 3, 4, 5] and bar.needles[2].thread == :blue
}

test "removing takes out only the needle at that place" {
  var bar = bar_with([1, 3, 5])
  bar.remove(3)
  bar.remove(4)
  expect bar.places() == [1, 5]
}

test "the bar slides as a whole, as far as the frame" {
  var bar = bar_with([1, 17])
  bar.slide(:right)
  expect bar.slide(:right) fails :frame
  expect bar.slide(:up) fails :frame
  bar.slide(:down)
  expect bar.places() == [2, 18] and bar.row == 1
}
