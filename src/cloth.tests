fn across(column: Int) -> Span { Hole { column, row: 0 }.span(:right) }

test "a span is the same from either end" {
  hole = Hole { column: 3, row: 2 }
  expect hole.span(:right) == hole.next(:right).span(:left)
  expect hole.span(:up) == hole.next(:up).span(:down)
  expect hole.span(:right) != hole.span(:down)
}

test "the order of the stitches isn't judged" {
  design: Cloth = Map.of_pairs([(across(0), :red), (across(1), :blue)])
  expect looks_like(Map.of_pairs([(across(1), :blue), (across(0), :red)]), design)
}

test "each kind of fault is counted" {
  design: Cloth = Map.of([0, 1, 2, 3, 4, 5], column => (across(column), :red))
  sewn: Cloth =
    Map.of_pairs([(across(0), :red), (across(1), :blue), (across(2), :blue), (across(9), :red)])
  expect faults(sewn, design) == Faults { missing: 3, miscolored: 2, stray: 1 }
}

test "a cloth looks like the design exactly when it has no faults" {
  choices: List<Thread?> = [none, :red, :blue]
  var sewn = Cloth(), design = Cloth()
  for column in 0..2 {
    if each(choices) is some(thread) { sewn[across(column)] = thread }
    if each(choices) is some(thread) { design[across(column)] = thread }
  }

  is_faultless = faults(sewn, design) == Faults { missing: 0, miscolored: 0, stray: 0 }
  expect looks_like(sewn, design) == is_faultless
}
