test "bounds include the start" {
  box = bounds([:right, :right, :up, :left, :left, :left])
  expect box == Bounds { left: -1, right: 2, top: -1, bottom: 0 }
  expect box.width() == 3 and box.height() == 1
}

test "a path may cross itself, but not go over a span again" {
  expect not retraces([:right, :right, :up, :left, :down, :down])
  expect retraces([:right, :left])
  expect retraces([:right, :up, :left, :down, :right])
}

test "turns are counted between straight runs" {
  expect Motif { path: [:right, :right, :up, :left, :left] }.turns() == 2
}

test "an arch comes back down the way it went up" {
  expect arch([:up, :right, :up], [:right]) == [:up, :right, :up, :right, :down, :right, :down]
}

test "every motif is its own mirror image, or the same upside down" (seed: u32) {
  var rng = random.new(seed)
  motif = Motif.random(edit rng, 12) else return
  box = bounds(motif.path)
  visited = holes(origin, motif.path)
  mirrored = visited.map(hole => Hole { ..hole, column: box.left + box.right - hole.column })
  turned = mirrored.map(hole => Hole { ..hole, row: box.top + box.bottom - hole.row })
  expect Set.of(visited) == Set.of(mirrored) or Set.of(visited) == Set.of(turned)
  expect 12 <= motif.path.size <= 14
}

test "a path retraces exactly when it has a span twice" (path: List<Direction>) {
  visited = holes(origin, path)
  spans = Set.of(List.filled_by(path.size, at => visited[at].span(path[at])))
  expect retraces(path) == (spans.size < path.size)
}
