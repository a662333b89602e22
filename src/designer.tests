fn pair(gap: Int, second: Thread, route: [Step]) -> Machine {
  var setup = Bar.new(0)
  setup.put(0, :red)
  setup.put(gap, second)
  machine.sew(setup, route)
}

test "a shape counts as joined only if no needle closes it alone" {
  hook = stitches([:down, :right, :up, :right])
  expect joins(pair(1, :blue, hook)) == 1
  expect joins(pair(2, :blue, hook)) == 0
  expect joins(pair(1, :blue, stitches([:right, :down, :left]))) == 1
  expect joins(pair(3, :blue, stitches([:right, :down, :left, :up]))) == 0
}

test "a stitch is covered only by another color" {
  line = stitches([:right, :right, :right])
  expect covers(pair(1, :blue, line)) == 2
  expect covers(pair(1, :red, line)) == 0
}

test "a pause or a last stitch that makes no difference is slack" {
  expect not has_slack(pair(2, :blue, stitches([:right, :down])))
  expect has_slack(pair(2, :blue, stitches([:right, :left])))
  expect has_slack(pair(1, :red, [:pause(1), :stitch(:right), :resume(1), :stitch(:right)]))
}

test "a design has what its level promises" {
  level = each(Level.all)
  var rng = random.new(each(0..8))
  made = invent(edit rng, level)
  expect level.needles.has(made.bar.needles.size)
  expect made.route.count(step => step is :pause(_)) == level.pauses
  expect made.route.count(step => step is :cut) == level.cuts
  expect made.route.count(step => step is :stitch(_)) >= level.stitches
  expect Set.of(made.sewn.values()).size >= 2
  expect joins(made) >= level.joins and (covers(made) > 0) == (level.covers > 0)
}

// This watches the cloth as it's sewn, where `covers` compares what each needle would sew alone.
test "the first two levels never sew over another color" (seed: u32) {
  var rng = random.new(seed)
  made = invent(edit rng, each(Level.echo, :neighbors))
  var replay = Machine.new(copy made.bar)
  for step in made.route {
    replay.apply(step)
    expect replay.sewn.all((span, thread) => made.sewn.get(span) == thread)
  }
}
