import /test/onlooker
import ./bar { Bar, Column, Row }
import ./cloth { Cloth, Span, Thread }
import ./machine { Step }

fn drawn(route: [Step], cursor: Int? = none) -> Frame {
  var setup = Bar.new(0)
  setup.put(0, :red)
  setup.put(2, :blue)
  made = machine.sew(setup, route)
  draw(Board { design: none, sewn: made.sewn }, made, cursor, shows_needles: true)
}

fn solid_blocks(frame: Frame) -> List<Text> {
  frame.runs()[cloth_top].filter(run => run.style.reverse).map(run => run.text)
}

test "the bar and the needles move together" {
  lines = drawn([:stitch(:right)]).text().lines().map(line => "{line}")
  expect lines[0].trim_end() == "    ══1:r═════2:b══"
  expect lines[cloth_top].starts_with("│  ╺━━━1   ╺━━━2   ·")
}

test "only the needles that would sew are solid" {
  expect solid_blocks(drawn([])) == ["1", "2"]
  expect solid_blocks(drawn([:pause(0)])) == ["2"] and drawn([:pause(0)]).text().contains("1:-")
  expect solid_blocks(drawn([:cut])).is_empty()
}

test "the cursor is drawn around its hole" {
  expect drawn([], cursor: 1).text().contains("1  [·]  2")
}

data Stitch { column: Column, row: Row, is_upright: Bool, wanted: Thread?, shown: Thread? }

test "any design and any cloth can be read back from the picture" (
  stitches: List<Stitch>,
  has_letters: Bool,
) {
  var design = Cloth(), sewn = Cloth()
  for stitch in stitches {
    start = Hole { column: stitch.column, row: stitch.row }
    if not start.next(if stitch.is_upright { :down } else { :right }).is_on_cloth() { continue }
    span = Span { start, is_upright: stitch.is_upright }
    if stitch.wanted is some(thread) { design[span] = thread }
    if stitch.shown is some(thread) { sewn[span] = thread }
  }

  picture = Board { design, sewn, has_letters }
  sight = onlooker.look_at(draw(picture, Machine.new(Bar.new(0)), none, shows_needles: true))
  expect sight.design() == design and sight.thick == sewn

  // With no color to go by, a letter has to name each thread of the design.
  for span, thread in design {
    letter = if has_letters { thread.name[..1] } else { "" }
    is_miscolored = sewn.get(span) is some(shown) and shown != thread
    expect (sight.labels.get(span) else "")
      == if is_miscolored { "!{thread.name[..1]}" } else { "{letter}" }
  }
}

test "each needle has its thread's color, on the cloth and on the bar" {
  var setup = Bar.new(2)
  for index, thread in Thread.all { setup.put(6 * index, thread) }
  made = machine.sew(setup, [:pause(1), :stitch(:down)])
  sight = onlooker.look_at(draw(Board { design: none, sewn: made.sewn }, made, none, true))
  expect sight.needles.map(needle => needle.thread) == [:red, :yellow, :green, :blue]
  expect sight.bar.map(label => label.thread) == [:red, :yellow, :green, :blue]
  expect sight.bar.map(label => label.text) == ["1:r", "2:-", "3:g", "4:b"]
}
