import ./bar { Bar }
import ./machine { Step }

fn drawn(route: [Step], cursor: Int? = none) -> Frame {
  var setup = Bar.new(0)
  setup.put(0, :red)
  setup.put(2, :blue)
  made = machine.sew(setup, route)
  draw(Board { design: none, sewn: made.sewn }, made, cursor, shows_needles: true)
}

fn solid_blocks(frame: Frame) -> List<Text> {
  frame.runs()[cloth_top].filter(run => run.style.reverse).map(run => run.text)
}

test "the bar and the needles move together" {
  lines = drawn([:stitch(:right)]).text().lines().map(line => "{line}")
  expect lines[0].trim_end() == "    ══1:r═════2:b══"
  expect lines[cloth_top].starts_with("│  ╺━━━1   ╺━━━2   ·")
}

test "only the needles that would sew are solid" {
  expect solid_blocks(drawn([])) == ["1", "2"]
  expect solid_blocks(drawn([:pause(0)])) == ["2"] and drawn([:pause(0)]).text().contains("1:-")
  expect solid_blocks(drawn([:cut])).is_empty()
}

test "the cursor is drawn around its hole" {
  expect drawn([], cursor: 1).text().contains("1  [·]  2")
}
