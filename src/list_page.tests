import /test/player { Player }
import /test/typist { solving, solving_echo_2, solving_overlay_170 }
import ./design_id { DesignId }
import ./puzzle { Puzzle }

// Returns the heading and the entries, with single spaces.
fn listed(screen: Str) -> List<Text> {
  screen.lines()
    .filter(line => line.contains("machine") or line.contains("started"))
    .map(line => line.words().list().join(" "))
}

test "the list is in order of level and number, with each design's standing" {
  var player = Player.new(:leap)
  player.types("r")
  for (id, typed) in [
    (DesignId { level: :overlay, number: 170 }, solving_overlay_170),
    (DesignId { level: :echo, number: 10 }, "g"),
    (DesignId { level: :echo, number: 2 }, solving_echo_2),
    (DesignId { level: :echo, number: 4 }, "r\r\tx"),
    (DesignId { level: :echo, number: 1 }, solving),
  ] {
    player.state.open(id)
    player.types(typed)
  }

  expect listed(player.types("oj")) == [
    "2 started · 1 finished · 1 matched · 1 beaten",
    "echo 1 best 15 machine 15 matched",
    "> echo 2 best 14 machine 12 finished",
    "echo 10 machine {Puzzle.new(:echo, 10).par()} started",
    "overlay 170 best 18 machine 19 beaten",
    "leap 1 machine 24 started",
  ]
}

test "the longest design number leaves its line whole" {
  var player = Player.new(:neighbors, Int.max_value())
  par = player.state.game.puzzle.par()
  player.solves()
  expect listed(player.types("o"))[1]
    == "> neighbors {Int.max_value()} best {par} machine {par} matched"
}

table ListKey | typed: Str {
  up          | "k"
  down        | "j"
  page_up     | "\x1b[5~"
  page_down   | "\x1b[6~"
}

test "a screenful of the list is shown, with the selection in it" (moves: List<ListKey>) {
  var player = Player.new(size: (79, 24))
  for _ in 0..40 {
    player.state.act(:put_needle(:red))
    player.state.change_design(1)
  }

  player.types("po")
  for move in moves.first_items(20) {
    lines = listed(player.types(move.typed))
    id = player.state.list?.chosen() else panic("the list has a selection")
    expect lines.size == 1 + 18
    expect lines.filter(line => line.starts_with(">")).map(line => line.split(' ').get(2))
      == ["{id.number}"]
  }
}
