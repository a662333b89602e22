import /test/player { Player }
import /test/typist { solving }

// Returns the numbers of the designs that are to be saved after `typed`, and not for `earlier`.
fn changes(earlier: Str, typed: Str) -> List<Int> {
  var state = typist.after(earlier)
  _ = state.take_changes()
  typist.types(edit state, typed)
  state.take_changes().map(work => work.id.number)
}

test changes {
  "", "rnnb"                   => [1, 3]
  "r", "l"                     => [1]
  "r", "xn"                    => [1]
  "r\r", "\t"                  => [1]
  solving, "mlmBlBvt?xnp][o\r" => []
  "", "hjk<x\r"                => []  // There's no work here for the cursor to be part of.
  "rl", "x"                    => []
  "r\rkkk", "kr2R"             => []
}

const some_keys = "hlkrgx>\r\tc12uUrRnpo"

type Typed = Int where 0 <= it < 19

// Keeps what a player's changes leave saved, as the folder does.
fn save_changes(edit state: App, edit files: Map<DesignId, Text>) {
  for work in state.take_changes() { files[work.id] = work.encode() }
}

test "starting again leaves the work as looking at another design does" (
  bursts: List<List<Typed>>,
) {
  var state = typist.after(each("", "rlg\r1l2k\t>", "{solving}uunr\rl\tx", "rlg\r1c1jckUx"))
  var files = Map<DesignId, Text>()
  for burst in bursts.first_items(6) {
    save_changes(edit state, edit files)
    for at in burst.first_items(10) { typist.types(edit state, some_keys[at..at + 1]) }
  }

  save_changes(edit state, edit files)
  works = files.map((id, text) => Work.decode(id, text) else panic("it was set aside"))
  var again = App.new(state.id, works)
  state.change_level(1)
  state.change_level(-1)
  expect again.game == state.game and again.shelf == state.shelf
  expect again.take_changes().is_empty()
}

test "work on a design is still there after a look at others" {
  var player = Player.new()
  before = player.types("r\rll")
  expect player.types("n").contains("level 1: echo · design 2")
  expect player.types("]").contains("level 2: neighbors · design 2")
  expect player.state.game.puzzle == Player.new(:neighbors, 2).state.game.puzzle
  expect player.types("b\rk[p") == before
  expect player.types("]n").contains("Route  ↑")
}

test "the levels and the design numbers have ends" {
  var first = Player.new(), last = Player.new(:sampler, Int.max_value())
  expect first.types("p").contains("no more designs")
    and first.types("[").contains("no more levels")
  expect last.types("n").contains("no more designs") and last.types("]").contains("no more levels")
}
