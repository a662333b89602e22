import /test/onlooker
import /test/player { Player }
import /test/typist { solving }

test "the machine's route is shown a step at a time, and earns the player nothing" {
  var player = Player.new(:sampler)
  before = player.types("r\rll")
  expect player.types("m").contains("Route\n Cost   0 for")
  expect player.types("lllh").contains("Cost   2 for")

  player.types(" ")
  player.waits(player.state.game.puzzle.solution.route.size)
  expect player.state.demo?.tape.machine == player.state.game.puzzle.solution
  expect player.types(" ").contains("Cost   0 for")
  expect player.types("m") == before
}

test "the machine's route isn't given away until it's played, and then it stops at the end" {
  var player = Player.new()
  player.types("m")
  player.waits(20)
  expect player.types("").contains("Route\n Cost   0 for")

  player.types(" ")
  player.waits(20)
  expect player.types("").contains("Cost   15 for") and player.state.demo?.is_playing == false
}

test "the best route is shown as the machine's is, even after a new step" {
  var player = Player.new()
  before = player.types("{solving}Uj")
  expect player.types("B").contains("Route\n Cost   0 for")
  expect player.types("lllh").contains("Route  ↑↑\n Cost   2 for")
  player.expect_true_screen()

  player.types(each(" ", "\r"))
  player.waits(20)
  expect player.types("").contains("Route  ↑↑→↓↓←↓←↓↓↓←↑↑→\n Cost   15 for")
  expect onlooker.look_at(player.screen()).thick == player.state.game.puzzle.design()
  expect player.types("B") == before
}

test "the next design's route isn't given away" {
  var player = Player.new()
  expect not player.types("mn").contains("own route")
}

test "the machine's route waits while the help covers it" {
  var player = Player.new()
  before = player.types("m ")
  player.types("?")
  player.waits(20)
  expect player.types("x") == before

  player.waits(2)
  expect player.types("").contains("Cost   2 for")
}
