import /test/player { Player }

test "the help has the prices that are charged" {
  prices = text().lines().filter_map(line => line.cut_text(" costs ").1)
  expect prices == ["1", "2", "4"]
}

test "all of the help fits, and the key that closes it does nothing else" {
  var player = Player.new()
  before = player.types("")
  screen = player.types("?")
  expect text().lines().all(line => screen.contains(line))
  expect player.types(each("r", "q")) == before and not player.session.has_quit()
}
