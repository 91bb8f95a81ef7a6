import ./players { Player }
import ./secret { DayNumber }

test "a faithful player adds nothing unmeant" (number: DayNumber) {
  (player, expected) = each((Player.pedant, Origin.asked), (Player.mind_reader, Origin.as_meant))
  exchanges = player.play(number).exchanges
  expect count_unmeant(exchanges) == 0
  for exchange in exchanges {
    expect added(exchange).all(mark => origin(exchange, mark) == expected)
  }
}

test "of seen and heard, just one is unmeant" (number: DayNumber) {
  openings = [Player.flatterer, Player.wrecker].map(player => player.play(number).exchanges[0])
  expect openings.map(exchange => added(exchange)) == [[:heard], [:seen]]
  expect openings.map(exchange => lost(exchange)) == [[:down], [:down]]
  expect count_unmeant(openings) == 1
}
