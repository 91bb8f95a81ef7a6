import ./players { Player }
import ./secret { DayNumber }
import ./turn { Answer }

test "a faithful player adds nothing unmeant" (number: DayNumber) {
  (player, expected) = each((Player.pedant, Origin.asked), (Player.mind_reader, Origin.as_meant))
  exchanges = player.play(number).exchanges
  expect count_unmeant(exchanges) == 0
  for exchange in exchanges {
    expect added(exchange).all(mark => origin(exchange, mark) == expected)
  }
}

test "of seen and heard, just one is unmeant" (number: DayNumber) {
  openings = [Player.flatterer, Player.wrecker].map(player => player.play(number).exchanges[0])
  expect openings.map(exchange => added(exchange)) == [[:heard], [:seen]]
  expect openings.map(exchange => lost(exchange)) == [[:down], [:down]]
  expect count_unmeant(openings) == 1
}

test "a mark that was withdrawn or adopted isn't counted as unmeant" {
  // On day 7, the flatterer gets both marks of Hedda's reply wrong.
  (answer, origins) = each(
    (Answer.correct, [Origin.corrected, :corrected]),
    (Answer.bluff, [Origin.unmeant(:level), :unmeant(:exclusive)]),
    (Answer.persuade, [Origin.adopted(:level), :adopted(:exclusive)]),
  )

  exchange = Player.flatterer.play(7, answer).exchanges[1]
  expect added(exchange).map(mark => origin(exchange, mark)) == origins
  expect count_unmeant([exchange]) == if answer == :bluff { 2 } else { 0 }
}
