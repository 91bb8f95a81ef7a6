import ./players { Player }

fn as_listeners(today: Day) -> List<(Line, Int, List<Text>)> {
  today.exchanges.map(exchange => {
    family = exchange.remark().listener.family
    (exchange.line, goodwill_from(exchange, family), memories_of(exchange, family))
  })
}

test "the same translations are taken the same way on any day" (a: DayNumber, b: DayNumber) {
  player = each(Player.flatterer, Player.wrecker)
  expect as_listeners(player.play(a)) == as_listeners(player.play(b))
}

test "asking gets what a mind reader would, and only the speakers mind" (number: DayNumber) {
  asked = Player.pedant.play(number)
  guessed = Player.mind_reader.play(number)
  expect as_listeners(asked) == as_listeners(guessed)
  for family in Family.all { expect asked.goodwill(family) <= guessed.goodwill(family) }
}

test "a flatterer pleases both families, and a wrecker neither" {
  family = each(Family.all)
  expect Player.wrecker.play(1).goodwill(family) < 0
  expect Player.flatterer.play(1).goodwill(family) > 0
}

test "the speakers remember what they meant, however it was translated" (number: DayNumber) {
  flattered = Player.flatterer.play(number).exchanges[0]
  wrecked = Player.wrecker.play(number).exchanges[0]
  expect memories_of(flattered, :amalu) == memories_of(wrecked, :amalu)
  expect memories_of(flattered, :dorvik) != memories_of(wrecked, :dorvik)
}
