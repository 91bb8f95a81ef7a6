import ./players { Player }
import ./steps { deliver, next_turn }

fn as_listeners(today: Day) -> List<(Line, Int, List<Text>)> {
  today.exchanges.map(exchange => {
    family = exchange.remark().listener.family
    (exchange.line, goodwill_from(exchange, family), memories_of(exchange, family))
  })
}

test "the same translations are taken the same way on any day" (a: DayNumber, b: DayNumber) {
  player = each(Player.flatterer, Player.wrecker)
  expect as_listeners(player.play(a)) == as_listeners(player.play(b))
}

test "asking gets what a mind reader would, and only the speakers mind" (number: DayNumber) {
  asked = Player.pedant.play(number)
  guessed = Player.mind_reader.play(number)
  expect as_listeners(asked) == as_listeners(guessed)
  for family in Family.all { expect asked.goodwill(family) <= guessed.goodwill(family) }
}

fn goodwill_as_listeners(today: Day, family: Family) -> Int {
  today.exchanges
    .filter(exchange => exchange.remark().listener.family == family)
    .sum(exchange => goodwill_from(exchange, family))
}

test "a flatterer pleases both families as listeners, and a wrecker neither" {
  family = each(Family.all)
  expect goodwill_as_listeners(Player.wrecker.play(1), family) < 0
  expect goodwill_as_listeners(Player.flatterer.play(1), family) > 0
}

test "the speakers remember what they meant, however it was translated" (number: DayNumber) {
  flattered = Player.flatterer.play(number).exchanges[0]
  wrecked = Player.wrecker.play(number).exchanges[0]
  expect memories_of(flattered, :amalu) == memories_of(wrecked, :amalu)
  expect memories_of(flattered, :dorvik) != memories_of(wrecked, :dorvik)
}

test "bluffing or persuading changes nothing for the listeners" (number: DayNumber) {
  player = each(Player.flatterer, Player.wrecker, Player.dozer)
  persuaded = player.play(number, :persuade)
  expect as_listeners(persuaded) == as_listeners(player.play(number, :bluff))
  expect persuaded.exchanges.all(exchange => exchange.heard == exchange.first)
}

test "a correction leaves the listeners as if it had been said at first" (number: DayNumber) {
  corrected = each(Player.flatterer, Player.wrecker).play(number, :correct)
  var direct = Day(number)
  for exchange in corrected.exchanges {
    deliver(edit direct, exchange.heard.marks)
    expect direct.open_challenge() is none
  }

  expect as_listeners(corrected) == as_listeners(direct)
}
