import ./steps { long_wait }

test "what the player supplies is heard, whatever was meant" (day: DayNumber) {
  var turn = Turn(day, long_wait)
  turn.supply(:down)
  turn.supply(:wide)
  exchange = turn.finish()
  expect exchange.said.marks == [:seen]
  expect exchange.translation.marks == [:down, :wide]
  expect exchange.asked.is_empty()
}

test "a question fills just its own gap, with what was meant" (day: DayNumber) {
  var turn = Turn(day, long_wait)
  intent = turn.ask(:rank)
  turn.supply(:narrow)
  exchange = turn.finish()
  expect exchange.translation.marks == [exchange.meant(:rank), :narrow]
  expect exchange.asked == [:rank]
  expect exchange.intent(:rank) == intent
}

test "a hint agrees with the explanation that a question would get" (day: DayNumber) {
  for scene in script.scenes {
    var turn = Turn(day, scene.opening)
    while turn.draft.next_gap() is some(gap) {
      hint = turn.hint(gap)
      intent = turn.ask(gap)
      expect hint is none or hint == intent.hint
    }
  }
}
