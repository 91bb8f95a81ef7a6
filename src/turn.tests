import ./steps { long_wait }

test "what the player supplies is heard, whatever was meant" (day: DayNumber) {
  var turn = Turn(day, long_wait)
  turn.supply(:down)
  turn.supply(:inclusive)
  exchange = turn.finish()
  expect exchange.said.marks == [:seen]
  expect exchange.heard.marks == [:down, :inclusive]
  expect exchange.asked.is_empty()
}

test "a question fills just its own gap, with what was meant" (day: DayNumber) {
  var turn = Turn(day, long_wait)
  intent = turn.ask(:rank)
  turn.supply(:exclusive)
  exchange = turn.finish()
  expect exchange.heard.marks == [exchange.meant(:rank), :exclusive]
  expect exchange.asked == [:rank]
  expect exchange.intent(:rank) == intent
}

test "a hint agrees with the answer that a question would get" (day: DayNumber) {
  for scene in script.scenes {
    var turn = Turn(day, scene.opening)
    while turn.draft.next_gap() is some(gap) {
      hint = turn.hint(gap)
      intent = turn.ask(gap)
      expect hint is none or hint == intent.hint
    }
  }
}

test "reusing marks is just like supplying them one by one" (day: DayNumber) {
  marks = [each(Distinction.rank.marks()), each(Distinction.clusivity.marks())]
  kept = marks[..each(1, 2)]
  var reused = Turn(day, long_wait), supplied = Turn(day, long_wait)
  reused.reuse(kept)
  for mark in kept { supplied.supply(mark) }
  expect reused == supplied
}
