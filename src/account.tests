import ./turn { Turn }

// On day 1, Ioma has only heard about the soup.
test "a mistranslation leaves the families with different stories" {
  var today = Day(1), turn = Turn(1, script.first_line())
  turn.supply(:seen)
  today.record(turn.finish())
  expect paragraphs(today, :dorvik)
    == ["Their grandmother has watched Runa cook, which is more than we ever have."]
  expect paragraphs(today, :amalu) == [
    "Ioma praised Runa's soup, speaking kindly down to the mother. "
      + "She knew it only from Teo's letters, but one has to begin somewhere.",
  ]
}

test "only the family that minded a question remembers it" {
  number = each(1..=10)
  var today = Day(number), turn = Turn(number, script.first_line())
  intent = turn.ask(:evidence)
  today.record(turn.finish())
  expect paragraphs(today, :amalu)[0].contains("The interpreter asked Ioma")
    == (intent.awkwardness > 0)
  expect not paragraphs(today, :dorvik)[0].contains("interpreter")
}
