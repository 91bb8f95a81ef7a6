expect parse("seen", :gap(:evidence, false)) == :supply(:seen)
expect parse("  Narrow\t", :gap(:clusivity, false)) == :supply(:narrow)
expect parse("3", :gap(:rank, false)) == :supply(:down)
expect parse("3", :gap(:evidence, false)) == :ask
expect parse("QUIT", :gap(:rank, false)) == :quit

test "any kind of space around a choice is ignored" {
  space = each("\u{a0}", "\u{2009}", "\u{202f}", "\u{3000}")
  expect parse("{space}seen{space}", :gap(:evidence, false)) == :supply(:seen)
}

test "anything else is refused, even a mark for another gap" {
  expect parse(
    each("", "0", "5", "-1", "seen", "up down", "99999999999999999999"),
    :gap(:rank, false),
  ) is none
}

expect parse(" Correct ", :challenge(false)) == :answer(:correct)
expect parse("2", :challenge(false)) == :answer(:bluff)

test "persuade and its number are refused unless it's offered" {
  typed = each("persuade", "3")
  expect parse(typed, :challenge(true)) == :answer(:persuade)
  expect parse(typed, :challenge(false)) is none
}

test "a gap and a challenge don't take each other's words" {
  expect parse(each("ask", "seen", "4"), :challenge(true)) is none
  expect parse(each(Answer.all).name, :gap(:rank, false)) is none
}
