import ./players { Player }

expect [-1, 0, 2, 3].map(goodwill => Feeling.of(goodwill)) == [:cold, :civil, :civil, :fond]
expect [0, 1, 4, 5].map(unmeant => Fidelity.of(unmeant)) == [:exact, :free, :free, :fanciful]
expect epilogue(Day(1)).starts_with("You slip away")

test "all nine endings can be reached" {
  var endings = Set<Text>()
  for number in 1..=100 {
    for player in Player.all { endings.add(epilogue(player.play(number))) }
  }

  expect endings.size == 9
}
