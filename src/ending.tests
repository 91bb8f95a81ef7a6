import server/scenarios
import ./games { after_each, check_against_model, typed_for, with_game }
import ./players { Player }

expect [-1, 0, 2, 3].map(goodwill => Feeling.of(goodwill)) == [:cold, :civil, :civil, :fond]
expect [0, 1, 4, 5].map(unmeant => Fidelity.of(unmeant)) == [:exact, :free, :free, :fanciful]
expect epilogue(Day(1)).starts_with("You slip away")

test "all nine endings can be reached" {
  var endings = Set<Text>()
  for number in 1..=100 {
    for player in Player.all { endings.add(epilogue(player.play(number))) }
  }

  expect endings.size == 9
}

test "each of the nine endings is given just when the model gives it" with scenarios {
  var endings = Set<Text>()
  with_game(() => {
    for number in 1..=100 {
      for player in Player.all {
        shown = check_against_model(number, typed_for(player.play(number))).lines()
        at = shown.find("The way home") else panic("no closing")
        endings.add(shown[at + 1])
      }
    }
  })

  expect endings.size == 9
}

test "adopted marks don't count against the ending" with scenarios {
  words = "heard up wide up wide persuade heard heard down up wide seen persuade "
    + "seen up narrow up wide"
  with_game(() => {
    shown = check_against_model(3, words)
    expect after_each(shown, "You own up. ", " ") == ["Bram", "Pelo"]
    effects = after_each(shown, "Effect: ")
    expect effects[2].ends_with("(persuaded)") and effects[7].ends_with("(persuaded)")
    expect shown.contains("Lost: 13. Added: 16. Added but never meant: 0.")
    expect shown.contains("Goodwill: Dorviks +3, Amalus +3.")
    expect shown.contains("They pile into the van") and shown.contains("They meant every word.")
  })
}
