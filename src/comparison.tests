import server/scenarios
import ./exchange { Answer }
import ./games { MenuNumber, transcript, with_game }
import ./players { Player }
import ./secret { DayNumber }

test "a faithful player adds nothing unmeant" (number: DayNumber) {
  (player, expected) = each((Player.pedant, Origin.asked), (Player.mind_reader, Origin.as_meant))
  exchanges = player.play(number).exchanges
  expect count_unmeant(exchanges) == 0
  for exchange in exchanges {
    expect added(exchange).all(mark => origin(exchange, mark) == expected)
  }
}

test "of seen and heard, just one is unmeant" (number: DayNumber) {
  openings = [Player.flatterer, Player.wrecker].map(player => player.play(number).exchanges[0])
  expect openings.map(exchange => added(exchange)) == [[:heard], [:seen]]
  expect openings.map(exchange => lost(exchange)) == [[:down], [:down]]
  expect count_unmeant(openings) == 1
}

test "a mark that was withdrawn or adopted isn't counted as unmeant" {
  // On day 7, the flatterer gets both marks of Hedda's reply wrong.
  (answer, origins) = each(
    (Answer.correct, [Origin.corrected, :corrected]),
    (Answer.bluff, [Origin.unmeant(:level), :unmeant(:narrow)]),
    (Answer.persuade, [Origin.adopted(:level), :adopted(:narrow)]),
  )

  exchange = Player.flatterer.play(7, answer).exchanges[1]
  expect added(exchange).map(mark => origin(exchange, mark)) == origins
  expect count_unmeant([exchange]) == if answer == :bluff { 2 } else { 0 }
}

test "the comparison says where each addition came from" with scenarios {
  with_game(() => {
    expect transcript(1, "heard").contains("only heard from others (-isk), as Ioma meant\n")
    expect transcript(1, "seen").contains("seen first-hand (-ak), but Ioma meant \"heard\"\n")
    expect transcript(1, "ask").contains("(-isk), which you asked Ioma for\n")
  })
}

test "the totals count what the comparison lists" with scenarios {
  with_game(() => {
    expect transcript(1, "seen bluff ask ask ask")
      .contains("Lost: 3. Added: 4. Added but never meant: 1.\n")
  })
}

// The marks that can be heard in a line of the transcript, found by their sounds alone.
fn sounds_in(line: Str) -> List<Text> {
  spaced = line.lower_ascii().replace("-", " -").replace(".", " ").replace("\"", " ")
  sounds: List<Text> = ["-ak", "-isk", "sai", "ho", "ni", "taloa", "mimo"]
  sounds.filter(sound => spaced.words().any(word => word == sound))
}

// What the comparison should say, going by the sentences that were spoken aloud during play.
fn expected_comparison(played: Str) -> List<Text> {
  var expected = List<Text>()
  for remark in played.split_text(" says to ") {
    quotes = remark.lines().filter(line => line.starts_with("    \""))
    [said, .., became] = quotes else continue  // Nothing was translated here.
    expected.push("Said: {said.trim().replace("\"", "")}")
    if quotes is [_, first, _] { expected.push("First: {first.trim().replace("\"", "")}") }
    expected.push("Became: {became.trim().replace("\"", "")}")
    for (label, from, other) in [("Lost:", said, became), ("Added:", became, said)] {
      changes = sounds_in(from).filter(sound => not sounds_in(other).has(sound))
      if changes.is_empty() { expected.push("{label} nothing") }
      for sound in changes { expected.push("{label} {sound}") }
    }
  }

  expected
}

// The comparison's lines about words, with each mark cut down to its sound.
fn printed_comparison(printed: Str) -> List<Text> {
  printed.lines().filter(line => line.starts_with("   ")).filter_map(line => {
    (label, after) = line.trim().cut(':')
    if label == "Effect" { return none }
    entry = (try after).trim()
    sound = entry.cut('(').1.map(rest => rest.cut(')').0)
    some("{label}: {sound else entry}")
  })
}

// The family's number on each line that has this label.
fn printed_amounts(printed: Str, label: Str, family: Str) -> List<Int> {
  printed.lines().filter(line => line.trim().starts_with(label)).map(line => {
    words = line.words().list()
    at = words.find(family) else panic("no family")
    words[at + 1].trim_chars(ascii_set(",.")).to_int() else panic("no number")
  })
}

fn check_comparison(number: DayNumber, words: Str) {
  shown = transcript(number, words)
  (played, some(rest)) = shown.cut_text("== What was added and lost") else panic("no comparison")
  expect printed_comparison(rest) == expected_comparison(played)
  expect shown.lines().all(line => line.size <= 78)
  for family in ["Dorviks", "Amalus"] {
    effects = printed_amounts(rest, "Effect:", family)
    expect printed_amounts(rest, "Goodwill:", family) == [effects.sum()]
  }
}

test "the comparison lists just the differences that could be heard" (
  number: DayNumber,
  choices: List<MenuNumber>,
) with scenarios {
  typed = choices.map(choice => "{choice} ").join("")
  with_game(() => {
    check_comparison(number, typed)
    check_comparison(number, typed.repeat(20) + "1 ".repeat(30))  // This one reaches the end.
  })
}
