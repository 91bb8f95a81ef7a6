// These tests run the real main on a simulated machine.
import random
import server/scenarios { becomes_true, run_command, start_command }
import ./challenge { Tenor }
import ./demands
import ./games {
  MenuNumber, after_each, check_against_model, transcript, transcript_of_bytes, typed_for,
  with_game,
}
import ./model
import ./players { Player }
import ./script
import ./story { Person }

test "the game shows its prompt, waits, and answers each line" with scenarios {
  with_game(() => {
    game = start_command("")
    expect becomes_true(1s, () => game.stdout().ends_with("Type seen, heard, ask, help or quit.\n"))
    game.type_text("heard\n")
    expect becomes_true(1s, () => game.stdout().contains("We have waited for this day."))
    game.type_text("quit\n")
    expect game.wait_for_exit(1s) == 0
  })
}

test "a slip only brings the prompt back" with scenarios {
  with_game(() => {
    complaint =
      "That isn't one of the choices. Everyone waits.\nType seen, heard, ask, help or quit.\n"
    clumsy = transcript_of_bytes(1, concat(["\nup\n4\n", [0xff, 0x1b], "\nseen\r\n"]))
    expect clumsy.count(complaint) == 4
    expect clumsy.replace(complaint, "") == transcript_of_bytes(1, "seen\n")
  })
}

// The lengths straddle the longest line that's read, and the sizes of the reader's buffer.
test "a line of over 4,096 bytes is one slip, even if it ends with a choice" with scenarios {
  size = each(4095, 4096, 4097, 4098, 8192, 8193, 65_536, 200_000)
  ending = each("\n", "\r\n")
  with_game(() => {
    long_line = "seen{ending}".pad_start(size)
    meant = if size <= 4096 { "seen\n" } else { "pardon\n" }
    expect transcript_of_bytes(1, "{long_line}heard\nbluff\nup\n")
      == transcript_of_bytes(1, "{meant}heard\nbluff\nup\n")
  })
}

test "the last line needs no ending" with scenarios {
  with_game(() => {
    expect transcript_of_bytes(7, "heard\nup\nnarrow\nsame")
      == transcript(7, "heard up narrow same")
  })
}

test "the input may end in the middle of a long line" with scenarios {
  with_game(() => {
    expect transcript_of_bytes(1, "seen\n" + "x".repeat(10_000))
      == transcript_of_bytes(1, "seen\nx\n")
  })
}

test "help repeats the rules and the gap" with scenarios {
  with_game(() => {
    shown = transcript(1, "help")
    expect shown.count("Keldic can't state a fact") == 2
    expect shown.count("Keldic must say whether it was seen or heard.") == 2
  })
}

test "help explains same, and offers it again" with scenarios {
  with_game(() => {
    shown = transcript(7, "heard up narrow help")
    expect shown.count("type same to reuse the marks of your last translation") == 2
    expect shown.count("as last time: up, narrow\n") == 2
  })
}

test "help repeats the rules and the challenge" with scenarios {
  with_game(() => {
    shown = transcript(1, "seen help")
    expect shown.count("Speakers watch their listeners") == 2
    expect shown.count("Goodwill so far: Dorviks -1, Amalus 0.") == 2
  })
}

test "a half-filled translation is never delivered" with scenarios {
  with_game(() => {
    expect not transcript(1, "heard up quit wide").contains("You tell Ioma")
    expect transcript(1, "heard up wide").contains("Sai tamei taloa ailo ine.")
  })
}

test "a day's number is a positive integer" with scenarios {
  with_game(() => {
    for bad in ["0", "-1", "x", "9223372036854775808"] {
      expect run_command("--day {bad}").exit_code == 2
    }

    expect transcript(Int.max_value(), "ask").contains("day 9223372036854775807")
  })
}

// The marks that can be heard in a line of the transcript, found by their sounds alone.
fn sounds_in(line: Str) -> List<Text> {
  spaced = line.lower_ascii().replace("-", " -").replace(".", " ").replace("\"", " ")
  sounds: List<Text> = ["-ak", "-isk", "sai", "ho", "ni", "taloa", "mimo"]
  sounds.filter(sound => spaced.words().any(word => word == sound))
}

// What the comparison should say, going by the sentences that were spoken aloud during play.
fn expected_comparison(played: Str) -> List<Text> {
  var expected = List<Text>()
  for remark in played.split_text(" says to ") {
    quotes = remark.lines().filter(line => line.starts_with("    \""))
    [said, .., heard] = quotes else continue  // Nothing was translated here.
    expected.push("Said: {said.trim().replace("\"", "")}")
    if quotes is [_, first, _] { expected.push("First: {first.trim().replace("\"", "")}") }
    expected.push("Became: {heard.trim().replace("\"", "")}")
    for (label, from, other) in [("Lost:", said, heard), ("Added:", heard, said)] {
      changes = sounds_in(from).filter(sound => not sounds_in(other).has(sound))
      if changes.is_empty() { expected.push("{label} nothing") }
      for sound in changes { expected.push("{label} {sound}") }
    }
  }

  expected
}

// The comparison's lines about words, with each mark cut down to its sound.
fn printed_comparison(printed: Str) -> List<Text> {
  printed.lines().filter(line => line.starts_with("   ")).filter_map(line => {
    (label, after) = line.trim().cut(':')
    if label == "Effect" { return none }
    entry = (try after).trim()
    sound = entry.cut('(').1.map(rest => rest.cut(')').0)
    some("{label}: {sound else entry}")
  })
}

// The family's number on each line that has this label.
fn printed_amounts(printed: Str, label: Str, family: Str) -> List<Int> {
  printed.lines().filter(line => line.trim().starts_with(label)).map(line => {
    words = line.words().list()
    at = words.find(family) else panic("no family")
    words[at + 1].trim_chars(ascii_set(",.")).to_int() else panic("no number")
  })
}

fn check_comparison(number: DayNumber, words: Str) {
  shown = transcript(number, words)
  (played, some(rest)) = shown.cut_text("== What was added and lost") else panic("no comparison")
  expect printed_comparison(rest) == expected_comparison(played)
  expect shown.lines().all(line => line.size <= 78)
  for family in ["Dorviks", "Amalus"] {
    effects = printed_amounts(rest, "Effect:", family)
    expect printed_amounts(rest, "Goodwill:", family) == [effects.sum()]
  }
}

test "the comparison lists just the differences that could be heard" (
  number: DayNumber,
  choices: List<MenuNumber>,
) with scenarios {
  typed = choices.map(choice => "{choice} ").join("")
  with_game(() => {
    check_comparison(number, typed)
    check_comparison(number, typed.repeat(20) + "1 ".repeat(30))  // This one reaches the end.
  })
}

test "the comparison says where each addition came from" with scenarios {
  with_game(() => {
    expect transcript(1, "heard").contains("only heard from others (-isk), as Ioma meant\n")
    expect transcript(1, "seen").contains("seen first-hand (-ak), but Ioma meant \"heard\"\n")
    expect transcript(1, "ask").contains("(-isk), which you asked Ioma for\n")
  })
}

test "wherever the player leaves, both accounts are printed" with scenarios {
  words = "ask ".repeat(each(0..20)) + each("", "quit")
  with_game(() => {
    shown = transcript(1, words)
    expect shown.count("== The day, as the Dorviks tell it") == 1
    expect shown.count("== The day, as the Amalus tell it") == 1
  })
}

// Each translation as it was printed, with the reaction below it.
fn deliveries(shown: Str) -> List<Text> {
  blocks = shown.split_text("\n\n").list()
  var found = List<Text>()
  for at, block in blocks {
    if block.starts_with("You tell ") { found.push("{block}\n{blocks[at + 1]}") }
  }

  found
}

test "the same choices print the same reactions on any day" (number: DayNumber) with scenarios {
  words = each("1 bluff ", "2 bluff ").repeat(20)  // At a gap, "bluff" is only a slip.
  with_game(() => {
    shown = deliveries(transcript(number, words))
    expect shown.size == 12
    expect shown == deliveries(transcript(1, words))
  })
}

test "the totals count what the comparison lists" with scenarios {
  with_game(() => {
    expect transcript(1, "seen bluff ask ask ask")
      .contains("Lost: 3. Added: 4. Added but never meant: 1.\n")
  })
}

type Key =
  | seen
  | heard
  | up
  | level
  | down
  | wide
  | narrow
  | ask
  | same
  | correct
  | bluff
  | persuade
  | help
  | quit
  | pardon

test "any game goes as the model says" (
  number: DayNumber,
  keys: List<Key>,
  choices: List<MenuNumber>,
) with scenarios {
  words: List<Text> = keys.map(key => key.name)
  numbers = choices.map(choice => "{choice}")
  with_game(() => {
    _ = check_against_model(number, words.join(" "))

    // This one reaches the end.
    round = words.filter(word => word != "quit") + numbers + ["ask", "bluff"]
    _ = check_against_model(number, "{round.join(" ")} ".repeat(20))
  })
}

test "every hint, answer, reaction, demand and memory is shown just where the model shows it"
    with scenarios {
  var unseen = Set<Text>()
  for remark in script.scenes.flat_map(scene => scene.remarks) {
    for reading in remark.readings {
      unseen.extend([reading.if_meant.hint, reading.if_meant.answer, reading.if_meant.memory])
      unseen.extend([reading.if_heard.reaction, reading.if_heard.memory])
    }
  }

  for speaker in Person.all {
    // In this script, every sentence that an Amalu challenges has pleased or offended.
    tenors: List<Tenor> = if speaker.family == :dorvik { Tenor.all } else { [:pleased, :offended] }
    for tenor in tenors { unseen.add(demands.words(speaker, tenor)) }
  }

  with_game(() => {
    var rng = random.new(1)
    for number in 1..=100 {
      typed = List.filled_by(80, _ => if rng.below(2) == 0 { "ask" } else { "{1 + rng.below(3)}" })
      shown = check_against_model(number, typed.join(" "))
      unseen.retain(text => not shown.contains(text))
    }
  })

  expect unseen.keys() == []
}

test "each of the nine endings is given just when the model gives it" with scenarios {
  var endings = Set<Text>()
  with_game(() => {
    for number in 1..=100 {
      for player in Player.all {
        shown = check_against_model(number, typed_for(player.play(number))).lines()
        at = shown.find("The way home") else panic("no closing")
        endings.add(shown[at + 1])
      }
    }
  })

  expect endings.size == 9
}

test "wherever the player leaves, the closing is the model's" with scenarios {
  typed = each("ask ", "1 ").repeat(each(0..30)) + each("", "quit 1")
  with_game(() => { _ = check_against_model(3, typed) })
}

// The model leaves out the layout and the introduction, so one short game is kept whole.
const first_scene_of_day_7: [u8] = embed "golden/day7.txt"

test "a short game is printed exactly as it was recorded" with scenarios {
  with_game(() => {
    expect transcript(7, "seen bluff ask") == first_scene_of_day_7.utf8()
  })
}

test "games with no --day don't all get the same one" with scenarios {
  with_game(() => {
    openings = List.filled_by(5, _ => run_command("").stdout)
    expect Set.of(openings).size > 1
  })
}

test "a translation stands if the day ends at its challenge" with scenarios {
  words = each("seen", "seen quit")
  with_game(() => {
    shown = check_against_model(7, words)
    expect after_each(shown, "The day, as the ") == ["Dorviks tell it", "Amalus tell it"]
    expect shown.contains(`(-ak), but Ioma meant "heard" Effect: Dorviks -1, Amalus 0 (unanswered)`)
    expect shown.contains("never meant: 1.")
  })
}

test "adopted marks don't count against the ending" with scenarios {
  words = "heard up wide up wide persuade heard heard down up wide seen persuade "
    + "seen up narrow up wide"
  with_game(() => {
    shown = check_against_model(3, words)
    expect after_each(shown, "You own up. ", " ") == ["Bram", "Pelo"]
    effects = after_each(shown, "Effect: ")
    expect effects[2].ends_with("(persuaded)") and effects[7].ends_with("(persuaded)")
    expect shown.contains("Lost: 13. Added: 16. Added but never meant: 0.")
    expect shown.contains("Goodwill: Dorviks +3, Amalus +3.")
    expect shown.contains("They pile into the van") and shown.contains("They meant every word.")
  })
}

test "after a challenge, an account says that it was the father who replied" with scenarios {
  words = "heard level narrow up narrow heard seen level level wide seen seen bluff ask ask"
  with_game(() => {
    shown = check_against_model(7, words)
    expect shown.contains(
      "Ioma challenged the interpreter, who denied everything rather quickly. "
        + "The father brought her his grief at losing a child, as a son would."
    )
    expect shown.contains("Goodwill: Dorviks +1, Amalus 0.")
  })
}

test "after a question, an account says that it was the captain who replied" with scenarios {
  with_game(() => {
    shown = check_against_model(4, "ask level down wide ask seen up ask ask ask")
    expect shown.contains(
      "The interpreter asked Hedda who outranks whom, and we wished that the floor would open. "
        + "Three hundred cousins are coming. The captain has seen them."
    )
    expect shown.contains("Goodwill: Dorviks -2, Amalus -1.")
  })
}

const day_3_to_the_ferry = "help heard up wide up narrow seen heard down up wide heard"

test "the start and help both warn of hearsay like the ferry's, which still costs 1"
    with scenarios {
  with_game(() => {
    shown = check_against_model(3, day_3_to_the_ferry)
    warning = "what the speaker ought to know at first hand. Then they scorn it."
    expect shown.count(warning) == 1
    expect model.paragraphs(transcript(3, "")).any(paragraph => paragraph.contains(warning))
    expect after_each(shown, "Pelo to Hedda: My ferry leaks.")[0]
      .contains("Effect: Dorviks -1, Amalus 0")
    expect shown.contains("Goodwill: Dorviks 0, Amalus -1.")
  })
}

const warning_about_endings = "not every ending can be reached on every day"

test "the start and help both say that a day may not allow every ending" with scenarios {
  with_game(() => {
    expect transcript(3, "").count(warning_about_endings) == 1
    expect check_against_model(3, day_3_to_the_ferry).count(warning_about_endings) == 1
  })
}

test "on any day and at any prompt, the goal is never set without that warning" (
  number: DayNumber,
  choices: List<MenuNumber>,
) with scenarios {
  typed = choices.map(choice => "{choice} help ").join("")
  with_game(() => {
    goals = model.paragraphs(transcript(number, typed))
      .filter(paragraph => paragraph.contains("bring the families together"))
    expect not goals.is_empty()
    for goal in goals { expect goal.contains(warning_about_endings) }
  })
}

test "Ioma takes Osk's speaking up the same way, however she was spoken to before" with scenarios {
  spoken_down_to = "heard down wide bluff up narrow seen heard down up wide heard "
    + "seen down narrow bluff up wide"
  spoken_up_to = "heard up wide up narrow seen heard down up wide heard seen up narrow up wide"
  with_game(() => {
    shown = check_against_model(3, spoken_down_to)
    expect not shown.contains("Everyone speaks up to her")
    expect after_each(shown, "Osk to Ioma: We are a difficult family.")[0]
      .contains("Effect: Dorviks 0, Amalus +2")
    expect shown.contains("Goodwill: Dorviks -4, Amalus -5.")

    reaction = "\nIoma sighs. Being spoken up to is like living on a roof. At the wide"
    expect shown.contains(reaction) and check_against_model(3, spoken_up_to).contains(reaction)
  })
}
