// These tests run the real main on a simulated machine.
import random
import server/scenarios { becomes_true, run_command, start_command }
import ./challenge { Tenor }
import ./demands
import ./games {
  MenuNumber, after_each, check_against_model, transcript, transcript_of_bytes, typed_for,
  with_game,
}
import ./model
import ./script
import ./story { Person }

test "help repeats the rules and the gap" with scenarios {
  with_game(() => {
    shown = transcript(1, "help")
    expect shown.count("Keldic can't state a fact") == 2
    expect shown.count("Keldic must say whether it was seen or heard.") == 2
  })
}

test "help explains same, and offers it again" with scenarios {
  with_game(() => {
    shown = transcript(7, "heard up narrow help")
    expect shown.count("type same to reuse the marks of your last translation") == 2
    expect shown.count("as last time: up, narrow\n") == 2
  })
}

test "help repeats the rules and the challenge" with scenarios {
  with_game(() => {
    shown = transcript(1, "seen help")
    expect shown.count("Speakers watch their listeners") == 2
    expect shown.count("Goodwill so far: Dorviks -1, Amalus 0.") == 2
  })
}

test "a day's number is a positive integer" with scenarios {
  with_game(() => {
    for bad in ["0", "-1", "x", "9223372036854775808"] {
      expect run_command("--day {bad}").exit_code == 2
    }

    expect transcript(Int.max_value(), "ask").contains("day 9223372036854775807")
  })
}

test "games with no --day don't all get the same one" with scenarios {
  with_game(() => {
    openings = List.filled_by(5, _ => run_command("").stdout)
    expect Set.of(openings).size > 1
  })
}

test "--help prints the usage, and starts no day" with scenarios {
  with_game(() => {
    outcome = run_command("--help")
    expect outcome.exit_code == 0 and outcome.stderr == ""
    expect outcome.stdout.starts_with("usage: arrivals") and outcome.stdout.contains("--day N")
    expect not outcome.stdout.contains("Interpreting at Arrivals")
  })
}

test "an operand is refused, and starts no day" with scenarios {
  with_game(() => {
    outcome = run_command("--day 7 extra")
    expect outcome.exit_code == 2 and outcome.stdout == ""
    expect outcome.stderr.contains("it doesn't take any operands")
  })
}

type Key =
  | seen
  | heard
  | up
  | level
  | down
  | wide
  | narrow
  | ask
  | same
  | correct
  | bluff
  | persuade
  | help
  | quit
  | pardon

test "any game goes as the model says" (
  number: DayNumber,
  keys: List<Key>,
  choices: List<MenuNumber>,
) with scenarios {
  words: List<Text> = keys.map(key => key.name)
  numbers = choices.map(choice => "{choice}")
  with_game(() => {
    _ = check_against_model(number, words.join(" "))

    // This one reaches the end.
    round = words.filter(word => word != "quit") + numbers + ["ask", "bluff"]
    _ = check_against_model(number, "{round.join(" ")} ".repeat(20))
  })
}

test "every hint, answer, reaction, demand and memory is shown just where the model shows it"
    with scenarios {
  var unseen = Set<Text>()
  for remark in script.scenes.flat_map(scene => scene.remarks) {
    for reading in remark.readings {
      unseen.extend([reading.if_meant.hint, reading.if_meant.answer, reading.if_meant.memory])
      unseen.extend([reading.if_heard.reaction, reading.if_heard.memory])
    }
  }

  for speaker in Person.all {
    // In this script, every sentence that an Amalu challenges has pleased or offended.
    tenors: List<Tenor> = if speaker.family == :dorvik { Tenor.all } else { [:pleased, :offended] }
    for tenor in tenors { unseen.add(demands.words(speaker, tenor)) }
  }

  with_game(() => {
    var rng = random.new(1)
    for number in 1..=100 {
      typed = List.filled_by(80, _ => if rng.below(2) == 0 { "ask" } else { "{1 + rng.below(3)}" })
      shown = check_against_model(number, typed.join(" "))
      unseen.retain(text => not shown.contains(text))
    }
  })

  expect unseen.keys() == []
}

// The model leaves out the layout and the introduction, so one short game is kept whole.
const first_scene_of_day_7: [u8] = embed "golden/day7.txt"

test "a short game is printed exactly as it was recorded" with scenarios {
  with_game(() => {
    expect transcript(7, "seen bluff ask") == first_scene_of_day_7.utf8()
  })
}

const day_3_to_the_ferry = "help heard up wide up narrow seen heard down up wide heard"

test "the start and help both warn of hearsay like the ferry's, which still costs 1"
    with scenarios {
  with_game(() => {
    shown = check_against_model(3, day_3_to_the_ferry)
    warning = "what the speaker ought to know at first hand. Then they scorn it."
    expect shown.count(warning) == 1
    expect model.paragraphs(transcript(3, "")).any(paragraph => paragraph.contains(warning))
    expect after_each(shown, "Pelo to Hedda: My ferry leaks.")[0]
      .contains("Effect: Dorviks -1, Amalus 0")
    expect shown.contains("Goodwill: Dorviks 0, Amalus -1.")
  })
}

const warning_about_endings = "not every ending can be reached on every day"

test "the start and help both say that a day may not allow every ending" with scenarios {
  with_game(() => {
    expect transcript(3, "").count(warning_about_endings) == 1
    expect check_against_model(3, day_3_to_the_ferry).count(warning_about_endings) == 1
  })
}

test "on any day and at any prompt, the goal is never set without that warning" (
  number: DayNumber,
  choices: List<MenuNumber>,
) with scenarios {
  typed = choices.map(choice => "{choice} help ").join("")
  with_game(() => {
    goals = model.paragraphs(transcript(number, typed))
      .filter(paragraph => paragraph.contains("bring the families together"))
    expect not goals.is_empty()
    for goal in goals { expect goal.contains(warning_about_endings) }
  })
}
