// The command line, and whole games against the model and a recording.
import random
import server/scenarios { run_command }
import ./challenge { Tenor }
import ./demands
import ./games { MenuNumber, check_against_model, transcript, with_game }
import ./script
import ./story { Person }

test "a day's number is a positive integer" with scenarios {
  with_game(() => {
    for bad in ["0", "-1", "x", "9223372036854775808"] {
      expect run_command("--day {bad}").exit_code == 2
    }

    expect transcript(Int.max_value(), "ask").contains("day 9223372036854775807")
  })
}

test "games with no --day don't all get the same one" with scenarios {
  with_game(() => {
    openings = List.filled_by(5, _ => run_command("").stdout)
    expect Set.of(openings).size > 1
  })
}

test "--help prints the usage, and starts no day" with scenarios {
  with_game(() => {
    outcome = run_command("--help")
    expect outcome.exit_code == 0 and outcome.stderr == ""
    expect outcome.stdout.starts_with("usage: arrivals") and outcome.stdout.contains("--day N")
    expect not outcome.stdout.contains("Interpreting at Arrivals")
  })
}

test "an operand is refused, and starts no day" with scenarios {
  with_game(() => {
    outcome = run_command("--day 7 extra")
    expect outcome.exit_code == 2 and outcome.stdout == ""
    expect outcome.stderr.contains("it doesn't take any operands")
  })
}

type Key =
  | seen
  | heard
  | up
  | level
  | down
  | wide
  | narrow
  | ask
  | same
  | correct
  | bluff
  | persuade
  | help
  | quit
  | pardon

test "any game goes as the model says" (
  number: DayNumber,
  keys: List<Key>,
  choices: List<MenuNumber>,
) with scenarios {
  words: List<Text> = keys.map(key => key.name)
  numbers = choices.map(choice => "{choice}")
  with_game(() => {
    _ = check_against_model(number, words.join(" "))

    // This one reaches the end.
    round = words.filter(word => word != "quit") + numbers + ["ask", "bluff"]
    _ = check_against_model(number, "{round.join(" ")} ".repeat(20))
  })
}

test "every hint, explanation, reaction, demand and memory is shown just where the model shows it"
    with scenarios {
  var unseen = Set<Text>()
  for remark in script.scenes.flat_map(scene => scene.remarks) {
    for reading in remark.readings {
      unseen.extend([reading.if_meant.hint, reading.if_meant.explanation, reading.if_meant.memory])
      unseen.extend([reading.if_delivered.reaction, reading.if_delivered.memory])
    }
  }

  for speaker in Person.all {
    // In this script, every sentence that an Amalu challenges has pleased or offended.
    tenors: List<Tenor> = if speaker.family == :dorvik { Tenor.all } else { [:pleased, :offended] }
    for tenor in tenors { unseen.add(demands.words(speaker, tenor)) }
  }

  with_game(() => {
    var rng = random.new(1)
    for number in 1..=100 {
      typed = List.filled_by(80, _ => if rng.below(2) == 0 { "ask" } else { "{1 + rng.below(3)}" })
      shown = check_against_model(number, typed.join(" "))
      unseen.retain(text => not shown.contains(text))
    }
  })

  expect unseen.keys() == []
}

// The model leaves out the layout and the introduction, so one short game is kept whole.
const first_scene_of_day_7: [u8] = embed "golden/day7.txt"

test "a short game is printed exactly as it was recorded" with scenarios {
  with_game(() => {
    expect transcript(7, "seen bluff ask") == first_scene_of_day_7.utf8()
  })
}

const readme: [u8] = embed "../README.md"

test "the example in README.md is how day 1 opens" with scenarios {
  text = readme.utf8() else panic("README.md isn't text")
  from_remark = text.cut_text("\n    Ioma says").1 else panic("no example")
  example = "Ioma says" + from_remark.cut_text("\n\nType a word").0.replace("\n    ", "\n")
  (before, some(after)) = example.cut_text("\nheard\n") else panic("nothing is typed")
  with_game(() => {
    expect transcript(1, "heard").contains("{before}\n{after}\n")
  })
}
