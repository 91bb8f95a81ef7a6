import server/scenarios
import ./games { MenuNumber, after_each, check_against_model, transcript, with_game }
import ./model
import ./phrasebook { Gist }
import ./script

test "help repeats the rules and the gap" with scenarios {
  with_game(() => {
    shown = transcript(1, "help")
    expect shown.count("Keldic can't state a fact") == 2
    expect shown.count("Keldic must say whether it was seen or heard.") == 2
  })
}

test "help repeats the rules and the challenge" with scenarios {
  with_game(() => {
    shown = transcript(1, "seen help")
    expect shown.count("Speakers watch their listeners") == 2
    expect shown.count("Goodwill so far: Dorviks -1, Amalus 0.") == 2
  })
}

test "help explains same, and offers it again" with scenarios {
  with_game(() => {
    shown = transcript(7, "heard up narrow help")
    expect shown.count("type same to reuse the marks of your last translation") == 2
    expect shown.count("as last time: up, narrow\n") == 2
  })
}

// The words in the rules that tell a player not to put this remark as hearsay.
table warning_about(gist: Gist) -> Str? {
  :dropped_trunk or :eaten_cake => "used to accuse someone"
  :leaky_ferry                  => "what the speaker ought to know at first hand"
  else                          => none
}

test "hearsay warms the Dorviks, except just where the rules warn that it won't" {
  gist = each(Gist.all)
  for reading in script.remark_for(gist).readings.filter(reading => reading.mark == :heard) {
    if warning_about(gist) is some(warning) {
      expect reading.if_delivered.warmth < 0
      expect rules.replace("\n", " ").contains(warning)
    } else {
      expect reading.if_delivered.warmth > 0
    }
  }
}

// Asks for help, and then plays day 3 until Pelo's "My ferry leaks" has been put as hearsay.
const day_3_to_the_ferry = "help heard up wide up narrow seen heard down up wide heard"

test "the start and help both warn of hearsay about one's own ferry, which costs 1" with scenarios {
  with_game(() => {
    shown = check_against_model(3, day_3_to_the_ferry)
    warning = "what the speaker ought to know at first hand. Then they scorn it."
    expect shown.count(warning) == 1
    expect model.paragraphs(transcript(3, "")).any(paragraph => paragraph.contains(warning))
    expect after_each(shown, "Pelo to Hedda: My ferry leaks.")[0]
      .contains("Effect: Dorviks -1, Amalus 0")
    expect shown.contains("Goodwill: Dorviks 0, Amalus -1.")
  })
}

const warning_about_endings = "not every ending can be reached on every day"

test "the start and help both say that a day may not allow every ending" with scenarios {
  with_game(() => {
    expect transcript(3, "").count(warning_about_endings) == 1
    expect check_against_model(3, day_3_to_the_ferry).count(warning_about_endings) == 1
  })
}

test "wherever the goal is stated, so is that a day may not allow every ending" (
  number: DayNumber,
  choices: List<MenuNumber>,
) with scenarios {
  typed = choices.map(choice => "{choice} help ").join("")
  with_game(() => {
    goals = model.paragraphs(transcript(number, typed))
      .filter(paragraph => paragraph.contains("bring the families together"))
    expect not goals.is_empty()
    for goal in goals { expect goal.contains(warning_about_endings) }
  })
}
