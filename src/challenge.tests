import server/scenarios
import ./day { Day }
import ./exchange { goodwill_from }
import ./games { after_each, check_against_model, to_the_doors, transcript, with_game }
import ./grammar { Mark }
import ./players { Player }
import ./secret { DayNumber }
import ./steps { long_wait, translate }
import ./story { Line }

// When a speaker challenges.

fn surprise_on_day_7(line: Line, marks: [Mark]) -> Surprise? {
  translate(7, line, marks).surprise()
}

test "a reaction is challenged once it's 2 from the meant one, either way" {
  // Hedda means this level (0) and narrow (-1).
  expect surprise_on_day_7(long_wait, [:level, :narrow]) is none
  expect surprise_on_day_7(long_wait, [:up, :narrow]) is none
  expect surprise_on_day_7(long_wait, [:level, :wide]) == :too_warm
  expect surprise_on_day_7(long_wait, [:up, :wide]) == :too_warm
  expect surprise_on_day_7(long_wait, [:down, :narrow]) == :too_cold
}

test "two unmeant marks may cancel out" {
  // Bram means this up (0) and narrow (-1).
  carry_trunk = Line { gist: :carry_trunk, marks: [:seen], memory: "" }
  expect surprise_on_day_7(carry_trunk, [:down, :narrow]) == :too_cold
  expect surprise_on_day_7(carry_trunk, [:up, :wide]) == :too_warm
  expect surprise_on_day_7(carry_trunk, [:down, :wide]) is none
}

test "nobody challenges a small difference, or two that cancel out" with scenarios {
  with_game(() => {
    shown = check_against_model(7, "heard up narrow down wide quit")
    expect not shown.contains("The reaction was too")
    expect shown.contains("never meant: 3. Goodwill: Dorviks +1, Amalus -1.")
  })
}

test "nobody challenges a faithful day" with scenarios {
  words = "heard level narrow up narrow heard seen level level wide seen heard up down narrow"
  with_game(() => {
    shown = check_against_model(7, words)
    expect not shown.contains("The reaction was too") and not shown.contains("interpreter")
    effects = after_each(shown, "Effect: ")
    expect effects.size == 12 and effects[11] == "Dorviks 0, Amalus 0"
    expect shown.contains("never meant: 0. Goodwill: Dorviks +3, Amalus -4.")
    expect shown.contains("Thanks to you, they understand each other perfectly.")
  })
}

// Correcting.

test "a cold reaction can be corrected, and the listeners forget it" with scenarios {
  with_game(() => {
    shown = transcript(7, "seen persuade 3 correct quit")
    expect shown.contains("(The reaction was too cold: -1, where Ioma expected +1.)")
    expect shown.contains(`You said "seen", but Ioma meant "heard".`)
    expect after_each(shown, "Goodwill so far: ") == ["Dorviks -1, Amalus 0."]
    expect shown.count("That isn't one of the choices.") == 2
    expect shown.contains("We have waited for this day.")
    expect not shown.contains("watched Runa cook")
    expect shown.contains("""
      1. Ioma to Hedda: Your daughter cooks good soup.
         Said:   Ni pumo liwa eo suleo meli.
         First:  Durn skelda gorm brusk murd-ak.
         Became: Durn skelda gorm brusk murd-isk.
         Lost:   speaking down, to a junior (ni)
         Added:  only heard from others (-isk), which you corrected
         Effect: Dorviks +1, Amalus -1 (corrected)

      Lost: 1. Added: 1. Added but never meant: 0.
      Goodwill: Dorviks +1, Amalus -1.
      """)
  })
}

test "a question still costs what it did after a correction" with scenarios {
  with_game(() => {
    shown = check_against_model(7, "heard ask wide correct quit")
    expect shown.contains("(The reaction was too warm: +1, where Hedda expected -1.)")
    expect after_each(shown, "Goodwill so far: ", ".") == ["Dorviks 0, Amalus +1"]
    expect shown.contains("First: Ho tamei taloa ailo ine. Became: Ho tamei mimo ailo ine.")
    expect shown.contains("(ho), which you asked Hedda for")
    expect shown.contains("(mimo), which you corrected Effect: Dorviks -2, Amalus -1 (corrected)")
    expect shown.contains("Goodwill: Dorviks -1, Amalus -1.")
  })
}

test "the listener replies to the correction, and not to the first try" with scenarios {
  with_game(() => {
    shown = check_against_model(7, "{to_the_doors} correct")
    expect shown.contains(`Ioma says to Osk, in Oluan: "Sai wela mimo omale."`)
    expect after_each(shown, "Effect: ")[10] == "Dorviks -1, Amalus -3 (corrected)"
    reply = after_each(shown, "12. Ioma to Osk: ")[0]
    expect reply.count("Lost: ") == 2 and reply.contains("Added: nothing")
    expect shown.contains("never meant: 0. Goodwill: Dorviks +2, Amalus -4.")
  })
}

// Bluffing.

fn costs_of(today: Day, answer: Answer, family: Family) -> List<Int> {
  today.exchanges
    .filter(exchange => exchange.answer == answer and exchange.remark().speaker.family == family)
    .map(exchange => 0 - goodwill_from(exchange, family))
}

test "each family's bluffs get dearer, and its corrections don't" (number: DayNumber) {
  family = each(Family.all)
  for at, cost in costs_of(Player.wrecker.play(number, :bluff), :bluff, family) {
    expect cost == at + 1
  }

  for cost in costs_of(Player.wrecker.play(number, :correct), :correct, family) { expect cost == 1 }
}

test "a flatterer's bluffs can cost more than the flattery earns" {
  expect Player.flatterer.play(1, :bluff).goodwill(:dorvik) == -4
}

test "bluffs get dearer, until flattery ends in a feud" with scenarios {
  words = "heard up wide bluff level wide bluff heard bluff seen down bluff level narrow bluff "
    + "heard heard level level wide bluff"
  with_game(() => {
    shown = check_against_model(7, words)
    expect after_each(shown, "let it stand (costs the ", ")")
      == ["Dorviks 1", "Dorviks 2", "Amalus 1", "Dorviks 3", "Dorviks 4", "Dorviks 5"]
    expect shown.contains("never meant: 10. Goodwill: Dorviks -9, Amalus +13.")
    expect shown.contains("the Amalus take a taxi. The feud will last for generations")
  })
}

// Persuading.

test "each family is persuaded once, for nothing" {
  expect costs_of(Player.flatterer.play(7, :persuade), :persuade, each(Family.all)) == [0]
}

test "nobody is persuaded to be liked less" (number: DayNumber) {
  expect costs_of(Player.wrecker.play(number, :persuade), :persuade, each(Family.all)) == []
}

test "each family can be persuaded once" with scenarios {
  with_game(() => {
    shown = check_against_model(7, "heard up wide persuade level wide persuade 2 heard 3 quit")
    expect shown.contains(`(sai), which Hedda agreed to, having meant "level"`)
    expect shown.contains(`(taloa), which Hedda agreed to, having meant "narrow"`)
    expect shown.count("That isn't one of the choices.") == 1
    expect after_each(shown, "Effect: ") == [
      "Dorviks +1, Amalus 0",
      "Dorviks 0, Amalus +2 (persuaded)",
      "Dorviks -1, Amalus +2 (bluffed)",
      "Dorviks +2, Amalus 0 (persuaded)",
    ]
    expect shown.contains("Lost: 4. Added: 6. Added but never meant: 2.")
    expect shown.contains("Goodwill: Dorviks +2, Amalus +4.")
  })
}

test "persuading at the last challenge lets the reply end the day" with scenarios {
  with_game(() => {
    shown = check_against_model(7, "{to_the_doors} persuade help")
    expect shown.contains(`Ioma says to Osk, in Oluan: "Ho wela taloa omale."`)
    expect shown.contains("never meant: 0. Goodwill: Dorviks +3, Amalus -1.")
    expect transcript(7, "{to_the_doors} persuade help") == transcript(7, "{to_the_doors} persuade")
  })
}
