import server/scenarios
import ./exchange { Answer }
import ./games { check_against_model, with_game }
import ./players
import ./steps { deliver, next_turn }
import ./story { Person }

// On day 1, Ioma has only heard about the soup.
test "a mistranslation leaves the families with different stories" {
  var today = Day(1)
  deliver(edit today, [:seen])
  expect paragraphs(today, :dorvik)
    == ["Their grandmother has watched Runa cook, which is more than we ever have."]
  expect paragraphs(today, :amalu) == [
    "Ioma praised Runa's soup, speaking kindly down to the mother. "
      + "She knew it only from Teo's letters, but one has to begin somewhere. "
      + "Ioma demanded to know what had been said, and the interpreter fled.",
  ]
}

test "only the family that minded a question remembers it" {
  var today = Day(each(1..=10))
  var turn = next_turn(today)
  intent = turn.ask(:evidence)
  today.record(turn.finish())
  expect paragraphs(today, :amalu)[0].contains("The interpreter asked Ioma")
    == (intent.awkwardness > 0)
  expect not paragraphs(today, :dorvik)[0].contains("interpreter")
}

test "only the speaker's family tells of a challenge, and differently for each answer or none" {
  // On day 7, Hedda's "we" is narrow, and the wide one goes down too well.
  var challenged = Day(7)
  deliver(edit challenged, [:heard])
  deliver(edit challenged, [:level, :wide])

  var told = Set.of([paragraphs(challenged, :dorvik)])
  for answer in Answer.all {
    var today = copy challenged
    _ = today.answer(answer)
    told.add(paragraphs(today, :dorvik))
    expect not paragraphs(today, :amalu)[0].contains("interpreter")
    expect (paragraphs(today, :amalu) == paragraphs(challenged, :amalu)) == (answer != :correct)
  }

  expect told.size == 4
}

// What the other family calls a relative.
table role(person: Person) -> Str {
  :hedda => "mother"
  :bram  => "father"
  :osk   => "uncle"
  :ioma  => "grandmother"
  :pelo  => "captain"
  :sefi  => "girl"
}

// Whether the text has a "he" or a "she" before it has said who the speaker is.
fn has_stray_pronoun(text: Str, speaker: Person) -> Bool {
  for word in text.lower_ascii().split_in(ascii_set_where(c => c is not 'a'..='z')) {
    if word == speaker.title.lower_ascii() or word == role(speaker) { return false }
    if word is "he" | "him" | "his" | "she" | "her" { return true }
  }

  false
}

// A remark's sentences may follow a question or a challenge, so they can't lean on what came
// before.
test "both accounts say who made a remark before they call anyone he or she" {
  var stray = Set<Text>()
  for today in players.every_delivery() {
    exchange = today.exchanges.last() else panic("nothing was delivered")
    for family in Family.all {
      told = sentences(exchange, family)
      if has_stray_pronoun(told.join(" "), exchange.remark().speaker) { stray.add(told[0]) }
    }
  }

  expect stray.keys() == []
}

test "after a challenge, an account says that it was the father who replied" with scenarios {
  words = "heard level narrow up narrow heard seen level level wide seen seen bluff ask ask"
  with_game(() => {
    shown = check_against_model(7, words)
    expect shown.contains(
      "Ioma challenged the interpreter, who denied everything rather quickly. "
        + "The father brought her his grief at losing a child, as a son would."
    )
    expect shown.contains("Goodwill: Dorviks +1, Amalus 0.")
  })
}

test "after a question, an account says that it was the captain who replied" with scenarios {
  with_game(() => {
    shown = check_against_model(4, "ask level down wide ask seen up ask ask ask")
    expect shown.contains(
      "The interpreter asked Hedda who outranks whom, and we wished that the floor would open. "
        + "Three hundred cousins are coming. The captain has seen them."
    )
    expect shown.contains("Goodwill: Dorviks -2, Amalus -1.")
  })
}
