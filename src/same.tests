// Typing `same`, which takes the marks of the last translation into the listener's language.
import random
import server/scenarios
import ./command { parse }
import ./day { Day }
import ./games { after_each, check_against_model, transcript, with_game }
import ./grammar { Distinction }
import ./secret { DayNumber }
import ./steps { deliver, long_wait, next_turn }
import ./turn { Turn }

// Where it's offered.

test "same is refused unless it's offered" {
  typed = each("same", " SAME\t")
  expect parse(typed, :gap(:rank, true)) == :same
  expect parse(typed, :gap(:rank, false)) is none
  expect parse(typed, :challenge(each(false, true))) is none
}

test "same has no number, and the other choices keep theirs" {
  typed = "{each(0..=6)}"
  gap = each(Distinction.all)
  expect parse(typed, :gap(gap, true)) == parse(typed, :gap(gap, false))
}

test "marks can be reused at a first gap, from the last translation into that language" {
  var today = Day(7)
  expect today.reusable_marks(next_turn(today)) is none
  deliver(edit today, [:heard])
  expect today.reusable_marks(next_turn(today)) is none
  deliver(edit today, [:up, :narrow])

  var turn = next_turn(today)
  expect today.reusable_marks(turn) is some([:up, :narrow])
  turn.supply(:up)
  expect today.reusable_marks(turn) is none

  deliver(edit today, [:up, :narrow])
  expect today.reusable_marks(next_turn(today)) is some([:heard])
}

test "same is a slip until something has been translated into that language" with scenarios {
  with_game(() => {
    shown = check_against_model(7, "same heard same level narrow quit")
    expect shown.count("That isn't one of the choices.") == 2
    expect not shown.cut_text("2 of 6").0.contains("same")
    expect shown.count("You tell ") == 2
    expect shown.contains("never meant: 0. Goodwill: Dorviks +1, Amalus -1.")
  })
}

test "same is a slip at a second gap, and goes by the listener's language" with scenarios {
  with_game(() => {
    shown = check_against_model(7, "heard up narrow up same narrow same quit")
    expect after_each(shown, "Everyone waits. ") == ["Type wide, narrow, ask, help or quit."]
    expect shown.contains("as last time: heard Type seen, heard, ask, same, help or quit.")
    expect shown.contains(`You tell Bram, in Keldic: "Durn berrik tek skrin dunt-isk."`)
    expect shown.contains("Goodwill: Dorviks -1, Amalus -1.")
  })
}

// Which marks it takes.

test "same delivers a remark with the last marks, and no more prompts" with scenarios {
  with_game(() => {
    expect transcript(7, "heard up narrow same quit").contains("""
        4 ask     ask Bram, and risk an awkward moment
          same    as last time: up, narrow
      Type up, level, down, ask, same, help or quit.

      You tell Pelo, in Oluan:
          "Sai amoi mimo pahu ine."
      """)
    shown = check_against_model(7, "heard up narrow same quit")
    expect shown.contains("(sai), as Bram meant")
    expect shown.contains("(mimo), as Bram meant Effect: Dorviks 0, Amalus -1\n")
    expect shown.contains("Goodwill: Dorviks +1, Amalus -1.")
  })
}

test "a \"we\" is only reused if both sentences have one" {
  var today = Day(7)
  deliver(edit today, [:heard])
  deliver(edit today, [:level, :narrow])
  deliver(edit today, [:up, :narrow])
  deliver(edit today, [:heard])
  deliver(edit today, [:seen])
  expect today.next_line()?.gist == :owed_cake
  expect today.reusable_marks(next_turn(today)) is some([:up])

  deliver(edit today, [:level])
  expect today.next_line()?.gist == :wedding_bill
  expect today.reusable_marks(next_turn(today)) is some([:level])
}

test "same leaves out a spare \"we\", and prompts for a missing one" with scenarios {
  with_game(() => {
    shown =
      check_against_model(7, "heard level narrow up narrow heard seen same bluff same same narrow")
    expect after_each(shown, "as last time: ", " Type")[3..5] == ["up", "up"]
    expect shown.contains("Became: Sai aile nao mamu.")
    expect shown.contains("Everyone waits. Type wide, narrow, ask, help or quit.")
    expect shown.contains("Became: Sai totoi mimo lumei.")
  })
}

test "it's the corrected marks that can be reused" {
  var today = Day(7)
  deliver(edit today, [:heard])
  deliver(edit today, [:up, :wide])
  _ = today.answer(:correct)
  expect today.reusable_marks(next_turn(today)) is some([:level, :narrow])
}

// Sentence 3 of day 7, from what was said on, if it's translated with "level" and "narrow".
const level_trunk = "Said: Vesk tek skrin drag-ak. Became: Ho amoi mimo pahu ine. "
  + "Lost: seen first-hand (-ak) "
  + `Added: speaking level, to an equal (ho), but Bram meant "up" `
  + `Added: "we" without the listener (mimo), as Bram meant `
  + "Effect: Dorviks 0, Amalus 0\n"

test "same takes the corrected marks, as the player's own" with scenarios {
  with_game(() => {
    shown = check_against_model(7, "heard up wide correct same quit")
    expect after_each(shown, "as last time: ", " Type")[0] == "level, narrow"
    expect shown.contains(level_trunk)
    expect shown.contains("Goodwill: Dorviks 0, Amalus -1.")
  })
}

test "same reuses marks that were asked for, without asking again" with scenarios {
  with_game(() => {
    shown = check_against_model(7, "heard ask ask same quit")
    expect after_each(shown, "You ask ", " ") == ["Hedda", "Hedda"]
    expect shown.contains(level_trunk)
    expect shown.contains("Goodwill: Dorviks -1, Amalus -1.")
  })
}

// Its marks count as typed.

test "reusing marks is just like supplying them one by one" (day: DayNumber) {
  marks = [each(Distinction.rank.marks()), each(Distinction.clusivity.marks())]
  kept = marks[..each(1, 2)]
  var reused = Turn(day, long_wait), supplied = Turn(day, long_wait)
  reused.reuse(kept)
  for mark in kept { supplied.supply(mark) }
  expect reused == supplied
}

test "same can be challenged, and is a slip at the challenge" with scenarios {
  with_game(() => {
    typed = "heard up wide bluff SAME same bluff quit"
    expect transcript(7, typed) == transcript(7, typed.lower_ascii())
    shown = check_against_model(7, typed.lower_ascii())
    expect shown.contains("Became: Sai amoi taloa pahu ine.")
    expect shown.contains("(The reaction was too warm: +1, where Bram expected -1.)")
    expect after_each(shown, "Everyone waits. ") == ["Type correct, bluff, persuade, help or quit."]
    expect after_each(shown, "Effect: ")[2] == "Dorviks -2, Amalus +1 (bluffed)"
    expect shown.contains("never meant: 3. Goodwill: Dorviks -2, Amalus +3.")
  })
}

test "a mark from same can be corrected, beside one that was asked for" with scenarios {
  with_game(() => {
    shown = check_against_model(7, "seen bluff ask same ask correct quit")
    expect after_each(shown, "as last time: ", " Type")[0] == "down"
    trunk = after_each(shown, "3. Bram to Pelo: ")[0]
    expect trunk.contains("First: Ni amoi mimo pahu ine. Became: Sai amoi mimo pahu ine.")
    expect trunk.contains("(sai), which you corrected")
    expect trunk.contains("(mimo), which you asked Bram for")
    expect trunk.ends_with("Effect: Dorviks -2, Amalus -1 (corrected)")
    expect shown.contains("Goodwill: Dorviks -5, Amalus -4.")
  })
}

fn closing_of(shown: Str) -> Str { shown.cut_text("The way home").1 else panic("no closing") }

test "a whole day closes as if each same had been typed out" with scenarios {
  short = "heard up wide same persuade same same down up wide seen persuade same up narrow up wide"
  long = "heard up wide up wide persuade heard heard down up wide seen persuade "
    + "seen up narrow up wide"
  with_game(() => {
    shown = transcript(3, short)
    expect closing_of(shown) == closing_of(transcript(3, long))
    expect shown.contains("Goodwill: Dorviks +3, Amalus +3.")
    expect shown.contains("They meant every word.")
  })
}

// What was typed, with the words that the menu showed in place of each `same` that a prompt named.
fn typed_out(typed: [Text], shown: Str) -> List<Text> {
  var lines = List<Text>(), offer = "", at = 0
  for row in shown.lines() {
    if row.cut_text("as last time: ").1 is some(words) { offer = words.replace(",", "") }
    if row.ends_with(", help or quit.") and typed.get(at) is some(line) {
      lines.push(if line == "same" and row.contains("same") { offer } else { line })
      at += 1
    }
  }

  lines
}

fn without_gap_menus(shown: Str) -> List<Text> {
  shown.split_text("\n\n")
    .filter(block => not block.starts_with("Keldic must ") and not block.starts_with("Oluan must "))
    .map(block => "{block}")
}

test "same plays just as typing the menu's marks does" (number: DayNumber) with scenarios {
  var rng = random.new(number)
  typed = List.filled_by(80, _ => if rng.below(3) == 0 { "same" } else { "{1 + rng.below(4)}" })
  with_game(() => {
    _ = check_against_model(number, typed.join(" "))
    short = transcript(number, typed.join(" "))
    long = transcript(number, typed_out(typed, short).join(" "))
    expect without_gap_menus(short) == without_gap_menus(long)
  })
}
