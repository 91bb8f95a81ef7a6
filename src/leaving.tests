// A day that ends early, by `quit`, the end of the input or its failure.
import io
import system { FakeDisk }
import server/scenarios
import ./day { Day }
import ./games { after_each, check_against_model, to_the_doors, transcript, with_game }
import ./keyboard { FakeKeyboard }
import ./play

test "wherever the player leaves, both accounts are printed" with scenarios {
  words = "ask ".repeat(each(0..20)) + each("", "quit")
  with_game(() => {
    shown = transcript(1, words)
    expect shown.count("== The day, as the Dorviks tell it") == 1
    expect shown.count("== The day, as the Amalus tell it") == 1
  })
}

test "wherever the player leaves, the closing is the model's" with scenarios {
  typed = each("ask ", "1 ").repeat(each(0..30)) + each("", "quit 1")
  with_game(() => { _ = check_against_model(3, typed) })
}

test "a player who leaves at once has translated nothing" with scenarios {
  with_game(() => {
    shown = check_against_model(5, "quit")
    expect shown.contains("You slip away toward the trains.")
    account = "tell it\nWe stood and smiled, and understood nothing.\n"
      + "They are odd people, but we have met odder.\n"
    expect shown.count(account) == 2
    expect shown.contains("Nothing was translated.\nLost: 0. Added: 0. Added but never meant: 0.")
    expect shown.contains("Goodwill: Dorviks 0, Amalus 0.")
  })
}

test "a half-filled translation is never delivered" with scenarios {
  with_game(() => {
    expect not transcript(1, "heard up quit wide").contains("You tell Ioma")
    expect transcript(1, "heard up wide").contains("Sai tamei taloa ailo ine.")
  })
}

test "a question about a remark that's never delivered leaves no trace" with scenarios {
  with_game(() => {
    shown = check_against_model(7, "heard ask quit")
    expect after_each(shown, "You ask ", " ") == ["Hedda"]
    expect shown.contains("(The Dorviks wish you hadn't asked.)")
    expect not shown.contains("The interpreter asked")
    expect after_each(shown, "Said: ", ".") == ["Ni pumo liwa eo suleo meli"]
    expect shown.contains("Goodwill: Dorviks +1, Amalus 0.")
  })
}

test "a translation stands if the day ends at its challenge" with scenarios {
  words = each("seen", "seen quit")
  with_game(() => {
    shown = check_against_model(7, words)
    expect after_each(shown, "The day, as the ") == ["Dorviks tell it", "Amalus tell it"]
    expect shown.contains(`(-ak), but Ioma meant "heard" Effect: Dorviks -1, Amalus 0 (unanswered)`)
    expect shown.contains("never meant: 1.")
  })
}

test "leaving at the last challenge gets no ending, though no gap is left" with scenarios {
  with_game(() => {
    shown = check_against_model(7, "{to_the_doors} quit")
    expect shown.contains("(The reaction was too warm: 0, where Osk expected -3.)")
    expect after_each(shown, "The way home\n")
      == ["You slip away toward the trains. Behind you, six people begin to mime."]
    expect after_each(shown, "Effect: ")[10..] == ["Dorviks 0, Amalus 0 (unanswered)"]
    expect shown.contains("Lost: 11. Added: 15. Added but never meant: 1.")
    expect shown.contains("Goodwill: Dorviks +3, Amalus -1.")
  })
}

test "what was delivered before the input failed is kept"
    with Stdin = FakeKeyboard { typed: copy "heard\nup\n".bytes, is_broken: true },
      Fs, Disk, FileInfo, FileControl = FakeDisk.new() {
  var today = Day(1), input = io.stdin()
  expect play.run(edit today, edit input) fails io.Error { .. }
  expect today.exchanges.map(exchange => exchange.translation.marks) == [[:heard]]
}

test "a translation stands if the input fails at its challenge"
    with Stdin = FakeKeyboard { typed: copy "seen\n".bytes, is_broken: true },
      Fs, Disk, FileInfo, FileControl = FakeDisk.new() {
  var today = Day(7), input = io.stdin()
  expect play.run(edit today, edit input) fails io.Error { .. }
  expect today.open_challenge() is not none
  expect today.exchanges.map(exchange => exchange.translation.marks) == [[:seen]]
  expect (today.goodwill(:dorvik), today.goodwill(:amalu)) == (-1, 0)
}
