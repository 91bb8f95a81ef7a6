// A day that ends early, by `quit`, the end of the input or its failure.
import io
import system { FakeDisk }
import server/scenarios
import ./day { Day }
import ./games { after_each, check_against_model, transcript, with_game }
import ./keyboard { FakeKeyboard }
import ./play

test "wherever the player leaves, both accounts are printed" with scenarios {
  words = "ask ".repeat(each(0..20)) + each("", "quit")
  with_game(() => {
    shown = transcript(1, words)
    expect shown.count("== The day, as the Dorviks tell it") == 1
    expect shown.count("== The day, as the Amalus tell it") == 1
  })
}

test "wherever the player leaves, the closing is the model's" with scenarios {
  typed = each("ask ", "1 ").repeat(each(0..30)) + each("", "quit 1")
  with_game(() => { _ = check_against_model(3, typed) })
}

test "a half-filled translation is never delivered" with scenarios {
  with_game(() => {
    expect not transcript(1, "heard up quit wide").contains("You tell Ioma")
    expect transcript(1, "heard up wide").contains("Sai tamei taloa ailo ine.")
  })
}

test "a translation stands if the day ends at its challenge" with scenarios {
  words = each("seen", "seen quit")
  with_game(() => {
    shown = check_against_model(7, words)
    expect after_each(shown, "The day, as the ") == ["Dorviks tell it", "Amalus tell it"]
    expect shown.contains(`(-ak), but Ioma meant "heard" Effect: Dorviks -1, Amalus 0 (unanswered)`)
    expect shown.contains("never meant: 1.")
  })
}

test "what was delivered before the input failed is kept"
    with Stdin = FakeKeyboard { typed: copy "heard\nup\n".bytes, is_broken: true },
      Fs, Disk, FileInfo, FileControl = FakeDisk.new() {
  var today = Day(1), input = io.stdin()
  expect play.run(edit today, edit input) fails io.Error { .. }
  expect today.exchanges.map(exchange => exchange.heard.marks) == [[:heard]]
}

test "a translation stands if the input fails at its challenge"
    with Stdin = FakeKeyboard { typed: copy "seen\n".bytes, is_broken: true },
      Fs, Disk, FileInfo, FileControl = FakeDisk.new() {
  var today = Day(7), input = io.stdin()
  expect play.run(edit today, edit input) fails io.Error { .. }
  expect today.open_challenge() is not none
  expect today.exchanges.map(exchange => exchange.heard.marks) == [[:seen]]
  expect (today.goodwill(:dorvik), today.goodwill(:amalu)) == (-1, 0)
}
