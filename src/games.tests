// Lets a test play whole games, through the real main on a simulated machine. A game is typed as
// spaced words, such as "heard ask quit". Each goes on its own line, and then the input ends.
import server/scenarios { run_command }
import ./day { Day }
import ./main
import ./model
import ./secret { DayNumber }

// Plays day 7 faithfully up to its last gap, and there puts Osk's narrow "we" as wide. He
// challenges that.
pub const to_the_doors =
  "heard level narrow up narrow heard seen level level wide seen heard up down wide"

pub fn with_game(scene: fn()) { scenarios.run(main.main, autostart: false, scene) }

// All that the game prints, exactly.
pub fn transcript(number: DayNumber, words: Str) -> Text {
  transcript_of_bytes(number, words.words().map(word => "{word}\n").join(""))
}

// This is only for tests of how lines are read, whose input can't be put as words.
pub fn transcript_of_bytes(number: DayNumber, input: [u8]) -> Text {
  outcome = run_command("--day {number}", input: input)
  expect outcome.exit_code == 0 and outcome.stderr == ""
  outcome.stdout
}

// Checks that the game shows just what the model does, from the first scene on. Returns that, with
// each paragraph on one line.
pub fn check_against_model(number: DayNumber, words: Str) -> Text {
  whole = model.paragraphs(transcript(number, words))
  start = whole.find("1 of 6: The barrier") else panic("no first scene")
  shown = whole[start..]
  typed = words.words().map(word => "{word}")
  expected = model.expected(number, typed, rules: whole[start - 4..start])
  for at, paragraph in expected { expect shown.get(at) == paragraph }
  expect shown.size == expected.size
  expected.join("\n") + "\n"
}

// What follows each place where the label is shown, up to `end`.
pub fn after_each(shown: Str, label: Str, end: Str = "\n") -> List<Text> {
  shown.split_text(label).list()[1..].map(rest => "{rest.cut_text(end).0}")
}

// A generated choice. No menu is longer than this.
pub type MenuNumber = Int where 1 <= it <= 4

// The words that a player would type to get that far.
pub fn typed_for(today: Day) -> Text {
  var typed = List<Text>()
  for exchange in today.exchanges {
    for mark in exchange.first.marks {
      at = mark.distinction.marks().find(mark) else panic("not in the menu")
      typed.push(if exchange.asked.has(mark.distinction) { "ask" } else { "{at + 1}" })
    }

    if exchange.answer is some(answer) { typed.push(answer.name) }
  }

  typed.join(" ")
}
