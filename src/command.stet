// Reads what the player types at a gap or a challenge.
import unicode
import ./grammar { Distinction, Mark }
import ./turn { Answer }
import ./wording

pub type Command = supply(Mark) | ask | answer(Answer) | help | quit

// What the game is waiting for.
pub type Prompt = gap(Distinction) | challenge(can_persuade: Bool)

// The choices that are listed for a prompt, which the player may also give by number.
pub fn menu(prompt: Prompt) -> List<Command> {
  match prompt {
    :gap(gap) => gap.marks().map(mark => Command.supply(mark)) + [Command.ask]
    :challenge(true) => [:answer(:correct), :answer(:bluff), :answer(:persuade)]
    :challenge(false) => [:answer(:correct), :answer(:bluff)]
  }
}

pub fn Command.keyword(self) -> Str {
  match self {
    :supply(mark) => wording.keyword(mark)
    :ask => "ask"
    :answer(answer) => answer.name
    :help => "help"
    :quit => "quit"
  }
}

spec fn reads_as(typed: [u8], word: [u8]) -> Bool {
  unicode.trim(typed.utf8_lossy()).bytes.lower_ascii() == word
}

pub fn parse(typed: [u8], prompt: Prompt) -> Command? {
  claim if result is some(:supply(mark)) { prompt == :gap(mark.distinction) }

  // Each choice is picked by its word or its number, and by nothing else.
  claim if prompt is :gap(gap) {
    every at, mark in gap.marks() {
      (result == :supply(mark))
        == (reads_as(typed, wording.keyword(mark)) or reads_as(typed, "{at + 1}"))
    }
  }

  claim (result == :ask)
    == (prompt is :gap(gap)
      and (reads_as(typed, "ask") or reads_as(typed, "{gap.marks().size + 1}")))
  claim (result == :answer(:correct))
    == (prompt is :challenge(_) and (reads_as(typed, "correct") or reads_as(typed, "1")))
  claim (result == :answer(:bluff))
    == (prompt is :challenge(_) and (reads_as(typed, "bluff") or reads_as(typed, "2")))
  claim (result == :answer(:persuade))
    == (prompt is :challenge(true) and (reads_as(typed, "persuade") or reads_as(typed, "3")))
  claim (result == :help) == reads_as(typed, "help")
  claim (result == :quit) == reads_as(typed, "quit")

  word = unicode.trim(typed.utf8_lossy()).bytes.lower_ascii()
  for at, choice in menu(prompt) {
    if word == choice.keyword().bytes or word == "{at + 1}".bytes { return choice }
  }

  [Command.help, Command.quit].first_where(choice => word == choice.keyword().bytes)
}

expect parse("seen", :gap(:evidence)) == :supply(:seen)
expect parse("  Narrow\t", :gap(:clusivity)) == :supply(:exclusive)
expect parse("3", :gap(:rank)) == :supply(:down)
expect parse("3", :gap(:evidence)) == :ask
expect parse("QUIT", :gap(:rank)) == :quit

test "any kind of space around a choice is ignored" {
  space = each("\u{a0}", "\u{2009}", "\u{202f}", "\u{3000}")
  expect parse("{space}seen{space}", :gap(:evidence)) == :supply(:seen)
}

test "anything else is refused, even a mark for another gap" {
  expect parse(each("", "0", "5", "-1", "seen", "up down", "99999999999999999999"), :gap(:rank))
    is none
}

expect parse(" Correct ", :challenge(false)) == :answer(:correct)
expect parse("2", :challenge(false)) == :answer(:bluff)

test "persuade and its number are refused unless it's offered" {
  typed = each("persuade", "3")
  expect parse(typed, :challenge(true)) == :answer(:persuade)
  expect parse(typed, :challenge(false)) is none
}

test "a gap and a challenge don't take each other's words" {
  expect parse(each("ask", "seen", "4"), :challenge(true)) is none
  expect parse(each(Answer.all).name, :gap(:rank)) is none
}
