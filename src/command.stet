// Reads what the player types at a gap.
import unicode
import ./grammar { Distinction, Mark }
import ./wording

pub type Command = supply(Mark) | ask | help | quit

// The choices that are listed for a gap, which the player may also give by number.
pub fn menu(gap: Distinction) -> List<Command> {
  gap.marks().map(mark => Command.supply(mark)) + [Command.ask]
}

pub fn Command.keyword(self) -> Str {
  match self {
    :supply(mark) => wording.keyword(mark)
    :ask => "ask"
    :help => "help"
    :quit => "quit"
  }
}

spec fn reads_as(typed: [u8], word: [u8]) -> Bool {
  unicode.trim(typed.utf8_lossy()).bytes.lower_ascii() == word
}

pub fn parse(typed: [u8], gap: Distinction) -> Command? {
  claim if result is some(:supply(mark)) { mark.distinction == gap }

  // Each choice is picked by its word or its number, and by nothing else.
  claim every at, mark in gap.marks() {
    (result == :supply(mark))
      == (reads_as(typed, wording.keyword(mark)) or reads_as(typed, "{at + 1}"))
  }

  claim (result == :ask) == (reads_as(typed, "ask") or reads_as(typed, "{gap.marks().size + 1}"))
  claim (result == :help) == reads_as(typed, "help")
  claim (result == :quit) == reads_as(typed, "quit")

  word = unicode.trim(typed.utf8_lossy()).bytes.lower_ascii()
  for at, choice in menu(gap) {
    if word == choice.keyword().bytes or word == "{at + 1}".bytes { return choice }
  }

  [Command.help, Command.quit].first_where(choice => word == choice.keyword().bytes)
}

expect parse("seen", :evidence) == :supply(:seen)
expect parse("  Narrow\t", :clusivity) == :supply(:exclusive)
expect parse("3", :rank) == :supply(:down)
expect parse("3", :evidence) == :ask
expect parse("QUIT", :rank) == :quit

test "any kind of space around a choice is ignored" {
  space = each("\u{a0}", "\u{2009}", "\u{202f}", "\u{3000}")
  expect parse("{space}seen{space}", :evidence) == :supply(:seen)
}

test "anything else is refused, even a mark for another gap" {
  expect parse(each("", "0", "5", "-1", "seen", "up down", "99999999999999999999"), :rank) is none
}
