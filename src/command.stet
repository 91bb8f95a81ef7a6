// The choices at a gap or a challenge, and which of them a typed line stands for.
import unicode
import ./exchange { Answer }
import ./grammar { Distinction, Mark }
import ./wording

pub type Command = supply(Mark) | ask | same | answer(Answer) | help | quit

// What the game is waiting for.
pub type Prompt = gap(Distinction, can_reuse: Bool) | challenge(can_persuade: Bool)

pub spec fn Prompt.is_for(self, gap: Distinction) -> Bool { self is :gap(open, _) and open == gap }

// The choices at a prompt that the player may also give by number.
pub fn menu(prompt: Prompt) -> List<Command> {
  match prompt {
    :gap(gap, _) => gap.marks().map(mark => Command.supply(mark)) + [Command.ask]
    :challenge(true) => [:answer(:correct), :answer(:bluff), :answer(:persuade)]
    :challenge(false) => [:answer(:correct), :answer(:bluff)]
  }
}

// The other choices at a prompt, which only have a word.
pub fn unnumbered(prompt: Prompt) -> List<Command> {
  if prompt is :gap(_, true) { [:same, :help, :quit] } else { [:help, :quit] }
}

pub fn Command.keyword(self) -> Str {
  match self {
    :supply(mark) => wording.keyword(mark)
    :ask => "ask"
    :same => "same"
    :answer(answer) => answer.name
    :help => "help"
    :quit => "quit"
  }
}

spec fn reads_as(typed: [u8], word: [u8]) -> Bool {
  unicode.trim(typed.utf8_lossy()).bytes.lower_ascii() == word
}

pub fn parse(typed: [u8], prompt: Prompt) -> Command? {
  claim if result is some(:supply(mark)) { prompt.is_for(mark.distinction) }

  // Each choice is picked by its word or its number, and by nothing else.
  claim if prompt is :gap(gap, _) {
    every at, mark in gap.marks() {
      (result == :supply(mark))
        == (reads_as(typed, wording.keyword(mark)) or reads_as(typed, "{at + 1}"))
    }
  }

  claim (result == :ask)
    == (prompt is :gap(gap, _)
      and (reads_as(typed, "ask") or reads_as(typed, "{gap.marks().size + 1}")))
  claim (result == :same) == (prompt is :gap(_, true) and reads_as(typed, "same"))
  claim (result == :answer(:correct))
    == (prompt is :challenge(_) and (reads_as(typed, "correct") or reads_as(typed, "1")))
  claim (result == :answer(:bluff))
    == (prompt is :challenge(_) and (reads_as(typed, "bluff") or reads_as(typed, "2")))
  claim (result == :answer(:persuade))
    == (prompt is :challenge(true) and (reads_as(typed, "persuade") or reads_as(typed, "3")))
  claim (result == :help) == reads_as(typed, "help")
  claim (result == :quit) == reads_as(typed, "quit")

  word = unicode.trim(typed.utf8_lossy()).bytes.lower_ascii()
  for at, choice in menu(prompt) {
    if word == choice.keyword().bytes or word == "{at + 1}".bytes { return choice }
  }

  unnumbered(prompt).first_where(choice => word == choice.keyword().bytes)
}
