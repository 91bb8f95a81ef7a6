// How the day turns out, for the families and for the interpreter.
import ./comparison
import ./day { Day }

pub table Feeling | last_word: Str {
  cold            | "We shall be civil at the wedding, for the children's sake."
  civil           | "They are odd people, but we have met odder."
  fond            | "We liked them enormously, and have told everyone."
}

pub fn Feeling.of(goodwill: Int) -> Feeling {
  if goodwill < 0 { :cold } else if goodwill < 3 { :civil } else { :fond }
}

type Fidelity = exact | free | fanciful

fn Fidelity.of(unmeant: Int) -> Fidelity {
  if unmeant == 0 { :exact } else if unmeant <= 4 { :free } else { :fanciful }
}

pub fn epilogue(today: Day) -> Text {
  if today.next_line() is not none {
    return "You slip away toward the trains. Behind you, six people begin to mime."
  }

  // It takes both families to make a friendship.
  feeling = Feeling.of(min(today.goodwill(:dorvik), today.goodwill(:amalu)))
  fidelity = Fidelity.of(comparison.count_unmeant(today.exchanges))
  "{departure(feeling)} {verdict(feeling, fidelity)}"
}

table departure(feeling: Feeling) -> Str {
  :cold  => "The Dorviks take the van, and the Amalus take a taxi."
  :civil => "They share the van, with the trunk between them."
  :fond  => "They pile into the van, singing two different songs."
}

table verdict(feeling: Feeling, fidelity: Fidelity) -> Str {
  :cold  | :exact    => "Thanks to you, they understand each other perfectly."
  :cold  | :free     => "You will always wonder whether it was something you said."
  :cold  | :fanciful => "The feud will last for generations, and is largely your own work."
  :civil | :exact    => "It isn't love, but every word of it is theirs."
  :civil | :free     => "A few things will need clearing up before the speeches."
  :civil | :fanciful => "You invented half of the conversation, and this is all it bought."
  :fond  | :exact    => "They meant every word. Nobody remembers that you were there."
  :fond  | :free     => "It took only a nudge or two, and you are seated at the top table."
  :fond  | :fanciful => "Each adores a family that you made up. You can never leave them alone."
}
