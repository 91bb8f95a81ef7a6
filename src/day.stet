// The conversation so far, and what it has done to each family's goodwill.
import ./challenge { Challenge, answers_to }
import ./exchange { Answer, Exchange, goodwill_from }
import ./grammar { Language, Mark }
import ./script
import ./secret { DayNumber }
import ./story { Family, Line }
import ./turn { Turn }

pub type Day { pub readonly number: DayNumber, pub readonly exchanges: List<Exchange> = [] }
  claim every exchange in @exchanges { exchange.day == @number }
  claim if @exchanges.size > 0 { @exchanges[0].line == script.first_line() }
  // Each remark follows from the translation before it, and from nothing else.
  claim every at in 1..@exchanges.size {
    script.line_after(@exchanges[at - 1].translation) == @exchanges[at].line
  }
  // A day is no longer than the phrasebook.
  claim if @exchanges.last() is some(last) { @exchanges.size <= Int(last.line.gist) + 1 }
  // Only a challenge is answered, and the talk never goes on past one that hasn't been.
  claim every exchange in @exchanges {
    if exchange.answer is not none { exchange.surprise() is not none }
  }
  claim every at in 1..@exchanges.size {
    if @exchanges[at - 1].surprise() is not none { @exchanges[at - 1].answer is not none }
  }
  // A family is only persuaded after a reaction that was too warm, and never twice.
  claim every exchange in @exchanges {
    if exchange.answer == :persuade { exchange.surprise() == :too_warm }
  }
  claim every family: Family { answers_to(family, :persuade, @exchanges) <= 1 }
  claim every at, exchange in @exchanges {
    exchange.answer_cost == cost_due(exchange, @exchanges[..at])
  }

spec fn cost_due(exchange: Exchange, earlier: [Exchange]) -> Int {
  match exchange.answer {
    some(:correct) => 1
    some(:bluff) => answers_to(exchange.remark().speaker.family, :bluff, earlier) + 1
    some(:persuade) | none => 0
  }
}

pub fn Day.new(number: DayNumber) -> Day { Day { number } }

// What's said next, or none if the day is over.
pub fn Day.next_line(self) -> Line? {
  claim if result is some(line) { script.is_grammatical(line) }

  last = @exchanges.last() else return script.first_line()
  script.line_after(last.translation)
}

spec fn Day.is_last_into(self, language: Language, at: Int) -> Bool {
  @exchanges.get(at)?.translation.language == language and every later, exchange in @exchanges {
    if later > at { exchange.translation.language != language }
  }
}

// The marks that `same` would fill now, or none if it isn't offered. They're those of the last
// translation into the listener's language that this remark has gaps for, so they may lack a "we".
pub fn Day.reusable_marks(self, turn: Turn) -> List<Mark>? {
  proved require @next_line() == turn.line
  claim if result is some(marks) { turn.draft.can_begin_with(marks) }

  spec language = turn.remark().listener.family.language
  claim (result is not none)
    == (turn.draft.marks.is_empty()
      and @exchanges.any(exchange => exchange.translation.language == language))

  spec gaps = turn.draft.original.gaps()
  claim every at, exchange in @exchanges {
    if result is some(marks) and @is_last_into(language, at) {
      marks == exchange.translation.marks.filter(mark => gaps.has(mark.distinction))
    }
  }

  // It's never offered in vain, and a "we" is the only gap that it can leave open.
  claim if result is some(marks) {
    marks.size == gaps.size or (marks.size == 1 and gaps == [:rank, :clusivity])
  }

  if not turn.draft.marks.is_empty() { return none }
  said = turn.draft.original
  last =
    try @exchanges.last_where(exchange => exchange.translation.language == said.language.other())
  said.gaps().filter_map(gap => last.translation.mark(gap))
}

pub fn Day.record(edit self, exchange: Exchange) {
  proved require @next_line() == exchange.line and exchange.day == @number
  proved require @open_challenge() is none and exchange.answer is none
  claim @exchanges == old @exchanges + [exchange] and @number == old @number

  @exchanges.push(exchange)
}

// The challenge to the latest translation, until it has been answered.
pub fn Day.open_challenge(self) -> Challenge? {
  Challenge.of(try @exchanges.last(), @exchanges[..@exchanges.size - 1])
}

// Answers the open challenge, and returns its exchange as that leaves it.
pub fn Day.answer(edit self, answer: Answer) -> Exchange {
  proved require @open_challenge() is some(open) and (answer != :persuade or open.can_persuade)
  claim @exchanges == (old @exchanges)[..(old @exchanges).size - 1] + [result]
    and @number == old @number
  claim result.answer == answer and @open_challenge() is none

  // The player pays the price that was offered, and their questions and first try stay on record.
  claim (old self).open_challenge() is some(open)
    and result.answer_cost == open.cost(answer)
    and result.first == open.exchange.first
    and result.asked == open.exchange.asked

  open = @open_challenge() else panic("only a challenge is answered")
  answered = open.exchange.answered(answer, open.cost(answer))
  @exchanges[@exchanges.size - 1] = answered
  answered
}

pub fn Day.goodwill(self, family: Family) -> Int {
  @exchanges.sum(exchange => goodwill_from(exchange, family))
}
