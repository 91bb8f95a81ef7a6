// A speaker's demand to know what the interpreter said, and what each answer to it costs.
import ./exchange { Answer, AnswerCost, Exchange, Surprise, excess_warmth }
import ./phrasebook { Gist }
import ./script
import ./story { Family }

// What a speaker's demand says of the listeners' reaction.
pub table Tenor   | surprise: Surprise {
  pleased         | :too_warm
  offended        | :too_cold
  expected_worse  | :too_warm
  expected_better | :too_cold
}

fn Tenor.of(surprise: Surprise, warmth: Int) -> Tenor {
  match surprise {
    :too_warm => if warmth > 0 { :pleased } else { :expected_worse }
    :too_cold => if warmth < 0 { :offended } else { :expected_better }
  }
}

// A challenge that's waiting for its answer.
pub data Challenge { exchange: Exchange, tenor: Tenor, bluff_cost: AnswerCost, can_persuade: Bool }

// How many times that answer was given to a speaker from the family.
pub spec fn answers_to(family: Family, answer: Answer, exchanges: [Exchange]) -> Int {
  exchanges.count(
    exchange => exchange.remark().speaker.family == family and exchange.answer == answer
  )
}

// Returns none if the speaker has no challenge, or has had an answer. `earlier` is the rest of the
// day so far.
pub fn Challenge.of(exchange: Exchange, earlier: [Exchange]) -> Challenge? {
  proved require earlier.size < Gist.all.size
  claim (result is not none) == (exchange.answer is none and exchange.surprise() is not none)
  claim if result is some(open) {
    open.exchange == exchange and open.tenor.surprise == exchange.surprise()
  }

  // The demand goes the way of the surprise, and is never at odds with the reaction that the player
  // has just been shown. It's only noncommittal where it has to be.
  spec warmth = script.scripted_warmth(exchange.translation)
  claim if result is some(open) {
    match open.tenor {
      :pleased => excess_warmth(exchange) > 0 and warmth > 0
      :offended => excess_warmth(exchange) < 0 and warmth < 0
      :expected_worse => excess_warmth(exchange) > 0 and warmth <= 0
      :expected_better => excess_warmth(exchange) < 0 and warmth >= 0
    }
  }

  spec speakers = exchange.remark().speaker.family
  claim if result is some(open) { open.bluff_cost == answers_to(speakers, :bluff, earlier) + 1 }
  claim if result is some(open) {
    open.can_persuade
      == (excess_warmth(exchange) > 0 and answers_to(speakers, :persuade, earlier) == 0)
  }

  if exchange.answer is not none { return none }
  reaction = try exchange.surprise()
  family = exchange.remark().speaker.family
  Challenge {
    exchange,
    tenor: Tenor.of(reaction, script.warmth_of(exchange.first)),
    bluff_cost: 1 + times_given(earlier, :bluff, family),
    can_persuade: reaction == :too_warm and times_given(earlier, :persuade, family) == 0,
  }
}

fn times_given(exchanges: [Exchange], answer: Answer, family: Family) -> Int {
  exchanges.count(exchange => exchange.answer == answer and exchange.is_spoken_by(family))
}

pub fn Challenge.cost(self, answer: Answer) -> AnswerCost {
  match answer {
    :correct => 1
    :bluff => @bluff_cost
    :persuade => 0
  }
}
