// One sentence that has been delivered, and what it does to the speakers and to the listeners.
import ./grammar { Distinction, Draft, Mark, Sentence }
import ./phrasebook { Gist }
import ./script
import ./secret { DayNumber, Secret }
import ./story { Family, Intent, Line, Remark }

// What the script has for the mark that the speaker really meant.
pub spec fn true_intent(day: DayNumber, gist: Gist, gap: Distinction) -> Intent? {
  meant = Secret.of(day, gist, gap).mark
  script.remark_for(gist).readings.first_where(reading => reading.mark == meant)?.if_meant
}

// What the speaker really meant by each gap.
pub spec fn true_marks(day: DayNumber, said: Sentence) -> [Mark] {
  said.gaps().map(gap => Secret.of(day, said.gist, gap).mark)
}

// What the player may say to a speaker's challenge.
pub table Answer | past_tense: Str {
  correct        | "corrected"
  bluff          | "bluffed"
  persuade       | "persuaded"
}

// What an answer takes from the goodwill of the speaker's family. No remark is made twice in a day,
// which limits how dear a bluff can get.
pub type AnswerCost = Int where 0 <= it <= Gist.all.size

// A remark that has been delivered.
pub type Exchange {
  pub readonly day: DayNumber,
  pub readonly line: Line,
  pub readonly said: Sentence,
  pub readonly first: Sentence,        // as it was first delivered
  pub readonly translation: Sentence,  // as it stands, after any correction
  pub readonly asked: List<Distinction>,
  pub readonly answer: Answer? = none,  // `outcome` says why there is none
  pub readonly answer_cost: AnswerCost = 0,
}
  claim @said.gist == @line.gist and @said.marks == @line.marks
  claim @said.language == script.speakers_language(@line.gist)
  claim @translation.gist == @said.gist and @translation.language != @said.language
  claim every gap in @asked {
    @translation.marks.has(Secret.of(@day, @line.gist, gap).mark)
  }
  claim every gap in @asked { @first.marks.has(Secret.of(@day, @line.gist, gap).mark) }
  // A question is about a real gap, and can't be charged for twice.
  claim every gap in @asked { @said.gaps().has(gap) and @asked.count_of(gap) == 1 }
  claim @asked.size <= @translation.marks.size
  // Only a correction changes a translation, and it leaves every mark as it was meant.
  claim @first.gist == @translation.gist and @first.language == @translation.language
  claim @translation.marks
    == if @answer == :correct { true_marks(@day, @said) } else { @first.marks }
  claim if @answer is none { @answer_cost == 0 }

// Delivers a draft whose gaps are all filled. Those in `asked` were filled by asking the speaker.
pub fn Exchange.new(day: DayNumber, line: Line, draft: Draft, asked: [Distinction]) -> Exchange {
  proved require draft.next_gap() is none
  proved require draft.original.gist == line.gist and draft.original.marks == line.marks
  proved require draft.original.language == script.speakers_language(line.gist)
  proved require every gap in asked {
    draft.marks.has(Secret.of(day, line.gist, gap).mark) and asked.count_of(gap) == 1
  }

  proved require asked.size <= draft.marks.size

  translation = draft.finish()
  Exchange { day, line, said: draft.original, first: translation, translation, asked }
}

pub fn Exchange.answered(self, answer: Answer, cost: AnswerCost) -> Exchange {
  claim result.answer == answer and result.answer_cost == cost
  claim result.first == @first and result.asked == @asked
  claim result.day == @day and result.line == @line and result.said == @said

  translation = if answer == :correct { @faithful() } else { @first }
  Exchange { ..self, translation, answer, answer_cost: cost }
}

pub fn Exchange.remark(self) -> Remark { script.remark_for(@translation.gist) }

// Whether the family is the speaker's. If it isn't, it's the listener's.
pub fn Exchange.is_spoken_by(self, family: Family) -> Bool {
  claim result == (family == @remark().speaker.family)

  family.language == @said.language
}

pub fn Exchange.meant(self, gap: Distinction) -> Mark { Secret.of(@day, @line.gist, gap).mark }

// The translation with every mark as the speaker meant it.
pub fn Exchange.faithful(self) -> Sentence {
  claim never panics
  claim result.language == @translation.language and result.gist == @translation.gist
  claim result.marks == true_marks(@day, @said)

  Sentence.of(@translation.language, @translation.gist, @said.gaps().map(gap => @meant(gap)))
    else panic("a speaker means one mark for each gap")
}

pub fn Exchange.intent(self, gap: Distinction) -> Intent {
  proved require @said.gaps().has(gap)
  claim never panics
  claim result == true_intent(@day, @line.gist, gap)

  @remark().reading(@meant(gap)).if_meant
}

// How a reaction differs from the one that the speaker expected.
pub type Surprise = too_warm | too_cold

// The warmth of the marks that were first heard, less that of those that were meant.
pub spec fn excess_warmth(exchange: Exchange) -> Int {
  gist = exchange.said.gist
  meant = true_marks(exchange.day, exchange.said)
  exchange.first.marks.sum(mark => script.scripted_response(gist, mark)?.warmth else 0)
    - meant.sum(mark => script.scripted_response(gist, mark)?.warmth else 0)
}

// Returns none if the speaker sees nothing to challenge in the listeners' faces.
pub fn Exchange.surprise(self) -> Surprise? {
  claim never panics
  claim (result == :too_warm) == (excess_warmth(self) >= 2)
  claim (result == :too_cold) == (excess_warmth(self) <= -2)

  // A faithful interpreter is never accused.
  claim if @first.marks == true_marks(@day, @said) { result is none }

  excess = script.warmth_of(@first) - script.warmth_of(@faithful())
  if excess >= 2 { :too_warm } else if excess <= -2 { :too_cold } else { none }
}

// Whether the speaker challenged a translation, and what the player said to that.
pub type Outcome = unchallenged | unanswered | answered(Answer)

pub fn Exchange.outcome(self) -> Outcome {
  if @answer is some(answer) { return :answered(answer) }
  if @surprise() is none { :unchallenged } else { :unanswered }
}

// What the script charges for the questions that were asked, given what was really meant.
spec fn scripted_cost(exchange: Exchange) -> Int {
  exchange.asked.sum(gap => true_intent(exchange.day, exchange.said.gist, gap)?.awkwardness else 0)
}

// The listeners are moved by the translation that stands. The speakers are moved by the questions
// they were asked, and by the answer to their challenge.
pub fn goodwill_from(exchange: Exchange, family: Family) -> Int {
  claim never panics
  claim terminates
  claim result
    == if family == exchange.remark().listener.family {
      script.scripted_warmth(exchange.translation)
    } else {
      0 - scripted_cost(exchange) - exchange.answer_cost
    }

  // `Day.goodwill` needs this range, to prove that its sum can't overflow.
  claim -4 - exchange.answer_cost <= result <= 4

  // No proof needs this one. It's a rule of the game, which has to hold however the script's prices
  // change: a question costs the speakers 0 to 2, so the player never gains by asking.
  claim if family == exchange.remark().speaker.family {
    -2 * exchange.asked.size <= result + exchange.answer_cost <= 0
  }

  if not exchange.is_spoken_by(family) { return script.warmth_of(exchange.translation) }

  0 - cost_of_questions(exchange) - exchange.answer_cost
}

fn cost_of_questions(exchange: Exchange) -> Int {
  claim result == scripted_cost(exchange)
  claim 0 <= result <= 2 * exchange.asked.size

  exchange.asked.sum(gap => exchange.intent(gap).awkwardness)
}

// The listeners remember the translation, and the speakers what they said and meant.
pub fn memories_of(exchange: Exchange, family: Family) -> List<Text> {
  claim never panics
  claim terminates

  if not exchange.is_spoken_by(family) { return memories_of_hearing(exchange.translation) }

  [exchange.line.memory] + exchange.said.gaps().map(gap => exchange.intent(gap).memory)
}

fn memories_of_hearing(translation: Sentence) -> List<Text> {
  proved require script.is_translation(translation)

  script.responses_to(translation).map(response => response.memory)
}

// The two exchanges may differ in their originals, in what was meant or asked, in what was first
// delivered and in how a challenge was answered.
pub proof fn only_the_translation_reaches_listeners(a: Exchange, b: Exchange, listeners: Family) {
  require a.translation == b.translation and listeners.language == a.translation.language

  claim goodwill_from(a, listeners) == goodwill_from(b, listeners)
  claim memories_of(a, listeners) == memories_of(b, listeners)
}
