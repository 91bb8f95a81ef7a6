// The interpreting of one remark: the player fills its gaps, and then it's delivered.
import ./grammar { Distinction, Draft, Mark, Sentence }
import ./phrasebook { Gist }
import ./script
import ./secret { DayNumber, Secret }
import ./story { Intent, Line, Remark }

pub type Turn {
  pub readonly day: DayNumber,
  pub readonly line: Line,
  pub readonly draft: Draft,
  pub readonly asked: List<Distinction> = [],
}
  claim @draft.original.gist == @line.gist and @draft.original.marks == @line.marks
  claim @draft.original.language == script.speakers_language(@line.gist)
  claim every gap in @asked { @draft.marks.has(Secret.of(@day, @line.gist, gap).mark) }
  claim every gap in @asked { @asked.count_of(gap) == 1 }
  claim @asked.size <= @draft.marks.size

pub fn Turn.new(day: DayNumber, line: Line) -> Turn {
  proved require script.is_grammatical(line)
  claim result.day == day and result.line == line
  claim result.draft.marks.is_empty() and result.asked.is_empty()

  Turn { day, line, draft: Draft(script.sentence_for(line)) }
}

pub fn Turn.remark(self) -> Remark { script.remark_for(@line.gist) }

// What the script has for the mark that the speaker really meant.
pub spec fn true_intent(day: DayNumber, gist: Gist, gap: Distinction) -> Intent? {
  meant = Secret.of(day, gist, gap).mark
  script.remark_for(gist).readings.first_where(reading => reading.mark == meant)?.if_meant
}

// What the speaker really meant by each gap.
pub spec fn true_marks(day: DayNumber, said: Sentence) -> [Mark] {
  said.gaps().map(gap => Secret.of(day, said.gist, gap).mark)
}

pub fn Turn.hint(self, gap: Distinction) -> Text? {
  proved require @draft.next_gap() == gap
  claim (result is not none) == Secret.of(@day, @line.gist, gap).is_hinted
  claim if result is some(hint) { hint == true_intent(@day, @line.gist, gap)?.hint }

  secret = Secret.of(@day, @line.gist, gap)
  if secret.is_hinted { @remark().reading(secret.mark).if_meant.hint } else { none }
}

// Fills the next gap with the player's own choice.
pub fn Turn.supply(edit self, mark: Mark) {
  proved require @draft.next_gap() == mark.distinction
  claim @draft.marks == old @draft.marks + [mark] and @asked == old @asked
  claim @day == old @day and @line == old @line

  @draft.fill(mark)
}

spec fn Turn.after_supplying(self, marks: [Mark]) -> Turn {
  require @draft.can_begin_with(marks)

  var turn = self
  for mark in marks { turn.supply(mark) }
  turn
}

// Fills the first gaps with marks from an earlier translation, as the player's own choices.
pub fn Turn.reuse(edit self, marks: [Mark]) {
  proved require @draft.can_begin_with(marks)
  claim @draft.marks == marks and @asked.is_empty()
  claim @day == old @day and @line == old @line

  // The turn keeps no trace of how it got the marks, so nothing that follows can differ.
  claim self == (old self).after_supplying(marks)

  for mark in marks { @draft.fill(mark) }
}

// Fills the next gap by asking the speaker, and returns what they had in mind.
pub fn Turn.ask(edit self, gap: Distinction) -> Intent {
  proved require @draft.next_gap() == gap
  claim @draft.marks == old @draft.marks + [Secret.of(@day, @line.gist, gap).mark]
  claim @asked == old @asked + [gap]
  claim result == true_intent(@day, @line.gist, gap)
  claim @day == old @day and @line == old @line

  meant = Secret.of(@day, @line.gist, gap).mark
  @draft.fill(meant)
  @asked.push(gap)
  @remark().reading(meant).if_meant
}

// What the player may say to a speaker's challenge.
pub table Answer | past_tense: Str {
  correct        | "corrected"
  bluff          | "bluffed"
  persuade       | "persuaded"
}

// What an answer takes from the goodwill of the speaker's family. No remark is made twice in a day,
// which limits how dear a bluff can get.
pub type AnswerCost = Int where 0 <= it <= Gist.all.size

// A remark that has been delivered.
pub type Exchange {
  pub readonly day: DayNumber,
  pub readonly line: Line,
  pub readonly said: Sentence,
  pub readonly first: Sentence,        // as it was first delivered
  pub readonly translation: Sentence,  // as it stands, after any correction
  pub readonly asked: List<Distinction>,
  pub readonly answer: Answer? = none,
  pub readonly answer_cost: AnswerCost = 0,
}
  claim @said.gist == @line.gist and @said.marks == @line.marks
  claim @said.language == script.speakers_language(@line.gist)
  claim @translation.gist == @said.gist and @translation.language != @said.language
  claim every gap in @asked {
    @translation.marks.has(Secret.of(@day, @line.gist, gap).mark)
  }
  claim every gap in @asked { @first.marks.has(Secret.of(@day, @line.gist, gap).mark) }
  // A question is about a real gap, and can't be charged for twice.
  claim every gap in @asked { @said.gaps().has(gap) and @asked.count_of(gap) == 1 }
  claim @asked.size <= @translation.marks.size
  // Only a correction changes a translation, and it leaves every mark as it was meant.
  claim @first.gist == @translation.gist and @first.language == @translation.language
  claim @translation.marks
    == if @answer == :correct { true_marks(@day, @said) } else { @first.marks }
  claim if @answer is none { @answer_cost == 0 }

pub fn Turn.finish(self) -> Exchange {
  proved require @draft.next_gap() is none
  claim result.translation.marks == @draft.marks and result.asked == @asked
  claim result.day == @day and result.line == @line and result.answer is none

  translation = @draft.finish()
  Exchange {
    day: @day,
    line: @line,
    said: @draft.original,
    first: translation,
    translation: translation,
    asked: @asked,
  }
}

pub fn Exchange.answered(self, answer: Answer, cost: AnswerCost) -> Exchange {
  claim result.answer == answer and result.answer_cost == cost
  claim result.first == @first and result.asked == @asked
  claim result.day == @day and result.line == @line and result.said == @said

  translation = if answer == :correct { @faithful() } else { @first }
  Exchange { ..self, translation: translation, answer, answer_cost: cost }
}

pub fn Exchange.remark(self) -> Remark { script.remark_for(@translation.gist) }

pub fn Exchange.meant(self, gap: Distinction) -> Mark { Secret.of(@day, @line.gist, gap).mark }

// The translation with every mark as the speaker meant it.
pub fn Exchange.faithful(self) -> Sentence {
  claim never panics
  claim result.language == @translation.language and result.gist == @translation.gist
  claim result.marks == true_marks(@day, @said)

  Sentence.of(@translation.language, @translation.gist, @said.gaps().map(gap => @meant(gap)))
    else panic("a speaker means one mark for each gap")
}

pub fn Exchange.intent(self, gap: Distinction) -> Intent {
  proved require @said.gaps().has(gap)
  claim never panics
  claim result == true_intent(@day, @line.gist, gap)

  @remark().reading(@meant(gap)).if_meant
}
