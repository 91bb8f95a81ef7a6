// The filling of one remark's gaps, until it's ready to be delivered.
import ./exchange { Exchange, true_intent }
import ./grammar { Distinction, Draft, Mark }
import ./script
import ./secret { DayNumber, Secret }
import ./story { Intent, Line, Remark }

pub type Turn {
  pub readonly day: DayNumber,
  pub readonly line: Line,
  pub readonly draft: Draft,
  pub readonly asked: List<Distinction> = [],
}
  claim @draft.original.gist == @line.gist and @draft.original.marks == @line.marks
  claim @draft.original.language == script.speakers_language(@line.gist)
  claim every gap in @asked { @draft.marks.has(Secret.of(@day, @line.gist, gap).mark) }
  claim every gap in @asked { @asked.count_of(gap) == 1 }
  claim @asked.size <= @draft.marks.size

pub fn Turn.new(day: DayNumber, line: Line) -> Turn {
  proved require script.is_grammatical(line)
  claim result.day == day and result.line == line
  claim result.draft.marks.is_empty() and result.asked.is_empty()

  Turn { day, line, draft: Draft(script.sentence_for(line)) }
}

pub fn Turn.remark(self) -> Remark { script.remark_for(@line.gist) }

pub fn Turn.hint(self, gap: Distinction) -> Text? {
  proved require @draft.next_gap() == gap
  claim (result is not none) == Secret.of(@day, @line.gist, gap).is_hinted
  claim if result is some(hint) { hint == true_intent(@day, @line.gist, gap)?.hint }

  secret = Secret.of(@day, @line.gist, gap)
  if secret.is_hinted { @remark().reading(secret.mark).if_meant.hint } else { none }
}

// Fills the next gap with the player's own choice.
pub fn Turn.supply(edit self, mark: Mark) {
  proved require @draft.next_gap() == mark.distinction
  claim @draft.marks == old @draft.marks + [mark] and @asked == old @asked
  claim @day == old @day and @line == old @line

  @draft.fill(mark)
}

spec fn Turn.after_supplying(self, marks: [Mark]) -> Turn {
  require @draft.can_begin_with(marks)

  var turn = self
  for mark in marks { turn.supply(mark) }
  turn
}

// Fills the first gaps with marks from an earlier translation, as the player's own choices.
pub fn Turn.reuse(edit self, marks: [Mark]) {
  proved require @draft.can_begin_with(marks)
  claim @draft.marks == marks and @asked.is_empty()
  claim @day == old @day and @line == old @line

  // The turn keeps no trace of how it got the marks, so nothing that follows can differ.
  claim self == (old self).after_supplying(marks)

  for mark in marks { @draft.fill(mark) }
}

// Fills the next gap by asking the speaker, and returns what they had in mind.
pub fn Turn.ask(edit self, gap: Distinction) -> Intent {
  proved require @draft.next_gap() == gap
  claim @draft.marks == old @draft.marks + [Secret.of(@day, @line.gist, gap).mark]
  claim @asked == old @asked + [gap]
  claim result == true_intent(@day, @line.gist, gap)
  claim @day == old @day and @line == old @line

  meant = Secret.of(@day, @line.gist, gap).mark
  @draft.fill(meant)
  @asked.push(gap)
  @remark().reading(meant).if_meant
}

pub fn Turn.finish(self) -> Exchange {
  proved require @draft.next_gap() is none
  claim result.translation.marks == @draft.marks and result.asked == @asked
  claim result.day == @day and result.line == @line and result.answer is none

  Exchange(@day, @line, @draft, @asked)
}
