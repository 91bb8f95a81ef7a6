// Lets a test take single steps of play, without the terminal.
import ./day { Day }
import ./exchange { Exchange }
import ./grammar { Draft, Mark, Sentence }
import ./script
import ./secret { DayNumber }
import ./story { Line }
import ./turn { Turn }

// A line with two gaps, for a rank and a "we".
pub const long_wait = Line { gist: :long_wait, marks: [:seen], memory: "" }

// The line with these marks supplied, outside any day's conversation.
pub fn translate(number: DayNumber, line: Line, marks: [Mark]) -> Exchange {
  var turn = Turn(number, line)
  for mark in marks { turn.supply(mark) }
  turn.finish()
}

pub fn next_turn(today: Day) -> Turn {
  Turn(today.number, today.next_line() else panic("the day ended early"))
}

// Translates the day's next remark with these marks.
pub fn deliver(edit today: Day, marks: [Mark]) {
  today.record(translate(today.number, next_turn(today).line, marks))
}

// Each way to fill the line's gaps.
pub fn translations(line: Line) -> List<Sentence> { completions(Draft(script.sentence_for(line))) }

fn completions(draft: Draft) -> List<Sentence> {
  gap = draft.next_gap() else return [draft.finish()]
  gap.marks().flat_map(mark => {
    var filled = copy draft
    filled.fill(mark)
    completions(filled)
  })
}
