// Players that tests can send through a day.
import ./day { Day }
import ./exchange { Answer }
import ./grammar { Distinction, Mark, Sentence }
import ./secret { DayNumber, Secret }
import ./steps { deliver, translations }
import ./story { Line }
import ./turn { Turn }

// A mind reader supplies what was meant, a flatterer what pleases most, and a wrecker what pleases
// least. A pedant asks every time, and a dozer takes the first choice. A matchmaker is faithful,
// except that every "we" is wide.
pub type Player = mind_reader | flatterer | wrecker | pedant | dozer | matchmaker

fn warmth(turn: Turn, mark: Mark) -> Int { turn.remark().reading(mark).if_delivered.warmth }

// Returns none to ask.
fn Player.choice(self, turn: Turn, gap: Distinction) -> Mark? {
  meant = Secret.of(turn.day, turn.line.gist, gap).mark
  match self {
    :mind_reader => meant
    :flatterer => gap.marks().max_by(mark => warmth(turn, mark))
    :wrecker => gap.marks().min_by(mark => warmth(turn, mark))
    :pedant => none
    :dozer => gap.marks()[0]
    :matchmaker => if gap == :clusivity { Mark.wide } else { meant }
  }
}

// The player meets every challenge with `answer`, or bluffs where that isn't offered.
pub fn Player.play(self, number: DayNumber, answer: Answer = :bluff) -> Day {
  var today = Day(number)
  while today.next_line() is some(line) {
    var turn = Turn(number, line)
    while turn.draft.next_gap() is some(gap) {
      if @choice(turn, gap) is some(mark) { turn.supply(mark) } else { _ = turn.ask(gap) }
    }

    today.record(turn.finish())
    if today.open_challenge() is some(open) {
      _ = today.answer(if answer == :persuade and not open.can_persuade { :bluff } else { answer })
    }
  }

  today
}

// For each line, each meaning of it and each translation, a day that has just delivered that. The
// first 50 days have every meaning between them.
pub fn every_delivery() -> List<Day> {
  var found = Map<(Line, Sentence, Sentence), Day>()
  for number in 1..=50 {
    var waiting: List<Day> = [Day(number)], visited = Set<Line>()
    while waiting.pop() is some(before) {
      line = before.next_line() else continue
      if visited.has(line) { continue }
      visited.add(line)
      for translation in translations(line) {
        var today = copy before
        deliver(edit today, translation.marks)
        meant = today.exchanges[before.exchanges.size].faithful()
        found[(line, meant, translation)] = today
        if today.open_challenge() is not none { _ = today.answer(:bluff) }
        waiting.push(today)
      }
    }
  }

  found.values()
}
