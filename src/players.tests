// Players that tests can send through a day.
import ./day { Day }
import ./grammar { Distinction, Mark }
import ./secret { DayNumber, Secret }
import ./turn { Turn }

// A mind reader supplies what was meant, a flatterer what pleases most, and a wrecker what pleases
// least. A pedant asks every time.
pub type Player = mind_reader | flatterer | wrecker | pedant

// Returns none to ask.
fn Player.choice(self, turn: Turn, gap: Distinction) -> Mark? {
  match self {
    :mind_reader => Secret.of(turn.day, turn.line.gist, gap).mark
    :flatterer => gap.marks().max_by(mark => turn.remark().reading(mark).if_heard.warmth)
    :wrecker => gap.marks().min_by(mark => turn.remark().reading(mark).if_heard.warmth)
    :pedant => none
  }
}

pub fn Player.play(self, number: DayNumber) -> Day {
  var today = Day(number)
  while today.next_line() is some(line) {
    var turn = Turn(number, line)
    while turn.draft.next_gap() is some(gap) {
      if @choice(turn, gap) is some(mark) { turn.supply(mark) } else { _ = turn.ask(gap) }
    }

    today.record(turn.finish())
  }

  today
}
