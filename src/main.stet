// arrivals [--day N]
must not panic

import cli
import io
import ./closing
import ./day { Day }
import ./play
import ./secret { DayNumber }
import ./turn { Turn }

// Interpret between two families who are meeting at the airport.
data Options {
  day: DayNumber?,  // play day N, which settles what everyone means (default: a random day)
}

Options is cli.Cli { day as "--day N" }

// A random day has a number that's short enough to type again.
const random_days = 9999

fn main() -> u8 {
  // A day that begins is always closed as it was played, even if the input fails.
  claim after play.run(played, _) returned _ { closing.show(played) called }
  claim after play.run(played, _) failed _ { closing.show(played) called }

  // Nothing fills a gap or answers a challenge behind the player's back.
  claim never uses Turn.supply except [play.fill_gaps]
  claim never uses Turn.reuse except [play.fill_gaps]
  claim never uses Turn.ask except [play.fill_gaps]
  claim never uses Day.answer except [play.face_challenge]

  // Input is only ever read in small pieces, so one long line can't use up memory.
  claim before io.Reader.read_line(_, max_bytes) { max_bytes <= 65_536 }
  claim before io.Reader.fill(_, bytes) { bytes <= 65_536 }
  claim never uses Stdin except [io.stdin, io.Reader.read_line, io.Reader.fill]

  options = cli.read<Options>("arrivals") catch e { return cli.report(e) }
  number = options.day else (1 + Random.below(random_days))
  var today = Day(number), input = io.stdin(), exit_code: u8 = 0
  play.run(edit today, edit input) catch e { exit_code = io.report(2, "arrivals: {e}") }
  closing.show(today)
  exit_code
}
