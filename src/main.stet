// arrivals [--day N]
import cli
import io
import ./closing
import ./play
import ./secret { DayNumber }

// Interpret between two families who are meeting at the airport.
data Options {
  day: DayNumber?,  // play day N, which settles what everyone means (default: a random day)
}

Options is cli.Cli { day as "--day N" }

// A random day has a number that's short enough to type again.
const random_days = 9999

fn main() -> u8 {
  options = cli.read<Options>("arrivals") catch e { return cli.report(e) }
  number = options.day else (1 + Random.below(random_days))
  var input = io.stdin()
  today = play.run(number, edit input) catch e { return io.report(2, "arrivals: {e}") }
  closing.show(today)
  0
}
