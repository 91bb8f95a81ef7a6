import ./grammar { Mark }
import ./story { Line }
import ./turn { Turn }

// On day 7, Hedda means this level (0) and narrow (-1).
const long_wait = Line { gist: :long_wait, marks: [:seen], memory: "" }

// On day 7, Bram means this up (0) and narrow (-1).
const carry_trunk = Line { gist: :carry_trunk, marks: [:seen], memory: "" }

fn surprise_on_day_7(line: Line, marks: [Mark]) -> Surprise? {
  var turn = Turn(7, line)
  for mark in marks { turn.supply(mark) }
  surprise(turn.finish())
}

test "a reaction is challenged once it's 2 from the meant one, either way" {
  expect surprise_on_day_7(long_wait, [:level, :exclusive]) is none
  expect surprise_on_day_7(long_wait, [:up, :exclusive]) is none
  expect surprise_on_day_7(long_wait, [:level, :inclusive]) == :too_warm
  expect surprise_on_day_7(long_wait, [:up, :inclusive]) == :too_warm
  expect surprise_on_day_7(long_wait, [:down, :exclusive]) == :too_cold
}

test "two unmeant marks may cancel out" {
  expect surprise_on_day_7(carry_trunk, [:down, :exclusive]) == :too_cold
  expect surprise_on_day_7(carry_trunk, [:up, :inclusive]) == :too_warm
  expect surprise_on_day_7(carry_trunk, [:down, :inclusive]) is none
}
