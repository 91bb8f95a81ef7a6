import ./grammar { Mark }
import ./steps { long_wait, translate }
import ./story { Line }

fn surprise_on_day_7(line: Line, marks: [Mark]) -> Surprise? { surprise(translate(7, line, marks)) }

test "a reaction is challenged once it's 2 from the meant one, either way" {
  // Hedda means this level (0) and narrow (-1).
  expect surprise_on_day_7(long_wait, [:level, :exclusive]) is none
  expect surprise_on_day_7(long_wait, [:up, :exclusive]) is none
  expect surprise_on_day_7(long_wait, [:level, :inclusive]) == :too_warm
  expect surprise_on_day_7(long_wait, [:up, :inclusive]) == :too_warm
  expect surprise_on_day_7(long_wait, [:down, :exclusive]) == :too_cold
}

test "two unmeant marks may cancel out" {
  // Bram means this up (0) and narrow (-1).
  carry_trunk = Line { gist: :carry_trunk, marks: [:seen], memory: "" }
  expect surprise_on_day_7(carry_trunk, [:down, :exclusive]) == :too_cold
  expect surprise_on_day_7(carry_trunk, [:up, :inclusive]) == :too_warm
  expect surprise_on_day_7(carry_trunk, [:down, :inclusive]) is none
}
