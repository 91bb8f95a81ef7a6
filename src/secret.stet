// What a speaker means but doesn't say. A day's number settles all of it before play begins.
import random
import ./grammar { Distinction, Mark }
import ./phrasebook { Gist }

pub type DayNumber = Int where it >= 1

// The speaker's manner gives the player a hint at the mark, or else gives nothing away.
pub data Secret { mark: Mark, is_hinted: Bool }

pub fn Secret.of(day: DayNumber, gist: Gist, gap: Distinction) -> Secret {
  claim result.mark.distinction == gap

  // Each gap has a stream of its own, so the player's earlier choices can't move its secret.
  var rng = random.stream(day, Int(gist) * Distinction.all.size + Int(gap))
  marks = gap.marks()
  Secret { mark: marks[rng.below(marks.size)], is_hinted: rng.below(3) > 0 }
}
