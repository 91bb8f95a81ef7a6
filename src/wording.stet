// How the grammar and the scores are put to the player, in English.
import ./grammar { Distinction, Mark }
import ./story { Family }

// The word that the player types for a mark. These are the marks' names, but with `mark.name` in
// their place, the proof of `command.parse` needs a long and unsteady search.
pub table keyword(mark: Mark) -> Str {
  :seen   => "seen"
  :heard  => "heard"
  :up     => "up"
  :level  => "level"
  :down   => "down"
  :wide   => "wide"
  :narrow => "narrow"
}

pub fn quoted(mark: Mark) -> Text { "\"{keyword(mark)}\"" }

pub table meaning(mark: Mark) -> Str {
  :seen   => "seen first-hand"
  :heard  => "only heard from others"
  :up     => "speaking up, to a superior"
  :level  => "speaking level, to an equal"
  :down   => "speaking down, to a junior"
  :wide   => `"we" with the listener`
  :narrow => `"we" without the listener`
}

pub table question(gap: Distinction) -> Str {
  :evidence  => "whether it was seen or heard"
  :rank      => "who outranks whom"
  :clusivity => `whether "we" includes the listener`
}

pub fn signed(amount: Int) -> Text {
  if amount > 0 { "+{amount}" } else { "{amount}" }
}

// An amount of goodwill for each family, as in "Dorviks +3, Amalus -4".
pub fn by_family(amount: fn(Family) -> Int) -> Text {
  Family.all.map(family => "{family.title} {signed(amount(family))}").join(", ")
}
