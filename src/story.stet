// The cast, and the parts that a scene is written from.
import ./grammar { Language, Mark }
import ./phrasebook { Gist }

pub table Family | title: Str | language: Language {
  dorvik         | "Dorviks"  | :keldic
  amalu          | "Amalus"   | :oluan
}

pub table Person | title: Str | family: Family {
  hedda          | "Hedda"    | :dorvik
  bram           | "Bram"     | :dorvik
  osk            | "Osk"      | :dorvik
  ioma           | "Ioma"     | :amalu
  pelo           | "Pelo"     | :amalu
  sefi           | "Sefi"     | :amalu
}

// What a translation adds to the goodwill of the family that hears it.
pub type Warmth = Int where -2 <= it <= 2

// What a question takes from the goodwill of the family that's asked it.
pub type Awkwardness = Int where 0 <= it <= 2

// Each `memory` in this file is a sentence for the account of the family whose side it describes.
// Anything may come before a remark's memories, so they say who spoke before any "he" or "she".

// What a speaker says, with the marks of their own language.
pub data Line { gist: Gist, marks: List<Mark>, memory: Text }

// The speaker's side of a mark that they meant but didn't say. They give the `explanation` if
// they're asked about it.
pub data Intent { hint: Text, explanation: Text, awkwardness: Awkwardness, memory: Text }

// The listener's side of a mark that they heard. Only a `reply` is meant for the other family.
pub data Response { reaction: Text, warmth: Warmth, memory: Text, reply: Line? = none }

// One way to fill one gap in a remark.
pub data Reading { mark: Mark, if_meant: Intent, if_delivered: Response }

// A remark has a reading for every mark of every gap. One with no gaps has a `plain_response`.
pub data Remark {
  gist: Gist,
  speaker: Person,
  listener: Person,
  readings: List<Reading> = [],
  plain_response: Response? = none,
}

pub fn Remark.reading(self, mark: Mark) -> Reading {
  proved require @readings.any(reading => reading.mark == mark)
  claim never panics
  claim result.mark == mark and @readings.has(result)

  @readings.first_where(reading => reading.mark == mark)
    else panic("a remark has a reading for every mark of every gap")
}

pub data Scene { title: Text, setting: Text, opening: Line, remarks: List<Remark> }
