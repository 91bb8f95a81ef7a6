// What each language forces a speaker to say, and how a sentence crosses from one to the other.
import ./phrasebook { Gist }

pub table Language | title: Str {
  keldic           | "Keldic"
  oluan            | "Oluan"
}

pub fn Language.other(self) -> Language {
  match self {
    :keldic => :oluan
    :oluan => :keldic
  }
}

// A question that a language's grammar may force. Clusivity is whether "we" includes the listener.
//
// Careful: `Secret.of` draws by a case's position, and by how many cases there are. Reordering
// them, or adding one, changes every day's meanings.
pub type Distinction = evidence | rank | clusivity

// One way to settle such a question, named by the word that the player types for it. A rank is
// the way that the speaker faces the listener.
//
// Careful: the order of a distinction's marks settles their numbers in its menu, and which of them
// is meant on each day.
pub table Mark | distinction: Distinction {
  seen         | :evidence
  heard        | :evidence
  up           | :rank
  level        | :rank
  down         | :rank
  wide         | :clusivity
  narrow       | :clusivity
}

pub fn Distinction.marks(self) -> List<Mark> { Mark.all.filter(mark => mark.distinction == self) }

// The distinctions that this language can't say the gist without, in the order they're filled.
pub fn Language.required(self, gist: Gist) -> List<Distinction> {
  match self {
    :keldic => if gist.is_fact { [:evidence] } else { [] }
    :oluan => if gist.has_we() { [:rank, :clusivity] } else { [:rank] }
  }
}

// A whole, grammatical sentence. It's all that a listener is given.
pub type Sentence {
  pub readonly language: Language,
  pub readonly gist: Gist,
  pub readonly marks: List<Mark>,
}
  claim @marks.map(mark => mark.distinction) == @language.required(@gist)

// Returns none unless the marks fill just the required distinctions, in their order.
pub fn Sentence.of(language: Language, gist: Gist, marks: [Mark]) -> Sentence? {
  if marks.map(mark => mark.distinction) != language.required(gist) { return none }
  Sentence { language, gist, marks }
}

pub fn Sentence.mark(self, distinction: Distinction) -> Mark? {
  claim (result is not none) == @language.required(@gist).has(distinction)

  @marks.first_where(mark => mark.distinction == distinction)
}

// The two grammars again, in the spec's words, and without the help of `required`.
pub proof fn nothing_is_left_open(sentence: Sentence) {
  claim sentence.marks.count(mark => mark is :seen | :heard)
    == if sentence.language == :keldic and sentence.gist.is_fact { 1 } else { 0 }
  claim sentence.marks.count(mark => mark is :up | :level | :down)
    == if sentence.language == :oluan { 1 } else { 0 }
  claim sentence.marks.count(mark => mark is :wide | :narrow)
    == if sentence.language == :oluan and sentence.gist.has_we() { 1 } else { 0 }
}

// A translation in the making: the original, and the marks chosen so far for the other language.
pub type Draft { pub readonly original: Sentence, pub readonly marks: List<Mark> }
  claim @marks.size <= @original.gaps().size
  claim every at, mark in @marks { mark.distinction == @original.gaps()[at] }

// The distinctions that a translation of this sentence has to fill.
pub fn Sentence.gaps(self) -> List<Distinction> { @language.other().required(@gist) }

pub fn Draft.new(original: Sentence) -> Draft {
  claim result.original == original and result.marks.is_empty()

  Draft { original, marks: [] }
}

pub fn Draft.next_gap(self) -> Distinction? { @original.gaps().get(@marks.size) }

// Whether nothing is filled yet, and the marks are for the first gaps, in their order.
pub spec fn Draft.can_begin_with(self, marks: [Mark]) -> Bool {
  @marks.is_empty() and every at, mark in marks { @original.gaps().get(at) == mark.distinction }
}

pub fn Draft.fill(edit self, mark: Mark) {
  proved require @next_gap() == mark.distinction
  claim @marks == old @marks + [mark] and @original == old @original

  @marks.push(mark)
}

pub fn Draft.finish(self) -> Sentence {
  proved require @next_gap() is none
  claim result.language != @original.language
  claim result.gist == @original.gist and result.marks == @marks

  Sentence { language: @original.language.other(), gist: @original.gist, marks: @marks }
}
