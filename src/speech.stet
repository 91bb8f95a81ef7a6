// Puts a sentence into the words of its language.
import ./grammar { Mark, Sentence }
import ./phrasebook { Word }

// How a mark sounds in the language that has it.
pub table sound(mark: Mark) -> Str {
  :seen   => "-ak"
  :heard  => "-isk"
  :up     => "sai"
  :level  => "ho"
  :down   => "ni"
  :wide   => "taloa"
  :narrow => "mimo"
}

pub fn spoken(sentence: Sentence) -> Text {
  words = match sentence.language {
    :keldic => keldic_words(sentence)
    :oluan => oluan_words(sentence)
  }

  text = words.join(" ")
  "{text[..1].upper_ascii()}{text[1..]}."
}

// Keldic runs subject, object, verb, and the verb ends with the evidence.
fn keldic_words(sentence: Sentence) -> List<Text> {
  claim result.size > 0 and result[0].size > 0 and result[0].is_ascii()

  gist = sentence.gist
  var words = List<Text>()
  for word in gist.subject + gist.object { words.push(word.keldic) }
  ending = sentence.mark(:evidence).map(mark => sound(mark)) else ""
  words.push("{gist.verb.keldic}{ending}")
  words
}

// Oluan opens with the rank, and runs verb, subject, object. A noun leads its phrase.
fn oluan_words(sentence: Sentence) -> List<Text> {
  proved require sentence.language == :oluan
  claim result.size > 0 and result[0].size > 0 and result[0].is_ascii()

  gist = sentence.gist
  rank = sentence.mark(:rank) else panic("every Oluan sentence has a rank")
  var words: List<Text> = [sound(rank), gist.verb.oluan]
  for word in gist.subject.reversed() + gist.object.reversed() {
    words.push(oluan_word(word, sentence))
  }

  words
}

fn oluan_word(word: Word, sentence: Sentence) -> Text {
  proved require sentence.language == :oluan
  proved require word != :we or sentence.gist.has_we()

  if word != :we { return word.oluan }
  sound(sentence.mark(:clusivity) else panic("every Oluan we is wide or narrow"))
}
