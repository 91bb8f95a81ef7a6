// The scenes in order, and how listeners take what they hear. Nothing here is told the day or the
// original of a translation, so a reaction can't depend on either.
import ./grammar { Language, Mark, Sentence }
import ./phrasebook { Gist }
import ./story { Line, Remark, Response, Scene }
import ./scenes/barrier
import ./scenes/trunk
import ./scenes/cake
import ./scenes/bill
import ./scenes/window
import ./scenes/doors

pub const scenes: List<Scene> = [
  barrier.scene,
  trunk.scene,
  cake.scene,
  bill.scene,
  window.scene,
  doors.scene,
]

pub fn scene_index(gist: Gist) -> Int {
  scenes.find_where(scene => scene.remarks.any(remark => remark.gist == gist))
    else panic("every gist is in a scene")
}

pub fn remark_for(gist: Gist) -> Remark {
  claim never panics
  claim result.gist == gist
  claim result.speaker.family != result.listener.family
  claim (result.plain_response is not none)
    == result.speaker.family.language.other().required(gist).is_empty()

  // The script has no holes: whichever way a gap is filled, the remark has a reading for it.
  claim every mark: Mark {
    if result.speaker.family.language.other().required(gist).has(mark.distinction) {
      result.readings.any(reading => reading.mark == mark)
    }
  }

  scenes[scene_index(gist)].remarks.first_where(remark => remark.gist == gist)
    else panic("every gist is in a scene")
}

pub fn speakers_language(gist: Gist) -> Language { remark_for(gist).speaker.family.language }

// Whether the line has just the marks that its speaker's language requires.
pub fn is_grammatical(line: Line) -> Bool {
  line.marks.map(mark => mark.distinction) == speakers_language(line.gist).required(line.gist)
}

// Whether the sentence is in the language that its speaker doesn't speak.
pub fn is_translation(sentence: Sentence) -> Bool {
  sentence.language != speakers_language(sentence.gist)
}

pub fn sentence_for(line: Line) -> Sentence {
  proved require is_grammatical(line)
  claim never panics
  claim result.language == speakers_language(line.gist)
  claim result.gist == line.gist and result.marks == line.marks

  Sentence.of(speakers_language(line.gist), line.gist, line.marks)
    else panic("the relatives speak their own language correctly")
}

// What the script has for a mark that was heard.
pub spec fn scripted_response(gist: Gist, mark: Mark) -> Response? {
  remark_for(gist).readings.first_where(reading => reading.mark == mark)?.if_delivered
}

pub fn responses_to(translation: Sentence) -> List<Response> {
  proved require is_translation(translation)
  claim never panics
  claim result.size == max(translation.marks.size, 1)
  claim if translation.marks.is_empty() { result[0] == remark_for(translation.gist).plain_response }
  claim every at, mark in translation.marks {
    result[at] == scripted_response(translation.gist, mark)
  }

  claim every response in result {
    if response.reply is some(line) { is_grammatical(line) }
  }

  proof replies_are_grammatical(translation.gist)
  remark = remark_for(translation.gist)
  if remark.plain_response is some(response) { return [response] }
  translation.marks.map(mark => remark.reading(mark).if_delivered)
}

// Settling this apart from any one sentence keeps the proof of `responses_to` quick.
proof fn replies_are_grammatical(gist: Gist) {
  claim every reading in remark_for(gist).readings {
    if reading.if_delivered.reply is some(line) { is_grammatical(line) }
  }
}

pub fn first_line() -> Line {
  claim is_grammatical(result)

  scenes[0].opening
}

// The listener's reply, or else the opening of the next scene. It's none at the end of the day.
pub fn line_after(translation: Sentence) -> Line? {
  proved require is_translation(translation)
  claim never panics
  claim terminates
  claim if result is some(line) { is_grammatical(line) }

  // The listener's reply to what they heard is never passed over.
  claim every mark in translation.marks {
    if scripted_response(translation.gist, mark)?.reply is some(reply) { result == reply }
  }

  // The talk only moves forward through the phrasebook, so a day can't go on forever.
  claim if result is some(line) { Int(line.gist) > Int(translation.gist) }

  // No scene is skipped or gone back to, and the day only ends in the last.
  claim match result {
    some(line) => 0 <= scene_index(line.gist) - scene_index(translation.gist) <= 1
    none => scene_index(translation.gist) == scenes.size - 1
  }

  replies = responses_to(translation).filter_map(response => response.reply)
  replies.first() else scenes.get(scene_index(translation.gist) + 1)?.opening
}

// What the script gives for the marks that were heard, or for a remark that has none.
pub spec fn scripted_warmth(translation: Sentence) -> Int {
  if translation.marks.is_empty() {
    return remark_for(translation.gist).plain_response?.warmth else 0
  }

  translation.marks.sum(mark => scripted_response(translation.gist, mark)?.warmth else 0)
}

pub fn warmth_of(translation: Sentence) -> Int {
  proved require is_translation(translation)
  claim result == scripted_warmth(translation)

  responses_to(translation).sum(response => response.warmth)
}
