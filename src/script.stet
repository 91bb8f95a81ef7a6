// The scenes in order, and how listeners take what they hear. Nothing here is told the day or the
// original of a translation, so a reaction can't depend on either.
import ./grammar { Sentence }
import ./phrasebook { Gist }
import ./story { Line, Remark, Response, Scene }
import ./scenes/barrier
import ./scenes/trunk
import ./scenes/cake
import ./scenes/bill
import ./scenes/window
import ./scenes/doors

pub const scenes: List<Scene> = [
  barrier.scene,
  trunk.scene,
  cake.scene,
  bill.scene,
  window.scene,
  doors.scene,
]

pub fn scene_index(gist: Gist) -> Int {
  scenes.find_where(scene => scene.remarks.any(remark => remark.gist == gist))
    else panic("every gist is in a scene")
}

pub fn remark_for(gist: Gist) -> Remark {
  scenes[scene_index(gist)].remarks.first_where(remark => remark.gist == gist)
    else panic("every gist is in a scene")
}

pub fn sentence_for(line: Line) -> Sentence {
  Sentence.of(remark_for(line.gist).speaker.family.language, line.gist, line.marks)
    else panic("the relatives speak their own language correctly")
}

pub fn responses_to(heard: Sentence) -> List<Response> {
  remark = remark_for(heard.gist)
  if remark.plain_response is some(response) { return [response] }
  heard.marks.map(mark => remark.reading(mark).if_heard)
}

pub fn first_line() -> Line { scenes[0].opening }

// The listener's reply, or else the opening of the next scene. It's none at the end of the day.
pub fn line_after(heard: Sentence) -> Line? {
  replies = responses_to(heard).filter_map(response => response.reply)
  replies.first() else scenes.get(scene_index(heard.gist) + 1)?.opening
}
