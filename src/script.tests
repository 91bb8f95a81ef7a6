import ./steps { translations }

// Every line that some choice of translations leads to.
fn reachable_lines() -> List<Line> {
  var lines: List<Line> = [first_line()], at = 0
  while at < lines.size {
    for translation in translations(lines[at]) {
      if line_after(translation) is some(next) { lines.push_unique(next) }
    }

    at += 1
  }

  lines
}

fn gists_in_order() -> List<Gist> {
  scenes.flat_map(scene => scene.remarks.map(remark => remark.gist))
}

test "every gist is one remark, which can be reached and is made to the other family" {
  lines = reachable_lines()
  for gist in Gist.all {
    expect gists_in_order().count(other => other == gist) == 1
    expect lines.any(line => line.gist == gist)
    expect remark_for(gist).speaker.family != remark_for(gist).listener.family
  }
}

test "a remark has a reading for every mark of every gap, or else a plain response" {
  for line in reachable_lines() {
    remark = remark_for(line.gist)
    gaps = sentence_for(line).gaps()
    expect remark.readings.map(reading => reading.mark) == gaps.flat_map(gap => gap.marks())
    expect (remark.plain_response is not none) == gaps.is_empty()
  }
}

test "no hint, explanation or reaction is blank, or shared by two readings" {
  texts = Gist.all.flat_map(gist => remark_for(gist).readings).flat_map(reading => {
    [reading.if_meant.hint, reading.if_meant.explanation, reading.if_delivered.reaction]
  })

  expect not texts.any(text => text.is_blank())
  expect Set.of(texts).size == texts.size
}

test "a translation gets at most one reply, from its listener to its speaker" {
  for translation in reachable_lines().flat_map(line => translations(line)) {
    replies = responses_to(translation).filter_map(response => response.reply)
    expect replies.size <= 1
    for reply in replies {
      expect remark_for(reply.gist).speaker == remark_for(translation.gist).listener
      expect remark_for(reply.gist).listener == remark_for(translation.gist).speaker
    }
  }
}

test "the talk only moves forward, and only ends in the last scene" {
  order = gists_in_order()
  for translation in reachable_lines().flat_map(line => translations(line)) {
    at = order.find(translation.gist) else panic("not in a scene")
    if line_after(translation) is some(next) {
      expect order[at + 1..].has(next.gist)
    } else {
      expect scene_index(translation.gist) == scenes.size - 1
    }
  }
}

test "Hedda's reply depends on how she hears of the soup" {
  replies = translations(first_line())
    .map(translation => (translation.marks[0], line_after(translation)?.gist))
  expect replies == [(:seen, :changed_daughter), (:heard, :long_wait)]
}

test "a reaction to a we names the kind that was delivered" {
  for reading in Gist.all.flat_map(gist => remark_for(gist).readings) {
    expect reading.if_delivered.reaction.contains(`the wide "we"`) == (reading.mark == :wide)
    expect reading.if_delivered.reaction.contains(`the narrow "we"`) == (reading.mark == :narrow)
  }
}
