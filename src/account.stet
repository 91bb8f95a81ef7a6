// How one family tells the story of the day.
import ./day { Day }
import ./exchange { Exchange, memories_of }
import ./grammar { Distinction }
import ./script
import ./story { Family }
import ./wording

// There's a paragraph for each scene that was played.
pub fn paragraphs(today: Day, family: Family) -> List<Text> {
  if today.exchanges.is_empty() { return ["We stood and smiled, and understood nothing."] }

  var told = List<Text>()
  for scene in today.exchanges.chunks_by(
    exchange => script.scene_index(exchange.translation.gist)
  ) {
    told.push(scene.flat_map(exchange => sentences(exchange, family)).join(" "))
  }

  told
}

fn sentences(exchange: Exchange, family: Family) -> List<Text> {
  // Questions and challenges are in the speaker's language, so the listeners learn nothing of them.
  claim if family.language == exchange.translation.language {
    result == memories_of(exchange, family)
  }

  memories = memories_of(exchange, family)
  if not exchange.is_spoken_by(family) { return memories }
  told = memories + exchange.asked.filter_map(gap => grievance(exchange, gap))
  if memory_of_challenge(exchange) is some(memory) { told + [memory] } else { told }
}

fn grievance(exchange: Exchange, gap: Distinction) -> Text? {
  proved require exchange.asked.has(gap)

  question = "The interpreter asked {exchange.remark().speaker.title} {wording.question(gap)}"
  match exchange.intent(gap).awkwardness {
    0 => none
    1 => "{question}, which was tactless."
    2 => "{question}, and we wished that the floor would open."
  }
}

fn memory_of_challenge(exchange: Exchange) -> Text? {
  speaker = exchange.remark().speaker.title
  match exchange.outcome() {
    :unchallenged => none
    :unanswered => "{speaker} demanded to know what had been said, and the interpreter fled."
    :answered(:correct) => "{speaker} caught the interpreter out, and had it said again properly."
    :answered(:bluff) =>
      "{speaker} challenged the interpreter, who denied everything rather quickly."
    :answered(:persuade) =>
      "The interpreter owned up to improving on it, and {speaker} took the credit."
  }
}
