// A plain model of what the player should see, written from SPEC.md and NOTES.md. It shares the
// writing, the day's secrets and the invented words with the game, and has its own copy of every
// rule and label, so that one slip can't change both.
import ./challenge { Tenor }
import ./demands
import ./grammar { Distinction, Language, Mark, Sentence }
import ./phrasebook { Gist }
import ./script { scenes }
import ./secret { DayNumber, Secret }
import ./speech
import ./story { Line, Person, Reading, Remark, Response }

// Each paragraph on one line, without its layout.
pub fn paragraphs(shown: Str) -> List<Text> {
  shown.split_text("\n\n").map(
    block => block.words().map(word => word.trim_chars("=")).filter(word => word != "").join(" ")
  )
}

data Label { word: Str, sound: Str, meaning: Str }

table label(mark: Mark) -> Label {
  :seen   => Label { word: "seen", sound: "-ak", meaning: "seen first-hand" }
  :heard  => Label { word: "heard", sound: "-isk", meaning: "only heard from others" }
  :up     => Label { word: "up", sound: "sai", meaning: "speaking up, to a superior" }
  :level  => Label { word: "level", sound: "ho", meaning: "speaking level, to an equal" }
  :down   => Label { word: "down", sound: "ni", meaning: "speaking down, to a junior" }
  :wide   => Label { word: "wide", sound: "taloa", meaning: `"we" with the listener` }
  :narrow => Label { word: "narrow", sound: "mimo", meaning: `"we" without the listener` }
}

table question(gap: Distinction) -> Str {
  :evidence  => "whether it was seen or heard"
  :rank      => "who outranks whom"
  :clusivity => `whether "we" includes the listener`
}

fn is_dorvik(person: Person) -> Bool { person is :hedda | :bram | :osk }

fn family_of(person: Person) -> Str {
  if is_dorvik(person) { "Dorviks" } else { "Amalus" }
}

fn tongue_of(person: Person) -> Str {
  if is_dorvik(person) { "Keldic" } else { "Oluan" }
}

fn spoken_by(person: Person, gist: Gist, marks: [Mark]) -> Text {
  language: Language = if is_dorvik(person) { :keldic } else { :oluan }
  speech.spoken(Sentence.of(language, gist, marks) else panic("not a sentence"))
}

fn glossed(person: Person, gist: Gist, marks: [Mark]) -> Text {
  glosses = marks.map(mark => " {label(mark).sound}: {label(mark).meaning}").join("")
  "in {tongue_of(person)}: \"{spoken_by(person, gist, marks)}\" {gist.english}{glosses}"
}

table mood(warmth: Int) -> Str {
  -4..=-2 => "turn frosty"
  -1      => "cool a little"
  0       => "take it in their stride"
  1       => "warm a little"
  else    => "are delighted"
}

const embarrassments: List<Text> = [
  "don't mind the question",
  "wish you hadn't asked",
  "are mortified",
]

// How one gap was filled.
data Filling { chosen: Reading, meant: Reading, was_asked: Bool }

type Outcome = unchallenged | unanswered | corrected | bluffed | persuaded

// `fillings` are the ones that stand, and `charge` is what the answer to a challenge cost.
data Delivery {
  scene: Int,
  line: Line,
  remark: Remark,
  first: List<Filling>,
  fillings: List<Filling>,
  outcome: Outcome = :unchallenged,
  charge: Int = 0,
}

type Game {
  day: DayNumber,
  typed: List<Text>,
  rules: List<Text>,
  shown: List<Text> = [],
  delivered: List<Delivery> = [],
  kept: List<Mark> = [],  // the marks that `same` took for the current remark
}

// What's shown for the lines that were typed, from the first scene on. `help` repeats the `rules`.
pub fn expected(day: DayNumber, typed: [Text], rules: [Text]) -> List<Text> {
  var game = Game { day, typed, rules }
  is_finished = game.play()
  game.shown
    + ["The way home", ending(game.delivered, is_finished)]
    + account(game.delivered, "Dorviks")
    + account(game.delivered, "Amalus")
    + comparison(game.delivered, day)
}

// Returns false if the player leaves.
fn Game.play(edit self) -> Bool {
  for at, scene in scenes {
    @shown.append(["{at + 1} of 6: {scene.title}", scene.setting])
    var next: Line? = scene.opening
    while next is some(line) {
      remark = scene.remarks.first_where(remark => remark.gist == line.gist) else panic("no remark")
      fillings = @interpret(line, remark) else return false
      @delivered.push(Delivery { scene: at, line, remark, first: fillings, fillings })
      next = @deliver(remark, fillings)

      (outcome, charge) = @challenge(remark, fillings)
      latest = @delivered.size - 1
      @delivered[latest].outcome = outcome
      @delivered[latest].charge = charge
      if outcome == :unanswered { return false }
      if outcome == :corrected {
        @delivered[latest].fillings = as_meant(fillings)
        next = @deliver(remark, as_meant(fillings))
      }
    }
  }

  true
}

// Returns none if the player leaves.
fn Game.interpret(edit self, line: Line, remark: Remark) -> List<Filling>? {
  sentence = glossed(remark.speaker, line.gist, line.marks)
  @shown.push("{remark.speaker.title} says to {remark.listener.title}, {sentence}")
  if remark.readings.is_empty() {
    @shown.push("For once, {tongue_of(remark.listener)} needs nothing more from you.")
  }

  var fillings = List<Filling>()
  @kept = []
  for readings in remark.readings.chunks_by(reading => reading.mark.distinction) {
    offered = if fillings.is_empty() { @last_time(remark) } else { [] }
    fillings.push(try @fill(remark, readings, offered))
  }

  fillings
}

// The marks that the listener's family was last left with, apart from any that the remark can't
// take.
fn Game.last_time(self, remark: Remark) -> List<Mark> {
  var marks = List<Mark>()
  for delivery in @delivered {
    if tongue_of(delivery.remark.listener) == tongue_of(remark.listener) {
      marks = delivery.fillings.map(filling => filling.chosen.mark)
    }
  }

  marks.filter(mark => remark.readings.any(reading => reading.mark == mark))
}

fn Game.fill(edit self, remark: Remark, readings: [Reading], offered: [Mark]) -> Filling? {
  gap = readings[0].mark.distinction
  secret = Secret.of(@day, remark.gist, gap)
  meant = readings.first_where(reading => reading.mark == secret.mark) else panic("no reading")
  speaker = remark.speaker.title
  if readings.first_where(reading => @kept.has(reading.mark)) is some(chosen) {
    return Filling { chosen, meant, was_asked: false }
  }

  var menu = "{tongue_of(remark.listener)} must say {question(gap)}. "
  menu.add(
    if secret.is_hinted { meant.if_meant.hint } else { "{speaker}'s manner gives nothing away." }
  )
  for at, reading in readings {
    menu.add(" {at + 1} {label(reading.mark).word} {label(reading.mark).meaning}")
  }

  menu.add(" {readings.size + 1} ask ask {speaker}, and risk an awkward moment")
  var words = "{readings.map(reading => label(reading.mark).word).join(", ")}, ask"
  if not offered.is_empty() {
    menu.add(" same as last time: {offered.map(mark => label(mark).word).join(", ")}")
    words.add(", same")
  }

  prompt = "Type {words}, help or quit."
  @shown.push("{menu} {prompt}")

  while not @typed.is_empty() {
    word = @typed.remove(0)
    for at, chosen in readings {
      if word == label(chosen.mark).word or word == "{at + 1}" {
        return Filling { chosen, meant, was_asked: false }
      }
    }

    if word == "ask" or word == "{readings.size + 1}" {
      feeling = "(The {family_of(remark.speaker)} {embarrassments[meant.if_meant.awkwardness]}.)"
      @shown.push("You ask {speaker} {question(gap)}. {meant.if_meant.explanation} {feeling}")
      return Filling { chosen: meant, meant, was_asked: true }
    } else if word == "same" and not offered.is_empty() {
      @kept = offered
      return @fill(remark, readings, [])
    } else if word == "quit" {
      return none
    } else if word == "help" {
      @shown.append(@rules + ["{menu} {prompt}"])
    } else {
      @shown[@shown.size - 1].add(" That isn't one of the choices. Everyone waits. {prompt}")
    }
  }

  none
}

fn responses(remark: Remark, fillings: [Filling]) -> List<Response> {
  if remark.plain_response is some(response) { return [response] }
  fillings.map(filling => filling.chosen.if_delivered)
}

// Returns the listener's reply, if there is one.
fn Game.deliver(edit self, remark: Remark, fillings: [Filling]) -> Line? {
  marks = fillings.map(filling => filling.chosen.mark)
  @shown.push("You tell {remark.listener.title}, {glossed(remark.listener, remark.gist, marks)}")

  taken = responses(remark, fillings)
  reactions = taken.map(response => response.reaction).join(" ")
  warmth = taken.sum(response => response.warmth)
  @shown.push("{reactions} (The {family_of(remark.listener)} {mood(warmth)}.)")
  taken.filter_map(response => response.reply).first()
}

fn as_meant(fillings: [Filling]) -> List<Filling> {
  fillings.map(filling => Filling { ..filling, chosen: filling.meant })
}

// Returns how any challenge ended, and what that cost the speaker's family.
fn Game.challenge(edit self, remark: Remark, fillings: [Filling]) -> (Outcome, Int) {
  earned = fillings.sum(filling => filling.chosen.if_delivered.warmth)
  hoped = fillings.sum(filling => filling.meant.if_delivered.warmth)
  if (earned - hoped).abs() <= 1 { return (:unchallenged, 0) }

  speaker = remark.speaker.title
  listener = remark.listener.title
  family = family_of(remark.speaker)
  outcomes = @delivered
    .filter(delivery => family_of(delivery.remark.speaker) == family)
    .map(delivery => delivery.outcome)
  bluff_cost = outcomes.count(outcome => outcome == :bluffed) + 1
  can_persuade = earned > hoped and not outcomes.has(:persuaded)

  var menu = "Goodwill so far: {goodwill_of_both(@delivered)}."
  menu.add(" 1 correct say it again as {speaker} meant it (costs the {family} 1)")
  menu.add(" 2 bluff admit nothing, and let it stand (costs the {family} {bluff_cost})")
  if can_persuade {
    menu.add(" 3 persuade own up, and have {speaker} adopt your version (costs nothing)")
  }

  prompt = "Type correct, bluff, {if can_persuade { "persuade, " } else { "" }}help or quit."
  opening: List<Text> = [accusation(remark.speaker, fillings, earned, hoped), "{menu} {prompt}"]
  @shown.extend(opening)

  while not @typed.is_empty() {
    match @typed.remove(0) {
      "correct" | "1" => {
        @shown.push("You beg {speaker}'s pardon, and turn back to {listener}.")
        return (:corrected, 1)
      }
      "bluff" | "2" => {
        @shown.push("You swear that it was word for word. {speaker} gives you a long look.")
        return (:bluffed, bluff_cost)
      }
      "persuade" | "3" if can_persuade => {
        @shown.push(
          "You own up. {speaker} takes another look at {listener}, and decides to have meant it."
        )
        return (:persuaded, 0)
      }
      "quit" => break
      "help" => @shown.append(@rules + opening)
      else =>
        @shown[@shown.size - 1].add(" That isn't one of the choices. Everyone waits. {prompt}")
    }
  }

  (:unanswered, 0)
}

fn tenor(earned: Int, hoped: Int) -> Tenor {
  if earned > max(hoped, 0) { return :pleased }
  if earned < min(hoped, 0) { return :offended }
  if earned > hoped { :expected_worse } else { :expected_better }
}

fn accusation(speaker: Person, fillings: [Filling], earned: Int, hoped: Int) -> Text {
  var text = "{demands.words(speaker, tenor(earned, hoped))} (The reaction was too"
  text.add(if earned > hoped { " warm:" } else { " cold:" })
  text.add(" {with_sign(earned)}, where {speaker.title} expected {with_sign(hoped)}.)")
  for Filling { chosen, meant, .. } in fillings {
    if chosen == meant { continue }
    text.add(" You said \"{label(chosen.mark).word}\",")
    text.add(" but {speaker.title} meant \"{label(meant.mark).word}\".")
  }

  text
}

fn with_sign(amount: Int) -> Text { "+{amount}".replace("+-", "-").replace("+0", "0") }

fn goodwill(delivered: [Delivery], family: Str) -> Int {
  var total = 0
  for Delivery { remark, fillings, charge, .. } in delivered {
    if family_of(remark.listener) == family {
      for response in responses(remark, fillings) { total += response.warmth }
    } else {
      total -= charge
      for filling in fillings {
        if filling.was_asked { total -= filling.meant.if_meant.awkwardness }
      }
    }
  }

  total
}

fn goodwill_of_both(delivered: [Delivery]) -> Text {
  dorviks = with_sign(goodwill(delivered, "Dorviks"))
  amalus = with_sign(goodwill(delivered, "Amalus"))
  "Dorviks {dorviks}, Amalus {amalus}"
}

fn count_unmeant(delivered: [Delivery]) -> Int {
  delivered
    .filter(delivery => delivery.outcome != :persuaded)
    .flat_map(delivery => delivery.fillings)
    .count(filling => filling.chosen != filling.meant)
}

fn ending(delivered: [Delivery], is_finished: Bool) -> Text {
  if not is_finished {
    return "You slip away toward the trains. Behind you, six people begin to mime."
  }

  goodwills = [goodwill(delivered, "Dorviks"), goodwill(delivered, "Amalus")]
  unmeant = count_unmeant(delivered)
  if goodwills.any(total => total <= -1) {
    "The Dorviks take the van, and the Amalus take a taxi. " + match unmeant {
      0 => "Thanks to you, they understand each other perfectly."
      1..=4 => "You will always wonder whether it was something you said."
      else => "The feud will last for generations, and is largely your own work."
    }
  } else if goodwills.all(total => total >= 3) {
    "They pile into the van, singing two different songs. " + match unmeant {
      0 => "They meant every word. Nobody remembers that you were there."
      1..=4 => "It took only a nudge or two, and you are seated at the top table."
      else => "Each adores a family that you made up. You can never leave them alone."
    }
  } else {
    "They share the van, with the trunk between them. " + match unmeant {
      0 => "It isn't love, but every word of it is theirs."
      1..=4 => "A few things will need clearing up before the speeches."
      else => "You invented half of the conversation, and this is all it bought."
    }
  }
}

fn account(delivered: [Delivery], family: Str) -> List<Text> {
  var told: List<Text> = ["The day, as the {family} tell it"]
  if delivered.is_empty() { told.push("We stood and smiled, and understood nothing.") }
  for scene in delivered.chunks_by(delivery => delivery.scene) {
    told.push(scene.flat_map(delivery => memories(delivery, family)).join(" "))
  }

  told.push(match goodwill(delivered, family) {
    0..=2 => "They are odd people, but we have met odder."
    total if total >= 3 => "We liked them enormously, and have told everyone."
    else => "We shall be civil at the wedding, for the children's sake."
  })

  told
}

fn memories(delivery: Delivery, family: Str) -> List<Text> {
  Delivery { line, remark, fillings, outcome, .. } = delivery
  if family_of(remark.listener) == family {
    return responses(remark, fillings).map(response => response.memory)
  }

  var told = [line.memory] + fillings.map(filling => filling.meant.if_meant.memory)
  for Filling { meant, was_asked, .. } in fillings {
    asking = "The interpreter asked {remark.speaker.title} {question(meant.mark.distinction)}"
    cost = if was_asked { meant.if_meant.awkwardness } else { 0 }
    if cost == 1 { told.push("{asking}, which was tactless.") }
    if cost == 2 {
      told.push("{asking}, and we wished that the floor would open.")
    }
  }

  speaker = remark.speaker.title
  told.push(match outcome {
    :unchallenged => return told
    :unanswered => "{speaker} demanded to know what had been said, and the interpreter fled."
    :corrected => "{speaker} caught the interpreter out, and had it said again properly."
    :bluffed => "{speaker} challenged the interpreter, who denied everything rather quickly."
    :persuaded => "The interpreter owned up to improving on it, and {speaker} took the credit."
  })

  told
}

// The languages share no distinction, so all that was marked is lost, and all that's filled is
// added.
fn comparison(delivered: [Delivery], day: DayNumber) -> List<Text> {
  var listed: List<Text> = ["What was added and lost"]
  if delivered.is_empty() { listed.push("Nothing was translated.") }
  for at, delivery in delivered { listed.push("{at + 1}. {changes(delivery)}") }

  lost = delivered.sum(delivery => delivery.line.marks.size)
  added = delivered.sum(delivery => delivery.fillings.size)
  listed.push(
    "Lost: {lost}. Added: {added}. Added but never meant: {count_unmeant(delivered)}. "
      + "Goodwill: {goodwill_of_both(delivered)}. "
      + "To try the same day again, start with --day {day}."
  )

  listed
}

fn changes(delivery: Delivery) -> Text {
  Delivery { line, remark, first, fillings, outcome, .. } = delivery
  speaker = remark.speaker.title
  became = spoken_by(remark.listener, line.gist, fillings.map(filling => filling.chosen.mark))
  var entries: List<Text> = [
    "{speaker} to {remark.listener.title}: {line.gist.english}",
    "Said: {spoken_by(remark.speaker, line.gist, line.marks)}",
  ]

  if outcome == :corrected {
    withdrawn = spoken_by(remark.listener, line.gist, first.map(filling => filling.chosen.mark))
    entries.push("First: {withdrawn}")
  }

  entries.push("Became: {became}")
  for mark in line.marks {
    entries.push("Lost: {label(mark).meaning} ({label(mark).sound})")
  }

  if fillings.is_empty() { entries.push("Added: nothing") }
  for at, Filling { chosen, meant, was_asked } in fillings {
    source = if was_asked {
      "which you asked {speaker} for"
    } else if chosen != first[at].chosen {
      "which you corrected"
    } else if chosen == meant {
      "as {speaker} meant"
    } else if outcome == :persuaded {
      "which {speaker} agreed to, having meant \"{label(meant.mark).word}\""
    } else {
      "but {speaker} meant \"{label(meant.mark).word}\""
    }

    entries.push("Added: {label(chosen.mark).meaning} ({label(chosen.mark).sound}), {source}")
  }

  entries.push("Effect: {goodwill_of_both([delivery])}")
  if outcome != :unchallenged { entries.push("({outcome.name})") }
  entries.join(" ")
}
