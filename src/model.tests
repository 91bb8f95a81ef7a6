// A plain model of what the player should see, written from SPEC.md and NOTES.md. It shares the
// writing, the day's secrets and the invented words with the game, and has its own copy of every
// rule and label, so that one slip can't change both.
import ./grammar { Distinction, Language, Mark, Sentence }
import ./phrasebook { Gist }
import ./script { scenes }
import ./secret { DayNumber, Secret }
import ./speech
import ./story { Line, Person, Reading, Remark, Response }

// Each paragraph on one line, without its layout.
pub fn paragraphs(shown: Str) -> List<Text> {
  shown.split_text("\n\n").map(
    block => block.words().map(word => word.trim_chars("=")).filter(word => word != "").join(" ")
  )
}

data Label { word: Str, sound: Str, meaning: Str }

table label(mark: Mark) -> Label {
  :seen      => Label { word: "seen", sound: "-ak", meaning: "seen first-hand" }
  :heard     => Label { word: "heard", sound: "-isk", meaning: "only heard from others" }
  :up        => Label { word: "up", sound: "sai", meaning: "speaking up, to a superior" }
  :level     => Label { word: "level", sound: "ho", meaning: "speaking level, to an equal" }
  :down      => Label { word: "down", sound: "ni", meaning: "speaking down, to a junior" }
  :inclusive => Label { word: "wide", sound: "taloa", meaning: `"we" with the listener` }
  :exclusive => Label { word: "narrow", sound: "mimo", meaning: `"we" without the listener` }
}

table question(gap: Distinction) -> Str {
  :evidence  => "whether it was seen or heard"
  :rank      => "who outranks whom"
  :clusivity => `whether "we" includes the listener`
}

fn is_dorvik(person: Person) -> Bool { person is :hedda | :bram | :osk }

fn family_of(person: Person) -> Str {
  if is_dorvik(person) { "Dorviks" } else { "Amalus" }
}

fn tongue_of(person: Person) -> Str {
  if is_dorvik(person) { "Keldic" } else { "Oluan" }
}

fn spoken_by(person: Person, gist: Gist, marks: [Mark]) -> Text {
  language: Language = if is_dorvik(person) { :keldic } else { :oluan }
  speech.spoken(Sentence.of(language, gist, marks) else panic("not a sentence"))
}

fn glossed(person: Person, gist: Gist, marks: [Mark]) -> Text {
  glosses = marks.map(mark => " {label(mark).sound}: {label(mark).meaning}").join("")
  "in {tongue_of(person)}: \"{spoken_by(person, gist, marks)}\" {gist.english}{glosses}"
}

table mood(warmth: Int) -> Str {
  -4..=-2 => "turn frosty"
  -1      => "cool a little"
  0       => "take it in their stride"
  1       => "warm a little"
  else    => "are delighted"
}

const embarrassments: List<Text> = [
  "don't mind the question",
  "wish you hadn't asked",
  "are mortified",
]

// How one gap was filled.
data Filling { heard: Reading, meant: Reading, was_asked: Bool }

pub type Game {
  day: DayNumber,
  typed: List<Text>,
  rules: List<Text>,
  pub readonly shown: List<Text> = [],
}

// Plays the lines that were typed, from the first scene on. `rules` is what `help` should repeat.
pub fn Game.new(day: DayNumber, typed: [Text], rules: [Text]) -> Game {
  var game = Game { day, typed, rules }
  for at, scene in scenes {
    game.shown.append(["{at + 1} of 6: {scene.title}", scene.setting])
    var next: Line? = scene.opening
    while next is some(line) {
      remark = scene.remarks.first_where(remark => remark.gist == line.gist) else panic("no remark")
      fillings = game.interpret(line, remark) else return game
      next = game.deliver(remark, fillings)
    }
  }

  game
}

// Returns none if the player leaves.
fn Game.interpret(edit self, line: Line, remark: Remark) -> List<Filling>? {
  sentence = glossed(remark.speaker, line.gist, line.marks)
  @shown.push("{remark.speaker.title} says to {remark.listener.title}, {sentence}")
  if remark.readings.is_empty() {
    @shown.push("For once, {tongue_of(remark.listener)} needs nothing more from you.")
  }

  var fillings = List<Filling>()
  for readings in remark.readings.chunks_by(reading => reading.mark.distinction) {
    fillings.push(try @fill(remark, readings))
  }

  fillings
}

fn Game.fill(edit self, remark: Remark, readings: [Reading]) -> Filling? {
  gap = readings[0].mark.distinction
  secret = Secret.of(@day, remark.gist, gap)
  meant = readings.first_where(reading => reading.mark == secret.mark) else panic("no reading")
  speaker = remark.speaker.title

  var menu = "{tongue_of(remark.listener)} must say {question(gap)}. "
  menu.add(
    if secret.is_hinted { meant.if_meant.hint } else { "{speaker}'s manner gives nothing away." }
  )
  for at, reading in readings {
    menu.add(" {at + 1} {label(reading.mark).word} {label(reading.mark).meaning}")
  }

  menu.add(" {readings.size + 1} ask ask {speaker}, and risk an awkward moment")
  prompt = "Type {readings.map(reading => label(reading.mark).word).join(", ")}, ask, help or quit."
  @shown.push("{menu} {prompt}")

  while not @typed.is_empty() {
    word = @typed.remove(0)
    for at, heard in readings {
      if word == label(heard.mark).word or word == "{at + 1}" {
        return Filling { heard, meant, was_asked: false }
      }
    }

    if word == "ask" or word == "{readings.size + 1}" {
      feeling = "(The {family_of(remark.speaker)} {embarrassments[meant.if_meant.awkwardness]}.)"
      @shown.push("You ask {speaker} {question(gap)}. {meant.if_meant.answer} {feeling}")
      return Filling { heard: meant, meant, was_asked: true }
    } else if word == "quit" {
      return none
    } else if word == "help" {
      @shown.append(@rules + ["{menu} {prompt}"])
    } else {
      @shown[@shown.size - 1].add(" That isn't one of the choices. Everyone waits. {prompt}")
    }
  }

  none
}

fn responses(remark: Remark, fillings: [Filling]) -> List<Response> {
  if remark.plain_response is some(response) { return [response] }
  fillings.map(filling => filling.heard.if_heard)
}

// Returns the listener's reply, if there is one.
fn Game.deliver(edit self, remark: Remark, fillings: [Filling]) -> Line? {
  marks = fillings.map(filling => filling.heard.mark)
  @shown.push("You tell {remark.listener.title}, {glossed(remark.listener, remark.gist, marks)}")

  taken = responses(remark, fillings)
  reactions = taken.map(response => response.reaction).join(" ")
  warmth = taken.sum(response => response.warmth)
  @shown.push("{reactions} (The {family_of(remark.listener)} {mood(warmth)}.)")
  taken.filter_map(response => response.reply).first()
}
