// Listeners react to the translation that stands, and to nothing else.
import server/scenarios
import ./day { Day }
import ./exchange { goodwill_from, memories_of }
import ./games { after_each, check_against_model, transcript, with_game }
import ./players { Player }
import ./script { scenes }
import ./secret { DayNumber }
import ./steps { deliver }
import ./story { Family, Line, Person }

fn as_listeners(today: Day) -> List<(Line, Int, List<Text>)> {
  today.exchanges.map(exchange => {
    family = exchange.remark().listener.family
    (exchange.line, goodwill_from(exchange, family), memories_of(exchange, family))
  })
}

test "the same translations are taken the same way on any day" (a: DayNumber, b: DayNumber) {
  player = each(Player.flatterer, Player.wrecker)
  expect as_listeners(player.play(a)) == as_listeners(player.play(b))
}

// Each translation as it was printed, with the reaction below it.
fn deliveries(shown: Str) -> List<Text> {
  blocks = shown.split_text("\n\n").list()
  var found = List<Text>()
  for at, block in blocks {
    if block.starts_with("You tell ") { found.push("{block}\n{blocks[at + 1]}") }
  }

  found
}

test "the same choices print the same reactions on any day" (number: DayNumber) with scenarios {
  words = each("1 bluff ", "2 bluff ").repeat(20)  // At a gap, "bluff" is only a slip.
  with_game(() => {
    shown = deliveries(transcript(number, words))
    expect shown.size == 12
    expect shown == deliveries(transcript(1, words))
  })
}

test "asking gets what a mind reader would, and only the speakers mind" (number: DayNumber) {
  asked = Player.pedant.play(number)
  guessed = Player.mind_reader.play(number)
  expect as_listeners(asked) == as_listeners(guessed)
  for family in Family.all { expect asked.goodwill(family) <= guessed.goodwill(family) }
}

fn goodwill_as_listeners(today: Day, family: Family) -> Int {
  today.exchanges
    .filter(exchange => exchange.remark().listener.family == family)
    .sum(exchange => goodwill_from(exchange, family))
}

test "a flatterer pleases both families as listeners, and a wrecker neither" {
  family = each(Family.all)
  expect goodwill_as_listeners(Player.wrecker.play(1), family) < 0
  expect goodwill_as_listeners(Player.flatterer.play(1), family) > 0
}

test "the speakers remember what they meant, however it was translated" (number: DayNumber) {
  flattered = Player.flatterer.play(number).exchanges[0]
  wrecked = Player.wrecker.play(number).exchanges[0]
  expect memories_of(flattered, :amalu) == memories_of(wrecked, :amalu)
  expect memories_of(flattered, :dorvik) != memories_of(wrecked, :dorvik)
}

test "bluffing or persuading changes nothing for the listeners" (number: DayNumber) {
  player = each(Player.flatterer, Player.wrecker, Player.dozer)
  persuaded = player.play(number, :persuade)
  expect as_listeners(persuaded) == as_listeners(player.play(number, :bluff))
  expect persuaded.exchanges.all(exchange => exchange.translation == exchange.first)
}

test "a correction leaves the listeners as if it had been said at first" (number: DayNumber) {
  corrected = each(Player.flatterer, Player.wrecker).play(number, :correct)
  var direct = Day(number)
  for exchange in corrected.exchanges {
    deliver(edit direct, exchange.translation.marks)
    expect direct.open_challenge() is none
  }

  expect as_listeners(corrected) == as_listeners(direct)
}

// Whether the words are about what always, never or seldom happens.
fn is_sweeping(sentence: Str) -> Bool {
  sentence.lower_ascii().words().any(word => {
    word is "everyone" | "everybody" | "nobody" | "always" | "never" | "ever" | "only" | "since"
  })
}

// A reaction can't know how the day has gone, so once its listener may have been spoken to, a
// sweeping sentence may be untrue. These have been read against every earlier remark, and hold.
const safe_to_say: List<Text> = [
  `"Only a rumor`,
  `"Only talk`,
  "She has been called many things, but never a thief",
  "Nobody else had noticed",
]

test "no reaction makes a sweeping statement that an earlier scene could make untrue" {
  var spoken_to = Set<Person>(), sweeping = List<Text>()
  for scene in scenes {
    for remark in scene.remarks.filter(remark => spoken_to.has(remark.listener)) {
      responses = remark.readings.map(reading => reading.if_delivered)
      for response in if remark.plain_response is some(plain) { [plain] } else { responses } {
        for sentence in response.reaction.split('.') {
          if is_sweeping(sentence) { sweeping.push(sentence.trim()) }
        }
      }
    }

    spoken_to.extend(scene.remarks.map(remark => remark.listener))
  }

  expect sweeping.filter(sentence => not safe_to_say.has(sentence)) == []
}

test "Ioma takes Osk's speaking up the same way, however she was spoken to before" with scenarios {
  spoken_down_to = "heard down wide bluff up narrow seen heard down up wide heard "
    + "seen down narrow bluff up wide"
  spoken_up_to = "heard up wide up narrow seen heard down up wide heard seen up narrow up wide"
  with_game(() => {
    shown = check_against_model(3, spoken_down_to)
    expect after_each(shown, "Osk to Ioma: We are a difficult family.")[0]
      .contains("Effect: Dorviks 0, Amalus +2")
    expect shown.contains("Goodwill: Dorviks -4, Amalus -5.")

    reaction = "\nIoma sighs. Being spoken up to is like living on a roof. At the wide"
    expect shown.contains(reaction) and check_against_model(3, spoken_up_to).contains(reaction)
  })
}
