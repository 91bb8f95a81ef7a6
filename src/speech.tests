import ./grammar { Language }
import ./phrasebook { Gist }

fn say(language: Language, gist: Gist, marks: [Mark]) -> Text {
  spoken(Sentence.of(language, gist, marks) else panic("not a sentence"))
}

expect say(:keldic, :good_soup, [:seen]) == "Durn skelda gorm brusk murd-ak."
expect say(:keldic, :long_wait, [:heard]) == "Vesk tek jarn hald-isk."
expect say(:keldic, :go_home, []) == "Vesk torv strem."
expect say(:oluan, :good_soup, [:down]) == "Ni pumo liwa eo suleo meli."
expect say(:oluan, :long_wait, [:up, :wide]) == "Sai tamei taloa ailo ine."
expect say(:oluan, :go_home, [:level, :narrow]) == "Ho wela mimo omale."

test "sentences that differ in any way sound different" {
  var markings: List<List<Mark>> = [[]]
  for first in Mark.all {
    markings.push([first])
    for second in Mark.all { markings.push([first, second]) }
  }

  var sounds = Set<Text>()
  for language in Language.all {
    for gist in Gist.all {
      for marks in markings {
        sentence = Sentence.of(language, gist, marks) else continue
        expect not sounds.has(spoken(sentence))
        sounds.add(spoken(sentence))
      }
    }
  }
}
