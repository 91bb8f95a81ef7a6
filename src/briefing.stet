// What the player is told before the day begins. `help` repeats the rules.
import ./page
import ./secret { DayNumber }

const introduction = """
  Runa Dorvik is marrying Teo Amalu. They courted in a third language, and have
  just gone to look for a lost suitcase. That leaves you, the only one at the
  airport who speaks both Keldic and Oluan.

  The Dorviks, from the mountains, speak Keldic. They are Runa's mother Hedda, a
  retired magistrate, her father Bram, and her great-uncle Osk.

  The Amalus, from the islands, speak Oluan. They are Teo's grandmother Ioma,
  his father Pelo, a ferry captain, and his sister Sefi, who is twelve.
  """

const rules = """
  Keldic can't state a fact without saying whether it was seen or only heard.
  The Dorviks take what was seen as sworn testimony. They find hearsay modest,
  unless it's used to accuse someone, or is about what the speaker ought to know
  at first hand. Then they scorn it.

  Oluan can't say anything without speaking up, level or down. Up honors, level
  befriends, and down is for children. Its "we" is either wide, with the
  listener, or narrow, without.

  Fill each gap by typing a word or its number. A speaker's manner may hint at
  what they mean. You can ask, and be told the truth, but they may resent it.
  Try to bring the families together without putting words in their mouths, but
  know that not every ending can be reached on every day. At a remark's first
  gap, type same to reuse the marks of your last translation into that language.
  Type help to see this again, or quit to end the day early.

  Speakers watch their listeners, and challenge you if a sentence earns at least
  2 more or 2 less goodwill than what they meant. To correct it costs their
  family 1. To bluff costs that family 1, then 2, and so on. If it went too
  well, you can persuade them to adopt it for free, once a day for each family.
  """

pub fn show(number: DayNumber) {
  page.heading("Interpreting at Arrivals, day {number}")
  page.paragraph(introduction)
  show_rules()
}

pub fn show_rules() { page.paragraph(rules) }
