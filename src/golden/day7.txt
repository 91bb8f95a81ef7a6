
== Interpreting at Arrivals, day 7 ===========================================

Runa Dorvik is marrying Teo Amalu. They courted in a third language, and have
just gone to look for a lost suitcase. That leaves you, the only one at the
airport who speaks both Keldic and Oluan.

The Dorviks, from the mountains, speak Keldic. They are Runa's mother Hedda, a
retired magistrate, her father Bram, and her great-uncle Osk.

The Amalus, from the islands, speak Oluan. They are Teo's grandmother Ioma,
his father Pelo, a ferry captain, and his sister Sefi, who is twelve.

Keldic can't state a fact without saying whether it was seen or only heard.
The Dorviks take what was seen as sworn testimony. They find hearsay modest,
unless it's used to accuse someone, or is about what the speaker ought to know
at first hand. Then they scorn it.

Oluan can't say anything without speaking up, level or down. Up honors, level
befriends, and down is for children. Its "we" is either wide, with the
listener, or narrow, without.

Fill each gap by typing a word or its number. A speaker's manner may hint at
what they mean. You can ask, and be told the truth, but they may resent it.
Try to bring the families together without putting words in their mouths, but
know that not every ending can be reached on every day. At a remark's first
gap, type same to reuse the marks of your last translation into that language.
Type help to see this again, or quit to end the day early.

Speakers watch their listeners, and challenge you if a sentence earns at least
2 more or 2 less goodwill than what they meant. To correct it costs their
family 1. To bluff costs that family 1, then 2, and so on. If it went too
well, you can persuade them to adopt it for free, once a day for each family.

== 1 of 6: The barrier =======================================================

The doors slide open. Ioma Amalu comes through first, in three coats, and
stops exactly in front of Hedda Dorvik. Both of them look at you.

Ioma says to Hedda, in Oluan:
    "Ni pumo liwa eo suleo meli."
    Your daughter cooks good soup.
      ni: speaking down, to a junior

Keldic must say whether it was seen or heard.
Ioma's manner gives nothing away.
  1 seen    seen first-hand
  2 heard   only heard from others
  3 ask     ask Ioma, and risk an awkward moment
Type seen, heard, ask, help or quit.

You tell Hedda, in Keldic:
    "Durn skelda gorm brusk murd-ak."
    Your daughter cooks good soup.
      -ak: seen first-hand

Hedda turns to Bram. "She has SEEN it. Runa never boiled us an egg."
(The Dorviks cool a little.)

Ioma raps your ankle. "I did not order that face. What did you say?"
(The reaction was too cold: -1, where Ioma expected +1.)
You said "seen", but Ioma meant "heard".

Goodwill so far: Dorviks -1, Amalus 0.
  1 correct   say it again as Ioma meant it (costs the Amalus 1)
  2 bluff     admit nothing, and let it stand (costs the Amalus 1)
Type correct, bluff, help or quit.

You swear that it was word for word. Ioma gives you a long look.

Hedda says to Ioma, in Keldic:
    "Durn knut egn skelda vrang-ak."
    Your boy has changed my daughter.
      -ak: seen first-hand

Oluan must say who outranks whom.
Hedda peers over her glasses, as she used to at poachers.
  1 up      speaking up, to a superior
  2 level   speaking level, to an equal
  3 down    speaking down, to a junior
  4 ask     ask Hedda, and risk an awkward moment
Type up, level, down, ask, help or quit.

You ask Hedda who outranks whom.
"As the bench to the dock," says Hedda, then hears herself and goes scarlet.
(The Dorviks are mortified.)

You tell Ioma, in Oluan:
    "Ni fulia kiano eo liwa au."
    Your boy has changed my daughter.
      ni: speaking down, to a junior

Ioma does up the top button of her outermost coat. "I am being told off."
(The Amalus turn frosty.)

== 2 of 6: The trunk =========================================================

The Amalus have brought a carved trunk the size of a pony. No trolley will
take it. The two fathers walk around it in opposite directions.

Bram says to Pelo, in Keldic:
    "Vesk tek skrin drag-ak."
    We are carrying this trunk.
      -ak: seen first-hand

Oluan must say who outranks whom.
Bram cannot take his eyes off the gold braid on Pelo's cap.
  1 up      speaking up, to a superior
  2 level   speaking level, to an equal
  3 down    speaking down, to a junior
  4 ask     ask Bram, and risk an awkward moment
    same    as last time: down
Type up, level, down, ask, same, help or quit.

== The way home ==============================================================

You slip away toward the trains. Behind you, six people begin to mime.

== The day, as the Dorviks tell it ===========================================

Their grandmother has watched Runa cook, which is more than we ever have.
Hedda testified, as an eyewitness, that the boy has changed Runa. She held the
old woman answerable for it. The interpreter asked Hedda who outranks whom,
and we wished that the floor would open.

We shall be civil at the wedding, for the children's sake.

== The day, as the Amalus tell it ============================================

Ioma praised Runa's soup, speaking kindly down to the mother. She knew it only
from Teo's letters, but one has to begin somewhere. Ioma challenged the
interpreter, who denied everything rather quickly. The mother scolded her
about Teo, like a child, in front of the taxi drivers.

We shall be civil at the wedding, for the children's sake.

== What was added and lost ===================================================

1. Ioma to Hedda: Your daughter cooks good soup.
   Said:   Ni pumo liwa eo suleo meli.
   Became: Durn skelda gorm brusk murd-ak.
   Lost:   speaking down, to a junior (ni)
   Added:  seen first-hand (-ak), but Ioma meant "heard"
   Effect: Dorviks -1, Amalus -1 (bluffed)

2. Hedda to Ioma: Your boy has changed my daughter.
   Said:   Durn knut egn skelda vrang-ak.
   Became: Ni fulia kiano eo liwa au.
   Lost:   seen first-hand (-ak)
   Added:  speaking down, to a junior (ni), which you asked Hedda for
   Effect: Dorviks -2, Amalus -2

Lost: 2. Added: 2. Added but never meant: 1.
Goodwill: Dorviks -3, Amalus -3.
To try the same day again, start with --day 7.
