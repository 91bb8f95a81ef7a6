# Interpreting at Arrivals

A short game for the terminal. Two families of future in-laws meet at the airport, and only you
speak both of their languages.

| Family | Language | It can't be spoken without saying |
|-|-|-|
| The Dorviks | Keldic | whether a fact was `seen` or only `heard` |
| The Amalus | Oluan | whether you speak `up`, `level` or `down`, and whether "we" is `wide` (with the listener) or `narrow` |

So each remark leaves out something that your translation has to say. Read the speaker's manner and
guess, choose what would go down best, or `ask` and risk an awkward moment. The relatives reply to
what they heard. After six scenes you get one of nine endings, each family's account of the day,
and what was added and lost in each sentence.

## Playing

    stet build
    tmp/main            # a random day
    tmp/main --day 7    # the same day always has the same unspoken meanings

Answer each prompt with a word or its number. `help` repeats the rules. `quit`, or the end of the
input, skips to the accounts. For example, `echo seen | tmp/main --day 1` has this in its comparison:

    1. Ioma to Hedda: Your daughter cooks good soup.
       Said:   Ni pumo liwa eo suleo meli.
       Became: Durn skelda gorm brusk murd-ak.
       Lost:   speaking down, to a junior (ni)
       Added:  seen first-hand (-ak), but Ioma meant "heard"

## What's proved

- A translation fills each distinction that its language requires, once, and no other.
- It says the same thing as its original, in the other language, with just the distinctions that
  were filled in. One that you ask for is filled with what the speaker meant.
- The next remark, and the listeners' goodwill and memory of a sentence, depend only on its
  translation: not on the original, on what was meant, or on what you asked.
- The lists of what was added and lost have exactly the distinctions that are in one sentence and
  not the other, once each. An answer that you asked for is never classed as your mistake.

## What's only tested

- All that's printed, including the invented words, reactions, accounts, totals and endings. The
  printed comparison is checked against the sentences that were spoken, in generated games.
- That what you type picks the choice that you meant, a slip costs nothing, and hints are truthful.
- That the script has a reaction for every translation, and always reaches its end. A test walks
  every branch. A hole in the script would stop the program with a panic.

## The code

In src/, `phrasebook`, `grammar` and `speech` are the languages. `story`, `script` and scenes/ are
the writing. `secret`, `turn` and `day` are the rules of play, and `comparison`, `account` and
`ending` look back on a day. `play` and `closing` put all of it on the terminal.
