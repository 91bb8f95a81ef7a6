# Interpreting at Arrivals

A short game for the terminal. Two families of future in-laws meet at the airport, and only you
speak both of their languages.

| Family | Language | It can't be spoken without saying |
|-|-|-|
| The Dorviks | Keldic | whether a fact was `seen` or only `heard` |
| The Amalus | Oluan | whether you speak `up`, `level` or `down`, and whether "we" is `wide` (with the listener) or `narrow` |

So each remark leaves out something that your translation has to say. Read the speaker's manner and
guess, choose what would go down best, or `ask` and risk an awkward moment. The relatives reply to
what they heard. After six scenes you get one of nine endings, each family's account of the day,
and what was added and lost in each sentence, with what it did to their goodwill. Not every ending
can be reached on every day.

Speakers can see their listeners' faces. If a sentence earns at least 2 more or 2 less goodwill than
what they meant, they demand to know what you said. You're shown what they meant, and then choose:

| Answer | What happens | It costs the speaker's family |
|-|-|-|
| `correct` | You say it again as it was meant, and that replaces your first try. | 1 |
| `bluff` | Your translation stands. | 1 for your first bluff to them, 2 for your second, and so on |
| `persuade` | The speaker adopts your version, so it doesn't count as never meant. It's offered if the reaction was too warm, until that family has been persuaded once. | nothing |

## Playing

    stet build
    tmp/main            # a random day
    tmp/main --day 7    # the same day always has the same unspoken meanings

Answer each prompt with a word or its number. `help` repeats the rules. `quit`, or the end of the
input, skips to the accounts. For example, `echo seen | tmp/main --day 1` has this in its comparison:

    1. Ioma to Hedda: Your daughter cooks good soup.
       Said:   Ni pumo liwa eo suleo meli.
       Became: Durn skelda gorm brusk murd-ak.
       Lost:   speaking down, to a junior (ni)
       Added:  seen first-hand (-ak), but Ioma meant "heard"
       Effect: Dorviks -1, Amalus 0 (unanswered)

To keep the same tone, type `same` at a remark's first gap. It delivers the remark with the marks of
your last translation into that language, which the menu shows. If that one had a "we" and this one
doesn't, its mark is left out. If only this one has a "we", you're still prompted for it.

## What's proved

These rules are about what the game decides. The words that it prints for them are only tested.
"The script" is the written scenes, with their hints, answers, reactions and scores.

**Translating**
- A translation fills each distinction that its language requires, once, and no other. Which
  sentences are facts, or have a "we", is taken from the phrasebook.
- It says the same thing as its original, in the other language, with just the marks that were
  filled in. Only `correct` changes it after that, and then every mark is as it was meant.
- A gap that you ask about is filled with what the speaker meant. The answer, and any hint, is the
  script's one for that meaning.

**Typing**
- A gap is only filled by the choice that you last typed, and only `same` fills two with one line.
  Which mark each word or number stands for is only tested.
- A mark, `ask`, `same` or an answer to a challenge is never ignored where it's offered, unless its
  line is over 4,096 bytes long. That `help` repeats the rules, and that `quit` or the end of the
  input stops play, is only tested.
- `same` is accepted just at a remark's first gap, once something has been translated into the
  listener's language. It has no number.
- `same` takes the marks of the last such translation, after any correction, and leaves out a "we"
  that this remark doesn't have. A "we" is the only gap that it can leave open.
- `same` has just the effect of choosing those marks one by one, and asks no question. The menu's
  offer comes from the same marks, and there's no offer where `same` would be refused.

**Reactions**
- The next remark, and the listeners' goodwill and memory of a sentence, depend only on the
  translation that stands. They don't depend on the original, what was meant, what you asked, a first
  try that you withdrew, or whether you bluffed or persuaded.
- If the script has a reply to a mark that was heard, that reply is the next remark. The talk never
  jumps over a scene or repeats a remark, and only runs out in the last scene. That it starts in the
  first is only tested.
- A sentence moves its listeners' goodwill by what the script gives for the marks that they heard.
  It costs the speakers just the script's price for each of your questions, and the cost of any
  answer to their challenge. Adding that up over the day is only tested.

**Challenges**
- You're challenged just when your first translation of a sentence earns at least 2 more or 2 less
  than the meant marks would have. It happens at most once a sentence, and never to a faithful one.
- The game picks a demand about pleased listeners just when the reaction was too warm and the
  sentence warmed them, and one about offended listeners just when it was too cold and cooled them.
  Otherwise it picks one about having expected worse or better, whichever is so.
- A challenge is only answered as you typed, and a correction is always delivered. If you leave or
  the input fails there, the translation stands and the challenge costs nothing.
- Each answer costs what the table above says. `persuade` is accepted just when the reaction was too
  warm and that family hasn't been persuaded yet.

**The end of the day**
- Every translation that you finish is delivered, and kept for the accounts and the comparison.
- Whenever play stops, even because the input fails, the game goes on to both accounts and the
  comparison. The exceptions are a signal such as Ctrl-C, and a closed output pipe.
- The lists of what was added and lost have exactly the marks that are in one sentence and not the
  other, once each.
- A mark counts as never meant just when the speaker meant another and wasn't persuaded, so one that
  you asked for never does. It counts as corrected just when a correction changed it.

**Crashes and memory**
- The game never panics, and the script has an entry for every way to fill every gap. That an
  entry's hint, answer and reaction aren't blank is only tested.
- Input is only read in small pieces, however long a line is. That an overlong line is dropped, and
  the next one is still read, is only tested.

## What's only tested

- All that's printed. From the first scene on, whole games are compared word for word with a plain
  model, src/model.tests, which has its own copy of the rules and labels. They include generated
  games, every hint, answer and reaction, all 136 ways to be challenged, all nine endings, and
  leaving at each prompt.
- That each family's printed effects add up to its printed goodwill, and that its account and the
  ending go by that.
- The invented words, the introduction and the layout, which the model doesn't check, by examples.
  One is a recorded game: if you reword it, record it again with
  `printf 'seen\nbluff\nask\n' | tmp/main --day 7 > src/golden/day7.txt`, and read the difference.
- That a game with `same` prints just what it does with the menu's words typed in its place, apart
  from the gaps' menus and prompts.
- That an account says who made each remark before it calls anyone "he" or "she". A test reads it
  for every meaning and translation.
- That hearsay warms the Dorviks, except in just the remarks that `help` warns of.
- That a reaction is true however its listener was spoken to earlier. The test only looks for words
  like "everyone" and "never".
- That a slip or `help` changes nothing else in the game.
- That every remark in the script can be reached. A test walks every branch.
- The odds of each meaning and hint, and that a day's number keeps its meaning. The proofs take
  "what the speaker meant" to be whatever was drawn for that day.

Nothing checks that the writing itself is apt, such as whether a hint's words suggest its meaning,
or a demand's words suit the kind of reaction that it's written for.

## The code

In src/, `phrasebook`, `grammar` and `speech` are the languages. `story`, `script`, `demands` and
scenes/ are the writing. `secret`, `turn`, `challenge` and `day` are the rules of play, and
`comparison`, `account` and `ending` look back on a day. `play` and `closing` put all of it on the
terminal.
