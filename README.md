# Interpreting at Arrivals

This is a short game for the terminal, about what a translation can't help adding. Two families of
future in-laws meet at the airport, and only you speak both of their languages. You try to bring
them together without putting words in their mouths.

| Family | Language | It can't be spoken without saying |
|-|-|-|
| The Dorviks | Keldic | whether a fact was `seen` or only `heard` |
| The Amalus | Oluan | whether you speak `up`, `level` or `down`, and whether "we" is `wide` (with the listener) or `narrow` |

So a remark leaves a gap that your translation has to fill, and the word that you fill it with is
called a mark. The relatives react to your translation, and their family's goodwill rises or falls.
After six scenes you get one of nine endings, each family's account of the day, and a comparison of
what was added and lost in each sentence. Not every ending can be reached on every day.

## How to play

    stet build
    tmp/main --day 1

A day's number settles what every speaker really means. Without `--day`, you get a random day. After
the introduction, day 1 opens with this remark. Ioma's letters are the hint, and the line that says
only `heard` is the one that you type.

    Ioma says to Hedda, in Oluan:
        "Ni pumo liwa eo suleo meli."
        Your daughter cooks good soup.
          ni: speaking down, to a junior

    Keldic must say whether it was seen or heard.
    Ioma pats a fat bundle of Teo's letters.
      1 seen    seen first-hand
      2 heard   only heard from others
      3 ask     ask Ioma, and risk an awkward moment
    Type seen, heard, ask, help or quit.
    heard

    You tell Hedda, in Keldic:
        "Durn skelda gorm brusk murd-isk."
        Your daughter cooks good soup.
          -isk: only heard from others

    Hedda nods to Bram. "She won't swear to a soup she hasn't met. I like her."
    (The Dorviks warm a little.)

Type a word or its number at each prompt. You can follow the hint, choose what would go down best,
or `ask` the speaker, who tells you the truth but may resent it. Where it's offered, `same` reuses
the marks of your last translation into that language. `help` repeats the rules, and `quit` or the
end of the input skips to the accounts.

Speakers watch their listeners. If a sentence earns at least 2 more or 2 less goodwill than what
they meant, they challenge you, and you choose an answer.

| Answer | What happens | It costs the speaker's family |
|-|-|-|
| `correct` | You say it again as it was meant, and that replaces your first try. | 1 |
| `bluff` | Your translation stands. | 1 for your first bluff to them, 2 for your second, and so on |
| `persuade` | The speaker adopts your version. It's offered only if the reaction was too warm, and that family hasn't been persuaded yet that day. | nothing |

## What is proved

`stet prove` proves these rules for every day and every input. They are about what the game decides,
given its written scenes and phrasebook, and the meanings that were drawn for the day.

- A translation says what its original says, and fills each distinction that its language requires,
  once, and no other.
- A gap is filled, or a challenge answered, only by the choice that you last typed. `same` takes the
  marks of your last translation into that language, as if you had chosen them one by one.
- Asking fills a gap with what the speaker meant, and a hint is the one written for that meaning.
- The listeners' goodwill, their memory of a sentence and the next remark depend only on the
  translation that stands. A written reply is never passed over, and no remark is made twice.
- You're challenged just when the rule above says so, at most once a sentence, and never for a
  faithful translation. Each answer is offered and charged as the table says.
- The game picks a demand about pleased or offended listeners only if they really warmed or cooled.
- The lists of what was added and lost have exactly the marks that are in one sentence and not the
  other. A mark counts as never meant just when the speaker meant another and wasn't persuaded.
- Every translation that you finish is kept. When play stops, the game goes on to both accounts and
  the comparison, unless a signal such as Ctrl-C or a closed output pipe stops the program.
- The game never panics.

## What is only tested

`stet test --scripts` checks the rest, on examples and on generated games.

- Everything that's printed is only tested. From the first scene on, whole games are compared word
  for word with a plain model, which has its own copy of the rules. The introduction, the layout and
  the invented words are checked by examples.
- Tests check that each family's printed effects add up to its goodwill, and that its account and
  the ending go by that.
- Tests check which word and number stand for each mark, what `help` and `quit` do, that a slip or
  an overlong line costs nothing, and the exit codes.
- Tests check that the day starts in the first scene, that every remark can be reached, the odds of
  meanings and hints, and that a day's number keeps its meaning.
- Tests look for some mistakes in the writing, such as an account that says "he" before it says who,
  or advice on hearsay that the scores contradict.

Nothing checks that the writing is apt, such as whether a hint's words suggest its meaning.

## The code

NOTES.md has the finer rules. In src/, `phrasebook`, `grammar` and `speech` are the languages, and
`story`, `script`, `demands` and scenes/ are the writing. The rules of play are in `secret`, `turn`,
`exchange`, `challenge` and `day`, while `comparison`, `account` and `ending` look back on a day.
`play` runs the day, `keyboard` and `command` read what's typed, and `briefing`, `screen` and
`closing` print the day's start, middle and end.

Every test is in a .tests file that's named for its module, or for a subject that spans several,
which are `same`, `leaving` and `reactions`. Their shared helpers are `games`, `steps`, `players`
and `model`. The model and the spec functions repeat the rules on purpose, so keep them independent
of the code. One game is recorded whole. If you reword it, record it again and read the difference:

    printf 'seen\nbluff\nask\n' | tmp/main --day 7 > src/golden/day7.txt
