# Reviews

## 2027-01-08, at 31033b0

No bug was found. In the inputs below, each word is a line.

### For the owner to decide
1. **`same` doesn't always deliver at once,** as the ticket says it does. On day 7, after
   `seen bluff ask same`, it fills `down` and then prompts for Bram's "we", since the last Oluan
   sentence had none. NOTES.md asks about this, and names the bill, where it happens every day. It
   also happens at the trunk after "Your boy has changed my daughter", and at the doors after "I have
   built a cradle". `help` doesn't mention it. Nothing is lost or charged.
2. **A challenge can blur who "he" is in an account.** On day 7, after
   `heard level narrow up narrow heard seen level level wide seen seen bluff ask ask`, the Amalus say
   "Ioma challenged the interpreter, who denied everything rather quickly. He brought her his grief
   at losing a child". That's Bram, but it reads as the interpreter.

### What was tried
- 6,000 random games on 200 days, against a model written for this review. They mixed words,
  numbers, `ask`, `same`, all three answers, slips, `help` and leaving early. The prompts, the marks
  offered by `same`, the reactions, each mark's line in the accounts, the effects and the totals all
  agreed.
- The ticket's seven cases and README.md's example. With the random games, they reach all nine endings.
- Lines on each side of 4,096 bytes, CR LF, no last newline, a byte-order mark, Unicode spaces, NUL,
  bad UTF-8, and a line that arrives in pieces. A 2 GB line and two million slips took a second each.
- A terminal, with Ctrl-D at a gap and at a challenge. Closed input, input that fails at a challenge,
  output that can't be written, and the game piped into itself.
- `--day` with 0, a negative number, the largest integer, one more than that, and text.

### What's called proved
With these three slips made in a scratch copy, all 209 claims still proved. The committed program
has none of them, and has tests for each, so README.md should call these only tested.
- `quit`, the end of the input, and `help` at a gap were treated as slips. README.md had "a line
  that's a choice is never ignored".
- The words `wide` and `narrow` were swapped. It had "only filled by the choice that you last typed".
- The day began at the second scene. It had "No scene is skipped".

## 2027-01-08, a second review, at 97ecc9e

No bug was found. This one looked where the first didn't: the writing, the invented words, the
layout, what each day draws, and playing through other programs. In the inputs, each word is a line.

### For the owner to decide
The first review's two points still stand. None of these breaks a written rule.
1. **A speaker's demand can contradict the reaction just above it.** On day 8, after
   `heard down wide`, the Amalus "cool a little", and Hedda says "I never please people that much".
   On the same day, after `heard down narrow up narrow heard seen down up narrow`, Pelo kisses her
   hand, and she says "When I offend, I do it on purpose". Both challenges are due, and their numbers
   are right. It happens in 7 of the 136 ways to be challenged.
2. **Some days can't end fondly, and the player isn't told.** By a search over the script's scores,
   no play gets both families to +3 on 13 of the 9,999 random days, such as 925 and 2232. "They meant
   every word" is out of reach on 4,525 of them, including README.md's days 1 and 7. Every day can
   end at least civilly.
3. **The help's advice on hearsay fails once.** It says that the Dorviks "find hearsay modest, unless
   it's used to accuse someone". On day 3, after `heard up wide up narrow seen heard down up wide heard`,
   Pelo's "My ferry leaks" accuses nobody, and they cool by 1. It looks like a deliberate joke.
4. **A reaction can forget an earlier scene.** On day 3, after
   `heard down wide bluff up narrow seen heard down up wide heard seen down narrow bluff up wide`,
   Ioma sighs that "Everyone speaks up to her". Both who spoke to her before that spoke down.

### What was tried
- Every remark, with every meaning, every mark or `ask`, and every answer to a challenge or none, in
  966 games. Each translation always got the same reaction, whatever had been meant or asked.
- In those games, all 75 Keldic and Oluan sentences agreed with ones built separately from the
  phrasebook, and with the marks that the comparison lists. No two words of a language are alike. No
  line was over 78 columns or ended in a space.
- Every hint, answer, reaction and memory, read against its mark. None belongs to another mark.
- All 9,999 random days. No two are alike, each meaning and hint is within about 1% of its stated
  odds, and no gap gives away another, or one of the next day's. 2,000 starts drew 1,812 different
  days, as chance would.
- A whole game played a prompt at a time through pipes, non-blocking pipes and a socket, and from a
  terminal into a pipe. Each prompt arrived before its answer was needed.
- Stopping and resuming, or a resize signal, at every prompt. A player, and a reader of the output,
  who each stalled for two minutes. At a terminal: Ctrl-C, a hang-up, editing keys and a pasted game.
- Overlong lines that end in `quit`, around each power of two from 4 KB to 128 KB. Each was one slip.
- `--day` repeated, empty, misspelled, and with odd forms of a number. `--help`, and stray operands.
