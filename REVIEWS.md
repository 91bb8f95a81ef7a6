# Reviews

## 2027-01-08, at 31033b0

No bug was found. In the inputs below, each word is a line.

### For the owner to decide
1. **`same` doesn't always deliver at once,** as the ticket says it does. On day 7, after
   `seen bluff ask same`, it fills `down` and then prompts for Bram's "we", since the last Oluan
   sentence had none. NOTES.md asks about this, and names the bill, where it happens every day. It
   also happens at the trunk after "Your boy has changed my daughter", and at the doors after "I have
   built a cradle". `help` doesn't mention it. Nothing is lost or charged.
2. **A challenge can blur who "he" is in an account.** On day 7, after
   `heard level narrow up narrow heard seen level level wide seen seen bluff ask ask`, the Amalus say
   "Ioma challenged the interpreter, who denied everything rather quickly. He brought her his grief
   at losing a child". That's Bram, but it reads as the interpreter.

### What was tried
- 6,000 random games on 200 days, against a model written for this review. They mixed words,
  numbers, `ask`, `same`, all three answers, slips, `help` and leaving early. The prompts, the marks
  offered by `same`, the reactions, each mark's line in the accounts, the effects and the totals all
  agreed.
- The ticket's seven cases and README.md's example. With the random games, they reach all nine endings.
- Lines on each side of 4,096 bytes, CR LF, no last newline, a byte-order mark, Unicode spaces, NUL,
  bad UTF-8, and a line that arrives in pieces. A 2 GB line and two million slips took a second each.
- A terminal, with Ctrl-D at a gap and at a challenge. Closed input, input that fails at a challenge,
  output that can't be written, and the game piped into itself.
- `--day` with 0, a negative number, the largest integer, one more than that, and text.

### What's called proved
With these three slips made in a scratch copy, all 209 claims still proved. The committed program
has none of them, and has tests for each, so README.md should call these only tested.
- `quit`, the end of the input, and `help` at a gap were treated as slips. README.md had "a line
  that's a choice is never ignored".
- The words `wide` and `narrow` were swapped. It had "only filled by the choice that you last typed".
- The day began at the second scene. It had "No scene is skipped".
