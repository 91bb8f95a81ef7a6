# Notes

## Open questions about the spec
- Who asks the "awkward question"? Here the player does: in place of supplying a distinction, they
  ask the speaker for it. The answer is true, but the speaker's family may resent the question.
- Is a distinction "added" if the player guessed it rightly, or asked for it? Here it is, since the
  original sentence didn't say it. The comparison says where each addition came from.
- Is Ctrl-C one of the ways that a day ends, in rule 6? Here it isn't: it stops the program at once,
  as it does any other, and prints no accounts. `quit` and Ctrl-D do print them. The alternative is
  to treat it as `quit`, so that pressing it by mistake loses nothing that was played, at the price
  of a few screens of text for someone who wanted out.

## Rules that must always hold
1. My translation always fills every distinction that its language requires, once, and no other.
2. My translation says what the speaker said, with just the distinctions that I chose or asked for.
3. Listeners react only to my translation, and never to the original or to what the speaker meant.
4. The closing comparison lists exactly what was added or lost in each sentence.
5. If I ask, I'm told what the speaker really meant, and a hint never misleads me.
6. A slip of the keyboard costs me nothing, and however the day ends I get both accounts of it.

## Other rules
- Keldic marks evidence only on facts, so "Let us go home" is translated without the player.
- Every meaning of a gap is equally likely, and about one gap in three has no hint.
- A question costs the speaker's family 0 to 2 goodwill, depending on what it makes them admit. The
  listeners don't understand it, so it costs nothing with them.
- Each mark that's heard moves the listeners' goodwill by -2 to 2. A family starts at 0, and ends
  cold below 0, civil from 0 to 2, and fond from 3.
- The ending goes by the less friendly family, and by whether 0, 1 to 4, or more marks were unmeant.
- A remark whose gaps aren't all filled when the player leaves is never delivered. Neither it nor a
  question about it counts, or appears in an account or the comparison.
- Case and surrounding spaces are ignored in what's typed. Any other line brings the prompt back,
  and so does one of over 4,096 bytes, counting its ending.
- The exit code is 0 when the day is finished or left, and 2 for a bad option. Input that can't be
  read ends the day as `quit` does, with both accounts, but with a message and the exit code 2.
- If the output can't be written, as on a full disk, play goes on, and ends with a message and the
  exit code 101. A closed pipe stops the program quietly, with 141.
