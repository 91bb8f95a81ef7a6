# Notes

## Rules that must always hold
1. My translation always fills every distinction that its language requires, once, and no other.
2. My translation says what the speaker said, with just the distinctions that I chose, asked for or
   corrected.
3. Listeners react only to my translation, and never to the original or to what the speaker meant.
   They go only by the one that stands. A corrected one leaves them exactly as if I had said it that
   way at first, and bluffing or persuading changes nothing for them. So a reaction is worded to be
   true however its listener has been spoken to that day.
4. The closing comparison lists exactly what was added or lost in each sentence. A mark is "added"
   even if it was asked for, rightly guessed, corrected or adopted.
5. If I ask, I'm told what the speaker really meant, and a hint never misleads me.
6. A slip of the keyboard costs me nothing, and however the day ends I get both accounts of it.
   Ctrl-C and a closed output pipe don't end a day. They stop the program at once, without accounts.
7. I'm challenged just when the reaction is 2 or more from the meant one, at most once a sentence,
   and so never for a faithful translation. It goes by the whole sentence, so two unmeant marks may
   cancel out.
8. Each family's printed effects add up to its printed goodwill, which is what its account and the
   ending go by.
9. No demand contradicts the reaction that it follows. It speaks of the listeners as pleased if the
   reaction was too warm and the whole sentence warmed them, and as offended if it was too cold and
   cooled them. Otherwise the speaker only says that it went better or worse than they expected.
10. An account says who replied, by name or as "the father" and so on, before it calls them "he" or
    "she".

## Other rules
- Keldic marks evidence only on facts, so "Let us go home" is translated without the player.
- Every meaning of a gap is equally likely, and about one gap in three has no hint.
- Each mark that's heard moves the listeners' goodwill by -2 to 2. A question costs the speaker's
  family 0 to 2, depending on what it makes them admit, and costs nothing with the listeners.
- `same` is offered only at a remark's first gap, once something has been translated into the
  listener's language, and has no number. It takes the marks of the last such translation, as it
  stands, and the menu shows just those that it takes. It leaves out a "we" that this remark doesn't
  have, and I'm prompted for a "we" that only this remark has. Its marks count as typed, however
  they were got last time. So no question is charged, the speaker may challenge them, and neither
  the accounts nor the comparison mention `same`.
- A challenge shows what was meant, both reactions' worth and both families' goodwill, at no cost.
  `help` shows it again.
- Only the speaker's family's account mentions a challenge. It still tells what they first meant,
  even if they were persuaded.
- If the day ends at a gap, that remark is never delivered. Neither it nor a question about it
  counts, or appears in an account or the comparison. If it ends at a challenge, the translation
  stands and counts, and the challenge costs nothing and is listed as unanswered. Either way I slip
  away, and get none of the nine endings.
- A family starts at 0, and ends cold below 0, civil from 0 to 2, and fond from 3. The ending goes
  by the less friendly family, and by whether 0, 1 to 4, or more marks were never meant. A mark that
  was withdrawn by a correction, or adopted by the speaker, isn't one of those.
- Case and surrounding spaces are ignored in what's typed. A line that isn't one of the choices on
  offer is a slip, which brings the prompt back. So is one of over 4,096 bytes, counting its ending.
- The exit code is 0 when the day is finished or left, or after `--help`, and 2 for a bad option or
  an operand. Input that can't be read ends the day as `quit` does, but with a message and the code
  2. If the output can't be written, as on a full disk, play goes on, and ends with a message and
  the code 101. A closed pipe stops the program quietly, with 141.
