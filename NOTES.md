# Notes

## Open questions about the spec
None.

## Rules that must always hold
1. My translation always fills every distinction that its language requires, once, and no other.
2. My translation says what the speaker said, with just the distinctions that I chose, asked for or
   corrected.
3. Listeners react only to my translation, and never to the original or to what the speaker meant.
   They go only by the one that stands. A corrected one leaves them exactly as if I had said it that
   way at first, and bluffing or persuading changes nothing for them.
4. The closing comparison lists exactly what was added or lost in each sentence.
5. If I ask, I'm told what the speaker really meant, and a hint never misleads me.
6. A slip of the keyboard costs me nothing, and however the day ends I get both accounts of it.
7. I'm challenged just when the reaction is 2 or more from the meant one, at most once a sentence,
   and so never for a faithful translation.
8. Each family's printed effects add up to its printed goodwill, which is what its account and the
   ending go by.
9. No demand contradicts the reaction that it follows.
10. An account says who replied, by name or as "the father" and so on, before it calls them "he" or
    "she".

## Other rules
- Keldic marks evidence only on facts, so "Let us go home" is translated without the player.
- Every meaning of a gap is equally likely, and about one gap in three has no hint.
- `same` takes the marks of the day's last translation into the listener's language, as it stands,
  and leaves out a "we" that this remark doesn't have. The menu shows just the marks that it takes.
  If only this remark has a "we", it fills the rank, and I'm then prompted for the "we".
- `same` has no number. It's offered only at a remark's first gap, once there's such a translation.
  Anywhere else, including at a challenge, it's a slip.
- A mark that `same` fills counts as typed, however it was got last time. No question is charged, the
  speaker may challenge it, and neither the accounts nor the comparison mention `same`.
- A reaction is worded so that it's true however its listener has been spoken to that day.
- It's the player who asks the awkward question. It costs the speaker's family 0 to 2 goodwill,
  depending on what it makes them admit. The listeners don't understand it, so it costs nothing with
  them.
- A distinction is "added" even if it was asked for, rightly guessed, corrected or adopted.
- Each mark that's heard moves the listeners' goodwill by -2 to 2. A family starts at 0, and ends
  cold below 0, civil from 0 to 2, and fond from 3.
- A challenge goes by the whole sentence, so two unmeant marks may cancel out. It shows what was
  meant, both reactions' worth and both families' goodwill, at no cost. `help` shows it again.
- A demand speaks of the listeners as pleased if the reaction was too warm and the whole sentence
  warmed them, and as offended if it was too cold and cooled them. Otherwise the speaker only says
  that it went better or worse than they expected.
- Only the speaker's family pays for an answer: 1 for `correct`, nothing for `persuade`, and for
  `bluff` 1 more than the number of bluffs that it has already had that day.
- `persuade` is offered only if the reaction was too warm, and the speaker's family hasn't been
  persuaded that day. Otherwise its word and its number are slips.
- If the day ends at a challenge, even because the input fails, that translation stands and counts.
  The challenge costs nothing, and is listed as unanswered.
- Only the speaker's family's account mentions a challenge. It still tells what they first meant,
  even if they were persuaded.
- The ending goes by the less friendly family, and by whether 0, 1 to 4, or more marks were never
  meant. A mark that was withdrawn by a correction, or adopted by the speaker, isn't one of those.
- A remark whose gaps aren't all filled when the player leaves is never delivered. Neither it nor a
  question about it counts, or appears in an account or the comparison.
- Case and surrounding spaces are ignored in what's typed. Any other line brings the prompt back,
  and so does one of over 4,096 bytes, counting its ending.
- The exit code is 0 when the day is finished or left, and 2 for a bad option. Input that can't be
  read ends the day as `quit` does, with both accounts, but with a message and the exit code 2.
- Ctrl-C stops the game at once, without accounts. It isn't one of the ways to end a day in rule 6.
- If the output can't be written, as on a full disk, play goes on, and ends with a message and the
  exit code 101. A closed pipe stops the program quietly, with 141.
