# Notes

## Open questions about the spec
- Who asks the "awkward question"? Here the player does: in place of supplying a distinction, they
  ask the speaker for it. The answer is true, but the speaker's family may resent the question.
- Is a distinction "added" if the player guessed it rightly, or asked for it? Here it is, since the
  original sentence didn't say it. The comparison says where each addition came from.

## Rules that must always hold
1. My translation always fills every distinction that its language requires, once, and no other.
2. My translation says what the speaker said, with just the distinctions that I chose or asked for.
3. Listeners react only to my translation, and never to the original or to what the speaker meant.
4. The closing comparison lists exactly what was added or lost in each sentence.
5. If I ask, I'm told what the speaker really meant, and a hint never misleads me.
6. A slip of the keyboard costs me nothing, and however the day ends I get both accounts of it.
