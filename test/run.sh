#!/bin/sh
set -eu
# Plays the built program, $PROGRAM, in an empty folder.

# A random day can be played again by its number.
yes ask | head -n 40 > questions
"$PROGRAM" < questions > first
day=$(sed -n 's/^== Interpreting at Arrivals, day \([0-9]*\) .*/\1/p' first)
"$PROGRAM" --day "$day" < questions > second
diff first second
grep -q 'Let us go home' first

# A 50 MB line and 100,000 short ones are only slips.
{ head -c 50000000 /dev/zero; echo; yes pardon | head -n 100000; cat questions; } |
  "$PROGRAM" --day "$day" > clumsy
[ "$(grep -c 'Everyone waits' clumsy)" -eq 100001 ]
[ "$(tail -n 30 clumsy)" = "$(tail -n 30 first)" ]

# Input that can't be read is reported, and ends the day just as the end of the input does.
code=0
"$PROGRAM" --day "$day" < . > unreadable 2> complaint || code=$?
[ "$code" -eq 2 ]
grep -q '^arrivals: .*standard input' complaint
"$PROGRAM" --day "$day" < /dev/null | diff - unreadable

# Output that can't be written is reported.
code=0
"$PROGRAM" --day 7 < /dev/null > /dev/full 2> complaint || code=$?
[ "$code" -eq 101 ]
grep -q "couldn't write its standard output" complaint

# A huge line and a flood of short ones are slips at a challenge too. On day 7, Ioma challenges "seen".
{ echo seen; head -c 50000000 /dev/zero; echo; yes persuade | head -n 100000; echo correct; } |
  "$PROGRAM" --day 7 > challenged
[ "$(grep -c 'Everyone waits' challenged)" -eq 100001 ]
grep -q 'Effect: Dorviks +1, Amalus -1 (corrected)' challenged

# A flood of "same" stops at the first "we" that the last translation can't supply, which is Bram's.
{ printf 'seen\nbluff\nask\n'; yes same | head -n 100001; echo narrow; } | "$PROGRAM" --day 7 > kept
[ "$(grep -c 'Everyone waits' kept)" -eq 100000 ]
grep -q 'Became: Ni amoi mimo pahu ine.' kept
