#!/bin/sh
# Amends drafts with the built program, $PROGRAM. It runs in an empty folder.
set -eu
. "$(dirname "$0")/helpers.sh"

taking 100 > limits.csv
"$PROGRAM" v init limits.csv

# Ann makes her draft lighter thirty times, while bob waits for its room. He gets it only at 40 t.
adding A 71 | "$PROGRAM" v draft - --as ann
adding B 60 | "$PROGRAM" v draft - --as bob --wait 60s > bob.out 2>&1 &
bob=$!
await bob.out 'Wait for draft 1.'
for tonnes in $(seq 70 -1 41); do
  [ "$(adding A "$tonnes" | "$PROGRAM" v amend 1 - --as ann)" = 'Draft 1 is amended.' ]
done
if grep Granted bob.out; then exit 1; fi
adding A 40 | "$PROGRAM" v amend 1 - --as ann
wait "$bob"

# Ten amendments of one draft wait for the same room. One is granted, and the rest fail.
for n in $(seq 10); do
  adding "A$n" 50 | "$PROGRAM" v amend 1 - --as ann --wait 60s > "answer.$n" 2>&1 &
done
for n in $(seq 10); do await "answer.$n" 'Wait for draft 2.'; done
"$PROGRAM" v drop 2 --as bob
wait
[ "$(cat answer.* | grep -c 'was amended by another command')" = 9 ]
winner=$(grep -lx 'Draft 1 is amended.' answer.*)
[ "$("$PROGRAM" v show 1)" = "$(adding "A${winner#answer.}" 50)" ]

# A session reads a file wherever it is, and keeps its locks even if it's told to read those.
mkdir work elsewhere
adding C 1 > work/first.csv
adding C 2 > 'elsewhere/my change.csv'
ln -s '../elsewhere/my change.csv' work/link.csv
cd work
printf 'amend %s\n' ../v ../v/sessions '../elsewhere/my change.csv' "$PWD/first.csv" link.csv > typed
echo commit >> typed
"$PROGRAM" ../v hold first.csv --as cy < typed > cy.out
[ "$(grep -cx 'Draft 3 is amended.' cy.out)" = 3 ]
"$PROGRAM" ../v cargo | grep -x 'C,Oslo,Brest,2,0,0'
