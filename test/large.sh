#!/bin/sh
# Runs each command on a voyage of 30 legs with 100,000 containers, where half are in one draft.
set -eu
. "$(dirname "$0")/helpers.sh"

awk 'BEGIN {
  print "from,to,min_weight,max_weight,min_trim,max_trim,min_list,max_list"
  for (leg = 0; leg < 30; leg++)
    print "P" leg ",P" leg + 1 ",0,2000000,-90000000,90000000,-9000000,9000000"
}' > limits.csv

# Prints a change that adds this many containers of 20 t, all of which are aboard on the 15th leg.
adding_many() {
  awk -v prefix="$1" -v count="$2" 'BEGIN {
    print "action,container,from,to,weight,forward,starboard"
    for (n = 0; n < count; n++)
      print "add," prefix n ",P" n % 15 ",P" 15 + n % 16 ",20," n % 381 - 190 "," n % 59 - 29
  }'
}

adding_many A 100000 > cargo.csv
adding_many B 50000 > more.csv
awk 'BEGIN { print "action,container"; for (n = 0; n < 50000; n++) print "remove,A" n }' > less.csv

"$PROGRAM" v init limits.csv cargo.csv
"$PROGRAM" v draft less.csv --as ann
"$PROGRAM" v draft more.csv --as bob | grep -x 'Wait for draft 1.'
[ "$("$PROGRAM" v status | grep -c '^  remove ')" = 50000 ]
sed s/,2000000,/,1999999,/ limits.csv | "$PROGRAM" v limits - | grep -x 'Refused.'
sed s/,9000000$/,9000001/ limits.csv | "$PROGRAM" v limits - | grep -x 'The limits are revised.'
"$PROGRAM" v show 1 > shown.csv
[ "$(grep -c '^remove,' shown.csv)" = 50000 ]
tail -n +2 more.csv | cat shown.csv - | "$PROGRAM" v amend 1 - --as ann
[ "$("$PROGRAM" v show 1 | wc -l)" = 100001 ]
"$PROGRAM" v amend 1 shown.csv --as ann
"$PROGRAM" v commit 1 --as ann
printf 'amend more.csv\ncommit\n' | "$PROGRAM" v hold more.csv --as bob > session.out
grep -x 'Draft 2 is amended.' session.out
adding_many C 1 | "$PROGRAM" v draft - --as cy | grep -x 'Refused.'
[ "$("$PROGRAM" v cargo | wc -l)" = 100001 ]

# Ann corrects every container's weight, while bob waits to move them all at their old weights.
"$PROGRAM" v cargo | awk -F, 'NR == 1 { print "action," $0; next }
  { print "remove," $1 ",,,,,"; print "add," $0 }' > moves.csv
sed 's/^\(add,[^,]*,[^,]*,[^,]*\),20,/\1,19,/' moves.csv | "$PROGRAM" v draft - --as ann
"$PROGRAM" v draft moves.csv --as bob --wait 60s > bob.out 2>&1 &
bob=$!
await bob.out 'Wait for draft 3.'
"$PROGRAM" v commit 3 --as ann
code=0
wait "$bob" || code=$?
[ "$code" = 1 ]
[ "$(tail -n 1 bob.out | grep 'check them and ask again$' | grep -o '[AB][0-9]' | wc -l)" = 100000 ]
"$PROGRAM" v draft moves.csv --as bob | grep -x 'Granted as draft 4.'
