#!/bin/sh
# Races drafts and commits with the built program, $PROGRAM, and kills or disturbs its sessions.
# It runs in an empty folder.
set -eu
. "$(dirname "$0")/helpers.sh"

# Runs the program on the folder v, and checks its exit code and a part of what it prints.
expect() {
  expected_code=$1 expected_text=$2
  shift 2
  code=0
  "$PROGRAM" v "$@" > out 2>&1 || code=$?
  if [ "$code" != "$expected_code" ] || ! grep -qF -- "$expected_text" out; then
    echo "$*: expected $expected_code and '$expected_text', but got $code: $(cat out)"
    exit 1
  fi
}

taking 100 > limits.csv
expect 1 'no voyage here' status
expect 0 'Started a voyage of 1 leg' init limits.csv
expect 0 '0 to +100' status

# Forty planners each ask for 7 t at once, and there's room for just fourteen.
for n in $(seq 40); do
  adding "C$n" 7 | "$PROGRAM" v draft - --as "p$n" > "answer.$n" &
done
wait
[ "$(cat answer.* | grep -c '^Granted')" = 14 ]
[ "$(cat answer.* | grep -c '^Wait')" = 26 ]

# All fourteen then commit at once, and no commit is lost.
for n in $(seq 40); do
  number=$(sed -n 's/^Granted as draft \(.*\)\.$/\1/p' "answer.$n")
  if [ -n "$number" ]; then "$PROGRAM" v commit "$number" --as "p$n" > /dev/null & fi
done
wait
[ "$("$PROGRAM" v cargo | grep -c '^C')" = 14 ]
adding X 2.001 > x.csv
expect 3 'would be 100.001 t' draft x.csv --as ann

# A session keeps the last 2 t, even while it's suspended, and loses them when it's killed.
adding X 2 > x.csv
adding Y 2 > y.csv
mkfifo keyboard
: > ann.out
: > bob.out
"$PROGRAM" v hold x.csv --as ann < keyboard > ann.out 2>&1 &
ann=$!
trap 'kill -KILL "$ann" 2> /dev/null || true' EXIT
exec 3> keyboard
await ann.out 'Granted as draft 15.'
kill -STOP "$ann"
"$PROGRAM" v draft y.csv --as bob --wait 60s > bob.out 2>&1 &
bob=$!
await bob.out 'Wait for draft 15.'
kill -KILL "$ann"
trap - EXIT
wait "$bob"
await bob.out 'Granted as draft 16.'
expect 1 'already been dropped' commit 15 --as ann

# A session keeps its room, and can commit, even if someone tidies away its lock file.
expect 0 'Draft 16 is dropped.' drop 16 --as bob
exec 3>&-
"$PROGRAM" v hold x.csv --as ann < keyboard > ann.out 2>&1 &
ann=$!
exec 3> keyboard
await ann.out 'Granted as draft 17.'
rm v/sessions
expect 4 'Wait for draft 17.' draft y.csv --as bob
echo commit >&3
wait "$ann"
expect 0 'X,Oslo,Brest,2,0,0' cargo

# A waiting session isn't granted a draft in a copy of its folder, where it has no lock.
exec 3>&-
printf 'action,container\nremove,X\n' > no-x.csv
expect 0 'Granted as draft 18.' draft no-x.csv --as ann
ln -s v current
: > bob.out
"$PROGRAM" current hold y.csv --as bob --wait 60s < /dev/null > bob.out 2>&1 &
bob=$!
await bob.out 'Wait for draft 18.'
cp -R v copy
ln -sfn copy current
"$PROGRAM" current commit 18 --as ann
if wait "$bob"; then exit 1; fi
if grep Granted bob.out; then exit 1; fi
await bob.out 'the voyage was replaced while this command ran'
