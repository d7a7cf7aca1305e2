#!/bin/sh
# Revises the limits with the built program, $PROGRAM, while planners work. It runs in an empty folder.
set -eu
. "$(dirname "$0")/helpers.sh"

taking 100 > limits.csv

# Twelve planners each ask for 7 t as the limit falls to 50 t. The revision starts later each round.
for round in $(seq 12); do
  v=v$round
  "$PROGRAM" "$v" init limits.csv
  for n in $(seq 12); do
    adding "C$n" 7 | "$PROGRAM" "$v" draft - --as ann > "answer.$n" &
    if [ "$n" = "$round" ]; then taking 50 | "$PROGRAM" "$v" limits - > revision & fi
  done
  wait

  # Either it came before the eighth grant, and there was no eighth, or it was refused.
  case $(head -n 1 revision) in
    'The limits are revised.') limit=50 granted=7 ;;
    'Refused.') limit=100 granted=12 ;;
    *) exit 1 ;;
  esac
  [ "$(cat answer.* | grep -c '^Granted')" = "$granted" ]
  "$PROGRAM" "$v" status | grep " 0 to $((granted * 7))  *0 to $limit "

  # They all commit as the limit rises, and neither a commit nor the revision is lost.
  for n in $(seq "$granted"); do
    "$PROGRAM" "$v" commit "$n" --as ann > /dev/null &
    if [ "$n" = 3 ]; then taking 200 | "$PROGRAM" "$v" limits - > revision & fi
  done
  wait
  grep -x 'The limits are revised.' revision
  "$PROGRAM" "$v" status | grep " $((granted * 7))  *0 to 200 "
done
