#!/bin/sh
# Replaces a voyage's folder while the built program, $PROGRAM, is suspended during its turn there.
# It runs in an empty folder.
set -eu
. "$(dirname "$0")/helpers.sh"

taking 100 > limits.csv
taking 200 > roomy.csv
adding B 1 > b.csv
awk 'BEGIN {
  print "container,from,to,weight,forward,starboard"
  for (n = 0; n < 50000; n++) print "A" n ",Oslo,Brest,0.001,0,0"
}' > cargo.csv
"$PROGRAM" large init limits.csv cargo.csv
adding C 1 | "$PROGRAM" large draft - --as ann

# Starts one of ann's commands on a copy of that voyage, and suspends it while it has the lock. If
# the command's turn is missed, it starts again.
suspend_in_turn() {
  for _ in $(seq 20); do
    rm -rf v old new
    if [ "$takeover" = relinked ]; then cp -R large old && ln -s old v; else cp -R large v; fi
    "$PROGRAM" v "$@" --as ann > ann.out 2>&1 &
    ann=$!
    while [ ! -s ann.out ] && flock -n v true; do :; done
    kill -STOP "$ann" 2> /dev/null || true
    sleep 0.05
    if ! flock -n v true && cmp -s v/plan.json large/plan.json; then return; fi
    kill -CONT "$ann" 2> /dev/null || true
    wait "$ann"
    rm ann.out
  done
  echo "couldn't suspend '$*' during its turn"
  exit 1
}

trap 'kill -KILL "$ann" 2> /dev/null || true' EXIT
for takeover in renamed deleted relinked; do
  for command in 'commit 1' 'drop 1' 'draft b.csv' 'amend 1 b.csv' 'limits roomy.csv'; do
    rm -f ann.out
    suspend_in_turn $command
    case $takeover in
      renamed) mv v old ;;
      deleted) rm -r v ;;
      relinked) mkdir new && ln -sfn new v ;;
    esac

    "$PROGRAM" v init limits.csv
    "$PROGRAM" v draft b.csv --as bob
    "$PROGRAM" v/. commit 1 --as bob
    cp v/plan.json new.json
    kill -CONT "$ann"
    code=0
    wait "$ann" || code=$?

    cmp v/plan.json new.json
    if [ "$takeover" = deleted ]; then
      [ "$code" = 1 ]
    else
      [ "$code" = 0 ]
      if cmp -s old/plan.json large/plan.json; then exit 1; fi
    fi
  done
done
trap - EXIT
