#!/bin/sh
# Tests the output and exit codes of the built program, $PROGRAM. It runs in an empty folder.
set -eu

# Runs the program on the folder v, and checks its exit code and a part of what it prints.
expect() {
  expected_code=$1 expected_text=$2
  shift 2
  code=0
  "$PROGRAM" v "$@" > out 2>&1 || code=$?
  if [ "$code" != "$expected_code" ] || ! grep -qF -- "$expected_text" out; then
    echo "$*: expected $expected_code and '$expected_text', but got $code: $(cat out)"
    exit 1
  fi
}

cat > limits.csv <<END
from,to,min_weight,max_weight,min_trim,max_trim,min_list,max_list
Oslo,Brest,0,100,-500,500,-50,50
END

expect 1 'no voyage here' status
expect 0 'Started a voyage of 1 leg' init limits.csv
expect 0 '0 to +100' status
