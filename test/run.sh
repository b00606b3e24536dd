#!/bin/sh
# Tests the built program, $PROGRAM, with a real socket. It runs in an empty folder.
set -eu
export HOME="$PWD"
unset XDG_STATE_HOME

"$PROGRAM" daemon &
daemon=$!
trap 'kill $daemon' EXIT
for _ in $(seq 100); do "$PROGRAM" status > /dev/null 2>&1 && break; sleep 0.1; done

"$PROGRAM" add backup true --every 1d --grace 1h
"$PROGRAM" status | grep '^backup '
test "$(stat -c %a .local/state/chores)" = 700
