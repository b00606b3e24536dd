#!/bin/sh
# Tests the built program, $PROGRAM, with real processes and signals. It runs in an empty folder.
set -eu
export HOME="$PWD/home"
unset XDG_STATE_HOME
mkdir home

fail() { echo "$*"; "$PROGRAM" status; exit 1; }

# wait_for TEST...: waits up to 20 seconds for the test to pass. It asks several times in each of
# the daemon's --poll intervals. Asking once in each would fall into step with a check that's being
# repeated, and find it running every time.
wait_for() {
  deadline=$(($(date +%s) + 20))
  until "$@" > /dev/null 2>&1; do
    [ "$(date +%s)" -le $deadline ] || fail "still not true: $*"
    sleep 0.03
  done
}

shows() { "$PROGRAM" show "$1" | grep -F -- "$2"; }
is_gone() { ! grep -qs '^State:.[^Z]' "/proc/$(cat "home/$1")/status"; }

start_daemon() {
  "$PROGRAM" daemon --poll 100ms "$@" &
  daemon=$!
  wait_for "$PROGRAM" status
}

trap 'kill $daemon 2> /dev/null || true' EXIT
start_daemon --max-load 100000 --settle 0s
test "$(stat -c %a home/.local/state/chores)" = 700
if "$PROGRAM" daemon; then fail "a second daemon started"; fi

# A chore waits for its check, and then runs once, in the home folder.
"$PROGRAM" add backup 'echo ran >> runs' --every 1d --grace 1h --check 'cat plugged-in'
wait_for shows backup 'No such file'
test ! -e home/runs
touch home/plugged-in
wait_for shows backup 'not due yet'
test "$(stat -c %a home/.local/state/chores/chores.json)" = 600

# A chore that's asked for runs though it isn't due, but only once its check passes.
"$PROGRAM" add fresh 'echo ran >> fresh' --every 1d --grace 1h --check 'cat mounted'
touch home/mounted
wait_for shows fresh 'not due yet'
rm home/mounted
test "$("$PROGRAM" run fresh)" = "asked for fresh"
wait_for shows fresh 'No such file or directory (asked for)'
test "$(wc -l < home/fresh)" = 1
touch home/mounted
wait_for shows fresh 'not due yet'
test "$(wc -l < home/fresh)" = 2

# Failures are told apart, and only the end of a flood of output is kept.
"$PROGRAM" add missing no-such-program --every 1d --grace 0s
"$PROGRAM" add crash 'kill -KILL $$' --every 1d --grace 0s
"$PROGRAM" add flood 'yes | head -c 100000000; printf "\377last words"; exit 3' --every 1d --grace 0s
wait_for shows missing 'exited with 127'
wait_for shows crash 'killed by signal 9'
wait_for shows flood 'last words'
test "$(wc -c < home/.local/state/chores/chores.json)" -lt 10000

# A helper that a chore leaves running doesn't keep the run from ending.
"$PROGRAM" add agent 'sleep 30 & echo $! > agent.pid' --every 1d --grace 0s
wait_for shows agent 'not due yet'
kill "$(cat home/agent.pid)"

# It's left alone, even if it prints something later.
"$PROGRAM" add service '(until [ -e go ]; do sleep 0.1; done; echo hello; touch survived) &' \
  --every 1d --grace 0s
wait_for shows service 'not due yet'
touch home/go
wait_for test -e home/survived

# One that a check leaves running is killed.
"$PROGRAM" add probe true --every 1d --grace 0s --check 'sleep 60 & echo $! > probe.pid'
wait_for shows probe 'not due yet'
wait_for is_gone probe.pid

# A timeout stops all that the chore started, and is a failure even if the chore then exits with 0.
"$PROGRAM" add slow 'trap "exit 0" TERM; setsid sleep 60 & echo $! > slow.pid; wait' \
  --every 1d --grace 0s --timeout 1s
wait_for shows slow 'ran out of time'
wait_for is_gone slow.pid

# A run that never stops printing keeps out neither the clients nor its timeout.
"$PROGRAM" add endless yes --every 1d --grace 0s --timeout 1s
wait_for shows endless 'ran out of time'

# However the daemon ends, the run ends with it, and is done again at the next start.
cleanup='head -c 1000000 /dev/zero && touch cleaned; exit 0'
"$PROGRAM" add long "trap '$cleanup' TERM; "'sleep 60 & echo $! > long.pid; wait' \
  --every 1d --grace 0s
for signal in TERM KILL; do
  wait_for test -s home/long.pid
  kill -$signal $daemon
  status=0
  wait $daemon || status=$?
  if [ $signal = TERM ]; then test $status = 0; test -e home/cleaned; fi
  wait_for is_gone long.pid
  rm home/long.pid
  start_daemon --max-load 100000 --settle 0s
done

wait_for test -s home/long.pid
"$PROGRAM" remove long
wait_for is_gone long.pid
test "$(cat home/runs)" = ran

# A run is stopped even if its removal can't be saved. No file can be renamed over a folder.
"$PROGRAM" add filler 'sleep 60 & echo $! > filler.pid; wait' --every 1d --grace 0s
wait_for test -s home/filler.pid
saved=home/.local/state/chores/chores.json
rm $saved
mkdir $saved
status=0
"$PROGRAM" remove filler 2> refusal || status=$?
test $status = 1
grep "filler wasn't removed, because saving failed: .*its run is being stopped" refusal
wait_for is_gone filler.pid
wait_for shows filler 'its last run was stopped'
rmdir $saved
test "$("$PROGRAM" remove filler)" = "removed filler"

# A chore that kills the daemon as soon as it starts has still had its turn.
"$PROGRAM" add gate 'until [ -e open ]; do sleep 0.1; done' --every 1d --grace 0s
"$PROGRAM" add fatal "[ -e order ] || { : > order; kill -KILL $daemon; exit; }; echo fatal >> order" \
  --every 1d --grace 0s
"$PROGRAM" add tidy 'echo tidy >> order' --every 1d --grace 0s
touch home/open
wait $daemon || true
start_daemon --max-load 100000 --settle 0s
wait_for shows fatal 'not due yet'
test "$(head -n 1 home/order)" = tidy
