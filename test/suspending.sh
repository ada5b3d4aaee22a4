#!/bin/sh
# Ctrl-Z suspends the tool, and the time until `fg` doesn't count toward --timeout.
set -eu
. "$(dirname "$0")/helpers.sh"
mkdir a b c

# Starts the tool in a process group of its own, as an interactive shell does. `timeout` makes one.
start_job() {
  timeout -k 5 100 sh -c 'echo $$ > pid; exec "$@"' - "$PROGRAM" "$@" > out 2> err &
  job=$!
}

# Presses Ctrl-Z, and gives `fg` after this many seconds.
suspend_for() {
  kill -TSTP "-$job"
  sleep "$1"
  grep -q '^State:[[:space:]]*T' "/proc/$(cat pid)/status" || fail "Ctrl-Z didn't suspend it"
  kill -CONT "-$job"
}

# These commands fill their pipes while nothing is reading them.
start_job --timeout 3s a b c -- sh -c 'touch up; sleep 1; seq 100000'
wait_for c/up
suspend_for 4
expect_job_exit 0
expect_line '== 3 targets: exit 0'

# So do these, which keep the tool busy whenever it's running. The pauses add up to twice the timeout.
start_job --timeout 2s --keep 4 a b c -- sh -c \
  'touch busy; for _ in $(seq 40); do seq 30000; done; until [ -e go ]; do sleep 0.01; done'
wait_for c/busy
for _ in $(seq 8); do suspend_for 0.5; sleep 0.02; done
touch a/go b/go c/go
expect_job_exit 0

# Most of this run's time goes on launches. A Ctrl-Z that's put off for one still suspends the tool.
# It's pressed twice, since README.md allows one to be lost just as a launch ends.
make_fleet 500
start_job --first 500 --timeout 1m svc-* -- sh -c \
  'touch up; [ $FANFOLD_NAME != svc-500 ] || until [ -e go ]; do sleep 0.01; done'
wait_for svc-001/up
kill -TSTP "-$job"
sleep 0.01
suspend_for 1.5
touch svc-500/go
expect_job_exit 0
expect_line '== 500 targets: exit 0'

# A command that hangs still times out, even if the tool never runs for long between pauses.
start_job --timeout 500ms a -- sh -c 'touch hanging; exec sleep 60'
wait_for a/hanging
for _ in $(seq 400); do
  kill -TSTP "-$job" 2> /dev/null || break
  sleep 0.02
  kill -CONT "-$job" 2> /dev/null || break
  sleep 0.03
done
[ -s out ] || fail 'the pauses kept a command from timing out'
expect_job_exit 1
expect_line '== 1 target: timed out, then killed by SIGTERM'
