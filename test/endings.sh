#!/bin/sh
# Real commands that print the same thing, but end differently, are never folded together.
set -eu
. "$(dirname "$0")/helpers.sh"
ulimit -c 0

# Every exit code, beside the signals that a shell would report as some of those codes.
signals='1:HUP 2:INT 3:QUIT 6:ABRT 9:KILL 10:USR1 11:SEGV 14:ALRM 15:TERM 34:RT0 64:RT30'
mkdir $(seq -f 'exit-%g' 0 255)
for signal in $signals; do mkdir "kill-${signal%:*}"; done
expect_exit 1 --max-failures 100% exit-* kill-* -- sh -c '
  number=${FANFOLD_NAME#*-}
  case $FANFOLD_NAME in
    exit-*) exit "$number" ;;
    kill-*) kill "-$number" $$ ;;
  esac'
for code in $(seq 0 255); do expect_group "1 target: exit $code" "exit-$code"; done
for signal in $signals; do
  expect_group "1 target: killed by SIG${signal#*:}" "kill-${signal%:*}"
done

# A command that's stopped keeps the exit code or the signal that it then ends with.
mkdir stop-0 stop-3 stop-200 stop-term stop-usr1
expect_exit 1 --first 5 --timeout 3s stop-* -- sh -c '
  case $FANFOLD_NAME in
    stop-term) ;;
    stop-usr1) trap "kill -USR1 $$" TERM ;;
    *) trap "exit ${FANFOLD_NAME#*-}" TERM ;;
  esac
  sleep 60 & wait'
for code in 0 3 200; do expect_group "1 target: timed out, then exit $code" "stop-$code"; done
expect_group '1 target: timed out, then killed by SIGTERM' stop-term
expect_group '1 target: timed out, then killed by SIGUSR1' stop-usr1

# A command that can't be launched isn't taken for one that exits as a shell would then.
mkdir run-127 run-absent run-denied run-text
printf '#!/bin/sh\nexit 127\n' | tee run-127/job > run-denied/job
echo 'exit 0' > run-text/job
chmod +x run-127/job run-text/job
expect_exit 1 --first 4 run-* -- ./job
expect_group '1 target: exit 127' run-127
expect_group "1 target: couldn't launch: no such program" run-absent
expect_group "1 target: couldn't launch: access is denied" run-denied
expect_group "1 target: couldn't launch: it isn't a program, and has no #! line" run-text

# The same output doesn't fold exit 137 with SIGKILL, and the report is safe to show or to paste.
mkdir a 'old api' c d
expect_exit 1 --first 4 --max-failures 2 a 'old api' c d -- sh -c '
  printf "ok\033[0m\n"
  case $FANFOLD_NAME in
    c) exit 137 ;;
    d) kill -9 $$ ;;
  esac'
expect_report << 'END'
== 2 targets: exit 0
   a 'old api'
   stdout:
   | ok\x1b[0m

== 1 target: exit 137
   c
   stdout: same as the most common

== 1 target: killed by SIGKILL
   d
   stdout: same as the most common

Finished after 1 wave: 4 of 4 run, 2 failed (limit 2), 0 unfamiliar (limit 0).
END
