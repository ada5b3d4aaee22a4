#!/bin/sh
# Records, kills and resumes runs of real commands.
set -eu
. "$(dirname "$0")/helpers.sh"
top=$(pwd -P)

# Goes to a new, empty folder.
begin() {
  mkdir "$top/$1"
  cd "$top/$1"
}

# A resume works from anywhere, with the saved masks and the current environment, though the first
# working directory has gone. The record is private, but the commands' own files are as usual.
begin elsewhere
odd=$(printf 'odd \377')
mkdir gone a b "$odd" removed blue green
ln -s blue current
cd gone
umask 022
export GREETING=hello
expect_exit 3 --record ../run --first 2 --mask 'pid {number}' \
  ../a ../b/./ "../$odd" ../removed ../current -- \
  sh -c 'touch ran; echo "$FANFOLD_NAME is pid $$"; [ "$FANFOLD_NAME" = a ] || echo "$GREETING"'
cd ..
[ "$(stat -c %a run a/ran | xargs)" = '600 644' ] || fail "wrong modes: $(ls -l run a/ran)"
rm -r gone removed
ln -sfn green current
cd green
GREETING=goodbye
expect_exit 1 --resume ../run --accept ../b/./
expect_group '1 target: exit 0, accepted' ../b/
expect_line '   + goodbye'
expect_line '   | {name} is pid {number}'
expect_group "1 target: couldn't launch: its folder is gone" ../removed
expect_group "1 target: couldn't launch: its path now leads elsewhere" ../current
[ -e "../$odd/ran" ] && [ ! -e ran ] || fail 'the command ran in the wrong folders'

# While a run is under way, its record is refused under any name. SIGKILL leaves that wave unknown.
begin killed
make_fleet 12
"$PROGRAM" --record run svc-* -- sh -c \
  "$note_run"'; case $FANFOLD_NAME in svc-0[4-9]) touch up; exec sleep 60 ;; esac' \
  > /dev/null 2>&1 &
job=$!
for folder in svc-0[4-9]; do wait_for "$folder/up"; done
ln run hard
ln -s run soft
for name in run hard soft; do
  expect_exit 2 --resume "$name"
  expect_exit 2 --show "$name"
done
kill -KILL "$job"
expect_job_exit 137
expect_exit 3 --show run
expect_group '6 targets: result unknown' 'svc-04 svc-05 svc-06 svc-07 svc-08 svc-09'
expect_line 'Halted after 2 waves: 9 of 12 run, 6 failed (limit 0), 0 unfamiliar (limit 0).'
expect_exit 2 --resume run --accept svc-04
for name in soft hard run; do expect_exit 1 --resume "$name" --max-failures 6; done
expect_line 'Finished after 3 waves: 12 of 12 run, 6 failed (limit 6), 0 unfamiliar (limit 0).'
expect_ran_once svc-*

# An interrupted target stays a failure. A service that was left running doesn't keep the lock.
begin interrupted
make_fleet 6
"$PROGRAM" --record run --first 1 --max-wave 1 --max-failures 1 svc-* -- sh -c "$note_run"'
  case $FANFOLD_NAME in
    svc-1) sleep 60 > /dev/null 2>&1 & echo $! > service ;;
    svc-2) touch up; exec sleep 60 ;;
  esac' > out 2> err &
job=$!
wait_for svc-2/up
kill -TERM "$job"
expect_job_exit 143
expect_line 'Interrupted by SIGTERM after 2 waves: 2 of 6 run, 1 failed (limit 1), 0 unfamiliar (limit 0).'
expect_exit 3 --show run
expect_line 'Halted after 2 waves: 2 of 6 run, 1 failed (limit 1), 0 unfamiliar (limit 0).'
expect_exit 1 --resume run
expect_group '1 target: interrupted, then killed by SIGTERM' svc-2
expect_ran_once svc-*
kill "$(cat svc-1/service)"

# Many resumes at once run each target once.
begin racing
make_fleet 200
touch svc-001/broken
expect_exit 3 --record run svc-* -- sh -c "$note_run; [ ! -e broken ]"
for _ in $(seq 8); do "$PROGRAM" --resume run --max-failures 1 > /dev/null 2>&1 & done
wait
expect_ran_once svc-*
expect_exit 1 --show run
expect_line '== 199 targets: exit 0'

# A damaged record isn't taken for an earlier state of the run.
head -c -1 run > short
expect_exit 2 --resume short
mkfifo pipe
for name in short pipe /dev/zero /dev/null; do expect_exit 2 --show "$name"; done

# A record that's removed mid-run, or can't grow, stops the run.
begin unsaved
mkdir a b c d
expect_exit 5 --record run a b c d -- rm -f ../run
grep -qF "the record couldn't be updated" err || fail "no reason was given: $(cat err)"
expect_report << END
== 3 targets: exit 0
   a b c

== 1 target: never started
   d

Halted after 1 wave: 3 of 4 run, 0 failed (limit 0), 0 unfamiliar (limit 0).
END
make_fleet 6
code=0
(ulimit -f 8; exec "$PROGRAM" --record run svc-* -- seq 9000 > /dev/null 2> err) || code=$?
[ "$code" = 5 ] || fail "exit $code when the record couldn't grow: $(cat err)"
expect_exit 3 --show run
expect_group '3 targets: result unknown' 'svc-1 svc-2 svc-3'
