#!/bin/sh
# Tests how commands, and the processes that they start, come to an end.
set -eu
. "$(dirname "$0")/helpers.sh"
make_fleet 6

# Whether a process has written its ID to this file, and then ended.
has_ended() { [ -s "$1" ] && ! is_running "$1"; }

# A timeout reaches even a process that left the session, and a clean exit afterward isn't a success.
expect_exit 1 --timeout 2s svc-1 -- sh -c 'trap "exit 0" TERM; setsid sleep 60 & echo $! > pid; wait'
expect_line '== 1 target: timed out, then exit 0'
! is_running svc-1/pid || fail 'a timeout left a process running'

# What a background process prints soon after the command's exit is part of its result.
expect_exit 0 --linger 30s svc-1 -- sh -c '(sleep 0.2; echo late) &'
expect_line '   | late'

# A service that a command starts is left running, and doesn't hold up the wave even with its pipes.
expect_exit 1 --linger 100ms svc-1 -- sh -c 'sleep 60 & echo $! > pid'
expect_line '== 1 target: exit 0, with its output left open'
is_running svc-1/pid || fail 'a service was killed'
kill "$(cat svc-1/pid)"

# A timeout that comes while a service has the pipes ends the reading, and leaves the status as it was.
expect_exit 1 --linger 10m --timeout 2s svc-1 -- sh -c 'sleep 40 & echo $! > pid'
expect_line '== 1 target: exit 0, with its output left open'
is_running svc-1/pid || fail 'a timeout waited for a service, or killed it'
kill "$(cat svc-1/pid)"

# Closing its pipes doesn't end a command.
expect_exit 1 svc-1 -- sh -c 'exec >&- 2>&-; sleep 0.2; exit 7'
expect_line '== 1 target: exit 7'

# SIGTERM is noticed while a command floods its pipe. Each command gets to clean up, and is reported.
"$PROGRAM" svc-* -- sh -c \
  'trap "echo cleaned up >&2; exit 0" TERM; yes & echo $! > flooding; wait' > out 2> err &
job=$!
for folder in svc-[1-3]; do wait_until test -s "$folder/flooding"; done
kill -TERM "$job"
expect_job_exit 143
expect_line '   | cleaned up'
expect_line '== 3 targets: never started'
! is_running svc-1/flooding || fail 'a signal left a process running'

# A command that has exited keeps its own status at a signal, and a long --linger doesn't hold up
# the report.
"$PROGRAM" --linger 10m svc-4 -- sh -c 'sleep 40 & echo $! > service; echo $$ > pid; exit 7' \
  > out 2> err &
job=$!
wait_until has_ended svc-4/pid
kill -TERM "$job"
expect_job_exit 143
expect_line '== 1 target: exit 7, with its output left open'
is_running svc-4/service || fail 'a signal waited for a service, or killed it'
kill "$(cat svc-4/service)"

# A signal doesn't cut the report short. The reader takes one line, so the tool is then writing a
# report that's too long for the pipe.
mkfifo report
"$PROGRAM" --keep 10000000 svc-1 -- seq 500000 > report 2> err &
job=$!
{ read -r _; kill -TERM "$job"; sleep 0.2; cat; } < report > out
expect_job_exit 143
expect_line 'Finished after 1 wave: 1 of 1 run, 0 failed (limit 0), 0 unfamiliar (limit 0).'
