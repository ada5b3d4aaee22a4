#!/bin/sh
# A service that keeps its command's output dies when it next prints, so its target is a failure.
set -eu
. "$(dirname "$0")/helpers.sh"
mkdir a b c d e

# The run halts before it has taken every service down.
expect_exit 3 --linger 200ms a b c d -- sh -c 'sleep 3 & echo started'
expect_report << END
== 3 targets: exit 0, with its output left open
   a b c
   stdout:
   | started

== 1 target: never started
   d

Halted after 1 wave: 3 of 4 run, 3 failed (limit 0), 0 unfamiliar (limit 0).
END

# Such a result counts toward --max-failures, and isn't familiar even as a wave's most common.
printf 'sleep 3 &\necho started\n' | tee a/start > b/start
printf 'sleep 3 >/dev/null 2>&1 &\necho started\n' | tee c/start d/start > e/start
expect_exit 1 --linger 500ms --max-failures 2 a b c d e -- sh start
expect_report << END
== 3 targets: exit 0
   c d e
   stdout:
   | started

== 2 targets: exit 0, with its output left open
   a b
   stdout: same as the most common

Finished after 2 waves: 5 of 5 run, 2 failed (limit 2), 0 unfamiliar (limit 0).
END

# Keeping either stream is enough.
for redirect in '> log' '2> log'; do
  expect_exit 1 --linger 200ms a -- sh -c "sleep 3 $redirect &"
  expect_line '== 1 target: exit 0, with its output left open'
done

# A service that sends both elsewhere, as README.md shows, can still print after the run.
printf '#!/bin/sh\nread -r _ < go\necho up\necho up >&2\ntouch alive\n' > a/server
chmod +x a/server
mkfifo a/go
expect_exit 0 a -- sh -c './server >> server.log 2>&1 &'
timeout 10 sh -c 'echo > a/go; until [ -e a/alive ]; do sleep 0.01; done' || fail 'a service died'

# Whichever pipe a service keeps, under whatever number, and however the command ends, it's a failure.
# The folder b runs beside it and starts no service.
for redirect in '' '> log' '2> log' '>&2' '2>&1' '>&-' '2>&-' '3>&1 > log 2>&1' '3>&2 > log 2>&1'; do
  for ending in 'exit 0:exit 0' 'exit 7:exit 7' 'kill -USR1 $$:killed by SIGUSR1'; do
    expect_exit 1 --linger 50ms a b -- sh -c \
      "[ \$FANFOLD_NAME = a ] || exit 0; sleep 3 $redirect & ${ending%:*}"
    expect_group "1 target: ${ending#*:}, with its output left open" a
    expect_group '1 target: exit 0' b
    grep -qF '1 failed (limit 0), 0 unfamiliar' out || fail "miscounted: $(cat out)"
  done
done

# Output that's merely still in the pipes when a command exits wasn't left open.
make_fleet 100
expect_exit 0 --first 100 --linger 0s svc-* -- sh -c 'seq 30000; exec seq 30000 >&2'
expect_line '== 100 targets: exit 0'
