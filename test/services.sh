#!/bin/sh
# A service that keeps its command's output dies when it next prints, so its target is a failure.
set -eu
. "$(dirname "$0")/helpers.sh"
mkdir a b c d e

# The run halts before it has taken every service down.
expect_exit 3 --linger 200ms a b c d -- sh -c 'sleep 3 & echo started'
expect_report << END
== 3 targets: exit 0, with its output left open
   a b c
   stdout:
   | started

== 1 target: never started
   d

Halted after 1 wave: 3 of 4 run, 3 failed (limit 0), 0 unfamiliar (limit 0).
END

# Such a result counts toward --max-failures, and isn't familiar even as a wave's most common.
printf 'sleep 3 &\necho started\n' | tee a/start > b/start
printf 'sleep 3 >/dev/null 2>&1 &\necho started\n' | tee c/start d/start > e/start
expect_exit 1 --linger 500ms --max-failures 2 a b c d e -- sh start
expect_report << END
== 3 targets: exit 0
   c d e
   stdout:
   | started

== 2 targets: exit 0, with its output left open
   a b
   stdout: same as the most common

Finished after 2 waves: 5 of 5 run, 2 failed (limit 2), 0 unfamiliar (limit 0).
END

# Keeping either stream is enough.
for redirect in '> log' '2> log'; do
  expect_exit 1 --linger 200ms a -- sh -c "sleep 3 $redirect &"
  expect_line '== 1 target: exit 0, with its output left open'
done

# A service that sends both elsewhere, as README.md shows, can still print after the run.
printf '#!/bin/sh\nread -r _ < go\necho up\necho up >&2\ntouch alive\n' > a/server
chmod +x a/server
mkfifo a/go
expect_exit 0 a -- sh -c './server >> server.log 2>&1 &'
timeout 10 sh -c 'echo > a/go; until [ -e a/alive ]; do sleep 0.01; done' || fail 'a service died'
