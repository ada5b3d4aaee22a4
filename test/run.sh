#!/bin/sh
# Runs real commands in two hundred folders.
set -eu
. "$(dirname "$0")/helpers.sh"
make_fleet 200

# Each command runs once, in its own folder, with its variables and no input.
echo 'not for the commands' | expect_exit 0 svc-* -- sh -c \
  'cat; [ "$FANFOLD_PATH" = "$(pwd -P)" ] && '"$note_run"
expect_line '== 200 targets: exit 0'
expect_ran_once svc-*

# The command's arguments are passed on untouched.
expect_exit 0 svc-001 -- printf '[%s]%s%s%s%s\n' '' -- - --first '$HOME'
expect_line '   | []-----first$HOME'

# No command of a wave starts until all those of the wave before have ended.
expect_exit 0 --first 2 svc-00[1-6] -- sh -c \
  'echo start >> ../log; [ "$FANFOLD_NAME" != svc-002 ] || sleep 0.5; echo "end $FANFOLD_NAME" >> ../log'
[ "$(sed -n 4p log)" = 'end svc-002' ] || fail "the waves overlapped: $(cat log)"

# A failure in the fourth wave halts the run, and the report names every target once.
rm svc-*/ran
touch svc-030/broken
expect_exit 3 svc-* -- sh -c 'touch ran; [ ! -e broken ]'
expect_line '== 44 targets: exit 0'
expect_line '== 1 target: exit 1'
expect_line '== 155 targets: never started'
[ "$(ls svc-*/ran | wc -l)" = 45 ] || fail 'a target was started after the halt'
[ "$(grep -o 'svc-[0-9]*' out | sort)" = "$(ls -d svc-*)" ] || fail 'a target is missing or repeated'

# A folder that's already named is refused, by a link or by another spelling.
ln -s svc-001 alias
for again in alias ./svc-001/; do
  expect_exit 2 svc-001 svc-002 "$again" -- true
  [ ! -s out ] && grep -qF 'the same folder as svc-001' err || fail "$again: $(cat out err)"
done

# A link that's turned to such a folder during the run doesn't have the command run there again.
mkdir blue green
ln -s blue current
expect_exit 1 --first 1 green current -- sh -c "$note_run; ln -sfn green ../current"
expect_ran_once green
expect_group "1 target: couldn't launch: its path now leads elsewhere" current

# A folder that's made afresh at the same path is still that target.
expect_exit 0 --first 1 green blue -- sh -c '[ ! -e ran ] || { mv ../blue ../old; mkdir ../blue; }'

expect_exit 1 svc-001 -- sh -c 'kill -9 $$'
expect_line '== 1 target: killed by SIGKILL'

# Each target's name and path are masked, on both streams.
expect_exit 0 svc-* -- sh -c 'echo "$FANFOLD_NAME is up"; echo "no cache in $(pwd -P)" >&2'
expect_line '== 200 targets: exit 0'
expect_line '   | {name} is up'
expect_line '   | no cache in {path}'

# The name of the folder that a link leads to isn't masked, so a stale service shows.
for app in 1:1.4.2 2:1.4.2 3:0.9.0; do
  mkdir -p "app-${app%:*}/releases/${app#*:}"
  ln -s "releases/${app#*:}" "app-${app%:*}/current"
  echo "version ${app#*:}" > "app-${app%:*}/current/VERSION"
done
expect_exit 1 app-*/current -- cat VERSION
expect_report << END
== 2 targets: exit 0
   app-1/current app-2/current
   stdout:
   | version 1.4.2

== 1 target: exit 0, unfamiliar
   app-3/current
   stdout, compared with the most common:
   - version 1.4.2
   + version 0.9.0

Finished over a limit after 1 wave: 3 of 3 run, 0 failed (limit 0), 1 unfamiliar (limit 0).
END

# A folder that disappears during the run is a failure of that target.
expect_exit 1 --first 1 svc-199 svc-200 -- rm -r ../svc-200
expect_line "== 1 target: couldn't launch: its folder is gone"

# A full disk doesn't lose the report.
code=0
"$PROGRAM" svc-001 -- true > /dev/full 2> out || code=$?
[ "$code" = 4 ] || fail "exit $code with a full disk"
expect_line '== 1 target: exit 0'
