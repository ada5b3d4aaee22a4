#!/bin/sh
# Runs the built tool on much output and many targets.
set -eu
. "$(dirname "$0")/helpers.sh"
make_fleet 200

# Each command overfills one pipe and then the other, in both orders.
expect_exit 0 --timeout 100s svc-* -- sh -c \
  'lines() { yes "$FANFOLD_NAME is fine" | head -n 10000; }; lines >&2; lines; lines >&2'
expect_line '== 200 targets: exit 0'

# A difference is noticed even if it comes long after the part that's kept.
touch svc-003/odd
expect_exit 1 svc-00[1-3] -- sh -c 'seq 1000000; ls odd 2> /dev/null || true'
expect_line '== 2 targets: exit 0'
grep -q '^   + {.* more bytes with SHA-256 ' out || fail 'the difference is not shown'

# One huge line, in which a pattern starts at every word and never ends.
expect_exit 0 --keep 100 --mask 'a {text}!' svc-00[12] -- sh -c \
  'yes a | tr "\n" " " | head -c 20000000'
expect_line '== 2 targets: exit 0'

# A wave that needs more pipes than may be open still runs every target, once.
(
  ulimit -n 64
  expect_exit 0 --first 200 svc-* -- sh -c "$note_run; sleep 0.05; echo done"
)
expect_line '== 200 targets: exit 0'
expect_ran_once svc-*

# Pipes are read even while a wide wave is still being launched. So its first command gets past a
# full pipe before its last one begins.
mkdir $(seq -f 'wide-%04g' 1000)
expect_exit 0 --first 1000 --max-unfamiliar 1 wide-* -- sh -c '
  case $FANFOLD_NAME in
    wide-0001) head -c 200000 /dev/zero; touch ../drained ;;
    wide-1000) [ -e ../drained ] || touch ../blocked ;;
  esac'
[ ! -e blocked ] || fail 'a command was left blocked while its wave was launched'
