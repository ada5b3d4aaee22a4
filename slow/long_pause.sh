#!/bin/sh
# A launch is given up on after 30 s, which a long Ctrl-Z mustn't use up. Only a few pauses in a
# hundred would come at the wrong moment, so this tries many, and takes over a minute.
# Run it in an empty folder, with the tool in $PROGRAM.
set -eu
. "$(dirname "$0")/../test/helpers.sh"
make_fleet 150

jobs=
for job in $(seq 300); do
  # `timeout` gives it a process group of its own.
  timeout -k 5 300 "$PROGRAM" --record "run-$job" --first 150 --timeout 10s svc-* -- true \
    > "out-$job" 2> /dev/null &
  jobs="$jobs $!"
  sleep "0.0$((job % 30 + 20))"
  kill -TSTP "-$!" 2> /dev/null || true
done

sleep 31
for job in $jobs; do
  kill -CONT "-$job" 2> /dev/null || true
  sleep 0.1
done
wait
headings=$(cat out-* | grep '^==' | sort | uniq -c)
[ "$(cat out-* | grep -cxF '== 150 targets: exit 0')" = 300 ] || fail "$headings"
