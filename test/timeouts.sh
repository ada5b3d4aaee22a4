#!/bin/sh
# Time that's spent on other targets' output doesn't count toward a command's --timeout.
set -eu
. "$(dirname "$0")/helpers.sh"
mkdir $(seq -f 's%02g' 48)

# Masking this wave's output takes longer than the timeout, though each command's takes far less.
expect_exit 0 --first 48 --timeout 1s --keep 4 s?? -- seq 300000
expect_report << END
== 48 targets: exit 0
   s01 s02 s03 s04 s05 s06 s07 s08 s09 s10 s11 s12 s13 s14 s15 s16 s17 s18 s19 s20 s21 s22 s23 s24
   s25 s26 s27 s28 s29 s30 s31 s32 s33 s34 s35 s36 s37 s38 s39 s40 s41 s42 s43 s44 s45 s46 s47 s48
   stdout:
   | 1
   | 2
   | {1,988,891 more bytes with SHA-256 81579f9a86a6420fa6d2aa1f9bc1b1d4379b1e5b6bcd77d1fb35861e5f6fecda}

Finished after 1 wave: 48 of 48 run, 0 failed (limit 0), 0 unfamiliar (limit 0).
END

# A command that hangs in such a wave is still stopped.
touch s07/stuck
expect_exit 1 --first 48 --timeout 1s --keep 4 s?? -- sh -c \
  'if [ -e stuck ]; then exec sleep 30; fi; seq 300000'
expect_report << END
== 47 targets: exit 0
   s01 s02 s03 s04 s05 s06 s08 s09 s10 s11 s12 s13 s14 s15 s16 s17 s18 s19 s20 s21 s22 s23 s24 s25
   s26 s27 s28 s29 s30 s31 s32 s33 s34 s35 s36 s37 s38 s39 s40 s41 s42 s43 s44 s45 s46 s47 s48
   stdout:
   | 1
   | 2
   | {1,988,891 more bytes with SHA-256 81579f9a86a6420fa6d2aa1f9bc1b1d4379b1e5b6bcd77d1fb35861e5f6fecda}

== 1 target: timed out, then killed by SIGTERM
   s07
   stdout, compared with the most common:
   - 1
   - 2
   - {1,988,891 more bytes with SHA-256 81579f9a86a6420fa6d2aa1f9bc1b1d4379b1e5b6bcd77d1fb35861e5f6fecda}

Finished over a limit after 1 wave: 48 of 48 run, 1 failed (limit 0), 0 unfamiliar (limit 0).
END

# A command's own output does count, on either stream. Each of these has 1 s of fanfold's time.
began=$(date +%s%3N)
expect_exit 1 --timeout 1s --keep 4 s01 s02 -- sh -c '[ $FANFOLD_NAME = s01 ] || exec >&2; exec yes'
took=$(($(date +%s%3N) - began))
[ "$(grep -cxF '== 1 target: timed out, then killed by SIGTERM' out)" = 2 ] || fail "$(cat out)"
[ "$took" -ge 1500 ] && [ "$took" -le 10000 ] || fail "endless output was stopped after $took ms"
