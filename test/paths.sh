#!/bin/sh
# Where a script works, and what it sees as its own path, don't depend on how its folder was written.
set -eu
. "$(dirname "$0")/helpers.sh"

# A script that goes to its own folder stays in its target, though `..` follows a link.
mkdir -p svc/releases/v1
ln -s releases/v1 svc/current
touch svc/outer.log svc/releases/inner.log
cat > svc/releases/prune << 'END'
#!/bin/sh
cd "$(dirname "$0")" || exit
for log in *.log; do rm "$log" && echo "removed $log"; done
END
chmod +x svc/releases/prune
expect_exit 0 svc/current/.. -- ./prune
expect_report << END
== 1 target: exit 0
   svc/current/..
   stdout:
   | removed inner.log

Finished after 1 wave: 1 of 1 run, 0 failed (limit 0), 0 unfamiliar (limit 0).
END
[ -e svc/outer.log ] && [ ! -e svc/releases/inner.log ] || fail 'the wrong logs were removed'
