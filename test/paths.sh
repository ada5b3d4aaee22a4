#!/bin/sh
# Where a script works, and what it sees as its own path, don't depend on how its folder was written.
set -eu
. "$(dirname "$0")/helpers.sh"

# A script that goes to its own folder stays in its target, though `..` follows a link.
mkdir -p svc/releases/v1
ln -s releases/v1 svc/current
touch svc/outer.log svc/releases/inner.log
cat > svc/releases/prune << 'END'
#!/bin/sh
cd "$(dirname "$0")" || exit
for log in *.log; do rm "$log" && echo "removed $log"; done
END
chmod +x svc/releases/prune
expect_exit 0 svc/current/.. -- ./prune
expect_report << END
== 1 target: exit 0
   svc/current/..
   stdout:
   | removed inner.log

Finished after 1 wave: 1 of 1 run, 0 failed (limit 0), 0 unfamiliar (limit 0).
END
[ -e svc/outer.log ] && [ ! -e svc/releases/inner.log ] || fail 'the wrong logs were removed'

# A script that prints its own path has one result, through links and across a resume.
mkdir -p app-1/releases/1.4.2 app-2/releases/1.4.2 app-3/releases/0.9.0 db-1 db-2 db-3 db-4
for app in app-*; do ln -s "releases/$(ls "$app/releases")" "$app/current"; done
for folder in app-*/current db-*; do
  printf '#!/bin/sh\necho "$0: done"\ntest ! -e locked\n' > "$folder/migrate"
  chmod +x "$folder/migrate"
done
touch db-2/locked

expect_exit 3 --record run --first 2 db-1/ db-2/ db-3/ -- ./migrate
expect_report << END
== 1 target: exit 0
   db-1/
   stdout:
   | {path}/./migrate: done

== 1 target: exit 1
   db-2/
   stdout: same as the most common

== 1 target: never started
   db-3/

Halted after 1 wave: 2 of 3 run, 1 failed (limit 0), 0 unfamiliar (limit 0).
END

expect_exit 1 --resume run --max-failures 1 ./db-4
expect_report << END
== 3 targets: exit 0
   db-1/ db-3/ ./db-4
   stdout:
   | {path}/./migrate: done

== 1 target: exit 1
   db-2/
   stdout: same as the most common

Finished after 2 waves: 4 of 4 run, 1 failed (limit 1), 0 unfamiliar (limit 0).
END

expect_exit 0 app-*/current db-1 -- ./migrate
expect_report << END
== 4 targets: exit 0
   app-1/current app-2/current app-3/current db-1
   stdout:
   | {path}/./migrate: done

Finished after 2 waves: 4 of 4 run, 0 failed (limit 0), 0 unfamiliar (limit 0).
END

# A script sees just its real folder, for every spelling from every working directory, whether the
# folder came with the run, waited for a resume or was added by one.
top=$(pwd -P)
real="$top/real dir/app"
mkdir -p "$real/sub" first away/deep
ln -s "real dir" parent
ln -s "$real" link
ln -s "$real/sub" below
printf '#!/bin/sh\necho "$0 $PWD $FANFOLD_PATH" > "$FANFOLD_PATH/seen"\n[ ! -e locked ]\n' |
  tee first/look > "$real/look"
chmod +x first/look "$real/look"
touch first/locked

expect_seen() {
  [ "$(cat "$real/seen")" = "$real/./look $real $real" ] || fail "$1: $(cat "$real/seen")"
  rm "$real/seen"
}

# Takes a working directory, and the folder as it's written from there.
try_spelling() {
  cd "$1"
  expect_exit 0 "$2" -- ./look
  expect_seen "$2 from $1"

  expect_exit 3 --record "$top/waited" --first 1 "$top/first" "$2" -- ./look
  expect_exit 1 --record "$top/added" "$top/first" -- ./look
  expect_exit 1 --resume "$top/added" --max-failures 1 "$2"
  expect_seen "$2 added from $1"

  cd "$top/away"
  expect_exit 1 --resume ../waited --max-failures 1
  expect_seen "$2 resumed from $1"
  rm ../waited ../added
}

for name in 'real dir/app' parent/app link below/.. link/sub/.. 'real dir//app'; do
  for ending in '' / /. //; do
    try_spelling "$top" "$name$ending"
    try_spelling "$top" "./$name$ending"
    try_spelling "$top/away/deep" "../../$name$ending"
    try_spelling "$top/away" "$top/$name$ending"
  done
done
try_spelling "$top/link" .
try_spelling "$top/below" ..

# Nor does it matter if the working directory has been removed. A link is still followed from there.
mkdir -p "$top/gone/deeper"
cd "$top/gone/deeper"
rm -r "$top/gone"
from_removed() { "$PROGRAM" "$@" > "$top/out" 2>&1 || [ $? != 2 ] || fail "$(cat "$top/out")"; }
from_removed ../../link -- ./look
expect_seen 'from a removed folder'
from_removed --record "$top/run-gone" --first 1 ../../first ../../link -- ./look
cd "$top"
cp run-gone run-turned
expect_exit 1 --resume run-gone --max-failures 1
expect_seen 'recorded from a removed folder'
ln -sfn away link
expect_exit 1 --resume run-turned --max-failures 1
expect_group "1 target: couldn't launch: its path now leads elsewhere" ../../link

# A command still starts below a folder that's closed to the tool, as after `sudo -u` in a home
# folder. It then has no PWD, however its folder was written. Root has to give up some rights first.
restricted=
[ "$(id -u)" != 0 ] || restricted='setpriv --bounding-set -dac_override,-dac_read_search'
if $restricted true; then
  mkdir -p closed/inside/a closed/inside/b
  ln -s b closed/inside/to-b
  cd closed/inside
  chmod 0 ..
  code=0
  $restricted "$PROGRAM" --record run a to-b/ -- env > out 2> err || code=$?
  chmod 700 "$top/closed"
  [ "$code" = 0 ] || fail "exit $code below a closed folder: $(grep '^==' out) $(cat err)"
  ! grep -q '| PWD=' out || fail 'a command was given a PWD that it could not reach'
fi
