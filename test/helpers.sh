# Shared by the scripts in this folder. Each starts in an empty folder, with the tool in $PROGRAM.

fail() {
  echo "$*"
  exit 1
}

# Runs the tool, saves what it prints in the files out and err, and checks its exit code.
expect_exit() {
  expected_code=$1
  shift
  code=0
  "$PROGRAM" "$@" > out 2> err || code=$?
  [ "$code" = "$expected_code" ] || fail "$*: exit $code and not $expected_code: $(cat out err)"
}

expect_line() {
  grep -qxF -- "$1" out || fail "expected the line '$1' in: $(head -c 4000 out)"
}

# Checks that the whole report is what's on standard input.
expect_report() {
  diff - out || fail 'the report is not as expected'
}

# Makes the folders svc-1 to svc-N, with their numbers padded to one width.
make_fleet() {
  mkdir $(seq -w 1 "$1" | sed 's/^/svc-/')
}

# Whether the process whose ID is in this file is running. A zombie doesn't count.
is_running() {
  grep -qs '^State:[[:space:]]*[^Z[:space:]]' "/proc/$(cat "$1")/status"
}

# Checks that the report has a group with this heading and only these targets.
expect_group() {
  [ "$(grep -xF -A 1 -- "== $1" out | sed 1d)" = "   $2" ] ||
    fail "expected the group '$1' of $2 in: $(head -c 4000 out)"
}
