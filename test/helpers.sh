# Shared by the scripts in this folder. Each starts in an empty folder, with the tool in $PROGRAM.

fail() {
  echo "$*"
  exit 1
}

# Runs the tool, saves what it prints in the files out and err, and checks its exit code.
expect_exit() {
  expected_code=$1
  shift
  code=0
  "$PROGRAM" "$@" > out 2> err || code=$?
  [ "$code" = "$expected_code" ] || fail "$*: exit $code and not $expected_code: $(cat out err)"
}

# Waits for the tool that was started in the background as $job, and checks its exit code.
expect_job_exit() {
  code=0
  wait "$job" || code=$?
  [ "$code" = "$1" ] || fail "exit $code and not $1: $(head -c 4000 out err)"
}

# Tries a command until it succeeds, for about 30 s.
wait_until() {
  for _ in $(seq 3000); do
    if "$@"; then return; fi
    sleep 0.01
  done
  fail "gave up waiting for: $*"
}

wait_for() { wait_until test -e "$1"; }

expect_line() {
  grep -qxF -- "$1" out || fail "expected the line '$1' in: $(head -c 4000 out)"
}

# Checks that the whole report is what's on standard input.
expect_report() {
  diff - out || fail 'the report is not as expected'
}

# Makes the folders svc-1 to svc-N, with their numbers padded to one width.
make_fleet() {
  mkdir $(seq -w 1 "$1" | sed 's/^/svc-/')
}

# A command that begins with this leaves a line in its folder each time that it runs.
note_run='echo "$FANFOLD_NAME" >> ran'

# Checks that such a command ran just once in a folder, as the target with this name.
expect_ran_once_as() {
  [ "$(cat "$1/ran")" = "$2" ] || fail "$1 was skipped, run twice or not run as $2"
}

# The same for each of these folders, under its own name.
expect_ran_once() {
  for ran_in in "$@"; do expect_ran_once_as "$ran_in" "${ran_in##*/}"; done
}

# Whether the process whose ID is in this file is running. A zombie doesn't count.
is_running() {
  grep -qs '^State:[[:space:]]*[^Z[:space:]]' "/proc/$(cat "$1")/status"
}

# Checks that the report has a group with this heading and only these targets.
expect_group() {
  [ "$(grep -xF -A 1 -- "== $1" out | sed 1d)" = "   $2" ] ||
    fail "expected the group '$1' of $2 in: $(head -c 4000 out)"
}
