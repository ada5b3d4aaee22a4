#!/bin/sh
# Adds real folders to recorded runs, from other directories and through links.
set -eu
. "$(dirname "$0")/helpers.sh"
top=$(pwd -P)
count_runs="$note_run"'; echo "$FANFOLD_NAME is pid $$ in $FANFOLD_PATH"; [ ! -e broken ]'

# Checks that a resume of this record refuses the folder, for this reason, and changes nothing.
expect_refusal() {
  cp "$top/$1" "$top/before"
  expect_exit 2 --resume "$top/$1" --max-failures 9 "$top/spare" "$2"
  grep -qF -- "$3" err || fail "$2 was refused for another reason: $(cat err)"
  cmp -s "$top/$1" "$top/before" || fail "refusing $2 changed the record"
  [ ! -e "$top/spare/ran" ] || fail "refusing $2 launched something"
}

odd=$(printf 'odd \377')
mkdir a moved removed looped blue green spare "$odd" east east/a east/new
ln -s blue current
touch moved/broken
expect_exit 3 --record run --mask 'pid {number}' \
  a moved current removed looped "$odd" -- sh -c "$count_runs"

# A target is refused by any spelling or link, whether or not it has run.
ln -s a alias
for folder in a ./a/ alias east/../a "$top/a" blue removed "./$odd/"; do
  expect_refusal run "$folder" "the same folder as the run's earlier target"
done

# So is one that was moved, if a link was left in its place, or that was made again.
mv moved arrived
ln -s arrived moved
expect_refusal run arrived 'earlier target moved'
rmdir removed
mkdir removed
expect_refusal run "$top/removed" 'earlier target removed'

# A link that was turned elsewhere keeps its name and its first folder.
ln -sfn green current
expect_refusal run current 'written the same'
expect_refusal run blue 'earlier target current'

# Folders are found from the working directory, but each needs a name of its own in the report.
# Earlier targets that can't be found don't get in the way.
rmdir removed looped
ln -s looped looped
cd east
expect_refusal run a 'written the same'
expect_exit 3 --resume ../run new ../east/a ../green
expect_line 'Halted after 1 wave: 3 of 9 run, 1 failed (limit 0), 0 unfamiliar (limit 0).'

# They were saved, so they run from any other directory, with the saved masks.
cd ../spare
expect_exit 1 --resume ../run --max-failures 3
expect_group '6 targets: exit 0' "a current \$'odd \\xff' new ../east/a ../green"
expect_exit 1 --resume ../run --accept new
expect_line 'Finished after 2 waves: 9 of 9 run, 3 failed (limit 3), 0 unfamiliar (limit 0).'
cd ..
expect_ran_once a "$odd" east/new east/a green
expect_ran_once_as arrived moved
expect_ran_once_as blue current

# Many resumes at once add the same folders just once.
make_fleet 200
expect_exit 0 --record race --mask 'pid {number}' svc-001 -- sh -c "$count_runs"
for _ in $(seq 8); do "$PROGRAM" --resume race $(seq -f 'svc-%03g' 2 200) > /dev/null 2>&1 & done
wait
expect_ran_once svc-*
expect_exit 0 --show race
expect_line '== 200 targets: exit 0'

# A target that was renamed is refused under its new name, and through a link.
mkdir db-1
expect_exit 0 --record renamed --mask 'pid {number}' db-1 -- sh -c "$count_runs"
mv db-1 db-9
ln -s db-9 db-link
for folder in db-9 db-link; do expect_refusal renamed "$folder" 'earlier target db-1'; done
expect_ran_once_as db-9 db-1

# So is a folder that was made at a waiting target's path, and had its turn there.
mkdir db-2 db-3
expect_exit 0 --record remade --first 1 db-2 db-3 -- sh -c \
  "$note_run"'; [ $FANFOLD_NAME = db-3 ] || { mv ../db-3 ../db-old; mkdir ../db-3; }'
mv db-3 db-8
expect_refusal remade db-8 'earlier target db-3'
expect_ran_once_as db-8 db-3

# A copy is a new folder, which is README.md's way past a wrong refusal.
cp -a db-9 db-copy
expect_exit 0 --resume renamed db-copy
expect_group '2 targets: exit 0' 'db-1 db-copy'

# Waiting targets that are moved mid-run can't be added again, whatever is left in their places.
mkdir west west/a west/b west/c west/d
cd west
echo 'cd ..; mv b b-old; mv c c-old; ln -s c-old c; mv d d-old; mkdir d' > a/job
expect_exit 1 --record ../shuffled --first 1 --max-failures 2 a b c d -- sh -c \
  'test ! -e job || sh job; echo ok'
expect_report << END
== 2 targets: exit 0
   a d
   stdout:
   | ok

== 1 target: couldn't launch: its folder is gone
   b
   stdout, compared with the most common:
   - ok

== 1 target: couldn't launch: its path now leads elsewhere
   c
   stdout, compared with the most common:
   - ok

Finished after 3 waves: 4 of 4 run, 2 failed (limit 2), 0 unfamiliar (limit 0).
END
expect_refusal shuffled c-old "the same folder as the run's earlier target c"
expect_refusal shuffled d-old "the inode number of the run's earlier target d"
