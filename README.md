# fanfold

Fanfold is a Linux command for an engineer who has to run the same maintenance command in many local
folders, such as those of two hundred services, and can't read two hundred outputs.

It tries the command in a few folders first, and then in larger and larger *waves*. Each folder is
called a *target*. Fanfold masks the parts of the output that are meant to vary, such as the target's
name, and folds matching results into one group. So you read the usual result once, and see each rare
one as its difference from that. If too many commands fail or disagree with the earlier ones, it starts
no more waves, so that a bad change is stopped early. By default, one is too many.

## Building it
You need the Stet toolchain. Run these commands at the top of this project, to build fanfold and put
it on your PATH:

    stet release -o out/fanfold
    export PATH="$PWD/out:$PATH"

## A first run
The examples on this page need **bash**, since a plain `sh` doesn't expand `{01..20}`. Run them in
order, in an empty folder.

This one makes twenty folders, and pretends to vacuum a database in each. One of them is locked. The
folders go before `--`, and the command after it:

    mkdir svc-{01..20} && touch svc-07/locked
    fanfold --mask 'pid {number}' svc-* -- sh -c '
      echo "$FANFOLD_NAME: checking as pid $$"
      if [ -e locked ]; then echo "database is locked" >&2; exit 1; fi
      echo "vacuumed $PWD/data.db"'

The first wave has three targets, and the second has six. One of those fails, so the run halts with
exit code 3. Progress goes to standard error, and this report to standard output:

    == 8 targets: exit 0
       svc-01 svc-02 svc-03 svc-04 svc-05 svc-06 svc-08 svc-09
       stdout:
       | {name}: checking as pid {number}
       | vacuumed {path}/data.db

    == 1 target: exit 1
       svc-07
       stdout, compared with the most common:
       | {name}: checking as pid {number}
       - vacuumed {path}/data.db
       stderr, compared with the most common:
       + database is locked

    == 11 targets: never started
       svc-10 svc-11 svc-12 svc-13 svc-14 svc-15 svc-16 svc-17 svc-18 svc-19 svc-20

    Halted after 2 waves: 9 of 20 run, 1 failed (limit 0), 0 unfamiliar (limit 0).

In a difference, `|` marks a line that both results have, `-` one that only the most common has, and
`+` one that only this group has.

## The command line
Fanfold can start a run, start one and record it, go on with a recorded run, or report on one:

    fanfold [OPTIONS] FOLDER... -- COMMAND [ARGUMENT...]
    fanfold --record FILE [OPTIONS] FOLDER... -- COMMAND [ARGUMENT...]
    fanfold --resume FILE [--accept TARGET]... [OPTIONS] [FOLDER...]
    fanfold --show FILE

The command runs in each folder with no shell and no input. FANFOLD_NAME has the folder's name, and
FANFOLD_PATH its real path. The command starts at that path however you wrote the folder, so a script
that's run as `./migrate` sees itself as `{path}/./migrate`.

A *result* is how the command ended, with its masked standard output and standard error. A *failure*
is any ending but exit 0, or any result "with its output left open".

A run has one *familiar* result: the most common success of the first wave that has any, or the
earliest of those that tie. It stays the same even if another comes to outnumber it. Every target
with any other success counts as *unfamiliar*, and is headed "exit 0, unfamiliar", until you accept
that result.

| Option | Default | Meaning |
|-|-|-|
| `--first N` | 3 | The size of the first wave. Targets go in the order given, and those of a wave all run at once |
| `--growth N` | 2 | How many times larger each wave is than the last |
| `--max-wave N` | none | The most targets in one wave |
| `--max-failures LIMIT` | 0 | Halt once the whole run has more failures than this: `3`, or `10%` of the targets run so far |
| `--max-unfamiliar LIMIT` | 0 | The same, for unfamiliar results |
| `--mask PATTERN` | | A variable part of the output. It can be repeated |
| `--timeout TIME` | none | Stop a command that runs for longer, as in `90s`, not counting time spent suspended or on other targets' output |
| `--linger TIME` | 2s | How long to keep reading after a command exits, if something it started still has its pipes |
| `--keep BYTES` | 1048576 | How much of each stream to keep for the report. The rest is still masked, and is compared by its hash |

A pattern is text with holes, and only the holes are masked. They are `{number}` (digits, with any
dots between them), `{hex}`, `{word}` (anything but spaces) and `{text}` (anything on the line). Each
target's name and real path are always masked, as FANFOLD_NAME and FANFOLD_PATH have them. The name
of the folder that a link leads to is ordinary text. If a target's name is also a word that every
target prints, protect that word with a pattern that has no holes, as in `--mask 'connected to db'`.
Give a hole some text too, as in `--mask 'commit {hex}'`, since `{hex}` alone also takes a name such
as `db`.

| Exit code | Meaning |
|-|-|
| 0 | Every target succeeded, within the limits |
| 1 | Every target ran, but some failed, or the last wave passed a limit |
| 2 | The command line, a folder or the record was refused, and nothing ran |
| 3 | It halted, and some targets never started |
| 4 | The report couldn't be written to standard output |
| 5 | The record couldn't be updated, so nothing more was launched. This outranks 4 |

At SIGINT, SIGTERM or SIGHUP it stops the running commands, prints the report and ends by that signal.

## Going on from a halt
`--record` keeps the run in a new file, which only you can read. Without it, nothing is saved. Here
two folders already have the index:

    mkdir db-{01..12} && touch db-{02,11}/index
    fanfold --record add-index.run db-* -- sh -c '
      if [ -e index ]; then echo "index is already there"; else touch index; echo added; fi'

The first of them halts the run:

    == 2 targets: exit 0
       db-01 db-03
       stdout:
       | added

    == 1 target: exit 0, unfamiliar
       db-02
       stdout, compared with the most common:
       - added
       + index is already there

    == 9 targets: never started
       db-04 db-05 db-06 db-07 db-08 db-09 db-10 db-11 db-12

    Halted after 1 wave: 3 of 12 run, 0 failed (limit 0), 1 unfamiliar (limit 0).

That result is harmless, so accept it and go on. Name the target as you first wrote it:

    fanfold --resume add-index.run --accept db-02

No target with that very result counts as unfamiliar any more. The report and the exit code cover
the whole run:

    == 10 targets: exit 0
       db-01 db-03 db-04 db-05 db-06 db-07 db-08 db-09 db-10 db-12
       stdout:
       | added

    == 2 targets: exit 0, accepted
       db-02 db-11
       stdout, compared with the most common:
       - added
       + index is already there

    Finished after 3 waves: 12 of 12 run, 0 failed (limit 0), 0 unfamiliar (limit 0).

`fanfold --show add-index.run` gives the report and the exit code again, and changes nothing.

A resume runs only the targets that never started. It works from any directory, with the saved
command, folders and options, and the current environment. A folder that has gone, or leads
elsewhere, fails at its turn. `--max-failures`, `--max-unfamiliar` and `--max-wave` may be given
again, and replace the saved values. If a count is still over its limit, it saves your changes and
just reports. A failure can't be accepted, so raise `--max-failures` to go on past one.

- **After a signal,** the run can be resumed. Its interrupted targets stay failures.
- **After SIGKILL or a power cut,** all targets of the wave under way are "result unknown". They
  count as run and as failures, and are never run again, so check them by hand.
- **While one fanfold is running a record,** another refuses to resume or show it. A damaged record
  is refused too.

Resume the record itself, and never a copy of it. [Limits](#limits) says why.

## Adding folders to a run
Give a resume the folders that were made since the run began:

    mkdir db-{13,14} && touch db-14/index
    fanfold --resume add-index.run db-13 db-14

They become targets after all the others, in the order given, even if the run had finished. They get
the saved command and options, and are judged by the same familiar and accepted results:

    == 11 targets: exit 0
       db-01 db-03 db-04 db-05 db-06 db-07 db-08 db-09 db-10 db-12 db-13
       stdout:
       | added

    == 3 targets: exit 0, accepted
       db-02 db-11 db-14
       stdout, compared with the most common:
       - added
       + index is already there

    Finished after 4 waves: 14 of 14 run, 0 failed (limit 0), 0 unfamiliar (limit 0).

They're found from the current directory, and saved before anything is launched, so a later
`--resume` or `--show` has them from any directory. If a count is over its limit, they're still saved,
and are listed as never started.

Name only the new folders. A resume is refused, and saves nothing, if one is missing or is already a
target, by any spelling or link. It's also refused if one is written just as an earlier target was,
so from another directory give a longer path, such as `../east/db-01`.

**A target that was renamed or moved within its disk is refused too,** whether or not it has run. The
record knows it by its inode number, and the refusal names the earlier target. [Limits](#limits) says
what that can miss, and what to do about a wrong refusal.

## Timeouts
One core reads and masks a whole wave's output, so a command may wait on its pipe. Time that fanfold
spends on other targets' output doesn't count toward its `--timeout`, and nor does time that fanfold is
suspended. All other time since its launch does, including time spent on its own output.

So a command that hangs, or prints without end, is never stopped early, and is stopped late only by
about the time spent on the others' output. A signal doesn't wait for that.

Ctrl-Z suspends fanfold. The timeouts stand still until `fg` or `bg`, and the run then goes on.

## Starting a service
Send both of its streams elsewhere. The target then succeeds, and the service keeps running. Here
`sleep 10` stands for the service:

    fanfold svc-* -- sh -c 'sleep 10 >> server.log 2>&1 &'

If a service still has the command's standard output or standard error after `--linger`, fanfold
closes them, and the service usually dies of SIGPIPE when it next prints. The result then says "with
its output left open", and is a failure whatever the command's exit code.

## Limits
### Comparing output
- Masking a target's name can hide a real difference, as when folders `0` and `1` print `0 errors` and
  `1 errors`.
- `{text}` goes on past a carriage return, so it hides a warning that overwrites a progress line.
- Only the start of a long output is kept, so a difference past `--keep`, such as a last error, shows
  just as another hash.

### Running commands
- A script whose interpreter is missing, as with CRLF line ends, is reported as "no such program".
- A folder that's away at its turn fails for good, and can't be added to that run when it's back.
- A folder could be swapped for another between fanfold's last look at it and the command's start.
- `--linger` counts all time, so a healthy background writer can fail as "left open" in a wide, busy
  wave or across a Ctrl-Z.
- If N commands of a wave all print without end, they're stopped after about N times the timeout.
  `--max-wave` can limit that.

### Signals
- **Ctrl-Z doesn't pause the commands.** Those that are running go on changing their folders until
  they end or fill a pipe. Each Ctrl-Z can also make a timeout late by about a tenth of a second.
- A Ctrl-Z that comes just as a launch ends is lost, so press it again. That happens to about one in
  500 of those that are pressed while commands are being launched.
- A SIGSTOP of over 30 s in the middle of a launch may fail that target.
- `Ctrl-\` (SIGQUIT) ends fanfold with no report, so without `--record` nothing says which targets ran.
- After SIGKILL, even those targets of the wave that weren't launched yet are "result unknown", and
  that run never covers them.

### Records and added folders
- **A copy of the record knows nothing of later waves.** If you resume a copy, or one restored from a
  backup, the command runs again wherever it has run since.
- A record holds the command that a resume will run, so only resume one that you trust.
- A record survives a power cut only if the disk writes a sector whole or not at all.
- **A new folder may be refused wrongly,** if it has the inode number of a target that was removed,
  remade or moved, even on another disk. Disks soon reuse those numbers. Check that it isn't that
  target. Then give it a run of its own, or replace it with a copy, which gets another number:
  `mv db-13 db-13.old && cp -a db-13.old db-13`.
- **Some folders can't be noticed,** and the command runs there again if you add one. They are a copy
  of a target, a target that was moved to another disk or is on one that doesn't keep its inode
  numbers, and a renamed target that an older fanfold recorded without its number. Nor is a target's
  replacement noticed once it's renamed, unless the command was started in it.
- **Only added folders are checked.** Whatever is at a waiting target's real path is that target, even
  a folder that has already had its turn under another name.

## What's proved
`stet prove` checks these rules for every input. They trust the standard library to start processes
and to say how they ended. They start from the command line as it was parsed, the output as it was
masked and the record as it was read, and say nothing of how the report is worded or laid out.

- **Every target is in exactly one of the report's lists.** That's the group for its own result, or
  the list never started if fanfold didn't try to launch it. The report is made from the run as it
  ended.
- **Different exit statuses are never folded together.** A group holds just the targets with equal
  results. A command that ran gives its own target the exit code or the signal that it ended with,
  even if it had to be stopped.
- **A wave starts only after each earlier one was judged,** with a result for every target. It
  begins with the first target that hasn't been judged, and no process is started outside a wave.
- **Every target of a wave gets a result, unless a signal cuts the wave short.** That fanfold then
  starts no more waves.
- **Each wave has the size that `--first`, `--growth` and `--max-wave` ask for,** unless fewer
  targets remain.
- **Failures and unfamiliar results are counted exactly,** with the familiar result chosen as above.
  Unless a signal comes or the record can't be updated, the next wave starts exactly when targets
  remain and neither count is over its limit. With the default limits and nothing accepted, that's
  only while every target so far has succeeded with the same result.
- **One fanfold starts the command at most once for a target.** The targets are the record's, if it's
  a resume, and then the command line's, in order. A launch is tried again only if the system refused
  it for a shortage, so that nothing ran.
- **A command that starts is the run's own, word for word, at its target's real path.** It starts only
  after fanfold has seen that the path you wrote still leads there. The path you wrote is used instead
  only if fanfold found the real one closed to you.
- **A recorded wave starts only once it has been added to the record,** with each write synced to the
  disk. None starts after an update has failed.
- **A resume goes on just after the last target that the record says may have been launched.** It
  locks the record before reading it.
- **Adding folders changes no earlier target's result,** in the resume that adds them. No added target
  has an earlier one's saved real path or saved device and inode numbers, or is written the same.
  Nothing is launched until the record has been updated for them.
- **A failure is never accepted,** and `--accept` accepts no result but those of the targets that it
  names.
- **A resume that's refused launches nothing and adds nothing to the record,** and `--show` starts no
  process.
- **A run that ends by itself has the exit code in the table.** That's 5 if the record couldn't be
  updated, or else 4 if the report wasn't written, and otherwise 0, 1 or 3. A refused folder or record
  gives 2.
- **Exit 0 means that every target ran and succeeded.** All of them had the same result or an accepted
  one, except for as many as `--max-unfamiliar` allows.

## What's checked on every run
Fanfold checks that all of a wave's commands have ended before it's judged, or have been given up on
after SIGKILL. If one hadn't, it would panic.

## What's only tested
Everything else is only tested, and the proved rules rely on much of it.

- **Reading the command line.** That covers its options, its command, its folders and their names,
  refusing a folder that's named twice, and exit 2 for a mistake.
- **Starting and ending.** It's only tested that a valid command line starts a run, and that the run
  ends.
- **Launching.** That covers the reason that's given for a failed launch, finding that a real path is
  closed, and what a script sees as its own path.
- **Masking, and so whether two outputs count as the same.** It's compared with a simple model on
  generated patterns and lines, and streams are split into generated chunks.
- **Draining the pipes.** That covers what `--linger` and `--keep` do, and noticing that output was
  left open.
- **Timeouts and Ctrl-Z.** In generated waves with slow pipes, each command must time out within half
  a second of when it's due. Under generated pauses, it must get its whole timeout, and little more.
- **Signals.** That covers noticing each one, stopping the commands, and ending by that signal.
- **Turning the report into text.** On generated outputs, the differences must give back the rare one.
- **Saving a run and reading it back.** A resume or `--show` must get back the right command, folders,
  options, results and accepted results, even after a kill or a simulated power cut. A record with any
  byte changed, or of any other size, must be refused.
- **Resuming.** It's only tested that the record stays locked, that no target runs twice across
  resumes, that `--accept` does accept the results that it names, and that `--show` changes no file.
- **Knowing a folder again.** That covers finding and saving its device and inode numbers, and
  noticing a target whose disk has a new device number, or a link to one that was moved.

`stet test --thorough --scripts` runs the tests. Those in src/main_tests/ run the whole program on a
simulated machine. They compare generated runs of up to 30 targets, and resumes that add more, with a
simple model. They also check that every target is accounted for under signals, kills, power cuts,
disk faults and two resumes at once. The scripts in test/ run real processes in up to a thousand
folders, with every exit code. slow/long_pause.sh, which is run by hand, suspends runs for over 30 s
in the middle of their launches.
