# Reviews

## 2027-01-07, at ab6bb31

**No bug was found.** All of this was tried on the built program:

- **Input:** the 24 given cases; folder names with newlines, invalid bytes, links and `..`, recorded,
  resumed from elsewhere and accepted; odd command words; extreme limits and times.
- **Commands:** ones that hang, stop themselves, close a stream early, ignore SIGTERM, print without
  end or leave a service; folders inside each other; fanfold running itself, even on its own record.
- **Surroundings:** Ctrl-C in a terminal, `nohup`, closed or full streams, and 8 to 32 open files.
- **Records:** cut short, replaced mid-run, a pipe and a dangling link. In 1,200 rounds of one or two
  resumes that added folders, with signals and SIGKILL at random times, no target ran twice, none that
  ran was listed as never started, and no earlier result changed.
- **Size:** 200 different results that fill `--keep` on both streams took 14 s, and 3 s to show or
  resume. A record of 2.4 GB read back. A real power cut wasn't tried.

### For the owner to decide
README.md or NOTES.md allows each of these, so none counts as a bug. Each was seen, and could hurt a
user. The worst is first.

1. **Masking a name can hide a real difference, with exit 0.** `svc-1/current` and `svc-2/current`
   are links to their own `releases/1.4.2`, and `svc-3/current` to its `releases/0.9.0`. Each VERSION
   file says `version` and that number. `fanfold svc-*/current -- cat VERSION` gives one group,
   `version {name}`, so the stale service goes unseen. The user never wrote those names, and only
   NOTES.md says that the name of a link's folder is masked. Folders `0`, `1` and `2` that print
   `0 errors`, `1 errors` and `2 errors` fold in the same way. Should a link's folder's name be masked
   only on request?
2. **The command can run twice in one folder, with no warning.** Record a run of `cur`, a link to
   `m/a`. Rename `m/a` to `m/a2`, and point `cur` there. `--resume run ./cur` runs the command there
   again, though it's the same link and the same folder. So does adding any renamed target, or resuming
   an old copy of the record. Should a resume at least refuse a link that's already a target?
3. **A folder that's away during a resume loses its turn for good.** Halt before `b`, move it away,
   resume, and move it back. `b` is a failure, "its folder is gone", though nothing ran there, and
   `--resume run b` is refused as an earlier target. So that run can never cover `b` or exit with 0.
   Moving the folders' parent, and leaving a link, does this to every target of the next wave. Should
   a resume check the remaining folders first, as a new run does?
4. **A healthy background writer fails in a wide wave.** With `--first 200`, 200 folders and
   `bash -c 'seq 400000 > >(sleep .1; cat) &'`, 195 targets had their "output left open", and were
   split into 22 groups by where the reading stopped. Should `--linger` leave out the time spent on
   other targets' output, as `--timeout` does?
5. **The end of a long output is lost.** A difference past `--keep` is noticed, but is shown only as
   two hashes. An error usually comes last, and the command can't be run again in that run to see it.
   Should the end be kept as well as the start?

## 2027-01-07, at 556dbc9

**Four bugs were found,** all with a relative program such as `./migrate`. The same scripts behave
when run as `sh -c ./migrate`. This review looked where the last didn't, on the built program:

- **What a command is given:** its `$0`, PWD, signals, limits, odd variables, 100,000 arguments and a
  relative PATH. The first two and the last were compared before and after a resume.
- **Stopping:** children that leave the group or clean up slowly, a service beside a signal, Ctrl-Z,
  Ctrl-\, signals to the helper processes, and `--linger 0s`.
- **Surroundings:** a removed working directory, fanfold's own file removed mid-run, an ignored SIGCHLD
  and a non-blocking standard output.
- **The report:** in 400 random runs, each then resumed, with output that looks like a report, every
  target's standard output and exit code could be rebuilt from the printed text.
- **Size:** 20,000 folders took 20 s. A wave of 2,000 busy commands had no false timeout. Twenty
  unrelated outputs of 500,000 lines took 15 s.

### Bugs, worst first
1. **A script can do its work in a folder that isn't a target, with exit 0.**

       mkdir -p svc/releases/v1 && ln -s releases/v1 svc/current && touch svc/a.log svc/releases/a.log
       printf '#!/bin/sh\ncd "$(dirname "$0")" && rm -f *.log\n' > svc/releases/prune
       chmod +x svc/releases/prune
       fanfold svc/current/.. -- ./prune

   The target is `svc/releases`, as FANFOLD_PATH says. So `svc/releases/a.log` should go, as it does
   when `./prune` is run there by hand or by `sh -c ./prune`. README.md says that every target gets the
   command "word for word, in its own folder". Instead `svc/a.log` was deleted, `svc/releases/a.log`
   stayed, and the report said "exit 0". It takes a target written with `..` after a link.
2. **After a resume, a script's unchanged result is unfamiliar, and halts the run.**

       mkdir svc-{01..20} && touch svc-02/locked
       for d in svc-*; do
         printf '#!/bin/sh\necho "$0: done"; [ ! -e locked ]\n' > $d/migrate; chmod +x $d/migrate
       done
       fanfold --record run svc-*/ -- ./migrate    # halts at svc-02, as it should
       fanfold --resume run --max-failures 1

   It should finish with one group of 19 and exit 1, as one run with `--max-failures 1` does: a resume
   has the saved command and folders, and the familiar result carries on. Instead it halted with exit 3,
   6 unfamiliar and 11 never started. The first wave's line was `{path}//./migrate: done`, and the
   second's `{path}/./migrate: done`. `./svc-*` and `../svc-*` split in the same way. So does adding
   `svc-4` to a run of `svc-1/`, even where it's only a Python warning that names the script.
3. **A target's path isn't masked when it goes through a link.** Make each `app-N/current` a link to its
   own `releases/rN`, which holds that `migrate`. `fanfold app-*/current -- ./migrate` should give one
   group and exit 0, since README.md says that "each target's name and path are always masked". Instead
   each target had its own group, such as `…/app-2/{name}/./migrate: done`, and five targets halted after
   three, with exit 3. Every new target differs, so `--accept` can't settle it.
4. **A program that's there is "no such program" if the working directory was removed.** From a removed
   folder beside `svc-01`, `fanfold ../svc-01 -- ./migrate` should run it, since NOTES.md says that it's
   looked up in the target's folder. The folder passed its check, and then the launch failed.

### For the owner to decide
README.md or NOTES.md allows each of these, or is silent. Each was seen, and the worst is first.

1. **`{text}` hides what follows a carriage return, with exit 0.** Under `--mask 'progress {text}'`, a
   target that prints `progress 5%\rWARNING: 40 rows skipped` folds with those that print
   `progress 5%\rdone`. A terminal would show just the warning. Should a carriage return end a hole?
2. **Ctrl-Z doesn't pause the commands, and can get healthy ones killed.** They go on changing their
   folders while the shell says "Stopped", until a pipe fills. With `--timeout 3s` and
   `sh -c 'sleep 1; seq 100000'`, a pause of 4 s made all three targets "timed out", which no resume can
   undo. Should Ctrl-Z pause the commands and their timeouts?
3. **A kill can write off targets that were never launched.** With 32 open files and `--first 100`, five
   commands had started at SIGKILL. All 100 became "result unknown", so that run can never cover the
   other 95. Should the record say how far a wave's launches got?
4. **Ctrl-\ loses the report.** SIGQUIT prints the runtime's stacks and ends fanfold, so without
   `--record` nothing says which targets ran. Should it act as Ctrl-C does?
5. **A missing interpreter is reported as a missing program.** Scripts with CRLF line ends, or a `#!`
   that names nothing, share the group "no such program" with a folder that has no script. Should they
   be told apart?
