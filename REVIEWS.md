# Reviews

## 2027-01-07, at ab6bb31

**No bug was found.** All of this was tried on the built program:

- **Input:** the 24 given cases; folder names with newlines, invalid bytes, links and `..`, recorded,
  resumed from elsewhere and accepted; odd command words; extreme limits and times.
- **Commands:** ones that hang, stop themselves, close a stream early, ignore SIGTERM, print without
  end or leave a service; folders inside each other; fanfold running itself, even on its own record.
- **Surroundings:** Ctrl-C in a terminal, `nohup`, closed or full streams, and 8 to 32 open files.
- **Records:** cut short, replaced mid-run, a pipe and a dangling link. In 1,200 rounds of one or two
  resumes that added folders, with signals and SIGKILL at random times, no target ran twice, none that
  ran was listed as never started, and no earlier result changed.
- **Size:** 200 different results that fill `--keep` on both streams took 14 s, and 3 s to show or
  resume. A record of 2.4 GB read back. A real power cut wasn't tried.

### For the owner to decide
README.md or NOTES.md allows each of these, so none counts as a bug. Each was seen, and could hurt a
user. The worst is first.

1. **Masking a name can hide a real difference, with exit 0.** `svc-1/current` and `svc-2/current`
   are links to their own `releases/1.4.2`, and `svc-3/current` to its `releases/0.9.0`. Each VERSION
   file says `version` and that number. `fanfold svc-*/current -- cat VERSION` gives one group,
   `version {name}`, so the stale service goes unseen. The user never wrote those names, and only
   NOTES.md says that the name of a link's folder is masked. Folders `0`, `1` and `2` that print
   `0 errors`, `1 errors` and `2 errors` fold in the same way. Should a link's folder's name be masked
   only on request?
2. **The command can run twice in one folder, with no warning.** Record a run of `cur`, a link to
   `m/a`. Rename `m/a` to `m/a2`, and point `cur` there. `--resume run ./cur` runs the command there
   again, though it's the same link and the same folder. So does adding any renamed target, or resuming
   an old copy of the record. Should a resume at least refuse a link that's already a target?
3. **A folder that's away during a resume loses its turn for good.** Halt before `b`, move it away,
   resume, and move it back. `b` is a failure, "its folder is gone", though nothing ran there, and
   `--resume run b` is refused as an earlier target. So that run can never cover `b` or exit with 0.
   Moving the folders' parent, and leaving a link, does this to every target of the next wave. Should
   a resume check the remaining folders first, as a new run does?
4. **A healthy background writer fails in a wide wave.** With `--first 200`, 200 folders and
   `bash -c 'seq 400000 > >(sleep .1; cat) &'`, 195 targets had their "output left open", and were
   split into 22 groups by where the reading stopped. Should `--linger` leave out the time spent on
   other targets' output, as `--timeout` does?
5. **The end of a long output is lost.** A difference past `--keep` is noticed, but is shown only as
   two hashes. An error usually comes last, and the command can't be run again in that run to see it.
   Should the end be kept as well as the start?
