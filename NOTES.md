# Notes

## Open questions
None.

## Rules that must always hold
1. Every target appears in exactly one result group, or in the list never started.
2. Outputs with different exit statuses are never folded together.
3. A new wave starts only after the previous wave has been judged in full.
4. No wave starts while the count of failures or of unfamiliar results is over its limit.
5. The command never runs twice for one target, and no launched target is listed as never started,
   however a recorded run is halted, killed or resumed, even twice at once.
6. Results are folded together exactly when they're the same once their variable parts have become
   placeholders, such as `{name}` and `{hex}`.
7. However much a command prints, on either stream, it's never left blocked on a full pipe, unless
   fanfold itself is suspended.
8. A run exits with 0 only if every target succeeded, and those whose result is neither familiar nor
   accepted are within `--max-unfamiliar`.
9. A run in which any target's output was left open, on either stream, never exits with 0.
10. No command times out because fanfold was busy with other targets' output, or was suspended by
    Ctrl-Z.
11. After SIGKILL or a power cut, a record still opens, with every earlier wave intact.
12. A command line that's refused launches nothing, and leaves the record unchanged: it saves no
    folder, no limit and no accepted result.
13. Adding folders to a run changes no earlier target's result.
14. Where a command works, and what a script sees as its own path, depend on the target's real folder
    and never on how it was written.
15. Renaming a target's folder within its disk never lets it be added to the run again, unless that
    target was recorded before records had inode numbers.

## Other rules
- Every folder is checked before anything runs. One that's missing, or is named twice by any spelling
  or link, is refused.
- A resume refuses a folder that's already a target, whether or not that has run (rule 5). That's one
  at a target's real path, or one that this path now leads to, as by a link that was left after a move.
  It's also one with the device and inode numbers that a target had when it was checked or launched
  (rule 15). If that folder has left its path, the inode number alone is enough, since a disk's device
  number can change. A folder that a target's link was turned to counts as new.
- A resume also refuses a different folder that's written just as an earlier target was, as from
  another directory, since the report and `--accept` couldn't tell them apart (rule 1).
- An earlier target's folder that has gone, or may not be looked at, doesn't stop folders from being
  added. If the disk fails while it's looked at, the resume is refused.
- A target whose real path has changed by its turn, as when a link was turned elsewhere, fails
  without being launched. A new folder at the same real path is still that target, and its inode
  number is saved before its launch. If that can't be saved, it and the rest of its wave fail
  unlaunched, as "the system failed".
- A target that's reached from a working directory below a closed folder still runs, but its command
  has no PWD, and a relative program is denied.
- A relative program, such as `./migrate`, is looked up in each target's folder. A command that can't
  be launched is a failure of its target, and isn't in the list never started.
- The first wave is compared with its own most common success, so first targets that disagree among
  themselves can halt the run.
- Both limits default to 0, and cover the whole run so far.
- A wave that has begun runs to its end, even if its first results pass a limit.
- If a wave needs more files than may be open, its later targets start as earlier ones end. But
  if the system refuses a new process, that target fails.
- A failure counts only as a failure, and is never familiar or unfamiliar.
- The report's groups go largest first, and are compared with the largest even if it isn't the
  familiar result. If groups tie in size, the one that appeared first is the most common. But "result
  unknown" is always the last group, and is compared with nothing. All killed waves share it.
- The two streams are compared separately, so the order of lines between them doesn't matter.
- A command that's stopped gets SIGTERM, and SIGKILL 5 s later, along with all that it started. It's a
  failure however it then exits. If fanfold itself gets SIGKILL, so do the commands, with no report
  until `--show` or `--resume`.
- What a command leaves running when it exits by itself isn't killed. If that still has a pipe, the
  reading ends at `--linger`, at `--timeout` or 5 s after a signal. The command keeps its own status,
  but its output was left open, so it's a failure.
- Unlike `--timeout`, `--linger` and the 5 s before SIGKILL count all time, even what's spent suspended
  or on other targets' output.
- A Ctrl-Z during a launch takes effect once that command has started, since a launch fails after
  30 s (rule 10). One that comes in the last microseconds of a launch is lost, so press it again.
- SIGSTOP pauses the timeouts too, but it can't be put off, so a long one may fail a launch.
- Commands have no terminal, so they can't ask for a password.
- Each output is masked by itself, even where a name is an ordinary word or fits a hole. So `db` gets
  its own group if every target prints "connected to db", or prints its name under `--mask '{hex}'`.
- A name or a pattern doesn't match inside a longer run of ASCII letters and digits, except that a
  pattern may begin or end there with `{number}`. The end of a terminal's escape sequence of up to 128
  bytes, such as a color code, isn't part of the next word.
- Saved results are never masked again. So in a record from before a link's folder's name became
  ordinary text, or before commands started at their real paths, a new result can differ from the
  familiar one in just that way. `--accept` settles it.
- In a pattern, braces are ordinary text unless they enclose only letters, which must name a hole.
- A hole takes at least one character, and ends where the text after it first appears. The leftmost
  match wins, then the longest, and then the earliest pattern, with names last.
- Masks don't span lines, and a match of over 1 MiB isn't masked. A line may be of any size.
- Control characters and invalid bytes in output are shown as `\xhh`. Targets are quoted for a shell.
- Output that spells out `{name}` or `\x1b` is shown as it is. It looks like the placeholder or the
  byte, but isn't folded with it.
- The report is written in full before a signal takes effect, even a second one, and even if the
  report's reader is stuck.
- If the report can't be written, it goes to standard error, unless its reader just left, as `head`
  does, in a run that wasn't interrupted.
- A wave that a signal stopped before its first launch keeps its number, but the next one grows from
  the last that started any target.
- A record has each folder's path as it was written, from the working directory in which it was given.
  So a resumed run follows the same links, and finds its folders wherever the record is moved.
- A record counts as one that can't be updated if it's removed, moved, replaced or overwritten
  mid-run. A wave whose results couldn't be saved is in that report, but is "result unknown" later.
  So may be a wave that didn't start because the disk failed while it was being recorded.
- A resume saves its new folders, limits and accepted results together or not at all. If it can't,
  that's exit 5 too, and its report has them though the record may not. A record that can't be opened
  for writing is refused.
- A signal ends fanfold by that signal even where exit 5 applies, as it does with exit 4.
- A record that was cut short, added to or changed by anything else is damaged, and none of it is
  used. Only what an unfinished update left at its end is ignored.
- A fanfold from before records had inode numbers refuses one that has any as damaged. One from before
  folders could be added also refuses any that a resume has saved a limit or an accepted result in.
- A `--show` doesn't count as running the record, so a `--resume` waits up to 5 s for it to read.
