# Notes

## Open questions
None.

## Rules that must always hold
1. Every target appears in exactly one result group, or in the list never started.
2. Outputs with different exit statuses are never folded together.
3. A new wave starts only after the previous wave has been judged in full.
4. No wave starts while the count of failures or of unfamiliar results is over its limit.
5. The command never runs twice for one target, and no launched target is listed as never started,
   however a recorded run is halted, killed or resumed, even twice at once.
6. Results are folded together exactly when they're the same once their variable parts have become
   placeholders, such as `{name}` and `{hex}`.
7. However much a command prints, on either stream, it's never left blocked on a full pipe, unless
   fanfold itself is suspended.
8. A run exits with 0 only if every target succeeded, with neither of its streams left open, and those
   whose result is neither familiar nor accepted are within `--max-unfamiliar`.
9. No command times out because fanfold was busy with other targets' output, or was suspended by
   Ctrl-Z.
10. After SIGKILL or a power cut, a record still opens, with every earlier wave intact.
11. A command line that's refused launches nothing, and leaves the record unchanged: it saves no
    folder, no limit and no accepted result.
12. Adding folders to a run changes no earlier target's result.
13. Where a command works, and what a script sees as its own path, depend on the target's real folder
    and never on how it was written.
14. Renaming a target's folder within its disk never lets it be added to the run again, unless that
    target was recorded before records had inode numbers.

## Other rules
### Folders
- Every folder is checked before anything runs. One that's missing, or is named twice by any spelling
  or link, is refused.
- A resume refuses whatever folder an earlier target's real path now leads to (rule 5). But a folder
  that a target's link was turned to counts as new, and so does one on another disk that shares an
  inode number with a target that's still at its path.
- An earlier target's folder that has gone, or may not be looked at, doesn't stop folders from being
  added. If the disk fails while it's looked at, the resume is refused.

### Launches
- A command that can't be launched is a failure of its target, and isn't in the list never started.
  That includes a target whose real path has changed by its turn, as when a link was turned elsewhere.
- If a waiting target's folder was remade, the new one's inode number is saved before its launch
  (rule 14). If that can't be saved, it and the rest of its wave fail unlaunched, as "the system failed".
- A relative program, such as `./migrate`, is looked up in each target's folder. If a folder above the
  working directory is closed to the user, that's denied, and any other command runs with no PWD.
- If a wave needs more files than may be open, its later targets start as earlier ones end. But if the
  system refuses a new process, that target fails.
- Commands have no terminal, so they can't ask for a password.

### Stopping and suspending
- A command that's stopped gets SIGTERM, along with all that it started, and SIGKILL 5 s later by the
  clock, whatever fanfold was doing meanwhile. It's a failure however it then exits. If fanfold itself
  gets SIGKILL, so do the commands, with no report until `--show` or `--resume`.
- What a command leaves running when it exits by itself isn't killed. If that still has a pipe, the
  reading ends at `--timeout` or 5 s after a signal, if either comes before `--linger`. The command
  keeps its own status.
- A Ctrl-Z during a launch takes effect once that command has started, since a launch fails after 30 s
  (rule 9). SIGSTOP can't be put off, but it pauses the timeouts too.
- A wave that a signal stopped before its first launch keeps its number, but the next one grows from
  the last that started any target.

### Masking
- A name or a pattern doesn't match inside a longer run of ASCII letters and digits, except that a
  pattern may begin or end there with `{number}`. The end of a terminal's escape sequence of up to 128
  bytes, such as a color code, isn't part of the next word.
- In a pattern, braces are ordinary text unless they enclose only letters, which must name a hole.
- A hole takes at least one character, and ends where the text after it first appears. The leftmost
  match wins, then the longest, and then the earliest pattern, with names last.
- Masks don't span lines, and a match of over 1 MiB isn't masked. A line may be of any size.

### The report
- The groups go largest first, and are compared with the largest even if it isn't the familiar result.
  If groups tie in size, the one that appeared first is the most common. But "result unknown" is always
  the last group, and is compared with nothing. All killed waves share it.
- The two streams are compared separately, so the order of lines between them doesn't matter.
- Control characters and invalid bytes in output are shown as `\xhh`, and targets are quoted for a
  shell. Output that spells out `{name}` or `\x1b` is shown as it is. It looks like the placeholder or
  the byte, but isn't folded with it.
- The report is written in full before a signal takes effect, even a second one, and even if the
  report's reader is stuck. The signal then ends fanfold, even where exit 4 or 5 applies.
- If the report can't be written, it goes to standard error, unless its reader just left, as `head`
  does, in a run that wasn't interrupted.

### Records
- A record has each folder's path as it was written, from the working directory in which it was given.
  So a resumed run follows the same links, and finds its folders wherever the record is moved.
- A record counts as one that can't be updated if it's removed, moved, replaced or overwritten
  mid-run. A wave whose results couldn't be saved is in that report, but is "result unknown" later.
  So may be a wave that didn't start because the disk failed while it was being recorded.
- A resume saves its new folders, limits and accepted results together or not at all. If it can't,
  that's exit 5 too, and its report has them though the record may not. A record that can't be opened
  for writing is refused.
- A record that was cut short, added to or changed by anything else is damaged, and none of it is
  used. Only what an unfinished update left at its end is ignored.
- A `--show` doesn't count as running the record, so a `--resume` waits up to 5 s for it to read.
- An older fanfold's record opens and resumes, but its results are never masked again. So a new result
  can differ from the familiar one just in the name of a link's folder, or in a script's own path, and
  `--accept` settles it. An older fanfold refuses a record as damaged if it holds what that one can't
  read: inode numbers or, before folders could be added, anything that a resume has changed.
