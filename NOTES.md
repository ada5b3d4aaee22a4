# Notes

## Open questions
- **What can the first wave disagree with?** SPEC.md compares a wave with the earlier ones, and the
  first has none. Here it's compared with its own most common success, so first targets that
  disagree among themselves halt the run.
- **Is a result that was tolerated once familiar afterward?** Here it is, since an earlier wave had
  it. So with a limit above 0, a rare result of wave 2 can be all of wave 5 without a halt.
- **What is the threshold?** SPEC.md gives no number. Failures and unfamiliar results each have a
  limit, which covers the whole run so far and is 0 unless the user raises it.

## Rules that must always hold
1. Every target appears in exactly one result group, or in the list never started.
2. Outputs with different exit statuses are never folded together.
3. A new wave starts only after the previous wave has been judged in full.
4. Once failures or unfamiliar results pass their limit, nothing more is launched.
5. The command never runs twice for one target.
6. Results are folded together exactly when they differ in nothing but their masked parts.
7. However much a command prints, on either stream, it's never left blocked on a full pipe.
