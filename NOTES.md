# Notes

## Open questions
- **May a step have no checks?** SPEC.md doesn't say. It may, and it can be completed as soon as its
  action has succeeded.
- **What if the action itself fails?** SPEC.md doesn't say. Its checks never run and the step can't
  be completed, since a check might pass by chance. The operator retries, skips or aborts.
- **May the operator retry, skip or abort before a check has failed?** Yes, at any time after the
  action. SPEC.md speaks of a retry while a check is still running.

## Rules that must always hold
1. No check runs before its step's action has ended and its own delay has passed since.
2. A step is complete only if its action succeeded and every check of that attempt passed.
3. A check of an earlier attempt never starts once that attempt has ended. If it was already
   running, its result is discarded, and counts for no attempt.
4. Every attempt that starts ends as exactly one of completed, retried, skipped or aborted.
5. Steps run in order. None is passed over without a reason, and nothing runs after an abort.
6. The report has every attempt and every check, and what it says of an ended attempt never changes.
