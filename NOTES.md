# Notes

## Open questions
None.

## Rules that must always hold
1. A try starts only while its attempt is open, after its step's action has ended and its check's
   delay has passed since, and after the try before it has ended and the pause has passed since. If
   it's under way when its attempt ends, its result is discarded, and counts for no attempt.
2. A step is complete only if its action succeeded and every check of that attempt passed. A check
   passes only if its last tries, as many as it needs, all passed in that attempt, each inside its
   time limit.
3. Whatever an action does, if it returns or panics then its attempt reaches the operator. If it
   failed or panicked, none of that attempt's checks ever runs.
4. Every attempt that starts ends as exactly one of completed, retried, skipped or aborted, unless
   the operator panics.
5. Steps run in order. None is passed over without a reason, and nothing runs after an abort.
6. The report has every attempt, every check and every try that started. What it says of an ended
   attempt or a finished try never changes, even if the checks are asked to look again.
7. Asking the checks to look again never repeats the action or starts a new attempt.
8. An operator never goes on waiting for a check that nothing will try or finish.
9. However long an attempt stays open after a cancel, the package's memory and work don't grow
   while it waits.

Rules 3, 4 and 6 can't cover a panic that ends the whole program (README.md, Limits).

## Other rules

### Steps and actions
- `run` calls its `steps` function once.
- A step may have no checks. It can be completed as soon as its action has succeeded.
- The operator gets an attempt only after its action has ended, so two actions never overlap. It may
  then retry, skip or abort at any time, even if no check has failed.
- An action has also panicked if the panic comes in work that it runs with `tasks.all` or
  `tasks.map`, or as it's canceled. Its record runs from its start to the panic. If it leaves
  cleanups that take time, the record runs to their end, as a check's does.
- If work that was started with `runs.start` panics as it's stopped, the panic reaches the operator
  whose `runs.stop_all()` stopped it.

### Checks and tries
- Two checks may have the same name, and both count.
- `Delay.of` and its like return none for a value that would make `checks.add` panic.
- A caller's `claim never panics` or `claim terminates` can't be proved across `checks.add`.
- A try that's due by the window's close is made even if it then starts late.

### Cancels and stops
- If the task that called `run` is canceled, the operator still ends the open attempt, and no other
  starts. If steps were left to do, the report says `interrupted`, unless the operator aborted.
- An action that a cancel cut short has failed, even if it said `:ok`. One that held off the cancel
  until it was done keeps its outcome.
- A check that ignores its cancel doesn't hold up the next attempt, but `run` returns only once it
  has ended.
- A try that holds off its stop counts as running until it ends, and can't pass. Even past its time
  limit, a stopped try has the failure that it gave, or "it was stopped" if it said `:ok`.
- A stop during a pause fails the check, and adds no try.
- A try that goes on trying to wait for 5 s after it's canceled or stopped is reported as having
  panicked.

### Asking the checks to look again
- A check that's in a pause keeps its passes so far. One with a try under way may still fail by that
  try, even if it was stopped before the asking.
- A check that's asked again has its latest result. A stop between tries isn't a try, so the report
  no longer shows that failure. If the attempt ends first, the result is discarded, or the check
  "never ran" if it has no tries at all.

### A full memory
- An action that runs out of memory is reported as having panicked. So are all of an attempt's
  checks, if memory runs out as they're being started.
- If memory is too full for a check's task to record its own end, the check fails with "it panicked"
  when the operator next waits, asks, reads the record or gives up, and that's its finish time. An
  operator that's already waiting hears at once.
- If memory runs out as a check is being restarted, it fails again with "it panicked". If it ran out
  as the attempt's checks were being started, stopped or asked, asking may do nothing in that
  attempt.

### The report
- A runbook with a skipped step is reported as `finished_with_skips`, and never as `completed`.
- The text escapes line breaks and other control characters in names, reasons and failures.
- In the text, neighboring tries with the same outcome and failure share a line.
