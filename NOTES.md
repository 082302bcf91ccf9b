# Notes

## Open questions
Both come from surviving an action's panic, and Stet offers no way to avoid them.
- **Is it acceptable that `checks.add` is now an effect?** Programs were to go on compiling, but a
  panicking action's checks are in the record only because each is recorded as it's added. A
  helper's `uses` list needn't change. But `add` can no longer be called in a `pure`, `readonly` or
  stored function or an `atomic` block, and a caller's `claim never panics` or `claim terminates`
  can't be proved across it.
- **Is it acceptable that an action that ignores its cancel can be ended?** Canceled actions were to
  behave as before, but Stet ends any isolated work that's still trying to wait 5 s and 1,000 waits
  after its cancel. Under `main`, such an action used to run on. One `tasks.uncanceled` around all
  of the work that has to finish still holds the cancel off.

## Rules that must always hold
1. No check runs before its step's action has ended and its own delay has passed since.
2. A step is complete only if its action succeeded and every check of that attempt passed.
3. A check of an earlier attempt never starts once that attempt has ended. If it was already
   running, its result is discarded, and counts for no attempt.
4. Every attempt that starts ends as exactly one of completed, retried, skipped or aborted, unless
   the operator panics.
5. Steps run in order. None is passed over without a reason, and nothing runs after an abort.
6. The report has every attempt and every check, and what it says of an ended attempt never changes.
7. Whatever an action does, if it returns or panics then its attempt reaches the operator.
8. A step whose action panicked isn't completed on that attempt, and none of its checks ever runs.

## Other rules
- A step may have no checks. It can be completed as soon as its action has succeeded.
- A failed action's checks never run and its step can't be completed, since a check might pass by
  chance. The operator retries, skips or aborts.
- The operator may retry, skip or abort at any time after the action, even if no check has failed.
- An action that panics has failed with "it panicked", also in work that it runs with `tasks.all` or
  `tasks.map`, or as it's canceled. Its record runs from its start to the panic, and has the checks
  that it had registered. If it leaves cleanups that take time, the record runs to their end, as a
  check's does. The operator may retry or skip past the bug, or abort.
- A panic in a shared value's `edit` method or in an `atomic` block ends any Stet program, even from
  an action or a check. Rules 4, 6 and 7 can't cover that.
- A panic in the operator, or in the function that lists the steps, is the caller's own. Nothing
  more starts, and there's no report.
- Work that an action or a check starts with `runs.start` is no part of it. It outlasts its attempt,
  and `run` waits for it. Once it has first waited, its panic fails neither, and reaches an operator
  whose `runs.stop_all()` set it off. Work that's started with `tasks.all` or `tasks.map` is part of
  the action or check.
- A check runs once in each attempt. It isn't polled, and has no time limit but the operator's.
- A check whose task panics or is stopped has failed, even if it goes on to say `:ok`, and the
  runbook goes on. One that holds off its stop counts as running until it ends, and can't pass.
- An action or a check that runs out of memory, or goes on trying to wait for 5 s after it's
  canceled or stopped, is reported as having panicked. So are all of an attempt's checks, if memory
  runs out as they're being started.
- Two checks may have the same name, and both count.
- `run` calls its `steps` function once.
- The operator gets an attempt only after its action has ended, so two actions never overlap.
- A negative delay is the caller's mistake, and panics. `Delay.of` returns none for one.
- If the task that called `run` is canceled, the operator still ends the open attempt, and no other
  starts. If steps were left to do, the report says `interrupted`, unless the operator aborted. An
  action that was cut short has failed, even if it said `:ok`. One that held off the cancel until
  it was done keeps its outcome.
- Tasks take turns, so an action, check or operator that computes or blocks holds up the others. A
  signal or a task that cancels the runbook directly is still heard before the next attempt starts.
  A cancel that's relayed, as when one task hears a signal and wakes another, may come too late to
  stop that attempt.
- A check that ignores its cancel doesn't hold up the next attempt, but `run` returns only once it
  has ended.
- A runbook with a skipped step is reported as `finished_with_skips`, and never as `completed`.
- A report's text escapes line breaks and other control characters in names, reasons and failures.
