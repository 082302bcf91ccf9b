# Notes

## Open questions
None.

## Rules that must always hold
1. No check runs before its step's action has ended and its own delay has passed since.
2. A step is complete only if its action succeeded and every check of that attempt passed.
3. A check of an earlier attempt never starts once that attempt has ended. If it was already
   running, its result is discarded, and counts for no attempt.
4. Every attempt that starts ends as exactly one of completed, retried, skipped or aborted, unless
   the operator panics.
5. Steps run in order. None is passed over without a reason, and nothing runs after an abort.
6. The report has every attempt and every check, and what it says of an ended attempt never changes.
7. Whatever an action does, if it returns or panics then its attempt reaches the operator.
8. A step whose action panicked isn't completed on that attempt, and none of its checks ever runs.
9. A check passes only if its last tries, as many as it needs, all passed in that attempt, each
   inside its time limit.
10. No try starts before the check's delay has passed, before the pause after its previous try has
    passed, or after its attempt has ended.
11. Every try that starts is in the report.
12. Asking the checks to look again never repeats the action or starts a new attempt.
13. Asking never removes or changes a try that has finished.
14. A check never has two tries under way at once.
15. However long an attempt stays open after a cancel, the package's memory and work don't grow
    while it waits.
16. An operator never goes on waiting for a check that nothing will try or finish.

## Other rules
- A step may have no checks. It can be completed as soon as its action has succeeded.
- A failed action's checks never run and its step can't be completed, since a check might pass by
  chance. The operator retries, skips or aborts.
- The operator may retry, skip or abort at any time after the action, even if no check has failed.
- An action that panics has failed with "it panicked", also in work that it runs with `tasks.all` or
  `tasks.map`, or as it's canceled. Its record runs from its start to the panic, and has the checks
  that it had registered. If it leaves cleanups that take time, the record runs to their end, as a
  check's does. The operator may retry or skip past the bug, or abort.
- A panic in a shared value's `edit` method or in an `atomic` block ends any Stet program, even from
  an action or a check. Rules 4, 6 and 7 can't cover that.
- A panic in the operator, or in the function that lists the steps, is the caller's own. Nothing
  more starts, and there's no report.
- Work that an action or a check starts with `runs.start` is no part of it. It outlasts its attempt,
  and `run` waits for it. Once it has first waited, its panic fails neither, and reaches an operator
  whose `runs.stop_all()` set it off. Work that's started with `tasks.all` or `tasks.map` is part of
  the action or check.
- A check may have a window, counted from when it's due (zero by default), a pause from one try's
  end to the next one's start (1 s), a number of passes in a row (one) and a time limit for each try
  (none). With none of these, it's tried once.
- A check passes as soon as it has enough passes in a row. Until then, a try that passes is followed
  by another, even once the window has closed.
- A try that fails sets the count back to zero. Another follows if it would be due no later than the
  window's close, even if it then starts late. Otherwise the check fails at once, with that failure.
- A try is canceled at its time limit. One that takes that long or longer has failed with "it timed
  out", whatever it says. If it holds off the cancel, the pause counts from its end.
- A check is running from its first try until it passes or fails, pauses included. If its attempt
  ends meanwhile, its finished tries stay in the record, and one that's under way has no result.
- A check whose task panics or is stopped fails at once, whatever is left of its window, and the
  runbook goes on. A try that holds off its stop counts as running until it ends, and can't pass.
  Even past its time limit, a stopped try has the failure that it gave, or "it was stopped" if it
  said `:ok`. A stop during a pause fails the check, and adds no try.
- The operator may ask an open attempt's checks to look again, any number of times. Asking doesn't
  wait, and does nothing if the action failed.
- A check that had failed, even by a panic or a stop, is running from the moment of asking, and
  needs all of its passes afresh. It's tried at once, or as soon as its delay and its pause have
  passed. Its window isn't extended.
- Asking changes no other check. One that's waiting or in a pause keeps its time and its passes so
  far. One with a try under way may still fail by that try, even if it was stopped before the
  asking.
- A check that's asked again has its latest result. A stop between tries isn't a try, so the report
  no longer shows that failure. If the attempt ends first, the result is discarded, or the check
  "never ran" if it has no tries at all.
- If memory is too full for a check's task to record its own end, the check fails with "it panicked"
  when the operator next waits, asks, reads the record or gives up, and that's its finish time. An
  operator that's already waiting hears at once.
- If memory runs out as a check is being restarted, it fails again with "it panicked". If it ran out
  as the attempt's checks were being started, stopped or asked, asking may do nothing in that
  attempt.
- An action or a try that runs out of memory, or goes on trying to wait for 5 s after it's canceled,
  stopped or past its time limit, is reported as having panicked. So are all of an attempt's checks,
  if memory runs out as they're being started.
- An action that ignores its cancel can be ended in that way. One `tasks.uncanceled` around all of
  the work that has to finish holds the cancel off.
- A try can only hold off a cancel, a stop or its time limit for 5 s, and checks are stopped 5 s
  after the runbook's cancel (README.md, Limits). The rules here about holding off are subject to
  that. A program that's built inside this project doesn't have the limit, so test/added/ tests it.
- `checks.add` is an effect. It can't be called in a `pure`, `readonly` or stored function or an
  `atomic` block, and a caller's `claim never panics` or `claim terminates` can't be proved across
  it. A helper's `uses` list needn't name it.
- Two checks may have the same name, and both count.
- `run` calls its `steps` function once.
- The operator gets an attempt only after its action has ended, so two actions never overlap.
- A negative delay or window, a pause or time limit that isn't above zero, or fewer than one pass is
  the caller's mistake, and panics. `Delay.of` and its like return none for one.
- If the task that called `run` is canceled, the operator still ends the open attempt, and no other
  starts. If steps were left to do, the report says `interrupted`, unless the operator aborted. An
  action that was cut short has failed, even if it said `:ok`. One that held off the cancel until
  it was done keeps its outcome.
- Tasks take turns, so an action, check or operator that computes or blocks holds up the others. A
  signal or a task that cancels the runbook directly is still heard before the next attempt starts.
  A cancel that's relayed, as when one task hears a signal and wakes another, may come too late to
  stop that attempt.
- A check that ignores its cancel doesn't hold up the next attempt, but `run` returns only once it
  has ended.
- A runbook with a skipped step is reported as `finished_with_skips`, and never as `completed`.
- A report's text escapes line breaks and other control characters in names, reasons and failures.
- The text lists a check's tries only if it has a window above zero, needs more than one pass, or
  had failed and was asked again. Neighboring tries with the same outcome and failure share a line.
