# Reviews

## 2027-01-07, of ee6bf42

One bug was found, and it needs memory to run out.

### What was tried

A separate program imported the package as README.md says, and ran on the real clock.

- README.md's first example, and its operator that asks a person, with answers on standard input.
- `look_again` before any try, from five tasks at once, inside a race, inside an isolated call that
  then panics, in a long pause, just before an abort, and after a check has stopped every run.
- `forever` as each of a check's times, the largest number of passes, a negative timeout, and
  control characters in a reason.
- A check that ignores its time limit or overflows its stack, an action with races and deadlines of
  its own, and a late panic in a run that an action started.
- Up to 40,000 checks that finish one after another, which took no longer than their delays.
- About 120 runs that filled memory, with limits from 16 MB to 1 GB. Most gave the right report.

### Bug: when memory runs out in a check, the wait may never end, and the report is lost

Build this, and run it with `STET_MEMORY=32M`:

```stet
import ops/verifiers { Checks, Outcome, Step }

fn restart(edit checks: Checks) -> Outcome {
  checks.add("port answers", after: 0s, window: 1h, pause: 1us, () => :failed("refused"))
  :ok
}

fn main() {
  report = verifiers.run(() => [Step { name: "restart", action: restart }], attempt => {
    _ = attempt.wait()
    attempt.abort()
  })

  Console.print("{report}")
}
```

**The right answer** is that the wait ends as `:failed`, and the report has the check as "failed: it
panicked". README.md's Limits say of just this case, a long window with a short pause, "If memory
runs out, the check is reported as having panicked", and NOTES.md agrees. That's what happens at
24M, 48M and 64M.

**What it did,** in three runs of three: after 29 s, the program ended with "Deadlock: every task is
waiting for another one" and exit code 101. The attempt was never ended, and there was no report.

- With `wait(90s)`, the check makes no try after 29 s, yet the wait runs its full 90 s. The report
  then has the check as "result discarded", and says nothing of a panic.
- It depends on just where memory runs out. It also happened at 16M, and with a failure of 15 bytes
  at 26M and 33M. A pause of 1 ms and a failure of 31 bytes reached it at 16M, after three minutes.
- It doesn't need a small limit or many tries. With `STET_MEMORY=256M` and a pause of 100 ms, a
  check that adds a text of 45,000,000 bytes to a list in a shared value of its own on each try, and
  then fails, ended the program in the same way within about a second. With 30,000,000 or 60,000,000
  bytes, the report was right.

### For the owner to decide

README.md or NOTES.md allows each of these, but they could hurt a user.

1. **Asking doesn't cut a pause short.** This is NOTES.md's open question. A check with a window of
   1 h and a pause of 10 min fails its first try. The operator mends the cause and asks, and nothing
   is tried until the pause is over. The ticket says "at once", and an earlier rule of yours says
   never before the pause has passed.
2. **Asking can take a failure off a check's line, with no new try.** A check with a window of 1 min
   and a pause of 10 min fails with "refused". The operator asks, gives up after 3 s, and aborts.
   The check's line says "result discarded", though no result was, and only the try below it shows
   the failure. The default pause allows this for 1 s.
3. **A busy check can fail a healthy one.** A try that only sleeps for 10 ms, with a time limit of
   100 ms, "timed out" while another check computed for 300 ms. README.md says that checks run side
   by side, and only NOTES.md says that they take turns.
4. **Once tries have filled memory, later steps fail too,** since every try is kept. At 256M, three
   checks filled it with failures of 5,000 bytes, and the operator skipped their step. The next
   step's action ran, and its check, which only says `:ok`, "panicked". At 16M and 32M with 50 such
   checks, that action was sometimes called and then reported as failed, which invites a repeat.

## 2027-01-07, of ae192e1

Four bugs were found. **The first three only show when the package is added with `stet add`,** as
README.md says. The same programs give the right answer when they're built inside this project,
where all of its tests run. The code is as it was at the review above, so that bug is still open.

### What was tried

A separate program added the package, and ran on the real clock. Apart from the bugs, these all gave
the right answer:

- A cancel and a deadline in 15 kinds of action, including races, child processes and a nested
  runbook. Real signals while an action or the operator computes, with up to 20,000 checks.
- A prompt on a terminal and on a pipe while checks run, and Ctrl-C at that prompt.
- Checks that call a slow HTTP server over pooled connections, through time limits and retries, and
  that run a child which ignores its signal. A child that an action starts and keeps.
- 35,000 tries that said `:ok` after their time limit had cut them short. None passed.
- Stops, cleanups, and panics in runs and races, set off from inside an action or a check.
- Unicode line breaks, text that looks like an escape, and failures of several megabytes.
- 300,000 checks at once, 400,000 retries, and 400,000 runbooks in a row, which leaked no memory.

### Bug 1: 5 s after a cancel, an open attempt takes all of the machine's memory

Build this, run it, and press Ctrl-C once, after about a second. **Set `STET_MEMORY=256M` unless
you're ready to kill it.**

```stet
import sockets
import tasks
import ops/verifiers { Checks, Outcome, Step }

fn restart(edit checks: Checks) -> Outcome {
  _ = tasks.uncanceled(1m, () => tasks.sleep(7s))  // Work that has to finish.
  checks.add("port answers", after: 1s, () => :ok)
  :ok
}

fn main() {
  (report, _) = sockets.until_signal([:int, :term], 1m, () => {
    verifiers.run(() => [Step { name: "restart", action: restart }], attempt => {
      _ = attempt.wait()
      attempt.abort()
    })
  })

  Console.print("{report}")
}
```

**The right answer** is a report at 7 s, with the action as succeeded and the check as "never ran".
README.md says to put work that has to finish inside one `tasks.uncanceled`, and NOTES.md says that
the operator of a canceled runbook still ends the open attempt. Built inside this project, the
program prints that report, and uses 1 MB.

**What it did,** in three runs of three: from 7 s on, its memory grew by about 1.4 GB a second, and
it printed nothing. I killed it at 4 GB. A second Ctrl-C ends it, with no report. A program like bug
2's, left alone on a machine with 24 GB, had 22 GB and no report after ten minutes.

- With `STET_MEMORY` at 256M or 2G, it fills that, logs 20 "Memory" stops, and then gives a report.
- It needs an attempt with a check that's still open 5 s after the cancel. Holding it for 4 s, or
  with no checks, is fine. A deadline and `tasks.cancel_when` set it off as a signal does.
- It also happens if the operator spends 7 s on a rollback in `tasks.uncanceled`, even when every
  check has passed, or if the action or the operator computes for 7 s after the cancel.
- The package at 6434bcd, before `look_again`, ends at 7 s in 1 MB, though with bug 2's "it was
  stopped". The ticket says that an operator that never asks sees no change.

### Bug 2: 5 s after a cancel, healthy checks fail with "it was stopped"

Run `tasks.limit_waits(100ms, () => verifiers.run(…))`, with a step whose check has a delay of 7 s
and says `:ok`. The operator calls `tasks.uncanceled(1m, () => attempt.wait())`, and then completes
the step, or aborts if that's refused. Set `STET_MEMORY=256M`, because of bug 1.

**The right answer** is that the check passes at 7 s, and the step is completed. `wait`'s comment
says that "the checks go on until the attempt does", and so does the test "the operator of a
canceled runbook can still ask". Nothing in the program stops a check.

**What it did:** the wait ended after 5 s, and the step couldn't be completed. The report had "check
late: due at 7.000s, failed: it was stopped". This also happens at 6434bcd, which lacks bug 1.

### Bug 3: a try's `tasks.uncanceled` work is cut off after 5 s, and nothing says so

A check with no delay calls `tasks.uncanceled(1m, () => tasks.sleep(8s))`, which stands for work
that has to finish, such as removing a test record. The operator aborts after 100 ms. The runbook
isn't canceled.

**The right answer** is that the sleep returns `:woke` after 8 s, and `run` returns then. README.md
gives `tasks.uncanceled` as the way to get past the 5 s limit, and the test "a check that ignores
its cancel can't answer for the next attempt" has a try hold off a cancel for a minute.

**What it did:** the sleep returned `:canceled` after 5.1 s, with nothing in the report or on
standard error to show it. With a time limit of 100 ms in place of the abort, it returned
`:timed_out` after 5.1 s. So did the same work in the action of a runbook that such a try runs, and
in a `runs.start` of a canceled runbook's action. An action's own work does get its 8 s.

### Bug 4: after 20 panics in a second, the next one's message and place are lost

One step registers 20 checks with no delay, as for 20 nodes, and each calls `panic("first bug")`.
The operator calls `wait_for_all` and skips it. The next step's action calls `panic("second bug")`.

**The right answer** has "second bug" and its place on standard error. README.md says that a panic's
message and place go there, and the report only has "it panicked".

**What it did,** in three runs of three: standard error had "first bug" 20 times, and nothing else,
not even a line to say that a panic was left out. The same happens to a 21st check. With 19 checks,
or 1.1 s between the steps, "second bug" is there.

### For the owner to decide

README.md or NOTES.md allows each of these, but they could hurt a user.

1. **A blank reason loses the whole report.** `skip("")` at the second step ended the program with
   exit code 101, and no record that the first step had run. A caller that passes on what a person
   typed, without `Reason.of`, compiles with no warning.
2. **Asking can remove a failure from the report.** A check that needs two passes is stopped in its
   pause, and the operator's wait ends as `:failed`. After `look_again`, the report only has "tries
   1 to 3: … passed". The ticket says that "the report still shows the failure", though of tries.
3. **A check that polls in a plain loop loses its window.** With a window of 1 min and a time limit
   of 1 s, a check looped around `tasks.sleep(100ms)` and ignored its result. Past the limit, it
   went around 62 million times in 5 s, and then failed with "it panicked" after that one try.
