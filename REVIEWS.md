# Reviews

## 2027-01-07, of ee6bf42

One bug was found, and it needs memory to run out.

### What was tried

A separate program imported the package as README.md says, and ran on the real clock.

- README.md's first example, and its operator that asks a person, with answers on standard input.
- `look_again` before any try, from five tasks at once, inside a race, inside an isolated call that
  then panics, in a long pause, just before an abort, and after a check has stopped every run.
- `forever` as each of a check's times, the largest number of passes, a negative timeout, and
  control characters in a reason.
- A check that ignores its time limit or overflows its stack, an action with races and deadlines of
  its own, and a late panic in a run that an action started.
- Up to 40,000 checks that finish one after another, which took no longer than their delays.
- About 120 runs that filled memory, with limits from 16 MB to 1 GB. Most gave the right report.

### Bug: when memory runs out in a check, the wait may never end, and the report is lost

Build this, and run it with `STET_MEMORY=32M`:

```stet
import ops/verifiers { Checks, Outcome, Step }

fn restart(edit checks: Checks) -> Outcome {
  checks.add("port answers", after: 0s, window: 1h, pause: 1us, () => :failed("refused"))
  :ok
}

fn main() {
  report = verifiers.run(() => [Step { name: "restart", action: restart }], attempt => {
    _ = attempt.wait()
    attempt.abort()
  })

  Console.print("{report}")
}
```

**The right answer** is that the wait ends as `:failed`, and the report has the check as "failed: it
panicked". README.md's Limits say of just this case, a long window with a short pause, "If memory
runs out, the check is reported as having panicked", and NOTES.md agrees. That's what happens at
24M, 48M and 64M.

**What it did,** in three runs of three: after 29 s, the program ended with "Deadlock: every task is
waiting for another one" and exit code 101. The attempt was never ended, and there was no report.

- With `wait(90s)`, the check makes no try after 29 s, yet the wait runs its full 90 s. The report
  then has the check as "result discarded", and says nothing of a panic.
- It depends on just where memory runs out. It also happened at 16M, and with a failure of 15 bytes
  at 26M and 33M. A pause of 1 ms and a failure of 31 bytes reached it at 16M, after three minutes.
- It doesn't need a small limit or many tries. With `STET_MEMORY=256M` and a pause of 100 ms, a
  check that adds a text of 45,000,000 bytes to a list in a shared value of its own on each try, and
  then fails, ended the program in the same way within about a second. With 30,000,000 or 60,000,000
  bytes, the report was right.

### For the owner to decide

README.md or NOTES.md allows each of these, but they could hurt a user.

1. **Asking doesn't cut a pause short.** This is NOTES.md's open question. A check with a window of
   1 h and a pause of 10 min fails its first try. The operator mends the cause and asks, and nothing
   is tried until the pause is over. The ticket says "at once", and an earlier rule of yours says
   never before the pause has passed.
2. **Asking can take a failure off a check's line, with no new try.** A check with a window of 1 min
   and a pause of 10 min fails with "refused". The operator asks, gives up after 3 s, and aborts.
   The check's line says "result discarded", though no result was, and only the try below it shows
   the failure. The default pause allows this for 1 s.
3. **A busy check can fail a healthy one.** A try that only sleeps for 10 ms, with a time limit of
   100 ms, "timed out" while another check computed for 300 ms. README.md says that checks run side
   by side, and only NOTES.md says that they take turns.
4. **Once tries have filled memory, later steps fail too,** since every try is kept. At 256M, three
   checks filled it with failures of 5,000 bytes, and the operator skipped their step. The next
   step's action ran, and its check, which only says `:ok`, "panicked". At 16M and 32M with 50 such
   checks, that action was sometimes called and then reported as failed, which invites a repeat.
