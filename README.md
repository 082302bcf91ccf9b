# verifiers

A Stet package for runbooks: ordered steps such as draining a node or restarting a service. Each
step's action registers checks, each with its own settling delay. A step completes only when they
have all passed. Otherwise the operator retries it, skips it with a reason, or aborts. The result is
a report of every attempt and every check.

## Using it

Add the package to your program with `stet add DIR ops/verifiers`, where DIR is this folder, and
put `may use Clock, tasks` below its entry in your package.stet. If your program has limits there,
this example also needs `may edit maintenance`.

```stet
import io
import ops/verifiers { Attempt, Checks, Outcome, Step }

fn start_maintenance(edit checks: Checks) -> Outcome {
  io.save("maintenance", "on") catch e { return :failed("{e}") }
  checks.add("the flag is still set", after: 2s, flag_is_set)
  :ok
}

fn flag_is_set() -> Outcome {
  flag = io.read("maintenance") catch e { return :failed("{e}") }
  if flag == "on" { :ok } else { :failed("it was changed") }
}

// Gives each attempt a minute, and each step three attempts.
fn operate(take attempt: Attempt) {
  _ = attempt.wait(1m)
  :refused(unverified) = attempt.complete() else return
  if unverified.record().position.number < 3 { unverified.retry() } else { unverified.abort() }
}

fn main() -> u8 {
  report = verifiers.run(
    () => [Step { name: "start maintenance", action: start_maintenance }],
    operate,
  )

  Console.print("{report}")
  if report.conclusion is :completed { 0 } else { 1 }
}
```

For each attempt, `run` calls the step's action, starts the clock on its checks, and calls your
operator. The checks run in the background, side by side, while the operator waits or asks a person.
A check may be a closure, and may use ports and wait.

| On an `Attempt` | What it does |
|-|-|
| `wait(timeout)` | Waits until every check has passed or one has failed. Returns `:passed`, `:failed`, `:pending` if the time ran out, or `:canceled` if its task was. The timeout is optional. |
| `wait_for_all(timeout)` | The same, but after a failure it still waits for the other checks. |
| `record()` | Returns the step, the attempt's number, and the state of the action and each check. |
| `complete()` | Completes the step. If it isn't verified, the attempt comes back in `:refused`. |
| `retry()` | Starts the step again from its action, which registers new checks. |
| `skip(reason)` | Moves on without the step. A blank reason panics, so pass what a person typed through `Reason.of`, which returns none for one. |
| `abort()` | Ends the runbook. |

When an attempt ends, its waiting checks are reported as `never_ran`. Its running ones are canceled,
and reported as `discarded` whatever they go on to say. A canceled check's sleeps end at once, so one
that polls should stop when `tasks.sleep` doesn't return `:woke`.

An action or a check that panics has failed, with "it panicked", and the runbook goes on. The
panic's message and place go to standard error. The checks that a failed action had registered are
reported as `never_ran`.

A `Report` is plain data (records.stet), and prints as text. Its times are measured from the
runbook's start. demo/main.stet is a longer example, with a hung check, retries and a skip. To build
it, run `stet build demo/main.stet -o tmp/demo`.

## Limits

- A panic in your operator, or in the function that lists the steps, is your own, as in any call.
  Nothing more starts, and there's no report.
- A panic in a shared value's `edit` method or in an `atomic` block ends any Stet program, even from
  an action or a check, and so there's no report.
- An action that goes on trying to wait for 5 s after a cancel is ended, and reported as having
  panicked. Put work that has to finish inside one `tasks.uncanceled`.
- `checks.add` records the check at once, so that a panic can't lose it. It needs no port, but can't
  be called in a `pure`, `readonly` or stored function, or in an `atomic` block.
- Work that an action or a check starts with `runs.start` is no part of it. It outlasts the attempt,
  and `run` waits for it. Once it has first waited, its panic fails neither. Use `tasks.all` or
  `tasks.map` for work that should count.
- If your actions compute and never wait, have a signal cancel the runbook directly, as
  `sockets.until_signal` does. That stops it before the next attempt. A cancel that's relayed, as
  when one task hears the signal and wakes another, may come too late to stop that attempt.

## What's proved

The ledger (ledger.stet) decides what may happen, and keeps the record. For any calls, at any times:

- A check's earliest time is its action's end plus its delay, and never before that end. It's
  allowed to start exactly when that delay has passed, its action succeeded, its attempt is still
  open, and it's still waiting.
- A step can be completed exactly when its action succeeded and every check of that attempt passed.
- An attempt has failed exactly when its action or a check has. One that's pending always has a
  check that's waiting or running.
- Once an attempt has ended, its checks are refused, and their results change nothing.
- An attempt that has ended has one ending, and its record never changes.
- Attempts follow the steps' order, and none follows an abort.
- An attempt's end, and a check's start and finish, are recorded as the times that the ledger was
  given. Every check that passed or failed has a finish, and no other does.
- The report holds every ended attempt, and `not_reached` is just the steps that had none. Its
  conclusion is the one that the attempts' endings call for, and is `completed` only if every step
  has a verified attempt.

Of the code that feeds the ledger (verifiers.stet):

- `checks.add` adds a check with its name and exact delay, and keeps those that came before.
- The operator gets an attempt only once the ledger has opened it, whether its action returned or
  panicked. One that's opened after a panic has the failure "it panicked", so the ledger never lets
  it be completed, or lets its checks run.
- A check runs if and only if the ledger allows it, once for each such answer. The ledger is asked
  with a time that was read from the clock, and the package doesn't sleep or wait for a task between
  its answer and the check's start.
- A result that's recorded for a check is the one that it returned. A panic or a stop is recorded by
  other code, which can only fail a check.
- A failure that a check returns always reaches the ledger. A pass does exactly when its task is
  then found not to have been stopped.

The proofs don't say that a call returns, or that a check's task ever asks the ledger. They assume
that each task has sole use of the ledger during a call. The last three stop at `Check.run`, the
line that calls your function, and at `was_stopped`, the line that asks the runtime. They also
assume that a check doesn't call back into this package, so they don't cover one that runs a runbook
of its own.

## What's checked

The compiler refuses an operator that could drop an attempt, put it aside or end it twice, and an
action that copies its `Checks`, so pass that to a helper with `edit`. test/misuse.sh gives it such
code, to see that it still does.

A negative delay and a blank reason are checked at run time, and panic.

## What's only tested

- Timing the action, and passing its outcome and its list of checks to the ledger.
- Running the step that the ledger names next, and ending an attempt as the operator asked.
- That what runs for a check is the function that was registered, called once.
- Starting each check once it's due, and canceling it when its attempt ends.
- Failing a check that panics or is stopped, and going on with the runbook.
- Waking an operator that waits, and what `wait` and `wait_for_all` return.
- What a canceled runbook does, and that a direct cancel arrives even if your code never waits.
- That an action's panic ends nothing but the action, and that its record has the right times and
  checks.
- What a panic in the operator or the list of steps does, and a runbook that's run inside another.
- The report's text.

Generated runbooks and operators run under many orders of tasks, and each state, time, verdict and
conclusion is compared with what the actions and checks saw (tests/rules.tests). test/large.stet
runs 20,000 steps, and 20,000 checks, on the real clock. test/panic.sh has an action panic there.
