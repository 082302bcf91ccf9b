# verifiers

This is a Stet package for running a runbook, which is a list of steps such as draining a node,
restarting a service and switching traffic. Use it when a step shouldn't count as done until you've
seen that it took effect: the queue is empty, the port answers, or the replica has caught up.

Each *step* has an *action*, which does the work and registers *checks*. Each check waits out its
own settling delay, and then looks at the system. One go at a step is an *attempt*, and one call of
a check is a *try*. You supply the *operator*, a function that decides how each attempt ends. It can
complete the step only if the action succeeded and all of its checks have passed. Otherwise it
retries the step, skips it with a reason, or aborts the runbook. The result is a report of every
attempt and every check.

## A first runbook

Start in an empty folder. Make a program there, and add this package to it. In place of
`../verifiers`, give the folder that this README is in.

```sh
stet new . tool empty
stet add ../verifiers ops/verifiers
```

Add the two marked lines to package.stet, and leave the others as they are. The first lets this
example write its file, and the second lets the package read the clock and run tasks.

```
stet 55 sha384:…

// All that this program may access. If its code needs more, stet check says what to add.
limits src/main.stet
  may run nothing
  may edit maintenance  // Add this line.

package ops/verifiers sha384:…
  may use Clock, tasks  // Add this line.
```

Replace src/main.stet with this program. Its one step sets a flag in a file, and checks 2 s later
that the flag is still set.

```stet
import io
import ops/verifiers { Attempt, Checks, Outcome, Step }

fn start_maintenance(edit checks: Checks) -> Outcome {
  io.save("maintenance", "on") catch e { return :failed("{e}") }
  checks.add("the flag is still set", after: 2s, flag_is_set)
  :ok
}

fn flag_is_set() -> Outcome {
  flag = io.read("maintenance") catch e { return :failed("{e}") }
  if flag == "on" { :ok } else { :failed("it was changed") }
}

// Gives each attempt a minute, and each step three attempts.
fn operate(take attempt: Attempt) {
  _ = attempt.wait(1m)
  :refused(unverified) = attempt.complete() else return
  if unverified.record().position.number < 3 { unverified.retry() } else { unverified.abort() }
}

fn main() -> u8 {
  report = verifiers.run(
    () => [Step { name: "start maintenance", action: start_maintenance }],
    operate,
  )

  Console.print("{report}")
  if report.conclusion is :completed { 0 } else { 1 }
}
```

Then run it.

```sh
stet run
```

It prints this report, with your own date. The times count from the runbook's start, and may differ
by a few milliseconds.

```
Runbook started at 2027-01-07T20:20:56.235006Z
start maintenance, attempt 1: completed at 2.005s
  action: ran from 0.000s to 0.004s, succeeded
  check the flag is still set: due at 2.004s, ran from 2.005s to 2.005s, passed
Runbook completed
```

A `Report` is also plain data, whose fields are in records.stet. demo/main.stet is a longer example,
with a hung check, retries and a skip. To see it, run `stet run demo/main.stet` in this package's
folder.

## What an operator can do

For each attempt, `run` calls the step's action, starts the clock on its checks, and calls your
operator. The checks run in the background while the operator waits or asks a person, and none waits
for another to finish. A check may be a closure, and may use ports and wait. The operator has to end
the attempt in one of the last four ways here.

| On an `Attempt` | What it does |
|-|-|
| `wait(timeout)` | Waits until every check has passed or one has failed. Returns `:passed`, `:failed`, `:pending` if the time ran out, or `:canceled` if its task was. The timeout is optional. |
| `wait_for_all(timeout)` | The same, but after a failure it still waits for the other checks. |
| `record()` | Returns the step, the attempt's number, and the state of the action and each check. |
| `look_again()` | Asks the checks to look again, without repeating the action. It doesn't wait. See below. |
| `complete()` | Completes the step. If it isn't verified, the attempt comes back in `:refused`. |
| `retry()` | Starts the step again from its action, which registers new checks. |
| `skip(reason)` | Moves on without the step. A blank reason panics, so pass what a person typed through `Reason.of`, which returns none for one. |
| `abort()` | Ends the runbook. |

When an attempt ends, its waiting checks are reported as `never_ran`. Its running ones are canceled,
and reported as `discarded` whatever they go on to say. A canceled check's sleeps end at once, so
one that polls should stop when `tasks.sleep` doesn't return `:woke`.

An action or a check that panics has failed, with "it panicked", and the runbook goes on. The
panic's message and place go to standard error, for up to 20 panics a second (see Limits). The
checks that a failed action had registered are reported as `never_ran`.

A check is *stopped* if your code calls Stet's `runs.stop_all()`, or if it's still unfinished 5 s
after the runbook is canceled. It has then failed.

## A check that keeps trying

If you don't know how long a system will take to settle, give the check a window. This one first
looks 5 s after the action, and then 10 s after each try, until it has found the queue empty twice
in a row.

```stet
fn drain(edit checks: Checks) -> Outcome {
  io.save("draining", "on") catch e { return :failed("{e}") }
  checks.add("queue empty", after: 5s, window: 60s, pause: 10s, passes: 2, time_limit: 3s, () => {
    jobs = io.list_names("queue") catch e { return :failed("{e}") }
    if jobs.is_empty() { :ok } else { :failed("{jobs.size} jobs are left") }
  })

  :ok
}
```

```
  check queue empty: due at 5.000s, ran from 5.000s to 35.000s, passed
    tries 1 to 2: ran from 5.000s to 15.000s, failed: 3 jobs are left
    tries 3 to 4: ran from 25.000s to 35.000s, passed
```

Give any of these, in this order. With none, a check is tried once.

| Option | Default | What it does |
|-|-|-|
| `window` | `0s` | Counts from when the check is due. A failed try is followed by another if that would be due by the window's close. Otherwise the check fails at once, with that try's failure. |
| `pause` | `1s` | The time from the end of one try to the start of the next. |
| `passes` | `1` | How many tries in a row have to pass. Until then, a pass is followed by another try, even once the window has closed. |
| `time_limit` | none | Cancels a try after this long. One that takes this long or longer has failed with "it timed out", whatever it says. |

Leave some slack in the window. On a real clock each try and pause runs slightly long, so a window
of 3 s with a pause of 1 s gives three tries, since the fourth would be due just after the close.
For four, make it 3.5 s.

The check is running until it passes or fails, pauses included, so a failed try with another to come
doesn't end the operator's wait. A try that panics or is stopped fails the check at once. Each new
attempt starts with a new window, and no passes.

A check's record lists its `tries`, and `record()` has those so far. The text shows them if the
check has a window above zero, needs more than one pass, or had failed and was asked again.

## Asking the checks to look again

If you've mended the cause of a failure by hand, `look_again` verifies the step without repeating
its action. This operator lets a person do that as often as they like.

```stet
fn operate(take attempt: Attempt) {
  while attempt.wait_for_all() is :failed and wants_another_look() { attempt.look_again() }
  if attempt.complete() is :refused(unverified) { unverified.abort() }
}

fn wants_another_look() -> Bool {
  Console.print("The step has failed. Mend the cause and type y to look again, or n to abort.")
  answer = io.read_stdin_line(100) catch _ { return false }
  answer is some(line) and line == "y".bytes
}
```

```
  check port answers: due at 2.000s, ran from 2.000s to 40.000s, passed
    try 1: ran from 2.000s to 2.000s, failed: refused
    try 2: ran from 40.000s to 40.000s, passed
```

- A check that had failed, even by a panic or a stop, is running from the moment of asking, so the
  attempt is pending and `wait` waits for it. It's tried at once, and needs all of its passes
  afresh. Its window isn't extended, so once that has closed, one failed try fails it again.
- **No try starts before its check's delay or pause has passed.** If you ask sooner, the try comes
  as soon as it has. So asking doesn't hurry a check that's waiting or in a pause.
- A check that has passed, or has a try under way, is left alone. If the action failed, asking does
  nothing.

New tries follow the old ones in the check's record. Its `round` is how many times it had failed and
was asked again, and `earlier_tries` is how many tries it had the last time.

## Limits

Those that you're likeliest to meet come first.

- **Checks take turns, so one that computes or blocks can make another time out.** Until it waits or
  returns, it holds up the other checks and the operator, and their time limits go on running. If a
  check computes for 300 ms while another, whose limit is 200 ms, is in a sleep of 100 ms, that one
  fails with "it timed out". An operator that computes or blocks holds up the checks in the same
  way.
- **A time limit only ends a try's waits.** A try that computes or blocks runs to its end. One that
  goes on trying to wait for 5 s past its time limit is ended and reported as having panicked, and
  its check fails at once, whatever is left of its window.
- **A panic in your operator loses the report.** So does one in the function that lists the steps.
  The panic is your own, as in any call, and nothing more starts.
- **Checks get at most 5 s past a cancel or a deadline, whatever you do inside the runbook to hold
  it off.** Stet sets this limit on an added package's background work, which includes any
  `runs.start` inside the runbook. Actions and the operator don't have it.
  - A try's `tasks.uncanceled` work is cut off 5 s after its attempt ends, its time limit or a
    deadline of its own passes, it's stopped or the runbook is canceled. Only the result of its
    wait says so. If work such as removing a test record may take longer, leave it to the operator,
    or do it after `run` returns.
  - 5 s after the runbook is canceled, each unfinished check is stopped, and fails with "it was
    stopped" unless its try gives another failure. From then on no try starts, and `look_again`
    does nothing. For checks to outlast a cancel, put `tasks.uncanceled` around the whole call of
    `run`. The runbook then never hears of the cancel, so it's up to your operator to abort.
- **An action that goes on trying to wait for 5 s after a cancel is ended,** and reported as having
  panicked. Put an action's work that has to finish inside one `tasks.uncanceled`.
- **A cancel may come one attempt late if your actions compute and never wait.** That can happen
  when it's relayed, as when one task hears a signal and wakes another. Have the signal cancel the
  runbook directly, as `sockets.until_signal` does, and no further attempt starts.
- **Work that an action or a check starts with `runs.start` is no part of it.** That work outlasts
  the attempt, and `run` waits for it. Once it has first waited, its panic fails neither the action
  nor the check. Use `tasks.all` or `tasks.map` for work that should count.
- **Stet logs at most 20 panics a second,** for the whole program, and doesn't say that it has left
  any out. The report still has each as "it panicked". The package has no access to the log, so it
  can't add them. To be sure of a message, run the action's or check's work in this, which puts it
  in the report:

  ```stet
  import runtime
  import tasks

  fn explained(work: concurrent fn() -> Outcome) -> Outcome {
    tasks.isolated(work) catch tasks.StopReport(_) {
      stop = runtime.last_stop() else return :failed("it panicked")
      :failed("{stop.kind} at {stop.file}:{stop.line}: {stop.message}")
    }
  }
  ```

  The panic is then an ordinary failure, so a check with a window tries again. An action has to call
  `checks.add` outside `work`.
- **`checks.add` can't be called in a `pure`, `readonly` or stored function, or in an `atomic`
  block.** It needs no port, but it records the check at once, so that a panic can't lose it.
- **A panic in a shared value's `edit` method or in an `atomic` block ends the whole program,** as
  it does in any Stet program. That's so even in an action or a check, and there's then no report.
- **Every try is kept, so a long window with a short pause takes memory.** A million tries with
  short failures take about 75 MB. If memory runs out, the check is reported as having panicked, and
  your operator's wait ends. Making the report copies no try, but `record()` copies them all.
- **Tries that fill memory can fail later steps too,** since they're kept after their attempt ends.
  Retrying or skipping the step frees none of them. A later check may then be reported as having
  panicked, and so may an action that has already done some of its work.
- **A full memory costs you the report if it ends your operator.** Stet doesn't do that to `main`,
  but may if you call `run` inside `tasks.isolated`, a worker or a request. Your own
  `runs.stop_all()` may also panic when memory is full.

## What's proved

The proofs cover what the package allows and what it records, given the steps, times and results
that reach it, in any order. Most of the work of getting those to it is only tested, as listed
below.

**Steps and attempts**

- A step can be completed exactly when its action succeeded and every check of that attempt passed.
- An attempt has failed exactly when its action or one of its checks has. One that's pending always
  has a check that's waiting or running.
- The operator only gets an attempt that's in the record, whether its action returned or panicked.
  If the attempt had to be recorded after a panic, its action has failed with "it panicked".
- Attempts follow the steps' order, and none follows an abort.
- An attempt that has ended has one ending, and its record never changes. No try of its checks is
  allowed from then on, and a late result changes nothing.

**Checks and tries**

- `checks.add` adds a check with its name, delay and options exactly, and keeps those that came
  before.
- A check's earliest time is its action's end plus its delay, and never before that end.
- A try is allowed exactly when its action succeeded, its attempt is still open, its check is
  waiting or running, the delay has passed, and any try before it finished at least a pause ago.
- A try is made exactly when the package has asked and found it allowed, and once each time. It
  asks with a time from the clock, and doesn't sleep or wait between the answer and the try's start.
- Every try that's allowed is recorded, and stays in its attempt's record. One that has finished
  never changes, and a check's record never has two under way.
- A try that returns is judged by its own answer. A pass counts only if the try wasn't stopped, and
  is timed to a reading of the clock from after it returned. A panic or a stop can only fail a
  check.
- Unless it panics or is stopped, a try that finishes at its time limit or later has failed with "it
  timed out", and one that's in time has the outcome that it gave. If that's a failure, the check
  goes on exactly when the next try would be due by the window's close, and otherwise fails with it.
- A check has passed only if its last tries, as many as it needs, all passed in that attempt, each
  inside its time limit. Tries from before it last failed and was asked again don't count. It passes
  as soon as it has enough.
- When the package looks for checks that have lost their tasks, it fails one only after finding
  that it has no task. That this finding is right is only tested.

**Asking the checks to look again**

- A request that reaches a check changes it exactly when it has failed and its attempt is open. It's
  then running, with the same tries, delay and window, and nothing that's left from before the
  request can start a try or give a result. If the action failed, the request changes nothing.
- Restarting the failed checks never calls an action, or starts or ends an attempt. That the rest of
  `look_again` doesn't either is only tested.

**The report**

- The report holds every attempt that ended, as it was, and `not_reached` is just the steps that had
  none.
- Its conclusion is the one that the attempts' endings call for. It's `completed` only if every step
  has an attempt whose action succeeded and whose checks all passed.
- An attempt's end, and a check's or a try's start and finish, are recorded as the times that came
  with them. Every check that passed or failed has a finish, and no other does.

The proofs stop short in these ways:

- They don't say that anything ever happens: that a check is tried, that its result gets recorded if
  memory runs out, or that an operator's wait ends.
- They take two things on trust, which are only tested. One is that a try calls your function under
  its time limit and passes on its answer, and the other is telling whether a try was stopped.
- What they say of making a try and judging its answer doesn't cover a check that runs a runbook of
  its own.
- They assume that only one task changes a runbook's record at a time.

## What's checked

The compiler refuses an operator that could drop an attempt, put it aside or end it twice, and an
action that copies its `Checks`, so pass that to a helper with `edit`. test/misuse.sh gives it such
code, to see that it still does.

A negative delay or window, a pause or time limit that isn't above zero, fewer than one pass and a
blank reason are checked at run time, and panic.

## What's only tested

- An action's times, its outcome and its checks, with their options, reach its attempt's record.
- An action and its tries are timed from the same start, which a delay needs in order to hold on the
  real clock.
- The step that runs is the one that's next, and an attempt ends as the operator asked.
- Each try calls the function that was registered, once. It starts when it's due, and is canceled at
  its time limit or when its attempt ends.
- A check fails if it panics, is stopped or loses its task to a full memory, and the runbook goes
  on.
- An action's panic ends nothing but the action, and its record has the right times and checks.
- An operator that waits is woken, and `wait` and `wait_for_all` return the right verdict.
- `look_again` doesn't wait, reaches every check, even after a stop, and gets each failed one tried
  again. No call of a check's function overlaps another.
- A canceled runbook starts no further attempt, and a direct cancel arrives even if your code never
  waits. An attempt that stays open after a cancel takes no more memory or work as it waits.
- A panic in the operator or in the list of steps is the caller's, and a runbook that's run inside
  another has a record of its own.
- The report is made once, at the end, from all of the runbook's steps, and copies no try. Its text
  says what its data does.

Generated runbooks and operators run under many orders of tasks, and each state, try, time, verdict
and conclusion is compared with what the actions and checks saw (tests/rules.tests). The scripts in
test/ use the real clock. They run the first example above, 20,000 each of steps, checks, tries and
requests to look again, an action that panics, and tries that run out of time.

The 5 s limit on checks only applies once the package is added, so test/added.sh adds it to the
program in test/added/, and tests cancels, a full memory and many panics there. slow/memory.sh fills
that program's memory with tries, and is run by hand.
