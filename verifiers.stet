// Runs a runbook: ordered steps, each with an action and the checks that show that it took effect.
//
// `run` performs a step's action, starts the clock on its checks, and hands the attempt to an
// operator, who has to complete it, retry it, skip it or abort the runbook.
//
// This file is what callers use. AGENTS.md says what each of the others does.

pub module

part actions

import runs
import tasks
import ./handle { Controls, Handle }
import ./journal { Journal, Stopwatch }
import ./ledger { Ledger, Registered }
import ./records
import ./supervisor { CheckTasks, Supervisor, TaskTable }
import ./trying { Check }

pub type ActionRecord = records.ActionRecord
pub type AttemptRecord = records.AttemptRecord
pub type CheckRecord = records.CheckRecord
pub type CheckState = records.CheckState
pub type Conclusion = records.Conclusion
pub type Delay = records.Delay
pub type Elapsed = records.Elapsed
pub type EndedAttempt = records.EndedAttempt
pub type Ending = records.Ending
pub type Outcome = records.Outcome
pub type Passes = records.Passes
pub type Pause = records.Pause
pub type Policy = records.Policy
pub type Position = records.Position
pub type Reason = records.Reason
pub type Report = records.Report
pub type Status = records.Status
pub type TimeLimit = records.TimeLimit
pub type TryRecord = records.TryRecord
pub type Window = records.Window

// The action is called once for each attempt, and registers that attempt's checks. If it panics,
// it has failed, and the runbook goes on.
pub data Step { name: Text, action: later fn(edit Checks) -> Outcome }

// The checks that an action has registered. It's unique, since a check that was added to a copy
// would never run.
//
// `remember` adds a check to the Registrations. An action's code can't reach that port itself.
pub unique type Checks { list: List<Check>, remember: later nonblocking fn(Registered) }

// Registers a check. It's first tried, in a task of its own, `after` this long from the action's
// end, and passes once `passes` tries in a row have. Its tries are `pause` apart. A failed try is
// followed by another only if that would be due within `window` of when the first was.
//
// A try is canceled at `time_limit`, and has then failed with "it timed out". If one panics or is
// stopped, the check has failed, and the runbook goes on. A try can hold off a cancel for 5 s at
// most, even with `tasks.uncanceled`.
pub fn Checks.add(
  edit self,
  take name: Text,
  after: Delay,
  window: Window = records.default_window,
  pause: Pause = records.default_pause,
  passes: Passes = records.default_passes,
  time_limit: TimeLimit? = none,
  take probe: later fn() -> Outcome,
) {
  // No check is dropped or merged with another, and its delay and policy are kept exactly.
  claim @list.size == old @list.size + 1
    and @list.last() is some(added)
    and added.registered.name == old name
    and added.registered.delay == after
    and added.registered.policy == Policy { window, pause, passes, time_limit }
  claim every at, check in old @list { @list[at].registered == check.registered }

  registered = Registered {
    name,
    delay: after,
    policy: Policy { window, pause, passes, time_limit },
  }

  @remember(registered)
  @list.push(Check { registered, probe })
}

// Runs the steps in order, and calls `operate` with each attempt once its action has ended. If
// the task is canceled, the operator still ends the open attempt, and no other one starts.
//
// `steps` is a function because actions and checks can only be written inside this call.
pub fn run(steps: scope fn() -> List<Step>, operate: scope fn(take Attempt)) -> Report
    uses Clock, tasks {
  started_at = Clock.now()
  stopwatch = Stopwatch.start()
  with Journal = Ledger.new(), Registrations = RegisteredChecks {}, CheckTasks = TaskTable.new() {
    names = runs.scope(() => {
      runbook = steps()
      while Journal.next_position() is some(next) and runbook.get(next.step_index) is some(step) {
        give_way()
        if tasks.is_canceled() { break }
        operate(begin_attempt(step, stopwatch))
      }

      runbook.map(step => step.name)
    })

    Journal.take_report(names, started_at)
  }
}

// One attempt at a step. A program doesn't compile if it could drop one, or end one twice.
pub unique type Attempt { handle: Handle } must finish

// If a step can't be completed, its attempt comes back, and still has to be ended.
pub type Completion = completed | refused(Attempt)

// A copy of the attempt's record, as it stands now.
pub fn Attempt.record(self) -> AttemptRecord { @handle.up_to_date().record() }

// `pending` means that the wait's time ran out, and `canceled` that its task was canceled or is
// past its deadline, so that waiting again won't help.
pub type Verdict = passed | failed | pending | canceled

// Waits until every check has passed, or the action or a check has failed. However this ends, the
// checks go on until the attempt does, or until 5 s after the runbook is canceled.
pub fn Attempt.wait(self, timeout: Duration = forever) -> Verdict uses tasks {
  @wait_until(timeout, controls => controls.status() is not :pending)
}

// Like `wait`, but it doesn't end at a failure while other checks have still to finish.
pub fn Attempt.wait_for_all(self, timeout: Duration = forever) -> Verdict uses tasks {
  @wait_until(timeout, controls => not controls.has_unfinished_checks())
}

fn Attempt.wait_until(
  self,
  timeout: Duration,
  is_over: nonblocking fn(Controls) -> Bool,
) -> Verdict {
  // The wait below may end at once, and a loop around this mustn't starve the checks.
  give_way()

  match @handle.wait_until(timeout, is_over) {
    some(status) => if status is :passed { :passed } else { :failed }
    none => if tasks.is_canceled() { :canceled } else { :pending }
  }
}

// Asks the checks to look again, and doesn't wait. Each one that had failed is running from now on,
// needs all of its passes afresh, and is tried as soon as its delay and its pause allow. The others
// go on as they were. From 5 s after the runbook is canceled, this does nothing.
pub fn Attempt.look_again(self) uses tasks { @handle.up_to_date().supervisor.wake_restarter() }

// Completes the step, if its action succeeded and every check has passed. It doesn't wait.
pub fn Attempt.complete(take self) -> Completion uses tasks {
  if not @handle.complete() { return :refused(self) }
  @release()
  :completed
}

// Ends this attempt, so that the step starts again from its action.
pub fn Attempt.retry(take self) uses tasks { @give_up(:retried) }

// Ends this attempt, so that the runbook moves on without it.
pub fn Attempt.skip(take self, take reason: Reason) uses tasks { @give_up(:skipped(reason)) }

// Ends this attempt and the runbook.
pub fn Attempt.abort(take self) uses tasks { @give_up(:aborted) }

fn Attempt.give_up(take self, ending: Ending) {
  if not @handle.up_to_date().end(ending) { panic("only completing an attempt can be refused") }
  @release()
}

fn Attempt.release(take self) {
  Attempt { handle } = take self
  handle.cancel_checks()
}

// Lets other tasks run, since a cancel can't arrive until they do, and the caller's code may never
// wait. The first sleep lets a signal or a timer wake its task, and the second lets that task run.
fn give_way() {
  for _ in 0..2 { _ = tasks.sleep(0s) }
}

// No other code that a caller can reach asks to start a try, runs it, or says what its result was.
claim never uses Journal.start_try except [Check.try_if_allowed]
claim never uses Check.call_probe except [Check.try_if_allowed]
claim never uses Journal.finish_try except [Check.try_if_allowed]
