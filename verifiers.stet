// Runs a runbook: ordered steps, each with an action and the checks that show that it took effect.
//
// `run` performs a step's action, starts the clock on its checks, and hands the attempt to an
// operator, who has to complete it, retry it, skip it or abort the runbook.

pub module

import runs
import tasks
import ./ledger { Ledger }
import ./records

pub type ActionRecord = records.ActionRecord
pub type AttemptRecord = records.AttemptRecord
pub type CheckRecord = records.CheckRecord
pub type CheckState = records.CheckState
pub type Conclusion = records.Conclusion
pub type Delay = records.Delay
pub type Elapsed = records.Elapsed
pub type EndedAttempt = records.EndedAttempt
pub type Ending = records.Ending
pub type Outcome = records.Outcome
pub type Position = records.Position
pub type Reason = records.Reason
pub type Report = records.Report
pub type Status = records.Status

// The action is called once for each attempt.
pub data Step { name: Text, action: later fn() -> Outcome }

// Each call of `run` has a ledger of its own.
shared port Journal = Ledger { next_position, open_attempt, open_record, end_attempt, report }

// Runs the steps in order, and calls `operate` with each attempt once its action has ended.
//
// `steps` is a function because actions and checks can only be written inside this call.
pub fn run(steps: scope fn() -> List<Step>, operate: scope fn(take Attempt)) -> Report
    uses Clock, tasks {
  started_at = Clock.now()
  origin = Clock.monotonic()
  with Journal = Ledger.new() {
    runs.scope(() => {
      runbook = steps()
      while Journal.next_position() is some(next) and runbook.get(next.step_index) is some(step) {
        operate(begin_attempt(step, origin))
      }

      Journal.report(runbook.map(step => step.name), started_at)
    })
  }
}

fn begin_attempt(step: Step, origin: MonotonicTime) -> Attempt {
  started_at = since(origin)
  outcome = step.action()
  action = ActionRecord { started_at, ended_at: since(origin), outcome }
  _ = Journal.open_attempt(step.name, action, [])

  Attempt {
    read: () => Journal.open_record(),
    end: ending => Journal.end_attempt(ending, since(origin)),
  }
}

fn since(origin: MonotonicTime) -> Elapsed { Clock.monotonic() - origin }

// One attempt at a step. A program doesn't compile if it could drop one, or end one twice.
//
// The operator's code is written outside `run`'s `with`, so it can't reach the Journal. These
// functions were written inside, and can.
pub unique type Attempt {
  read: later nonblocking fn() -> AttemptRecord,
  end: later nonblocking fn(Ending) -> Bool,
} must finish

// If a step can't be completed, its attempt comes back, and still has to be ended.
pub type Completion = completed | refused(Attempt)

// A copy of the attempt's record, as it stands now.
pub fn Attempt.record(self) -> AttemptRecord { @read() }

// Completes the step, if its action succeeded and every check has passed. It doesn't wait.
pub fn Attempt.complete(take self) -> Completion {
  if not @end(:completed) { return :refused(self) }
  @release()
  :completed
}

// Ends this attempt, so that the step starts again from its action.
pub fn Attempt.retry(take self) { @give_up(:retried) }

// Ends this attempt, so that the runbook moves on without it.
pub fn Attempt.skip(take self, take reason: Reason) { @give_up(:skipped(reason)) }

// Ends this attempt and the runbook.
pub fn Attempt.abort(take self) { @give_up(:aborted) }

fn Attempt.give_up(take self, ending: Ending) {
  if not @end(ending) { panic("only completing an attempt can be refused") }
  @release()
}

fn Attempt.release(take self) { Attempt { .. } = take self }
