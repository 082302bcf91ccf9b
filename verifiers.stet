// Runs a runbook: ordered steps, each with an action and the checks that show that it took effect.
//
// `run` performs a step's action, starts the clock on its checks, and hands the attempt to an
// operator, who has to complete it, retry it, skip it or abort the runbook.

pub module

import runs
import tasks
import ./journal { Journal, Stopwatch }
import ./ledger { CheckId, Ledger, Registered }
import ./records
import ./trying { Check }

pub type ActionRecord = records.ActionRecord
pub type AttemptRecord = records.AttemptRecord
pub type CheckRecord = records.CheckRecord
pub type CheckState = records.CheckState
pub type Conclusion = records.Conclusion
pub type Delay = records.Delay
pub type Elapsed = records.Elapsed
pub type EndedAttempt = records.EndedAttempt
pub type Ending = records.Ending
pub type Outcome = records.Outcome
pub type Passes = records.Passes
pub type Pause = records.Pause
pub type Policy = records.Policy
pub type Position = records.Position
pub type Reason = records.Reason
pub type Report = records.Report
pub type Status = records.Status
pub type TimeLimit = records.TimeLimit
pub type TryRecord = records.TryRecord
pub type Window = records.Window

// The action is called once for each attempt, and registers that attempt's checks. If it panics,
// it has failed, and the runbook goes on.
pub data Step { name: Text, action: later fn(edit Checks) -> Outcome }

// The checks that an action has registered. It's unique, since a check that was added to a copy
// would never run.
//
// `remember` adds a check to the Registrations. An action's code can't reach that port itself.
pub unique type Checks { list: List<Check>, remember: later nonblocking fn(Registered) }

// No other code asks to start a try, runs it, or says what its result was.
claim never uses Journal.start_try except [Check.try_if_allowed]
claim never uses Check.call_probe except [Check.try_if_allowed]
claim never uses Journal.finish_try except [Check.try_if_allowed]

// Registers a check. It's first tried, in a task of its own, `after` this long from the action's
// end, and passes once `passes` tries in a row have. Its tries are `pause` apart. A failed try is
// followed by another only if that would be due within `window` of when the first was.
//
// A try is canceled at `time_limit`, and has then failed with "it timed out". If one panics or is
// stopped, the check has failed, and the runbook goes on. A try can hold off a cancel for 5 s at
// most, even with `tasks.uncanceled`.
pub fn Checks.add(
  edit self,
  take name: Text,
  after: Delay,
  window: Window = records.default_window,
  pause: Pause = records.default_pause,
  passes: Passes = records.default_passes,
  time_limit: TimeLimit? = none,
  take probe: later fn() -> Outcome,
) {
  // No check is dropped or merged with another, and its delay and policy are kept exactly.
  claim @list.size == old @list.size + 1
    and @list.last() is some(added)
    and added.registered.name == old name
    and added.registered.delay == after
    and added.registered.policy == Policy { window, pause, passes, time_limit }
  claim every at, check in old @list { @list[at].registered == check.registered }

  registered = Registered {
    name,
    delay: after,
    policy: Policy { window, pause, passes, time_limit },
  }

  @remember(registered)
  @list.push(Check { registered, probe })
}

// The checks that the latest action has registered so far. A panic destroys its `Checks`, and
// leaves this.
shared port Registrations = RegisteredChecks { add, clear, checks }

type RegisteredChecks { list: List<Registered> = [] }

fn RegisteredChecks.add(edit self, take check: Registered) { @list.push(check) }

fn RegisteredChecks.clear(edit self) { @list.clear() }

fn RegisteredChecks.checks(self) -> List<Registered> { @list }

// The tasks that are trying checks. Once memory is full, one can be ended at any point, and so can
// any task that would record that for it. Only the operator's task is sure to go on, so it looks
// here for checks that have lost their tasks.
shared port CheckTasks = TaskTable { add, has_live_task, may_have_lost_one }

// A check's latest task replaces the one before it, so this doesn't grow with attempts or rounds.
type TaskTable { by_index: Map<Size, CheckTask> = Map(), end_wakes_seen: Int = 0 }

data CheckTask { id: CheckId, unit: tasks.UnitId }

fn TaskTable.add(edit self, task: CheckTask) { @by_index[task.id.index] = task }

fn TaskTable.has_live_task(self, id: CheckId) -> Bool {
  @by_index.get(id.index) is some(task) and task.id == id and not task.unit.has_ended()
}

// Whether a task may have been lost since this was last called, so that the operator needn't go
// through every check at each wake. A check's task asks the runtime for a wake at its end, and
// takes that back if it ends normally. The runtime counts the wakes that it does make, for the
// whole program, so the count may also move when no task of ours was lost.
fn TaskTable.may_have_lost_one(edit self) -> Bool {
  end_wakes = tasks.end_wake_count()
  replace(edit @end_wakes_seen, end_wakes) != end_wakes
}

// What an attempt's operator and its checks wake each other with. One wake of `attempt_ended`
// cancels all of the checks.
type Signals { asked: runs.Gate, check_finished: tasks.Notify, attempt_ended: tasks.Notify }

fn Signals.new() -> Signals {
  Signals {
    asked: runs.Gate.new(),
    check_finished: tasks.Notify.new(),
    attempt_ended: tasks.Notify.new(),
  }
}

// Runs the steps in order, and calls `operate` with each attempt once its action has ended. If
// the task is canceled, the operator still ends the open attempt, and no other one starts.
//
// `steps` is a function because actions and checks can only be written inside this call.
pub fn run(steps: scope fn() -> List<Step>, operate: scope fn(take Attempt)) -> Report
    uses Clock, tasks {
  started_at = Clock.now()
  stopwatch = Stopwatch.start()
  with Journal = Ledger.new(), Registrations = RegisteredChecks {}, CheckTasks = TaskTable {} {
    names = runs.scope(() => {
      runbook = steps()
      while Journal.next_position() is some(next) and runbook.get(next.step_index) is some(step) {
        give_way()
        if tasks.is_canceled() { break }
        operate(begin_attempt(step, stopwatch))
      }

      runbook.map(step => step.name)
    })

    Journal.take_report(names, started_at)
  }
}

// Lets other tasks run, since a cancel can't arrive until they do, and the caller's code may never
// wait. The first sleep lets a signal or a timer wake its task, and the second lets that task run.
fn give_way() {
  for _ in 0..2 { _ = tasks.sleep(0s) }
}

fn begin_attempt(step: Step, stopwatch: Stopwatch) -> Attempt {
  // However the action ends, the ledger hears of its attempt.
  claim Journal.open_attempt returned _ or record_panic returned _

  // No attempt can empty the ledger.
  claim never uses Journal.take_report

  signals = Signals.new()
  Registrations.clear()
  started_at = stopwatch.elapsed()

  // A check's function can't leave an isolated call, so its task is started from inside.
  tasks.isolated(() => {
    var checks = Checks { list: [], remember: check => Registrations.add(check) }
    outcome = perform(step, edit checks)
    action = ActionRecord { started_at, ended_at: stopwatch.elapsed(), outcome }
    registered = checks.list.map(check => check.registered)
    attempt = Journal.open_attempt(step.name, action, registered)
    for index, check in checks.list {
      start_check_task(check, CheckId { attempt, index }, stopwatch, signals)
    }

    if not checks.list.is_empty() { start_restarter(checks.list, attempt, stopwatch, signals) }
  }) catch tasks.StopReport(_) {
    record_panic(step.name, started_at, stopwatch)
  }

  Attempt {
    read_record: () => Journal.open_record(),
    read_status: () => Journal.open_status(),
    has_unfinished_checks: () => Journal.has_unfinished_checks(),
    end: ending => Journal.end_attempt(ending, stopwatch.elapsed()),
    fail_lost_checks: () => fail_lost_checks(stopwatch, signals),
    signals,
  }
}

// Fails each check that nothing is left to try or finish.
fn fail_lost_checks(stopwatch: Stopwatch, signals: Signals) {
  // A check that has a task is left alone.
  claim before Journal.fail_unfinished_check(failed, _, _) {
    last CheckTasks.has_live_task(asked) returned false and asked == failed
  }

  if not CheckTasks.may_have_lost_one() { return }
  for id in Journal.unfinished_checks() {
    if not CheckTasks.has_live_task(id) {
      Journal.fail_unfinished_check(id, "it panicked", stopwatch.elapsed())
    }
  }

  // A task that's lost only wakes one of the tasks that are waiting.
  signals.check_finished.wake_all()
}

// An action whose waits were canceled may say `:ok` with its work half done.
fn perform(step: Step, edit checks: Checks) -> Outcome {
  match tasks.within(forever, () => step.action(edit checks)) {
    :whole(outcome) => outcome
    :cut_short(:ok) => :failed("it was canceled")
    :cut_short(failure) => failure
  }
}

fn record_panic(step: Str, started_at: Elapsed, stopwatch: Stopwatch) {
  // The operator always has an attempt to end. One that's opened here has a failed action, so the
  // ledger never lets it be completed, or lets a check of it run.
  claim last Journal.open_id() returned open and (Journal.open_attempt called) == (open is none)
  claim before Journal.open_attempt(_, action, _) { action.outcome == :failed("it panicked") }

  now = stopwatch.elapsed()
  if Journal.open_id() is some(attempt) {
    // The action had returned, and its checks were being started, as when memory runs out. Some
    // have no task, so nothing else would end them.
    for index in 0..Journal.open_record().checks.size {
      Journal.fail_unfinished_check(CheckId { attempt, index }, "it panicked", now)
    }
  } else {
    action = ActionRecord { started_at, ended_at: now, outcome: :failed("it panicked") }
    _ = Journal.open_attempt(step, action, Registrations.checks())
  }
}

// Starts the task that restarts failed checks when the operator asks them to look again. Only a
// task can keep a check's function, so this one keeps them all until the attempt ends.
// allow(may-not-terminate): it only starts itself again once for each `runs.stop_all`.
fn start_restarter(checks: List<Check>, attempt: Size, stopwatch: Stopwatch, signals: Signals) {
  // Asking never repeats an action, or starts or ends an attempt.
  claim never uses perform
  claim never uses Journal.open_attempt
  claim never uses Journal.end_attempt

  _ = runs.start(
    () => tasks.cancel_on_wake(signals.attempt_ended, () => {
      // It may be lost after a check's round has begun, and before that round has a task.
      _ = signals.check_finished.wake_one_at_end()
      loop {
        signals.asked.wait()
        restart_failed(checks, attempt, stopwatch, signals)
      }
    }),
    ending => {
      // `runs.stop_all` reaches this task too, and the operator may still ask after that. But
      // once the runbook's cancel has reached the tasks, each new one would end as soon as it
      // began.
      if ending is not :panicked and not tasks.is_canceled() and Journal.open_id() == attempt {
        _ = contain_panic(() => start_restarter(checks, attempt, stopwatch, signals))
      }
    },
  )
}

// allow(may-not-terminate): starting a task returns at that task's first wait.
fn restart_failed(checks: [Check], attempt: Size, stopwatch: Stopwatch, signals: Signals) {
  for index, check in checks {
    id = Journal.begin_round(attempt, index) else continue
    if not contain_panic(() => start_check_task(check, id, stopwatch, signals)) {
      Journal.fail_unfinished_check(id, "it panicked", stopwatch.elapsed())
    }
  }
}

// Starts or wakes a task, or returns false if that panics, as when memory runs out. The panic would
// otherwise reach the operator that had asked or stopped the checks, and lose the report.
// allow(may-not-terminate): starting a task returns at that task's first wait.
fn contain_panic(start: concurrent nonblocking fn()) -> Bool {
  runs.call(start, () => {}) catch runs.Panicked(_) {
    // Unless it's told that the panic has been dealt with, the runtime repeats it in the code that
    // led here, such as the operator's `runs.stop_all()`.
    _ = runs.after_undo()
    return false
  }

  true
}

// Starts the task for one round of a check.
fn start_check_task(check: Check, id: CheckId, stopwatch: Stopwatch, signals: Signals) {
  _ = runs.start(() => {
    // The runtime makes this wake, so it comes however the task ends.
    wake_if_lost = signals.check_finished.wake_one_at_end()
    CheckTasks.add(CheckTask { id, unit: tasks.current_unit() })

    tasks.cancel_on_wake(signals.attempt_ended, () => try_until_over(check, id, stopwatch))

    // This changes nothing if the check has passed or failed, or its attempt has ended. Otherwise
    // only a stop can have ended its tries.
    Journal.fail_unfinished_check(id, "it was stopped", stopwatch.elapsed())
    signals.check_finished.wake_all()
    wake_if_lost.cancel()
  })
}

// Tries a check each time that the ledger allows, until it has no more tries to come.
fn try_until_over(check: Check, id: CheckId, stopwatch: Stopwatch) {
  var pause = 0s
  while tasks.sleep(pause) is :woke {
    // A task that panics as it's stopped passes the panic to whoever stopped it, which may be the
    // operator. So a check's panic must not reach its task.
    next = tasks.isolated(() => check.try_if_allowed(id, stopwatch)) catch tasks.StopReport(_) {
      Journal.fail_unfinished_check(id, "it panicked", stopwatch.elapsed())
      return
    }

    pause = next else return
  }
}

// One attempt at a step. A program doesn't compile if it could drop one, or end one twice.
//
// The operator's code is written outside `run`'s `with`, so it can't reach the Journal. These
// functions were written inside, and can.
pub unique type Attempt {
  read_record: later nonblocking fn() -> AttemptRecord,
  read_status: later nonblocking fn() -> Status,
  has_unfinished_checks: later nonblocking fn() -> Bool,
  end: later nonblocking fn(Ending) -> Bool,
  fail_lost_checks: later nonblocking fn(),
  signals: Signals,
} must finish

// If a step can't be completed, its attempt comes back, and still has to be ended.
pub type Completion = completed | refused(Attempt)

// A copy of the attempt's record, as it stands now.
pub fn Attempt.record(self) -> AttemptRecord {
  @fail_lost_checks()
  @read_record()
}

// `pending` means that the wait's time ran out, and `canceled` that its task was canceled or is
// past its deadline, so that waiting again won't help.
pub type Verdict = passed | failed | pending | canceled

// Waits until every check has passed, or the action or a check has failed. However this ends, the
// checks go on until the attempt does, or until 5 s after the runbook is canceled.
pub fn Attempt.wait(self, timeout: Duration = forever) -> Verdict uses tasks {
  @wait_until(timeout, () => @read_status() is not :pending)
}

// Like `wait`, but it doesn't end at a failure while other checks have still to finish.
pub fn Attempt.wait_for_all(self, timeout: Duration = forever) -> Verdict uses tasks {
  @wait_until(timeout, () => not @has_unfinished_checks())
}

fn Attempt.wait_until(self, timeout: Duration, is_over: nonblocking fn() -> Bool) -> Verdict {
  // The wait below may end at once, and a loop around this mustn't starve the checks.
  give_way()

  has_ended = @signals.check_finished.wait_until(timeout, () => {
    @fail_lost_checks()
    is_over()
  })

  if not has_ended {
    return if tasks.is_canceled() { :canceled } else { :pending }
  }

  if @read_status() is :passed { :passed } else { :failed }
}

// Asks the checks to look again, and doesn't wait. Each one that had failed is running from now on,
// needs all of its passes afresh, and is tried as soon as its delay and its pause allow. The others
// go on as they were. From 5 s after the runbook is canceled, this does nothing.
pub fn Attempt.look_again(self) uses tasks {
  @fail_lost_checks()
  _ = contain_panic(() => @signals.asked.open())
}

// Completes the step, if its action succeeded and every check has passed. It doesn't wait.
pub fn Attempt.complete(take self) -> Completion uses tasks {
  if not @end(:completed) { return :refused(self) }
  @release()
  :completed
}

// Ends this attempt, so that the step starts again from its action.
pub fn Attempt.retry(take self) uses tasks { @give_up(:retried) }

// Ends this attempt, so that the runbook moves on without it.
pub fn Attempt.skip(take self, take reason: Reason) uses tasks { @give_up(:skipped(reason)) }

// Ends this attempt and the runbook.
pub fn Attempt.abort(take self) uses tasks { @give_up(:aborted) }

fn Attempt.give_up(take self, ending: Ending) {
  @fail_lost_checks()
  if not @end(ending) { panic("only completing an attempt can be refused") }
  @release()
}

// The ledger already refuses an ended attempt's checks. This cancels their waits too.
fn Attempt.release(take self) {
  Attempt { signals, .. } = take self
  signals.attempt_ended.wake_all()
}
