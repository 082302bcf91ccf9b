// Starts, watches and cancels the tasks that try an attempt's checks. Each round of a check has a
// task, and so does the attempt's restarter. They're started with std's `runs`.
//
// A check that nothing will finish has to fail, or its operator would wait forever. Once memory is
// full, any task but the operator's can panic at any point. So the nearest task that's left calls
// `fail_as_panicked`:
//
// What panicked                       Who notices           In
// a try                               the check's task      try_until_over
// starting a check's next round       the restarter         restart_failed
// starting the attempt's tasks        the operator's task   fail_unfinished_checks
// a check's task, or the restarter    the operator's task   fail_lost_checks
//
// The first three fail the check at once. The last is for when they can't, and only happens as the
// operator looks (handle.stet).

import runs
import tasks
import ./journal { Journal, Stopwatch }
import ./ledger { CheckId }
import ./trying { Check }
import ./verifiers  // Only a claim names it.

// Each attempt has one, which its operator and all of its tasks have copies of.
pub type Supervisor {
  stopwatch: Stopwatch,
  asked: runs.Gate,              // Wakes the restarter.
  check_finished: tasks.Notify,  // Wakes the operator.
  attempt_ended: tasks.Notify,   // Cancels every task.
}

pub fn Supervisor.new(stopwatch: Stopwatch) -> Supervisor {
  Supervisor {
    stopwatch,
    asked: runs.Gate.new(),
    check_finished: tasks.Notify.new(),
    attempt_ended: tasks.Notify.new(),
  }
}

// Trying the checks

pub fn Supervisor.start_checks(self, checks: List<Check>, attempt: Size) {
  for index, check in checks { @start_check_task(check, CheckId { attempt, index }) }
  if not checks.is_empty() { @start_restarter(checks, attempt) }
}

// Starts the task for one round of a check.
fn Supervisor.start_check_task(self, check: Check, id: CheckId) {
  _ = runs.start(() => {
    // The runtime makes this wake, so it comes however the task ends.
    wake_if_lost = @check_finished.wake_one_at_end()
    CheckTasks.add(CheckTask { id, unit: tasks.current_unit() })

    tasks.cancel_on_wake(@attempt_ended, () => @try_until_over(check, id))

    // This changes nothing if the check has passed or failed, or its attempt has ended. Otherwise
    // only a stop can have ended its tries.
    @fail_if_unfinished(id, "it was stopped")
    @check_finished.wake_all()
    wake_if_lost.cancel()
  })
}

// Tries a check each time that the ledger allows, until it has no more tries to come.
fn Supervisor.try_until_over(self, check: Check, id: CheckId) {
  var pause = 0s
  while tasks.sleep(pause) is :woke {
    // A task that panics as it's stopped passes the panic to whoever stopped it, which may be the
    // operator. So a try's panic must not reach its task.
    next = tasks.isolated(() => check.try_if_allowed(id, @stopwatch)) catch tasks.StopReport(_) {
      return @fail_as_panicked(id)
    }

    pause = next else return
  }
}

// Returns whether `is_over` came true in time. It's asked whenever a check has finished.
pub fn Supervisor.wait_until(self, timeout: Duration, is_over: nonblocking fn() -> Bool) -> Bool {
  @check_finished.wait_until(timeout, is_over)
}

// The ledger already refuses an ended attempt's checks. This cancels their waits too.
pub fn Supervisor.cancel_checks(self) { @attempt_ended.wake_all() }

// Asking the checks to look again

pub fn Supervisor.wake_restarter(self) { _ = contain_panic(() => @asked.open()) }

// Starts the task that restarts failed checks when it's woken. Only a task can keep a check's
// function, so this one keeps them all until the attempt ends.
// allow(may-not-terminate): it only starts itself again once for each `runs.stop_all`.
fn Supervisor.start_restarter(self, checks: List<Check>, attempt: Size) {
  // Asking never repeats an action, or starts or ends an attempt.
  claim never uses verifiers.perform
  claim never uses Journal.open_attempt
  claim never uses Journal.end_attempt

  _ = runs.start(
    () => tasks.cancel_on_wake(@attempt_ended, () => {
      // It may be lost after a check's round has begun, and before that round has a task.
      _ = @check_finished.wake_one_at_end()
      loop {
        @asked.wait()
        @restart_failed(checks, attempt)
      }
    }),
    ending => {
      // `runs.stop_all` reaches this task too, and the operator may still ask after that. But once
      // the runbook's cancel has reached the tasks, each new one would end as soon as it began.
      if ending is not :panicked and not tasks.is_canceled() and Journal.open_id() == attempt {
        _ = contain_panic(() => @start_restarter(checks, attempt))
      }
    },
  )
}

// allow(may-not-terminate): starting a task returns at that task's first wait.
fn Supervisor.restart_failed(self, checks: [Check], attempt: Size) {
  for index, check in checks {
    id = Journal.begin_round(attempt, index) else continue
    if not contain_panic(() => @start_check_task(check, id)) { @fail_as_panicked(id) }
  }
}

// Starts or wakes a task, or returns false if that panics, as when memory runs out. The panic would
// otherwise reach the operator that had asked or stopped the checks, and lose the report.
// allow(may-not-terminate): starting a task returns at that task's first wait.
fn contain_panic(start: concurrent nonblocking fn()) -> Bool {
  runs.call(start, () => {}) catch runs.Panicked(_) {
    // Unless it's told that the panic has been dealt with, the runtime repeats it in the code that
    // led here, such as the operator's `runs.stop_all()`.
    _ = runs.after_undo()
    return false
  }

  true
}

// Failing the checks that can't go on

fn Supervisor.fail_if_unfinished(self, id: CheckId, take why: Text) {
  Journal.fail_unfinished_check(id, why, @stopwatch.elapsed())
}

fn Supervisor.fail_as_panicked(self, id: CheckId) { @fail_if_unfinished(id, "it panicked") }

// For when `start_checks` has panicked. Some checks have no task, so nothing else would end them.
pub fn Supervisor.fail_unfinished_checks(self) {
  for id in Journal.unfinished_checks() { @fail_as_panicked(id) }
}

// Fails each check whose task has ended without finishing it.
pub fn Supervisor.fail_lost_checks(self) {
  // A check that has a task is left alone.
  claim before Journal.fail_unfinished_check(failed, _, _) {
    last CheckTasks.has_live_task(asked) returned false and asked == failed
  }

  if not CheckTasks.may_have_lost_one() { return }
  for id in Journal.unfinished_checks() {
    if not CheckTasks.has_live_task(id) { @fail_as_panicked(id) }
  }

  // A task that's lost only wakes one of the tasks that are waiting.
  @check_finished.wake_all()
}

// Which task is trying each check. Each call of `run` has a table of its own.
pub shared port CheckTasks = TaskTable { add, has_live_task, may_have_lost_one }

// A check's latest task replaces the one before it, so this doesn't grow with attempts or rounds.
pub type TaskTable { by_index: Map<Size, CheckTask> = Map(), end_wakes_seen: Int = 0 }

data CheckTask { id: CheckId, unit: tasks.UnitId }

pub fn TaskTable.new() -> TaskTable { TaskTable {} }

fn TaskTable.add(edit self, task: CheckTask) { @by_index[task.id.index] = task }

fn TaskTable.has_live_task(self, id: CheckId) -> Bool {
  @by_index.get(id.index) is some(task) and task.id == id and not task.unit.has_ended()
}

// Whether a task may have been lost since this was last called, so that the operator needn't go
// through every check at each wake. A check's task asks the runtime for a wake at its end, and
// takes that back if it ends normally. The runtime counts the wakes that it does make, for the
// whole program, so the count may also move when no check's task was lost.
fn TaskTable.may_have_lost_one(edit self) -> Bool {
  end_wakes = tasks.end_wake_count()
  replace(edit @end_wakes_seen, end_wakes) != end_wakes
}
