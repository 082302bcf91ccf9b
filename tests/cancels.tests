// A runbook that's canceled, or passes its deadline. test/added/ has what happens 5 s after that.

import sim
import tasks
import verifiers { Attempt, Checks, Outcome, Step, Verdict }
import ./helpers {
  Diary, Probe, Site, checked_step, complete_or_abort, endings, hold_off_cancel, panic_if_canceled,
  plain_step, run_check, run_step, states, three_steps,
}

with Site = Diary {}

test "a deadline stops a runbook whose operator always retries, and the report is kept" {
  probes = [
    Probe { name: "running", delay: 0s, takes: 1h },
    Probe { name: "waiting", delay: forever },
  ]
  report = tasks.limit_waits(
    1m,
    () => verifiers.run(
      () => [checked_step(probes), plain_step("restart")],
      attempt => {
        while attempt.wait(7s) is :pending {}
        expect attempt.wait() == :canceled
        attempt.retry()
      },
    ),
  )

  expect report.conclusion == :interrupted and report.not_reached == ["restart"]
  expect endings(report) == [:retried] and states(report) == [[:discarded, :never_ran]]
}

test "a runbook that's already canceled starts nothing" {
  report = tasks.limit_waits(1s, () => {
    _ = tasks.sleep(1m)
    verifiers.run(three_steps, complete_or_abort)
  })

  expect Site.lines().is_empty() and report.attempts.is_empty()
  expect report.conclusion == :interrupted and report.not_reached == ["drain", "restart", "switch"]
}

test "a runbook with no steps completes, even if it's already canceled" {
  report = tasks.limit_waits(1s, () => {
    _ = tasks.sleep(1m)
    verifiers.run(
      () => [],
      attempt => {
        Site.note("operated")
        attempt.abort()
      },
    )
  })

  lines = "{report}".lines().map(line => "{line}")
  expect Site.lines().is_empty() and lines.size == 2 and lines[1] == "Runbook completed"
}

test "past a deadline, a wait returns the verdict if there is one, and otherwise canceled" {
  (delay, outcome, verdict) = each(
    (0s, Outcome.ok, Verdict.passed),
    (0s, Outcome.failed("refused"), Verdict.failed),
    (1m, Outcome.ok, Verdict.canceled),
  )

  sim.set_max_delay(0ms)
  _ = tasks.limit_waits(
    1s,
    () => run_step(
      checks => {
        checks.add("port", after: delay, () => outcome)
        :ok
      },
      attempt => {
        expect tasks.sleep(1h) is :timed_out
        expect attempt.wait() == verdict and attempt.wait_for_all() == verdict
        attempt.abort()
      },
    ),
  )
}

test "a runbook whose last step is skipped at its deadline has finished, and wasn't interrupted" {
  sim.set_max_delay(0ms)
  report = tasks.limit_waits(
    1s,
    () => run_step(
      checks => {
        checks.add("port", after: 1m, () => :ok)
        :ok
      },
      attempt => {
        _ = attempt.wait()
        attempt.skip("checked by hand")
      },
    ),
  )

  expect endings(report) == [:skipped("checked by hand")] and report.attempts[0].ended_at == 1s
  expect states(report) == [[:never_ran]]
  expect "{report}".ends_with("\nRunbook finished, with skipped steps")
}

const ctrl_c = tasks.Notify.new()

test "a cancel that comes while an action is busy stops the runbook" {
  report = tasks.cancel_when(
    () => {
      _ = tasks.sleep(1s)
      verifiers.run(() => [busy_step(), plain_step("restart")], complete_or_abort)
    },
    () => { _ = ctrl_c.wait() },
  )

  expect Site.lines().is_empty() and report.not_reached == ["restart"]
}

// Its action sets off a cancel, and never waits.
fn busy_step() -> Step {
  Step {
    name: "drain",
    action: _ => {
      ctrl_c.wake_all()
      :ok
    },
  }
}

test "after a cancel the open attempt can be completed, and no other step starts" {
  is_last_step = each(false, true)
  report = tasks.limit_waits(
    1m,
    () => verifiers.run(
      () => three_steps().first_items(if is_last_step { 1 } else { 3 }),
      attempt => {
        expect tasks.sleep(1h) is :timed_out
        complete_or_abort(attempt)
      },
    ),
  )

  expect Site.lines() == ["drain"] and endings(report) == [:completed]
  expect report.conclusion == if is_last_step { :completed } else { :interrupted }
}

test "an action that holds off a cancel until it's done has succeeded" {
  report = tasks.limit_waits(
    1s,
    () => run_step(_ => {
      hold_off_cancel(2s)
      :ok
    }, complete_or_abort),
  )

  expect endings(report) == [:completed]
}

test "an action that was cut short hasn't succeeded, whatever it says" {
  outcome = each(Outcome.ok, Outcome.failed("no answer"))
  report = tasks.limit_waits(
    1s,
    () => verifiers.run(() => [plain_step("drain", outcome)], complete_or_abort),
  )
  expect endings(report) == [:aborted]
  expect report.attempts[0].record.action.outcome
    == if outcome is :ok { :failed("it was canceled") } else { outcome }
}

test "a canceled runbook keeps its report, even if a check panics as it's canceled" {
  sim.allow_panics(1)
  (report, _) =
    tasks.race(() => run_check(panic_if_canceled, complete_or_abort), () => tasks.sleep(1m))

  expect states(report) == [[:discarded]] and report.conclusion == :aborted
}

// The rest of this file cancels generated runbooks from another task, as a signal's handler does.
// Unlike those in rules.tests, their actions and operators may never wait.

type Work = busy | sleeps
type ActionEnd = succeeded | failed | panicked_at_once | panicked_after_a_wait
type Patience = none_at_all | polls | waits | waits_for_all

data AttemptPlan {
  action: Work,
  action_end: ActionEnd,
  has_check: Bool,
  patience: Patience,
  retries: Bool,
}

fn AttemptPlan.has_panic(self) -> Bool { @action_end is :panicked_at_once | :panicked_after_a_wait }

type Plans = List<AttemptPlan> where 1 <= it.size <= 4

// The cancel is asked for in the last planned attempt, by one of these.
type Asker = action | operator

shared port Actions = Tally { begin, begun }

type Tally { count: Int = 0 }

fn Tally.begin(edit self) { @count += 1 }

fn Tally.begun(self) -> Int { @count }

with Actions = Tally {}

fn current_plan(plans: Plans) -> AttemptPlan { plans[Actions.begun() - 1] }

fn act(plans: Plans, asker: Asker, edit checks: Checks) -> Outcome {
  Actions.begin()
  expect Actions.begun() <= plans.size
  plan = current_plan(plans)
  if plan.has_check { checks.add("port", after: 1s, () => :ok) }
  if plan.action is :sleeps { _ = tasks.sleep(1s) }
  if asker is :action and Actions.begun() == plans.size { ctrl_c.wake_all() }
  if plan.action_end is :panicked_after_a_wait { _ = tasks.sleep(1s) }
  if plan.has_panic() { panic("a bug in the action") }
  if plan.action_end is :failed { :failed("no") } else { :ok }
}

fn operate(plans: Plans, asker: Asker, take attempt: Attempt) {
  plan = current_plan(plans)
  match plan.patience {
    :none_at_all => {}
    :polls => _ = attempt.wait(0s)
    :waits => _ = attempt.wait()
    :waits_for_all => _ = attempt.wait_for_all()
  }

  if asker is :operator and Actions.begun() == plans.size { ctrl_c.wake_all() }
  :refused(unverified) = attempt.complete() else return
  if plan.retries { unverified.retry() } else { unverified.skip("not needed") }
}

test "every attempt before a cancel is made, and none after it" (plans: Plans, asker: Asker) {
  sim.allow_panics(plans.count(plan => plan.has_panic()))
  report = tasks.cancel_when(
    () => {
      _ = tasks.sleep(1s)
      verifiers.run(
        () => List.filled_by(plans.size + 1, n => Step {
          name: "step {n}",
          action: checks => act(plans, asker, edit checks),
        }),
        attempt => operate(plans, asker, attempt),
      )
    },
    () => { _ = ctrl_c.wait() },
  )

  expect report.attempts.size == plans.size and report.conclusion == :interrupted
  for number, attempt in report.attempts {
    expect (attempt.record.action.outcome == :failed("it panicked")) == plans[number].has_panic()
  }
}

// Whatever has become of the attempt, and however long the operator offers to wait.
test "a loop around any wait lets a cancel arrive" {
  action = each(Outcome.ok, Outcome.failed("no"))
  check = each(Outcome.ok, Outcome.failed("no"))
  timeout = each(-1s, 0s, 1s, forever)
  waits_for_all = each(false, true)
  _ = tasks.cancel_when(
    () => run_step(
      checks => {
        checks.add("port", after: 0s, () => check)
        action
      },
      attempt => {
        _ = tasks.sleep(1s)
        ctrl_c.wake_all()
        for _ in 0..10 {
          _ = if waits_for_all { attempt.wait_for_all(timeout) } else { attempt.wait(timeout) }
        }

        expect tasks.is_canceled()
        attempt.abort()
      },
    ),
    () => { _ = ctrl_c.wait() },
  )
}
