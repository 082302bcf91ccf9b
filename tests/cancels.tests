// Cancels generated runbooks from another task, as a signal's handler does. Unlike those in
// rules.tests, their actions and operators may never wait.

import sim
import tasks
import verifiers { Attempt, Checks, Outcome, Step }
import ./helpers { run_step }

type Work = busy | sleeps
type ActionEnd = succeeded | failed | panicked_at_once | panicked_after_a_wait
type Patience = none_at_all | polls | waits | waits_for_all

data AttemptPlan {
  action: Work,
  action_end: ActionEnd,
  has_check: Bool,
  patience: Patience,
  retries: Bool,
}

fn AttemptPlan.has_panic(self) -> Bool { @action_end is :panicked_at_once | :panicked_after_a_wait }

type Plans = List<AttemptPlan> where 1 <= it.size <= 4

// The cancel is asked for in the last planned attempt, by one of these.
type Asker = action | operator

shared port Actions = Tally { begin, begun }

type Tally { count: Int = 0 }

fn Tally.begin(edit self) { @count += 1 }

fn Tally.begun(self) -> Int { @count }

with Actions = Tally {}

const ctrl_c = tasks.Notify.new()

fn current_plan(plans: Plans) -> AttemptPlan { plans[Actions.begun() - 1] }

fn act(plans: Plans, asker: Asker, edit checks: Checks) -> Outcome {
  Actions.begin()
  expect Actions.begun() <= plans.size
  plan = current_plan(plans)
  if plan.has_check { checks.add("port", after: 1s, () => :ok) }
  if plan.action is :sleeps { _ = tasks.sleep(1s) }
  if asker is :action and Actions.begun() == plans.size { ctrl_c.wake_all() }
  if plan.action_end is :panicked_after_a_wait { _ = tasks.sleep(1s) }
  if plan.has_panic() { panic("a bug in the action") }
  if plan.action_end is :failed { :failed("no") } else { :ok }
}

fn operate(plans: Plans, asker: Asker, take attempt: Attempt) {
  plan = current_plan(plans)
  match plan.patience {
    :none_at_all => {}
    :polls => _ = attempt.wait(0s)
    :waits => _ = attempt.wait()
    :waits_for_all => _ = attempt.wait_for_all()
  }

  if asker is :operator and Actions.begun() == plans.size { ctrl_c.wake_all() }
  :refused(unverified) = attempt.complete() else return
  if plan.retries { unverified.retry() } else { unverified.skip("not needed") }
}

test "every attempt before a cancel is made, and none after it" (plans: Plans, asker: Asker) {
  sim.allow_panics(plans.count(plan => plan.has_panic()))
  report = tasks.cancel_when(
    () => {
      _ = tasks.sleep(1s)
      verifiers.run(
        () => List.filled_by(plans.size + 1, n => Step {
          name: "step {n}",
          action: checks => act(plans, asker, edit checks),
        }),
        attempt => operate(plans, asker, attempt),
      )
    },
    () => { _ = ctrl_c.wait() },
  )

  expect report.attempts.size == plans.size and report.conclusion == :interrupted
  for number, attempt in report.attempts {
    expect (attempt.record.action.outcome == :failed("it panicked")) == plans[number].has_panic()
  }
}

// Whatever has become of the attempt, and however long the operator offers to wait.
test "a loop around any wait lets a cancel arrive" {
  action = each(Outcome.ok, Outcome.failed("no"))
  check = each(Outcome.ok, Outcome.failed("no"))
  timeout = each(-1s, 0s, 1s, forever)
  waits_for_all = each(false, true)
  _ = tasks.cancel_when(
    () => run_step(
      checks => {
        checks.add("port", after: 0s, () => check)
        action
      },
      attempt => {
        _ = tasks.sleep(1s)
        ctrl_c.wake_all()
        for _ in 0..10 {
          _ = if waits_for_all { attempt.wait_for_all(timeout) } else { attempt.wait(timeout) }
        }

        expect tasks.is_canceled()
        attempt.abort()
      },
    ),
    () => { _ = ctrl_c.wait() },
  )
}
