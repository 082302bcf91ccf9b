// What becomes of a runbook when an action, a check or the operator panics.

import runs
import sim
import tasks
import verifiers { Attempt, Checks, Ending, Outcome, Report, Step, TryRecord }
import ./helpers {
  Diary, Site, complete_or_abort, endings, ignore_every_cancel, panic_if_canceled, plain_step,
  run_check, run_step, states, step_checked_by,
}

with Site = Diary {}

fn noted(line: Str) -> Outcome {
  Site.note(line)
  :ok
}

fn drain(edit checks: Checks) -> Outcome {
  checks.add("queue is empty", after: 2s, () => :ok)
  :ok
}

// Panics on its first attempt.
fn restart(edit checks: Checks) -> Outcome {
  process_ids: List<Int> = if Site.lines().has("restart") { [4021] } else { [] }
  Site.note("restart")
  checks.add("port answers", after: 1s, () => noted("port answers"))
  _ = tasks.sleep(3s)
  noted("killed {process_ids[0]}")
}

fn steps_with_a_bug() -> List<Step> {
  [
    Step { name: "drain", action: drain },
    Step { name: "restart", action: restart },
    Step { name: "undrain", action: _ => noted("undrain") },
  ]
}

fn complete_or(take attempt: Attempt, give_up: fn(take Attempt)) {
  _ = attempt.wait()
  if attempt.complete() is :refused(unverified) { give_up(unverified) }
}

fn run_with_one_panic(give_up: scope fn(take Attempt)) -> Report {
  sim.set_max_delay(0ms)
  sim.allow_panics(1)
  verifiers.run(steps_with_a_bug, attempt => complete_or(attempt, give_up))
}

fn timed_endings(report: Report) -> List<(Ending, Duration)> {
  report.attempts.map(attempt => (attempt.ending, attempt.ended_at))
}

test "an operator can abort after an action's panic, and gets the whole report" {
  report = run_with_one_panic(attempt => attempt.abort())
  expect "{report}".cut('\n').1 == """
    drain, attempt 1: completed at 2.000s
      action: ran from 0.000s to 0.000s, succeeded
      check queue is empty: due at 2.000s, ran from 2.000s to 2.000s, passed
    restart, attempt 1: aborted at 5.000s
      action: ran from 2.000s to 5.000s, failed: it panicked
      check port answers: due at 6.000s, never ran
    undrain: not reached
    Runbook aborted
    """
  expect Site.lines() == ["restart"]
}

test "an operator can retry after an action's panic, and only the new attempt's check runs" {
  report = run_with_one_panic(attempt => attempt.retry())
  expect timed_endings(report)
    == [(:completed, 2s), (:retried, 5s), (:completed, 9s), (:completed, 9s)]
  expect report.conclusion == :completed

  second = report.attempts[2].record
  expect second.action.started_at == 5s and second.action.ended_at == 8s
  expect second.checks.size == 1 and second.checks[0].started_at == 9s
  expect Site.lines() == ["restart", "restart", "killed 4021", "port answers", "undrain"]
}

test "an operator can skip the step after an action's panic" {
  report = run_with_one_panic(attempt => attempt.skip("restarted by hand"))
  expect timed_endings(report)
    == [(:completed, 2s), (:skipped("restarted by hand"), 5s), (:completed, 5s)]
  expect report.conclusion == :finished_with_skips and Site.lines() == ["restart", "undrain"]
}

test "an action that panics at once has failed each time, and can't be completed" {
  sim.allow_panics(3)
  report = run_step(
    _ => panic("a bug in the action"),
    attempt => {
      expect attempt.wait() == :failed and attempt.wait_for_all() == :failed
      :refused(unverified) = attempt.complete() else panic("it was completed")
      if unverified.record().position.number < 3 { unverified.retry() } else { unverified.abort() }
    },
  )

  expect report.attempts.map(attempt => attempt.record.position.number) == [1, 2, 3]
  expect report.attempts.map(attempt => attempt.ending) == [:retried, :retried, :aborted]
  for attempt in report.attempts {
    expect attempt.record.action.outcome == :failed("it panicked")
    expect attempt.record.checks.is_empty()
  }
}

test "an action that panics as it's canceled is in the report" {
  sim.set_max_delay(0ms)
  sim.allow_panics(1)
  cancel = each(Cancel.all)
  report = cancel_after_10s(
    cancel,
    () => verifiers.run(
      () => [
        Step { name: "restart", action: _ => panic_if_canceled() },
        Step { name: "undrain", action: _ => noted("undrain") },
      ],
      attempt => attempt.retry(),
    ),
  )

  expect timed_endings(report) == [(:retried, 10s)]
  expect report.attempts[0].record.action.outcome == :failed("it panicked")
  expect report.not_reached == ["undrain"] and report.conclusion == :interrupted
}

type Cancel = deadline | other_task

fn cancel_after_10s(cancel: Cancel, run: fn() -> Report) -> Report {
  match cancel {
    :deadline => tasks.limit_waits(10s, run)
    :other_task => tasks.cancel_when(run, () => { _ = tasks.sleep(10s) })
  }
}

test "an action that goes on trying to wait after a cancel is reported as having panicked" {
  report = cancel_after_10s(
    each(Cancel.all),
    () => run_step(_ => ignore_every_cancel(), attempt => attempt.retry()),
  )

  expect report.attempts[0].record.action.outcome == :failed("it panicked")
  expect report.conclusion == :interrupted
}

unique type Lease {} cleanup release_slowly()

fn release_slowly() {
  _ = tasks.sleep(2s)
  Site.note("released")
}

fn panic_with_a_lease() -> Outcome {
  _lease = Lease {}
  _ = tasks.sleep(3s)
  panic("a bug in the action")
}

test "an action that panics has ended only once its cleanups have, so a retry can't overlap them" {
  sim.set_max_delay(0ms)
  sim.allow_panics(1)
  report = run_step(
    _ => panic_with_a_lease(),
    attempt => {
      expect Site.lines() == ["released"]
      attempt.abort()
    },
  )

  expect report.attempts[0].record.action.ended_at == 5s
}

test "a panic as an action's checks are being started fails them all, and none runs" {
  simulate(replay: "task_panic(Runs.offer, {each(1..=3)})", () => {
    report = run_step(
      checks => {
        for _ in 0..3 { checks.add("port", after: 0s, () => noted("port")) }
        :ok
      },
      attempt => {
        expect attempt.wait_for_all() == :failed
        complete_or_abort(attempt)
      },
    )

    record = report.attempts[0].record
    expect record.action.outcome == :ok and report.conclusion == :aborted
    expect record.checks.count(check => check.state == :failed("it panicked")) == 3
  })

  expect Site.lines().is_empty()
}

test "a run that an action starts outlasts its panic, and run waits for it" {
  sim.allow_panics(1)
  report = run_step(
    _ => {
      _ = runs.start(() => Site.note("{tasks.sleep(1m)}"))
      panic("a bug in the action")
    },
    attempt => attempt.abort(),
  )

  expect report.attempts[0].ended_at < 1m and Site.lines() == ["woke"]
}

test "a check that panics has failed, and the others go on" {
  sim.allow_panics(1)
  delay = each(0s, 5s)
  report = run_step(
    checks => {
      checks.add("broken", after: delay, () => panic("a bug in the check"))
      checks.add("sound", after: 10s, () => :ok)
      :ok
    },
    attempt => {
      expect attempt.wait() == :failed
      _ = tasks.sleep(1m)
      complete_or_abort(attempt)
    },
  )

  expect states(report) == [[:failed("it panicked"), :passed]] and endings(report) == [:aborted]
}

test "the report says when a check started, and when it panicked" {
  sim.set_max_delay(0ms)
  sim.allow_panics(1)
  report = verifiers.run(
    () => [
      plain_step("drain"),
      step_checked_by(() => {
        _ = tasks.sleep(3s)
        panic("a bug in the check")
      }),
    ],
    complete_or_abort,
  )

  check = report.attempts[1].record.checks[0]
  expect check.state == :failed("it panicked")
    and check.started_at == 2s
    and check.finished_at == 5s
  expect check.tries
    == [TryRecord { started_at: 2s, finished_at: 5s, outcome: :failed("it panicked") }]
}

test "a check that panics has failed, even if its task panics again as it records that" {
  sim.allow_panics(1)
  simulate(replay: "task_panic(Journal.fail_unfinished_check, 1)", () => {
    report = run_check(() => panic("a bug in the check"), complete_or_abort)
    expect states(report) == [[:failed("it panicked")]] and endings(report) == [:aborted]
  })
}

fn drain_slowly(edit checks: Checks) -> Outcome {
  checks.add("queue is empty", after: 1m, () => noted("queue is empty"))
  :ok
}

test "an operator's panic is its caller's, and no check or step starts after it" {
  sim.allow_panics(1)
  expect tasks.isolated(
    () => verifiers.run(
      () => [
        Step { name: "drain", action: drain_slowly },
        Step { name: "undrain", action: _ => noted("undrain") },
      ],
      attempt => {
        if attempt.wait(1s) is :pending { panic("a bug in the operator") }
        attempt.abort()
      },
    )
  ) fails tasks.StopReport { reason: :panic, .. }

  _ = tasks.sleep(1h)
  expect Site.lines().is_empty()
}

test "a panic in the function that lists the steps is its caller's" {
  sim.allow_panics(1)
  expect tasks.isolated(
    () => verifiers.run(() => panic("a bug in the list"), attempt => attempt.abort())
  ) fails tasks.StopReport { reason: :panic, .. }
}
