// Steps, their checks and their delays. The other topics each have a file in tests/.

import sim
import ./tests/helpers {
  Diary, Probe, Site, attempt_lines, checked_step, complete_or_abort, endings, first_check,
  plain_step, run_check, run_probes, run_step, states, three_steps,
}

with Site = Diary {}

test "steps run in order, and the report has their times" {
  sim.set_max_delay(0ms)
  _ = tasks.sleep(1h)
  started_at = Clock.now()
  report = run(three_steps, complete_or_abort)

  expect Site.lines() == ["drain", "restart", "switch"]
  expect report.conclusion == :completed and report.started_at == started_at
  expect report.attempts[1] == EndedAttempt {
    record: AttemptRecord {
      step: "restart",
      position: Position { step_index: 1, number: 1 },
      action: ActionRecord { started_at: 2s, ended_at: 4s, outcome: :ok },
      checks: [],
    },
    ending: :completed,
    ended_at: 4s,
  }
}

test "an operator retries, skips and aborts" {
  report = run(three_steps, attempt => match attempt.record().position {
    Position { step_index: 0, number: 1 } => attempt.retry()
    Position { step_index: 0, .. } => attempt.skip("drained by hand")
    else => attempt.abort()
  })

  expect Site.lines() == ["drain", "drain", "restart"]
  expect endings(report) == [:retried, :skipped("drained by hand"), :aborted]
  expect report.conclusion == :aborted and report.not_reached == ["switch"]
}

test "steps with the same name are told apart by their places" {
  report = run(
    () => List.filled_by(3, _ => Step { name: "restart", action: _ => :ok }),
    attempt => {
      if attempt.record().position.step_index == 0 {
        complete_or_abort(attempt)
      } else {
        attempt.abort()
      }
    },
  )

  expect report.attempts.map(attempt => attempt.record.position)
    == [Position { step_index: 0, number: 1 }, Position { step_index: 1, number: 1 }]
  expect endings(report) == [:completed, :aborted]
  expect "{report}".count("restart: not reached") == 1 and "{report}".ends_with("\nRunbook aborted")
}

test "a failed action's attempt comes back from complete" {
  report = run(() => [plain_step("drain", :failed("no such node"))], complete_or_abort)
  expect endings(report) == [:aborted]
  expect report.attempts[0].record.action.outcome == :failed("no such node")
}

test "an attempt ends when its operator ends it, even if its action failed" {
  sim.set_max_delay(0ms)
  outcome = each(Outcome.ok, Outcome.failed("no such node"))
  report = run(
    () => [plain_step("drain", outcome)],
    attempt => {
      _ = tasks.sleep(1m)
      complete_or_abort(attempt)
    },
  )

  expect report.attempts[0].record.action == ActionRecord { started_at: 0s, ended_at: 2s, outcome }
  expect report.attempts[0].ended_at == 62s
}

test "no time comes before the runbook's start" {
  expect Elapsed.of(0s) == 0s and Elapsed.of(-1us) is none
}

test "a runbook with no steps completes" {
  report = run(() => [], complete_or_abort)
  expect report.conclusion == :completed and report.attempts.is_empty()
}

test "a blank text isn't a reason" {
  expect Reason.of(each("", " \n", "\u{a0}", "\u{200b}")) is none
}

test "skipping with a blank reason panics, and doesn't move on" {
  sim.allow_panics(1)
  reason = each("", " \n")
  expect tasks.isolated(
    () => run(three_steps, attempt => attempt.skip(reason))
  ) fails tasks.StopReport { .. }
  expect Site.lines() == ["drain"]
}

test "the steps are asked for once, so the report is of those that ran" {
  _ = run(() => {
    Site.note("asked")
    [plain_step("drain")]
  }, complete_or_abort)

  expect Site.lines() == ["asked", "drain"]
}

test "a delay may be zero, but not negative" {
  expect Delay.of(0s) == 0s and Delay.of(-1us) is none
}

test "registering a check with a negative delay panics" {
  sim.allow_panics(1)
  delay = each(-1us, -1h)
  report = run_step(checks => {
    checks.add("port", after: delay, () => :ok)
    Site.note("registered")
    :ok
  }, complete_or_abort)

  record = report.attempts[0].record
  expect record.action.outcome == :failed("it panicked") and record.checks.is_empty()
  expect Site.lines().is_empty()
}

test "each check waits its own delay from the action's end, and not for the others" {
  sim.set_max_delay(0ms)
  probes = [Probe { name: "late", delay: 30s }, Probe { name: "slow", delay: 5s, takes: 1m }]
  report = run_probes(probes, complete_or_abort)

  expect Site.lines() == ["slow", "late"]
  expect endings(report) == [:completed] and report.attempts[0].ended_at == 67s
  expect report.attempts[0].record.checks == [
    CheckRecord {
      name: "late",
      delay: 30s,
      earliest: 32s,
      state: :passed,
      started_at: 32s,
      finished_at: 32s,
      tries: [TryRecord { started_at: 32s, finished_at: 32s, outcome: :ok }],
    },
    CheckRecord {
      name: "slow",
      delay: 5s,
      earliest: 7s,
      state: :passed,
      started_at: 7s,
      finished_at: 67s,
      tries: [TryRecord { started_at: 7s, finished_at: 67s, outcome: :ok }],
    },
  ]
}

test "a delay is kept exactly, and neither a check nor a wait has a time limit of its own" {
  sim.set_max_delay(0ms)
  delay = each(1us, 1500us, 24h * 400)
  waits_for_all = each(false, true)
  report = run_probes([Probe { name: "replica", delay, takes: 24h * 400 }], attempt => {
    expect (if waits_for_all { attempt.wait_for_all() } else { attempt.wait() }) == :passed
    complete_or_abort(attempt)
  })

  check = first_check(report)
  expect check.delay == delay and check.earliest == 2s + delay
  expect check.started_at is some(start) and check.earliest <= start <= check.earliest + 1ms
}

test "two checks with the same name both count" {
  sound = Probe { name: "port", delay: 1s }
  broken = Probe { ..sound, outcome: :failed("refused") }
  report = run_probes([sound, broken, sound], attempt => {
    _ = attempt.wait_for_all()
    complete_or_abort(attempt)
  })

  expect states(report) == [[:passed, :failed("refused"), :passed]]
}

test "a check that fails with an empty text has failed all the same" {
  report = run_check(() => :failed(""), complete_or_abort)
  expect states(report) == [[:failed("")]] and endings(report) == [:aborted]
  expect attempt_lines(report)[2].ends_with(", failed: ")
}

test "a failed action's checks never run" {
  probes = [Probe { name: "port", delay: 0s }]
  report = run(
    () => [checked_step(probes, :failed("no such node"))],
    attempt => {
      expect attempt.wait() == :failed
      _ = tasks.sleep(1h)
      complete_or_abort(attempt)
    },
  )

  expect endings(report) == [:aborted] and states(report) == [[:never_ran]]
  expect Site.lines().is_empty()
}

// The inner runbook's first attempt and check have the same ids as the outer one's.
fn run_inner_runbook() -> Outcome {
  broken = Probe { name: "inner", delay: 1s, outcome: :failed("refused") }
  report = run_probes([broken], complete_or_abort)
  expect states(report) == [[:failed("refused")]] and report.conclusion == :aborted
  :ok
}

test "an action, a check and an operator can each run a runbook, which has its own record" {
  report = run_step(
    checks => {
      checks.add("outer", after: 1s, run_inner_runbook)
      run_inner_runbook()
    },
    attempt => {
      _ = run_inner_runbook()
      complete_or_abort(attempt)
    },
  )

  expect Site.lines() == ["inner", "inner", "inner"]
  expect states(report) == [[:passed]] and report.conclusion == :completed
}

fn start_a_run_of_its_own() -> Outcome {
  _ = runs.start(() => Site.note("{tasks.sleep(1m)}"))
  :ok
}

test "a run that a check starts isn't canceled with its attempt, and run waits for it" {
  report = run_check(start_a_run_of_its_own, complete_or_abort)
  expect endings(report) == [:completed] and report.attempts[0].ended_at < 1m
  expect Site.lines() == ["woke"]
}
