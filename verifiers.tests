import sim
import ./tests/helpers {
  Diary, Site, complete_now_or_abort, complete_or_abort, first_check, hold_off_cancel,
  ignore_every_cancel, panic_if_canceled, run_check, run_step, stop_checks_after,
}

with Site = Diary {}

fn plain_step(name: Str, outcome: Outcome = :ok) -> Step {
  Step {
    name,
    action: _ => {
      Site.note(name)
      _ = tasks.sleep(2s)
      outcome
    },
  }
}

fn three_steps() -> List<Step> { ["drain", "restart", "switch"].map(name => plain_step(name)) }

fn endings(report: Report) -> List<Ending> { report.attempts.map(attempt => attempt.ending) }

test "steps run in order, and the report has their times" {
  sim.set_max_delay(0ms)
  _ = tasks.sleep(1h)
  started_at = Clock.now()
  report = run(three_steps, complete_or_abort)

  expect Site.lines() == ["drain", "restart", "switch"]
  expect report.conclusion == :completed and report.started_at == started_at
  expect report.attempts[1] == EndedAttempt {
    record: AttemptRecord {
      step: "restart",
      position: Position { step_index: 1, number: 1 },
      action: ActionRecord { started_at: 2s, ended_at: 4s, outcome: :ok },
      checks: [],
    },
    ending: :completed,
    ended_at: 4s,
  }
}

test "an operator retries, skips and aborts" {
  report = run(three_steps, attempt => match attempt.record().position {
    Position { step_index: 0, number: 1 } => attempt.retry()
    Position { step_index: 0, .. } => attempt.skip("drained by hand")
    else => attempt.abort()
  })

  expect Site.lines() == ["drain", "drain", "restart"]
  expect endings(report) == [:retried, :skipped("drained by hand"), :aborted]
  expect report.conclusion == :aborted and report.not_reached == ["switch"]
}

test "a failed action's attempt comes back from complete" {
  report = run(() => [plain_step("drain", :failed("no such node"))], complete_or_abort)
  expect endings(report) == [:aborted]
  expect report.attempts[0].record.action.outcome == :failed("no such node")
}

test "an attempt ends when its operator ends it, even if its action failed" {
  sim.set_max_delay(0ms)
  outcome = each(Outcome.ok, Outcome.failed("no such node"))
  report = run(
    () => [plain_step("drain", outcome)],
    attempt => {
      _ = tasks.sleep(1m)
      complete_or_abort(attempt)
    },
  )

  expect report.attempts[0].record.action == ActionRecord { started_at: 0s, ended_at: 2s, outcome }
  expect report.attempts[0].ended_at == 62s
}

test "no time comes before the runbook's start" {
  expect Elapsed.of(0s) == 0s and Elapsed.of(-1us) is none
}

test "a runbook with no steps completes" {
  report = run(() => [], complete_or_abort)
  expect report.conclusion == :completed and report.attempts.is_empty()
}

test "a blank text isn't a reason" {
  expect Reason.of(each("", " \n", "\u{a0}", "\u{200b}")) is none
}

test "skipping with a blank reason panics, and doesn't move on" {
  sim.allow_panics(1)
  reason = each("", " \n")
  expect tasks.isolated(
    () => run(three_steps, attempt => attempt.skip(reason))
  ) fails tasks.StopReport { .. }
  expect Site.lines() == ["drain"]
}

test "the steps are asked for once, so the report is of those that ran" {
  _ = run(() => {
    Site.note("asked")
    [plain_step("drain")]
  }, complete_or_abort)

  expect Site.lines() == ["asked", "drain"]
}

data Probe { name: Text, delay: Delay, takes: Duration = 0s, outcome: Outcome = :ok }

// The action takes 2 s. A probe gives its outcome even if it's canceled, as careless code would.
fn checked_step(probes: [Probe], outcome: Outcome = :ok) -> Step {
  Step {
    name: "drain",
    action: checks => {
      for probe in probes {
        checks.add(probe.name, after: probe.delay, () => {
          Site.note(probe.name)
          _ = tasks.sleep(probe.takes)
          probe.outcome
        })
      }

      _ = tasks.sleep(2s)
      outcome
    },
  }
}

test "a delay may be zero, but not negative" {
  expect Delay.of(0s) == 0s and Delay.of(-1us) is none
}

test "registering a check with a negative delay panics" {
  sim.allow_panics(1)
  delay = each(-1us, -1h)
  report = run_step(checks => {
    checks.add("port", after: delay, () => :ok)
    Site.note("registered")
    :ok
  }, complete_or_abort)

  record = report.attempts[0].record
  expect record.action.outcome == :failed("it panicked") and record.checks.is_empty()
  expect Site.lines().is_empty()
}

fn states(report: Report) -> List<List<CheckState>> {
  report.attempts.map(attempt => attempt.record.checks.map(check => check.state))
}

test "each check waits its own delay from the action's end, and not for the others" {
  sim.set_max_delay(0ms)
  probes = [Probe { name: "late", delay: 30s }, Probe { name: "slow", delay: 5s, takes: 1m }]
  report = run(() => [checked_step(probes)], complete_or_abort)

  expect Site.lines() == ["slow", "late"]
  expect endings(report) == [:completed] and report.attempts[0].ended_at == 67s
  expect report.attempts[0].record.checks == [
    CheckRecord {
      name: "late",
      delay: 30s,
      earliest: 32s,
      state: :passed,
      started_at: 32s,
      finished_at: 32s,
      tries: [TryRecord { started_at: 32s, finished_at: 32s, outcome: :ok }],
    },
    CheckRecord {
      name: "slow",
      delay: 5s,
      earliest: 7s,
      state: :passed,
      started_at: 7s,
      finished_at: 67s,
      tries: [TryRecord { started_at: 7s, finished_at: 67s, outcome: :ok }],
    },
  ]
}

test "a delay is kept exactly, and neither a check nor a wait has a time limit of its own" {
  sim.set_max_delay(0ms)
  delay = each(1us, 1500us, 24h * 400)
  waits_for_all = each(false, true)
  report = run(
    () => [checked_step([Probe { name: "replica", delay, takes: 24h * 400 }])],
    attempt => {
      expect (if waits_for_all { attempt.wait_for_all() } else { attempt.wait() }) == :passed
      complete_or_abort(attempt)
    },
  )

  check = first_check(report)
  expect check.delay == delay and check.earliest == 2s + delay
  expect check.started_at is some(start) and check.earliest <= start <= check.earliest + 1ms
}

test "two checks with the same name both count" {
  sound = Probe { name: "port", delay: 1s }
  broken = Probe { ..sound, outcome: :failed("refused") }
  report = run(
    () => [checked_step([sound, broken, sound])],
    attempt => {
      _ = attempt.wait_for_all()
      complete_or_abort(attempt)
    },
  )

  expect states(report) == [[:passed, :failed("refused"), :passed]]
}

test "a step can't be completed early, and can be once its checks have passed" {
  report = run(
    () => [checked_step([Probe { name: "empty", delay: 30s }])],
    attempt => {
      expect attempt.wait(10s) == :pending
      if attempt.complete() is :refused(early) { complete_or_abort(early) }
    },
  )

  expect endings(report) == [:completed] and states(report) == [[:passed]]
}

test "the operator hears of a failure at once" {
  sim.set_max_delay(0ms)
  probes = [
    Probe { name: "port", delay: 1s, outcome: :failed("refused") },
    Probe { name: "replica", delay: 1h },
  ]

  report = run(() => [checked_step(probes)], complete_or_abort)
  expect endings(report) == [:aborted] and report.attempts[0].ended_at == 3s
  expect states(report) == [[:failed("refused"), :never_ran]] and Site.lines() == ["port"]
}

test "a failed action's checks never run" {
  probes = [Probe { name: "port", delay: 0s }]
  report = run(
    () => [checked_step(probes, :failed("no such node"))],
    attempt => {
      expect attempt.wait() == :failed
      _ = tasks.sleep(1h)
      complete_or_abort(attempt)
    },
  )

  expect endings(report) == [:aborted] and states(report) == [[:never_ran]]
  expect Site.lines().is_empty()
}

fn retry_once_after_10s(take attempt: Attempt) {
  if attempt.record().position.number > 1 {
    complete_or_abort(attempt)
  } else {
    expect attempt.wait(10s) == :pending
    attempt.retry()
  }
}

test "a retry drops a waiting check, and discards a running one's result" {
  probes = [Probe { name: "running", delay: 0s, takes: 1m }, Probe { name: "waiting", delay: 11s }]
  report = run(() => [checked_step(probes)], retry_once_after_10s)

  expect Site.lines() == ["running", "running", "waiting"]
  expect states(report) == [[:discarded, :never_ran], [:passed, :passed]]
}

// These two hold off a cancel for longer than the 5 s that a try gets once the package is added.
test "a check that ignores its cancel can't answer for the next attempt" {
  sim.set_max_delay(0ms)
  report = run_step(checks => {
    is_first = Site.lines().is_empty()
    Site.note("restart")
    checks.add("port", after: 0s, () => {
      hold_off_cancel(1m)
      Site.note("answered")
      if is_first { :ok } else { :failed("refused") }
    })

    :ok
  }, retry_once_after_10s)

  expect Site.lines() == ["restart", "restart", "answered", "answered"]
  expect states(report) == [[:discarded], [:failed("refused")]]
  expect endings(report) == [:retried, :aborted] and report.attempts[1].ended_at == 70s
}

test "run returns only once a check that ignores its cancel has ended" {
  sim.set_max_delay(0ms)
  began = Clock.monotonic()
  report = run_check(
    () => {
      hold_off_cancel(1m)
      :ok
    },
    attempt => {
      _ = attempt.wait(10s)
      attempt.skip("not needed")
    },
  )

  expect states(report) == [[:discarded]] and report.attempts[0].ended_at == 10s
  expect Clock.monotonic() - began == 1m
}

test "a check that panics has failed, and the others go on" {
  sim.allow_panics(1)
  delay = each(0s, 5s)
  report = run_step(
    checks => {
      checks.add("broken", after: delay, () => panic("a bug in the check"))
      checks.add("sound", after: 10s, () => :ok)
      :ok
    },
    attempt => {
      expect attempt.wait() == :failed
      _ = tasks.sleep(1m)
      complete_or_abort(attempt)
    },
  )

  expect states(report) == [[:failed("it panicked"), :passed]] and endings(report) == [:aborted]
}

test "a deadline stops a runbook whose operator always retries, and the report is kept" {
  probes = [
    Probe { name: "running", delay: 0s, takes: 1h },
    Probe { name: "waiting", delay: forever },
  ]
  report = tasks.limit_waits(
    1m,
    () => run(
      () => [checked_step(probes), plain_step("restart")],
      attempt => {
        while attempt.wait(7s) is :pending {}
        expect attempt.wait() == :canceled
        attempt.retry()
      },
    ),
  )

  expect report.conclusion == :interrupted and report.not_reached == ["restart"]
  expect endings(report) == [:retried] and states(report) == [[:discarded, :never_ran]]
}

test "a runbook that's already canceled starts nothing" {
  report = tasks.limit_waits(1s, () => {
    _ = tasks.sleep(1m)
    run(three_steps, complete_or_abort)
  })

  expect Site.lines().is_empty() and report.attempts.is_empty()
  expect report.conclusion == :interrupted and report.not_reached == ["drain", "restart", "switch"]
}

test "a cancel that comes while an action is busy stops the runbook" {
  ctrl_c = tasks.Notify.new()
  report = tasks.cancel_when(
    () => {
      _ = tasks.sleep(1s)
      run(() => [busy_step(ctrl_c), plain_step("restart")], complete_or_abort)
    },
    () => { _ = ctrl_c.wait() },
  )

  expect Site.lines().is_empty() and report.not_reached == ["restart"]
}

// Its action sets off a cancel, and never waits.
fn busy_step(ctrl_c: tasks.Notify) -> Step {
  Step {
    name: "drain",
    action: _ => {
      ctrl_c.wake_all()
      :ok
    },
  }
}

test "after a cancel the open attempt can be completed, and no other step starts" {
  is_last_step = each(false, true)
  report = tasks.limit_waits(
    1m,
    () => run(
      () => three_steps().first_items(if is_last_step { 1 } else { 3 }),
      attempt => {
        expect tasks.sleep(1h) is :timed_out
        complete_or_abort(attempt)
      },
    ),
  )

  expect Site.lines() == ["drain"] and endings(report) == [:completed]
  expect report.conclusion == if is_last_step { :completed } else { :interrupted }
}

test "an action that holds off a cancel until it's done has succeeded" {
  report = tasks.limit_waits(
    1s,
    () => run_step(_ => {
      hold_off_cancel(2s)
      :ok
    }, complete_or_abort),
  )

  expect endings(report) == [:completed]
}

test "a canceled runbook keeps its report, even if a check panics as it's canceled" {
  sim.allow_panics(1)
  (report, _) =
    tasks.race(() => run_check(panic_if_canceled, complete_or_abort), () => tasks.sleep(1m))

  expect states(report) == [[:discarded]] and report.conclusion == :aborted
}

test "an action that was cut short hasn't succeeded, whatever it says" {
  outcome = each(Outcome.ok, Outcome.failed("no answer"))
  report = tasks.limit_waits(1s, () => run(() => [plain_step("drain", outcome)], complete_or_abort))
  expect endings(report) == [:aborted]
  expect report.attempts[0].record.action.outcome
    == if outcome is :ok { :failed("it was canceled") } else { outcome }
}

test "an operator can wait for the checks or for a person, and that cancels no check" {
  probes = [Probe { name: "slow", delay: 0s, takes: 1m }]
  report = run(
    () => [checked_step(probes)],
    attempt => {
      (verdict, _) = tasks.race(() => attempt.wait(), () => tasks.sleep(5s))
      expect verdict == :canceled and attempt.record().checks[0].state == :running
      complete_or_abort(attempt)
    },
  )

  expect states(report) == [[:passed]] and report.attempts[0].ended_at >= 62s
}

test "several tasks can wait for one attempt, and each hears when its own wait is over" {
  sim.set_max_delay(0ms)
  probes = [
    Probe { name: "port", delay: 1s, outcome: :failed("refused") },
    Probe { name: "replica", delay: 1m },
  ]

  began = Clock.monotonic()
  _ = run(
    () => [checked_step(probes)],
    attempt => {
      heard = tasks.map_index(4, n => {
        verdict = if n % 2 == 0 { attempt.wait_for_all(1h) } else { attempt.wait(1h) }
        "{verdict} at {Clock.monotonic() - began}"
      })

      expect heard == ["failed at 62s", "failed at 3s", "failed at 62s", "failed at 3s"]
      attempt.abort()
    },
  )
}

test "an operator can wait for every outcome after a failure" {
  probes = [
    Probe { name: "port", delay: 1s, outcome: :failed("refused") },
    Probe { name: "replica", delay: 1h, takes: 1m },
  ]

  report = run(
    () => [checked_step(probes)],
    attempt => {
      expect attempt.wait_for_all(10s) == :pending
      expect attempt.wait_for_all() == :failed
      complete_or_abort(attempt)
    },
  )

  expect states(report) == [[:failed("refused"), :passed]] and endings(report) == [:aborted]
}

test "a check whose task is stopped before it starts has failed, so nobody waits for it" {
  report = run(
    () => [checked_step([Probe { name: "port", delay: 1m }])],
    attempt => {
      runs.stop_all()
      complete_or_abort(attempt)
    },
  )

  expect states(report) == [[:failed("it was stopped")]] and Site.lines().is_empty()
}

test "a check that's stopped as it runs has failed, whatever it says" {
  sim.set_max_delay(0ms)
  outcome = each(Outcome.ok, Outcome.failed("no answer"))
  probes = [Probe { name: "port", delay: 0s, takes: 1s, outcome }]
  report = run(() => [checked_step(probes)], attempt => stop_checks_after(100ms, attempt))

  expect states(report) == [[:failed(if outcome is :failed(why) { why } else { "it was stopped" })]]
  expect first_check(report).finished_at == 2.1s
  expect endings(report) == [:aborted]
}

// The action takes no time, and its one check has no delay.
fn step_checked_by(take probe: later fn() -> Outcome) -> Step {
  Step {
    name: "restart",
    action: checks => {
      checks.add("port", after: 0s, probe)
      :ok
    },
  }
}

test "a check that's stopped has failed, even if it never notices" {
  report = run_check(
    () => {
      hold_off_cancel(1s)
      :ok
    },
    attempt => stop_checks_after(100ms, attempt),
  )

  expect states(report) == [[:failed("it was stopped")]] and endings(report) == [:aborted]
}

test "a check that panics as it's stopped has failed, and the runbook goes on" {
  sim.allow_panics(1)
  report = run_check(panic_if_canceled, attempt => stop_checks_after(100ms, attempt))
  expect states(report) == [[:failed("it panicked")]] and endings(report) == [:aborted]
}

fn panic_in_cleanup() -> Outcome {
  _cleanup = runs.on_exit(() => panic("a bug in the cleanup"))
  _ = tasks.sleep(1h)
  :ok
}

test "so has one whose cleanup panics as it's stopped" {
  sim.allow_panics(1)
  report = run_check(panic_in_cleanup, attempt => stop_checks_after(100ms, attempt))
  expect states(report) == [[:failed("it panicked")]] and endings(report) == [:aborted]
}

test "so has one that goes on trying to wait, which the runtime ends with a panic" {
  report = run_check(ignore_every_cancel, attempt => stop_checks_after(100ms, attempt))
  expect states(report) == [[:failed("it panicked")]] and endings(report) == [:aborted]
}

test "the report says when a check started, and when it panicked" {
  sim.set_max_delay(0ms)
  sim.allow_panics(1)
  report = run(
    () => [
      plain_step("drain"),
      step_checked_by(() => {
        _ = tasks.sleep(3s)
        panic("a bug in the check")
      }),
    ],
    complete_or_abort,
  )

  check = report.attempts[1].record.checks[0]
  expect check.state == :failed("it panicked")
    and check.started_at == 2s
    and check.finished_at == 5s
  expect check.tries
    == [TryRecord { started_at: 2s, finished_at: 5s, outcome: :failed("it panicked") }]
}

test "a check that panics has failed, even if its task panics again as it records that" {
  sim.allow_panics(1)
  simulate(replay: "task_panic(Journal.fail_unfinished_check, 1)", () => {
    report = run_check(() => panic("a bug in the check"), complete_or_abort)
    expect states(report) == [[:failed("it panicked")]] and endings(report) == [:aborted]
  })
}

test "a stop doesn't reach the next attempt's checks" {
  report = run(
    () => [checked_step([Probe { name: "port", delay: 0s, takes: 1m }])],
    attempt => {
      if attempt.record().position.number > 1 { return complete_or_abort(attempt) }
      _ = attempt.wait(1s)
      runs.stop_all()
      expect attempt.wait() == :failed
      attempt.retry()
    },
  )

  expect states(report) == [[:failed("it was stopped")], [:passed]]
}

test "a check that had passed before the stop still has" {
  probes = [Probe { name: "quick", delay: 0s }, Probe { name: "slow", delay: 0s, takes: 1s }]
  sim.set_max_delay(0ms)
  report = run(() => [checked_step(probes)], attempt => stop_checks_after(100ms, attempt))
  expect states(report) == [[:passed, :failed("it was stopped")]]
}

test "a check's own time limit isn't a stop" {
  report = run_check(
    () => match tasks.limit_waits(1s, () => tasks.sleep(1m)) {
      :timed_out => :ok
      else => :failed("the old port still answers")
    },
    complete_or_abort,
  )

  expect states(report) == [[:passed]]
}

test "an operator that polls without waiting doesn't starve the checks" {
  timeout = each(0s, -1s)
  report = run(
    () => [checked_step([Probe { name: "port", delay: 0s }])],
    attempt => {
      for _ in 0..1000 {
        if attempt.wait(timeout) is not :pending { break }
      }

      complete_now_or_abort(attempt)
    },
  )

  expect endings(report) == [:completed]
}

test "nor does one that goes on waiting after a failure" {
  report = run_step(
    checks => {
      checks.add("port", after: 0s, () => :failed("refused"))
      checks.add("replica", after: 0s, () => {
        for _ in 0..10 { _ = tasks.sleep(0s) }
        :ok
      })

      :ok
    },
    attempt => {
      for _ in 0..1000 { _ = attempt.wait(1s) }
      attempt.abort()
    },
  )

  expect states(report) == [[:failed("refused"), :passed]]
}

test "a stale check that panics as it's canceled is discarded like any other" {
  sim.allow_panics(1)
  report = run_check(panic_if_canceled, retry_once_after_10s)
  expect states(report) == [[:discarded], [:passed]]
}

type GiveUp = retry | skip | abort

fn give_up_by(choice: GiveUp, take attempt: Attempt) {
  match choice {
    :retry => attempt.retry()
    :skip => attempt.skip("not needed")
    :abort => attempt.abort()
  }
}

test "however an attempt ends, its checks don't keep the runbook waiting" {
  sim.set_max_delay(0ms)
  probes = [Probe { name: "running", delay: 0s, takes: 1h }, Probe { name: "waiting", delay: 1h }]
  patience = each(none, some(10s))
  choice = each(GiveUp.all)
  began = Clock.monotonic()
  report = run(
    () => [checked_step(probes)],
    attempt => {
      if patience is some(timeout) { _ = attempt.wait(timeout) }
      give_up_by(if attempt.record().position.number == 1 { choice } else { :abort }, attempt)
    },
  )

  expect report.attempts.size == if choice is :retry { 2 } else { 1 }
  expect Clock.monotonic() - began == (2s + (patience else 0s)) * report.attempts.size
}

test "a running check is canceled as its attempt ends, and not when the runbook does" {
  sim.set_max_delay(0ms)
  choice = each(GiveUp.retry, GiveUp.skip)
  began = Clock.monotonic()
  _ = run(
    () => [
      step_checked_by(() => {
        end = tasks.sleep(1h)
        Site.note("{end} at {Clock.monotonic() - began}")
        :ok
      }),
      plain_step("switch"),
    ],
    attempt => {
      is_first = attempt.record().position == Position { step_index: 0, number: 1 }
      _ = tasks.sleep(10s)
      give_up_by(if is_first { choice } else { :abort }, attempt)
    },
  )

  expect Site.lines().has("canceled at 10s")
}

// The inner runbook's first attempt and check have the same ids as the outer one's.
fn run_inner_runbook() -> Outcome {
  broken = Probe { name: "inner", delay: 1s, outcome: :failed("refused") }
  report = run(() => [checked_step([broken])], complete_or_abort)
  expect states(report) == [[:failed("refused")]] and report.conclusion == :aborted
  :ok
}

test "an action, a check and an operator can each run a runbook, which has its own record" {
  report = run_step(
    checks => {
      checks.add("outer", after: 1s, run_inner_runbook)
      run_inner_runbook()
    },
    attempt => {
      _ = run_inner_runbook()
      complete_or_abort(attempt)
    },
  )

  expect Site.lines() == ["inner", "inner", "inner"]
  expect states(report) == [[:passed]] and report.conclusion == :completed
}

fn start_a_run_of_its_own() -> Outcome {
  _ = runs.start(() => Site.note("{tasks.sleep(1m)}"))
  :ok
}

test "a run that a check starts isn't canceled with its attempt, and run waits for it" {
  report = run_check(start_a_run_of_its_own, complete_or_abort)
  expect endings(report) == [:completed] and report.attempts[0].ended_at < 1m
  expect Site.lines() == ["woke"]
}
