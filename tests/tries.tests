// Checks that keep trying until the system settles.

import runs
import sim
import tasks
import verifiers { Outcome, Report, TryRecord }
import ./helpers {
  CallLog, Calls, attempt_lines, complete_or_abort, first_check, hold_off_cancel,
  ignore_every_cancel, run_timed, stop_checks_after,
}

with Calls = CallLog {}

fn tried(from: Duration, to: Duration, outcome: Outcome) -> TryRecord {
  TryRecord { started_at: from, finished_at: to, outcome }
}

const jobs_left = Outcome.failed("3 jobs are left")

fn queue_empties_at(time: Duration) -> Outcome {
  number = Calls.note("queue")
  if Calls.times("queue")[number - 1] < time { jobs_left } else { :ok }
}

test "a check keeps trying until it passes, and its attempt is pending meanwhile" {
  report = run_timed(
    checks => checks.add(
      "queue empty",
      after: 5s,
      window: 60s,
      pause: 10s,
      () => queue_empties_at(20s),
    ),
    attempt => {
      expect attempt.wait(20s) == :pending
      check = attempt.record().checks[0]
      expect check.state == :running and check.finished_at is none
      expect check.tries == [tried(5s, 5s, jobs_left), tried(15s, 15s, jobs_left)]
      :refused(unverified) = attempt.complete() else panic("it was completed")
      complete_or_abort(unverified)
    },
  )

  expect Calls.times("restart") == [0s] and Calls.times("queue") == [5s, 15s, 25s]
  expect attempt_lines(report) == [
    "restart, attempt 1: completed at 25.000s",
    "  action: ran from 0.000s to 0.000s, succeeded",
    "  check queue empty: due at 5.000s, ran from 5.000s to 25.000s, passed",
    "    tries 1 to 2: ran from 5.000s to 15.000s, failed: 3 jobs are left",
    "    try 3: ran from 25.000s to 25.000s, passed",
  ]
  expect report.conclusion == :completed and report.attempts[0].ended_at == 25s
}

test "a check fails as soon as its next try wouldn't be due by the window's close" {
  (window, times) = each((30s, [5s, 15s, 25s, 35s][..]), (29s, [5s, 15s, 25s][..]))
  report = run_timed(
    checks => checks.add("queue empty", after: 5s, window, pause: 10s, () => queue_empties_at(1h)),
    complete_or_abort,
  )

  check = first_check(report)
  expect Calls.times("queue") == times
  expect check.state == :failed("3 jobs are left") and check.finished_at == times.last()
  expect report.conclusion == :aborted and report.attempts[0].ended_at == times.last()
}

// Each try takes 1 s.
fn flap(failing_tries: [Int]) -> Outcome {
  number = Calls.note("port")
  _ = tasks.sleep(1s)
  if failing_tries.has(number) { :failed("refused {number}") } else { :ok }
}

test "a failure sets the count back, and passes go on after the window has closed" {
  report = run_timed(
    checks => checks.add("port", after: 0s, window: 10s, pause: 2s, passes: 3, () => flap([3])),
    complete_or_abort,
  )

  expect Calls.times("port") == [0s, 3s, 6s, 9s, 12s, 15s]
  expect first_check(report).state == :passed and first_check(report).finished_at == 16s
}

test "a failure after the window has closed fails the check" {
  report = run_timed(
    checks => checks.add("port", after: 0s, window: 10s, pause: 2s, passes: 3, () => flap([3, 5])),
    complete_or_abort,
  )

  expect Calls.times("port") == [0s, 3s, 6s, 9s, 12s]
  expect first_check(report).state == :failed("refused 5")
  expect first_check(report).finished_at == 13s
}

fn retry_at_3s(first_try_takes: Duration) -> Report {
  run_timed(
    checks => checks.add("port answers", after: 1s, pause: 4s, passes: 2, () => {
      if Calls.note("port") == 1 { _ = tasks.sleep(first_try_takes) }
      :ok
    }),
    attempt => {
      if attempt.record().position.number > 1 { return complete_or_abort(attempt) }
      expect attempt.wait(3s) == :pending
      attempt.retry()
    },
  )
}

test "a retry ends a check's tries, and the new attempt starts with no passes" {
  (takes, first_try) = each((0s, tried(1s, 1s, :ok)), (3s, TryRecord { started_at: 1s }))
  report = retry_at_3s(takes)
  expect Calls.times("port") == [1s, 4s, 8s]
  expect first_check(report).state == :discarded and first_check(report).tries == [first_try]
  expect report.attempts[1].ending == :completed and report.attempts[1].ended_at == 8s
  expect attempt_lines(report)[2..5] == [
    "  check port answers: due at 1.000s, ran from 1.000s, result discarded",
    if takes == 0s {
      "    try 1: ran from 1.000s to 1.000s, passed"
    } else {
      "    try 1: ran from 1.000s, result discarded"
    },
    "restart, attempt 2: completed at 8.000s",
  ]
}

test "a check has a new window in each attempt" {
  report = run_timed(
    checks => checks.add("queue empty", after: 0s, window: 2s, () => queue_empties_at(4s)),
    attempt => {
      if attempt.wait() is :failed { attempt.retry() } else { complete_or_abort(attempt) }
    },
  )

  expect Calls.times("queue") == [0s, 1s, 2s, 2s, 3s, 4s] and report.attempts.size == 2
}

test "a try that panics fails its check at once, and the others keep trying" {
  sim.allow_panics(1)
  began = Clock.monotonic()
  report = run_timed(
    checks => {
      checks.add("broken", after: 0s, window: 60s, () => {
        if Calls.note("broken") == 1 { :failed("no answer") } else { panic("a bug in the check") }
      })

      checks.add("slow", after: 0s, window: 60s, () => queue_empties_at(3s))
    },
    attempt => {
      expect attempt.wait() == :failed and Clock.monotonic() - began == 1s
      expect attempt.wait_for_all() == :failed and Clock.monotonic() - began == 3s
      attempt.abort()
    },
  )

  [broken, slow] = report.attempts[0].record.checks else panic("a check is missing")
  expect broken.tries
    == [tried(0s, 0s, :failed("no answer")), tried(1s, 1s, :failed("it panicked"))]
  expect broken.state == :failed("it panicked")
  expect slow.state == :passed and slow.tries.size == 4
}

test "a try that's stopped fails its check at once, with the failure that it gives, if any" {
  (outcome, why) = each((Outcome.ok, "it was stopped"), (jobs_left, "3 jobs are left"))
  report = run_timed(
    checks => checks.add("queue empty", after: 0s, window: 1h, passes: 2, () => {
      _ = tasks.sleep(1m)
      outcome
    }),
    attempt => stop_checks_after(5s, attempt),
  )

  check = first_check(report)
  expect check.state == :failed(why) and check.tries == [tried(0s, 5s, :failed(why))]
  expect report.attempts[0].ended_at == 5s
}

test "a stop during a pause fails the check, and leaves its tries as they were" {
  outcome = each(Outcome.ok, jobs_left)
  report = run_timed(
    checks => checks.add("queue empty", after: 0s, window: 1h, pause: 1m, passes: 2, () => outcome),
    attempt => stop_checks_after(5s, attempt),
  )

  check = first_check(report)
  expect check.state == :failed("it was stopped") and check.finished_at == 5s
  expect check.tries == [tried(0s, 0s, outcome)]
}

test "a pause doesn't keep the runbook waiting once its attempt has ended" {
  began = Clock.monotonic()
  _ = run_timed(
    checks => checks.add("port", after: 0s, pause: 1h, passes: 2, () => :ok),
    attempt => {
      _ = attempt.wait(5s)
      attempt.abort()
    },
  )

  expect Clock.monotonic() - began == 5s
}

test "a negative window, a pause that isn't above zero or fewer than one pass panics" {
  sim.allow_panics(1)
  (window, pause, passes) =
    each((-1us, 1s, 1), (0s, 0s, 1), (0s, -1s, 1), (0s, 1s, 0), (0s, 1s, -1))
  report = run_timed(
    checks => checks.add("port", after: 0s, window, pause, passes, () => :ok),
    complete_or_abort,
  )

  record = report.attempts[0].record
  expect record.action.outcome == :failed("it panicked") and record.checks.is_empty()
}

test "a check's record has what it was given, even if its action then panics" {
  sim.allow_panics(1)
  panics = each(false, true)
  report = run_timed(checks => {
    checks.add("port", after: 0s, window: 1us, pause: 2us, passes: 3, () => :ok)
    if panics { panic("a bug in the action") }
  }, complete_or_abort)

  expect first_check(report).policy == verifiers.Policy { window: 1us, pause: 2us, passes: 3 }
}

test "a check can still be registered by position alone, or with every label" {
  report = run_timed(checks => {
    checks.add("a", 1s, () => :ok)
    checks.add(name: "b", after: 1s, probe: () => :ok)
  }, complete_or_abort)

  expect report.conclusion == :completed
}

const timed_out = Outcome.failed("it timed out")

fn pass_slowly() -> Outcome {
  match Calls.note("port") {
    1 => _ = tasks.sleep(1h)
    2 => hold_off_cancel(5s)
    3 => _ = tasks.sleep(3s)
    else => _ = tasks.sleep(1s)
  }

  :ok
}

test "a try that reaches its time limit has failed, and the pause counts from its end" {
  report = run_timed(
    checks => checks.add("port", after: 1s, window: 20s, pause: 2s, time_limit: 3s, pass_slowly),
    complete_or_abort,
  )

  expect Calls.times("port") == [1s, 6s, 13s, 18s]
  expect report.conclusion == :completed and report.attempts[0].ended_at == 19s
  expect first_check(report).tries == [
    tried(1s, 4s, timed_out),
    tried(6s, 11s, timed_out),
    tried(13s, 16s, timed_out),
    tried(18s, 19s, :ok),
  ]
  expect attempt_lines(report)[3..] == [
    "    tries 1 to 3: ran from 1.000s to 16.000s, failed: it timed out",
    "    try 4: ran from 18.000s to 19.000s, passed",
  ]
}

fn hang() -> Outcome {
  _ = tasks.sleep(1h)
  :ok
}

test "a check with only a time limit is tried once" {
  report = run_timed(
    checks => checks.add("port answers", after: 1s, time_limit: 2s, hang),
    complete_or_abort,
  )

  expect first_check(report).state == :failed("it timed out")
  expect first_check(report).tries == [tried(1s, 3s, timed_out)]
  expect attempt_lines(report)[2..]
    == ["  check port answers: due at 1.000s, ran from 1.000s to 3.000s, failed: it timed out"]
}

test "a check that's given no time limit has none, even after 60 years" {
  report = run_timed(
    checks => checks.add("port", after: 0s, () => {
      for _ in 0..4 { _ = tasks.sleep(forever / 2) }
      :ok
    }),
    complete_or_abort,
  )

  expect first_check(report).tries == [tried(0s, forever * 2, :ok)]
}

test "a try that panics past its time limit fails its check at once" {
  sim.allow_panics(1)
  report = run_timed(
    checks => checks.add("port", after: 0s, window: 1h, time_limit: 2s, () => {
      hold_off_cancel(5s)
      panic("a bug in the check")
    }),
    complete_or_abort,
  )

  expect first_check(report).state == :failed("it panicked")
  expect first_check(report).tries == [tried(0s, 5s, :failed("it panicked"))]
}

test "a try that goes on trying to wait past its time limit panics, and fails its check at once" {
  report = run_timed(
    checks => checks.add("port", after: 0s, window: 1h, time_limit: 2s, ignore_every_cancel),
    complete_or_abort,
  )

  expect first_check(report).state == :failed("it panicked") and first_check(report).tries.size == 1
}

test "a try that's stopped fails its check at once, before its time limit or past it" {
  (outcome, why) = each((Outcome.ok, "it was stopped"), (jobs_left, "3 jobs are left"))
  stopped_at = each(1s, 2s, 3s)
  report = run_timed(
    checks => checks.add("queue empty", after: 0s, window: 1h, time_limit: 2s, () => {
      hold_off_cancel(5s)
      outcome
    }),
    attempt => stop_checks_after(stopped_at, attempt),
  )

  expect first_check(report).state == :failed(why)
  expect first_check(report).tries == [tried(0s, 5s, :failed(why))]
}

test "a try's time limit doesn't reach a run that it starts" {
  report = run_timed(
    checks => checks.add("port", after: 0s, time_limit: 2s, () => {
      _ = runs.start(() => { _ = Calls.note("{tasks.sleep(1m)}") })
      :ok
    }),
    complete_or_abort,
  )

  expect report.conclusion == :completed and Calls.times("woke") == [1m]
}

test "a time limit that isn't above zero panics" {
  sim.allow_panics(1)
  limit = each(0s, -1us)
  report = run_timed(
    checks => checks.add("port", after: 0s, time_limit: limit, () => :ok),
    complete_or_abort,
  )
  record = report.attempts[0].record
  expect record.action.outcome == :failed("it panicked") and record.checks.is_empty()
}

test "an hour of tries is all in the record, and takes one line of text" {
  report = run_timed(
    checks => checks.add("port", after: 0s, window: 1h, () => :failed("no answer")),
    complete_or_abort,
  )

  expect first_check(report).tries.size == 3601
  expect attempt_lines(report)[3..]
    == ["    tries 1 to 3601: ran from 0.000s to 3600.000s, failed: no answer"]
}
