// An operator who asks the checks to look again.

import sim
import tasks
import verifiers { Attempt, CheckRecord, Checks, Outcome, Report, Step }

// Notes when each check is called, and when the action is, which is the first call.
shared port Calls = CallLog { note, times, now }

type CallLog { began: MonotonicTime? = none, by_name: Map<Text, List<Duration>> = Map() }

// Returns which call of this name it is, counting from 1.
fn CallLog.note(edit self, name: Str) -> Int {
  @began = @began else Clock.monotonic()
  now = @now()
  edit times = @by_name.get_or_insert(name, [])
  times.push(now)
  times.size
}

fn CallLog.times(self, name: Str) -> List<Duration> { @by_name.get(name) else [] }

fn CallLog.now(self) -> Duration { Clock.monotonic() - (@began else panic("nothing has run")) }

with Calls = CallLog {}

// Runs one step, whose action takes no time.
fn restart(
  register: scope fn(edit Checks),
  operate: scope fn(take Attempt),
  outcome: Outcome = :ok,
) -> Report {
  sim.set_max_delay(0ms)
  verifiers.run(
    () => [
      Step {
        name: "restart",
        action: checks => {
          _ = Calls.note("restart")
          register(edit checks)
          outcome
        },
      },
    ],
    operate,
  )
}

fn sleep_until(time: Duration) { _ = tasks.sleep(time - Calls.now()) }

fn ask_at(time: Duration, attempt: Attempt) {
  sleep_until(time)
  attempt.look_again()
  expect Calls.now() == time
}

fn complete_or_abort(take attempt: Attempt) {
  _ = attempt.wait()
  if attempt.complete() is :refused(unverified) { unverified.abort() }
}

fn expect_refusal(take attempt: Attempt) -> Attempt {
  :refused(unverified) = attempt.complete() else panic("it was completed")
  unverified
}

fn first_check(report: Report) -> CheckRecord { report.attempts[0].record.checks[0] }

// The report's lines, without the first and the last.
fn attempt_lines(report: Report) -> List<Text> {
  lines = "{report}".lines().map(line => "{line}")
  lines[1..lines.size - 1]
}

const refused = Outcome.failed("refused")

fn port_opens_at_30s() -> Outcome {
  _ = Calls.note("port")
  if Calls.now() < 30s { refused } else { :ok }
}

fn disk_is_mounted() -> Outcome {
  _ = Calls.note("disk")
  :ok
}

fn disk_and_port(edit checks: Checks) {
  checks.add("disk is mounted", after: 1s, disk_is_mounted)
  checks.add("port answers", after: 2s, port_opens_at_30s)
}

test "a failed check is tried again, and the action and a check that passed are left alone" {
  report = restart(disk_and_port, attempt => {
    expect attempt.wait() == :failed and Calls.now() == 2s
    ask_at(40s, attempt)
    expect attempt.wait() == :passed
    complete_or_abort(attempt)
  })

  expect Calls.times("restart") == [0s] and Calls.times("disk") == [1s]
  expect attempt_lines(report) == [
    "restart, attempt 1: completed at 40.000s",
    "  action: ran from 0.000s to 0.000s, succeeded",
    "  check disk is mounted: due at 1.000s, ran from 1.000s to 1.000s, passed",
    "  check port answers: due at 2.000s, ran from 2.000s to 40.000s, passed",
    "    try 1: ran from 2.000s to 2.000s, failed: refused",
    "    try 2: ran from 40.000s to 40.000s, passed",
  ]
}

fn ask_in_vain_at(time: Duration, take attempt: Attempt) -> Attempt {
  ask_at(time, attempt)
  expect attempt.wait() == :failed and Calls.now() == time
  expect_refusal(attempt)
}

test "the operator may ask again and again, and the check fails each time" {
  report =
    restart(disk_and_port, attempt => ask_in_vain_at(20s, ask_in_vain_at(10s, attempt)).abort())
  expect attempt_lines(report)[3..] == [
    "  check port answers: due at 2.000s, ran from 2.000s to 20.000s, failed: refused",
    "    tries 1 to 3: ran from 2.000s to 20.000s, failed: refused",
  ]
}

test "asking doesn't extend the window, and the check needs all of its passes" {
  report = restart(
    checks => checks.add(
      "port answers",
      after: 0s,
      window: 4s,
      pause: 2s,
      passes: 2,
      port_opens_at_30s,
    ),
    attempt => {
      expect attempt.wait() == :failed and Calls.now() == 4s
      unverified = ask_in_vain_at(10s, attempt)
      ask_at(30s, unverified)
      complete_or_abort(unverified)
    },
  )

  expect attempt_lines(report)[2..] == [
    "  check port answers: due at 0.000s, ran from 0.000s to 32.000s, passed",
    "    tries 1 to 4: ran from 0.000s to 10.000s, failed: refused",
    "    tries 5 to 6: ran from 30.000s to 32.000s, passed",
  ]
}

fn slow_port(edit checks: Checks) {
  checks.add("port answers", after: 0s, () => {
    number = Calls.note("port")
    _ = tasks.sleep(5s)
    if number == 1 { refused } else { :ok }
  })
}

fn keep_asking_until_12s(take attempt: Attempt) -> Attempt {
  ask_at(3s, attempt)
  expect attempt.wait() == :failed and Calls.now() == 5s
  ask_at(10s, attempt)
  attempt.look_again()
  unverified = expect_refusal(attempt)
  expect unverified.wait(1s) == :pending
  ask_at(12s, unverified)
  unverified
}

test "asking changes nothing while a try is under way" {
  report = restart(slow_port, attempt => complete_or_abort(keep_asking_until_12s(attempt)))
  expect Calls.times("port") == [0s, 10s]
  expect first_check(report).state == :passed and first_check(report).finished_at == 15s
}

test "a retry discards the new try, and keeps the old one" {
  report = restart(slow_port, attempt => {
    if attempt.record().position.number > 1 { return complete_or_abort(attempt) }
    unverified = keep_asking_until_12s(attempt)
    sleep_until(13s)
    unverified.retry()
  })

  expect attempt_lines(report)[2..6] == [
    "  check port answers: due at 0.000s, ran from 0.000s, result discarded",
    "    try 1: ran from 0.000s to 5.000s, failed: refused",
    "    try 2: ran from 10.000s, result discarded",
    "restart, attempt 2: completed at 18.000s",
  ]
}

test "a check that panicked can be asked again, and has what's left of its window" {
  sim.allow_panics(1)
  report = restart(
    checks => checks.add(
      "port",
      after: 0s,
      window: 60s,
      pause: 10s,
      () => match Calls.note("port") {
        1 => panic("a bug in the check")
        2 => refused
        else => :ok
      },
    ),
    attempt => {
      expect attempt.wait() == :failed and Calls.now() == 0s
      ask_at(20s, attempt)
      complete_or_abort(attempt)
    },
  )

  expect attempt_lines(report) == [
    "restart, attempt 1: completed at 30.000s",
    "  action: ran from 0.000s to 0.000s, succeeded",
    "  check port: due at 0.000s, ran from 0.000s to 30.000s, passed",
    "    try 1: ran from 0.000s to 0.000s, failed: it panicked",
    "    try 2: ran from 20.000s to 20.000s, failed: refused",
    "    try 3: ran from 30.000s to 30.000s, passed",
  ]
}

test "asking does nothing if the action failed" {
  report = restart(
    checks => checks.add("disk", after: 0s, disk_is_mounted),
    attempt => ask_in_vain_at(10s, attempt).abort(),
    :failed("no such service"),
  )

  expect Calls.times("disk").is_empty()
  expect attempt_lines(report)[2..] == ["  check disk: due at 0.000s, never ran"]
}

test "or if every check has passed" {
  report = restart(
    checks => checks.add("disk", after: 0s, disk_is_mounted),
    attempt => {
      ask_at(10s, attempt)
      if attempt.complete() is :refused(unverified) { unverified.abort() }
    },
  )

  expect report.conclusion == :completed and Calls.times("disk") == [0s]
  expect attempt_lines(report)[2..]
    == ["  check disk: due at 0.000s, ran from 0.000s to 0.000s, passed"]
}
