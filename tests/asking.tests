// An operator who asks the checks to look again.

import runs
import sim
import tasks
import verifiers { Attempt, Checks, Outcome }
import ./helpers {
  CallLog, Calls, attempt_lines, complete_now_or_abort, complete_or_abort, first_check,
  hold_off_cancel, run_timed,
}

with Calls = CallLog {}

fn sleep_until(time: Duration) { _ = tasks.sleep(time - Calls.now()) }

fn ask_at(time: Duration, attempt: Attempt) {
  sleep_until(time)
  attempt.look_again()
  expect Calls.now() == time
}

fn expect_refusal(take attempt: Attempt) -> Attempt {
  :refused(unverified) = attempt.complete() else panic("it was completed")
  unverified
}

const refused = Outcome.failed("refused")

fn port_opens_at_30s() -> Outcome {
  _ = Calls.note("port")
  if Calls.now() < 30s { refused } else { :ok }
}

fn disk_is_mounted() -> Outcome {
  _ = Calls.note("disk")
  :ok
}

fn disk_and_port(edit checks: Checks) {
  checks.add("disk is mounted", after: 1s, disk_is_mounted)
  checks.add("port answers", after: 2s, port_opens_at_30s)
}

test "a failed check is tried again, and the action and a check that passed are left alone" {
  report = run_timed(disk_and_port, attempt => {
    expect attempt.wait() == :failed and Calls.now() == 2s
    ask_at(40s, attempt)
    expect attempt.wait() == :passed
    complete_or_abort(attempt)
  })

  expect Calls.times("restart") == [0s] and Calls.times("disk") == [1s]
  expect attempt_lines(report) == [
    "restart, attempt 1: completed at 40.000s",
    "  action: ran from 0.000s to 0.000s, succeeded",
    "  check disk is mounted: due at 1.000s, ran from 1.000s to 1.000s, passed",
    "  check port answers: due at 2.000s, ran from 2.000s to 40.000s, passed",
    "    try 1: ran from 2.000s to 2.000s, failed: refused",
    "    try 2: ran from 40.000s to 40.000s, passed",
  ]
}

fn ask_in_vain_at(time: Duration, take attempt: Attempt) -> Attempt {
  ask_at(time, attempt)
  expect attempt.wait() == :failed and Calls.now() == time
  expect_refusal(attempt)
}

test "the operator may ask again and again, and the check fails each time" {
  report =
    run_timed(disk_and_port, attempt => ask_in_vain_at(20s, ask_in_vain_at(10s, attempt)).abort())
  expect attempt_lines(report)[3..] == [
    "  check port answers: due at 2.000s, ran from 2.000s to 20.000s, failed: refused",
    "    tries 1 to 3: ran from 2.000s to 20.000s, failed: refused",
  ]
}

test "asking doesn't extend the window, and the check needs all of its passes" {
  report = run_timed(
    checks => checks.add(
      "port answers",
      after: 0s,
      window: 4s,
      pause: 2s,
      passes: 2,
      port_opens_at_30s,
    ),
    attempt => {
      expect attempt.wait() == :failed and Calls.now() == 4s
      unverified = ask_in_vain_at(10s, attempt)
      ask_at(30s, unverified)
      complete_or_abort(unverified)
    },
  )

  expect attempt_lines(report)[2..] == [
    "  check port answers: due at 0.000s, ran from 0.000s to 32.000s, passed",
    "    tries 1 to 4: ran from 0.000s to 10.000s, failed: refused",
    "    tries 5 to 6: ran from 30.000s to 32.000s, passed",
  ]
}

fn slow_port(edit checks: Checks) {
  checks.add("port answers", after: 0s, () => {
    number = Calls.note("port")
    _ = tasks.sleep(5s)
    if number == 1 { refused } else { :ok }
  })
}

fn keep_asking_until_12s(take attempt: Attempt) -> Attempt {
  ask_at(3s, attempt)
  expect attempt.wait() == :failed and Calls.now() == 5s
  ask_at(10s, attempt)
  attempt.look_again()
  unverified = expect_refusal(attempt)
  expect unverified.wait(1s) == :pending
  ask_at(12s, unverified)
  unverified
}

test "asking changes nothing while a try is under way" {
  report = run_timed(slow_port, attempt => complete_or_abort(keep_asking_until_12s(attempt)))
  expect Calls.times("port") == [0s, 10s]
  expect first_check(report).state == :passed and first_check(report).finished_at == 15s
}

test "a retry discards the try that was asked for, and keeps the one before it" {
  report = run_timed(slow_port, attempt => {
    if attempt.record().position.number > 1 { return complete_or_abort(attempt) }
    unverified = keep_asking_until_12s(attempt)
    sleep_until(13s)
    unverified.retry()
  })

  expect attempt_lines(report)[2..6] == [
    "  check port answers: due at 0.000s, ran from 0.000s, result discarded",
    "    try 1: ran from 0.000s to 5.000s, failed: refused",
    "    try 2: ran from 10.000s, result discarded",
    "restart, attempt 2: completed at 18.000s",
  ]
}

test "a check that panicked can be asked again, and has what's left of its window" {
  sim.allow_panics(1)
  report = run_timed(
    checks => checks.add(
      "port",
      after: 0s,
      window: 60s,
      pause: 10s,
      () => match Calls.note("port") {
        1 => panic("a bug in the check")
        2 => refused
        else => :ok
      },
    ),
    attempt => {
      expect attempt.wait() == :failed and Calls.now() == 0s
      ask_at(20s, attempt)
      complete_or_abort(attempt)
    },
  )

  expect attempt_lines(report) == [
    "restart, attempt 1: completed at 30.000s",
    "  action: ran from 0.000s to 0.000s, succeeded",
    "  check port: due at 0.000s, ran from 0.000s to 30.000s, passed",
    "    try 1: ran from 0.000s to 0.000s, failed: it panicked",
    "    try 2: ran from 20.000s to 20.000s, failed: refused",
    "    try 3: ran from 30.000s to 30.000s, passed",
  ]
}

test "asking does nothing if the action failed" {
  report = run_timed(
    checks => checks.add("disk", after: 0s, disk_is_mounted),
    attempt => ask_in_vain_at(10s, attempt).abort(),
    :failed("no such service"),
  )

  expect Calls.times("disk").is_empty()
  expect attempt_lines(report)[2..] == ["  check disk: due at 0.000s, never ran"]
}

test "asking does nothing if every check has passed" {
  report = run_timed(
    checks => checks.add("disk", after: 0s, disk_is_mounted),
    attempt => {
      ask_at(10s, attempt)
      complete_now_or_abort(attempt)
    },
  )

  expect report.conclusion == :completed and Calls.times("disk") == [0s]
  expect attempt_lines(report)[2..]
    == ["  check disk: due at 0.000s, ran from 0.000s to 0.000s, passed"]
}

test "asking doesn't cut a check's delay short, even if it had been stopped" {
  is_stopped = each(false, true)
  report = run_timed(
    checks => checks.add("disk", after: 1m, disk_is_mounted),
    attempt => {
      if is_stopped { runs.stop_all() }
      ask_at(10s, attempt)
      expect attempt.record().checks[0].state == if is_stopped { :running } else { :waiting }
      complete_or_abort(attempt)
    },
  )

  expect Calls.times("disk") == [1m] and report.conclusion == :completed
}

test "asking doesn't cut a check's pause short, whether or not it had failed" {
  window = each(0s, 1h)
  report = run_timed(
    checks => checks.add("port", after: 0s, window, pause: 40s, port_opens_at_30s),
    attempt => {
      ask_at(35s, attempt)
      expect attempt.wait_for_all(1s) == :pending
      complete_or_abort(attempt)
    },
  )

  expect Calls.times("port") == [0s, 40s] and report.conclusion == :completed
}

test "a check in a pause keeps its passes, and one that had been stopped there doesn't" {
  is_stopped = each(false, true)
  _ = run_timed(
    checks => checks.add("disk", after: 0s, pause: 10s, passes: 2, disk_is_mounted),
    attempt => {
      sleep_until(5s)
      if is_stopped { runs.stop_all() }
      attempt.look_again()
      complete_or_abort(attempt)
    },
  )

  expect Calls.times("disk") == if is_stopped { [0s, 10s, 20s][..] } else { [0s, 10s][..] }
}

test "a check that was stopped in a pause and asked again has all of its passes on one line" {
  report = run_timed(
    checks => checks.add("disk", after: 0s, pause: 2s, passes: 2, disk_is_mounted),
    attempt => {
      sleep_until(1s)
      runs.stop_all()
      expect attempt.wait() == :failed
      ask_at(1s, attempt)
      complete_or_abort(attempt)
    },
  )

  check = first_check(report)
  expect report.conclusion == :completed and report.attempts[0].ended_at == 4s
  expect check.round == 1 and check.earlier_tries == 1
  expect check.tries.map(each => each.started_at) == [0s, 2s, 4s]
  expect attempt_lines(report)[3..] == ["    tries 1 to 3: ran from 0.000s to 4.000s, passed"]
}

test "a failed check can be asked again after any number of stops" {
  stops = each(1, 3)
  report = run_timed(disk_and_port, attempt => {
    sleep_until(40s)
    for _ in 0..stops { runs.stop_all() }
    expect attempt.record().checks[1].state == :failed("refused")
    attempt.look_again()
    complete_or_abort(attempt)
  })

  expect Calls.times("port") == [2s, 40s] and report.conclusion == :completed
}

test "a stop straight after asking fails the check, which can be asked again straight after that" {
  report = run_timed(disk_and_port, attempt => {
    ask_at(40s, attempt)
    runs.stop_all()
    expect attempt.record().checks[1].state == :failed("it was stopped")
    attempt.look_again()
    complete_or_abort(attempt)
  })

  // Like any try that's due as the stop comes, the second one starts, and can't pass.
  expect attempt_lines(report)[4..] == [
    "    try 1: ran from 2.000s to 2.000s, failed: refused",
    "    try 2: ran from 40.000s to 40.000s, failed: it was stopped",
    "    try 3: ran from 41.000s to 41.000s, passed",
  ]
}

test "a try that holds off its stop is still under way, so no other starts beside it" {
  report = run_timed(
    checks => checks.add("port", after: 0s, () => {
      _ = Calls.note("port")
      hold_off_cancel(5s)
      :ok
    }),
    attempt => {
      sleep_until(1s)
      runs.stop_all()
      ask_at(2s, attempt)
      expect attempt.wait() == :failed and Calls.now() == 5s
      attempt.look_again()
      complete_or_abort(attempt)
    },
  )

  expect attempt_lines(report)[3..] == [
    "    try 1: ran from 0.000s to 5.000s, failed: it was stopped",
    "    try 2: ran from 6.000s to 11.000s, passed",
  ]
}

test "a try that was asked for has its check's time limit" {
  report = run_timed(
    checks => checks.add("port", after: 0s, time_limit: 2s, () => {
      _ = tasks.sleep(1h)
      :ok
    }),
    attempt => {
      ask_at(10s, attempt)
      complete_or_abort(attempt)
    },
  )

  expect attempt_lines(report)[3..]
    == ["    tries 1 to 2: ran from 0.000s to 12.000s, failed: it timed out"]
}

test "no try starts if the attempt ends straight after the asking" {
  report = run_timed(disk_and_port, attempt => {
    ask_at(40s, attempt)
    attempt.abort()
  })

  expect Calls.times("port") == [2s] and Calls.now() == 40s
  expect attempt_lines(report)[3..] == [
    "  check port answers: due at 2.000s, ran from 2.000s, result discarded",
    "    try 1: ran from 2.000s to 2.000s, failed: refused",
  ]
}

test "several tasks can ask and wait at once, and their deadlines don't reach the try" {
  report = run_timed(slow_port, attempt => {
    sleep_until(10s)
    verdicts = tasks.map_index(4, _ => {
      tasks.limit_waits(1s, () => attempt.look_again())
      attempt.wait()
    })

    expect verdicts.all(verdict => verdict is :passed) and Calls.now() == 15s
    complete_or_abort(attempt)
  })

  expect Calls.times("port") == [0s, 10s] and report.conclusion == :completed
}

fn port_opens_on_second_try() -> Outcome {
  if Calls.note("port") == 1 { refused } else { :ok }
}

// The deadline is at 1 s, so all of this is inside the 5 s that checks get past it.
test "a canceled runbook's checks go on for a while, and its operator can still ask" {
  report = tasks.limit_waits(
    1s,
    () => run_timed(
      checks => checks.add("port answers", after: 2s, port_opens_on_second_try),
      attempt => {
        tasks.uncanceled(1h, () => {
          ask_at(5s, attempt)
          expect attempt.wait() == :passed
        })

        complete_or_abort(attempt)
      },
    ),
  )

  expect Calls.times("port") == [2s, 5s] and report.conclusion == :completed
}

// However few turns the check's task has had since it failed.
test "asking as soon as a check has failed counts, and so does a stop that follows it" {
  turns = each(0..8)
  stops = each(false, true)
  simulate(except: [:task_panic], () => {
    _ = run_timed(
      checks => checks.add("port", after: 0s, port_opens_on_second_try),
      attempt => {
        for _ in 0..turns { _ = tasks.sleep(0s) }
        if attempt.record().status() is :pending { _ = attempt.wait() }
        attempt.look_again()
        if stops { runs.stop_all() }
        expect attempt.wait() == if stops { :failed } else { :passed }
        attempt.abort()
      },
    )
  })
}

test "an operator's panic is still its caller's when a check has failed" {
  sim.allow_panics(1)
  expect tasks.isolated(() => run_timed(disk_and_port, attempt => {
    if attempt.wait() is :failed { panic("a bug in the operator") }
    attempt.abort()
  })) fails tasks.StopReport { reason: :panic, .. }

  expect Calls.now() == 2s
}

// `Runs.offer` starts a task. The first two are the checks', and the third is the restarter.
test "if memory runs out as a check is restarted, it fails, and can be asked again" {
  simulate(replay: "task_panic(Runs.offer, 4)", () => {
    report = run_timed(disk_and_port, attempt => {
      unverified = ask_in_vain_at(40s, attempt)
      expect unverified.record().checks[1].state == :failed("it panicked")
      ask_at(50s, unverified)
      complete_or_abort(unverified)
    })

    expect Calls.times("port") == [2s, 50s] and report.conclusion == :completed
  })
}

test "if memory runs out as checks are started or stopped, asking does nothing, and nobody waits" {
  simulate(replay: "task_panic(Runs.offer, {each(1..=4)})", () => {
    report = run_timed(disk_and_port, attempt => {
      sleep_until(10s)
      runs.stop_all()
      ask_in_vain_at(40s, attempt).abort()
    })

    expect first_check(report).round == 0 and report.attempts[0].record.checks[1].round == 0
  })
}

type Move = ask | stop | take_a_turn | sleep | wait
type Moves = List<Move> where it.size <= 12

// Notes its start and its end, and holds off any stop in between.
fn stubborn() -> Outcome {
  expect Calls.note("began") == Calls.times("ended").size + 1
  hold_off_cancel(1s)
  _ = Calls.note("ended")
  refused
}

fn make(move: Move, attempt: Attempt) {
  before = attempt.record()
  match move {
    :ask => attempt.look_again()
    :stop => runs.stop_all()
    :take_a_turn => _ = tasks.sleep(0s)
    :sleep => _ = tasks.sleep(1s)
    :wait => expect attempt.wait_for_all(1h) is not :pending
  }

  for index, check in attempt.record().checks {
    was = before.checks[index]
    finished = was.tries.filter(each => each.outcome is not none)
    expect check.tries.first_items(finished.size) == finished
    if move is :ask {
      expect check.tries == was.tries
      expect check.state == if was.state is :failed(_) { :running } else { was.state }
    }
  }
}

test "whatever the mix of asking and stopping, no try is lost or overlaps another" (moves: Moves) {
  simulate(except: [:task_panic], () => {
    report = run_timed(
      checks => {
        checks.add("stubborn", after: 0s, stubborn)
        checks.add("disk", after: 1s, passes: 2, disk_is_mounted)
      },
      attempt => {
        for move in moves + [:wait, :ask, :wait] { make(move, attempt) }
        attempt.abort()
      },
    )

    [stubborn_check, disk] = report.attempts[0].record.checks else panic("a check is missing")
    expect Calls.times("restart").size == 1 and report.attempts.size == 1
    expect stubborn_check.state == :failed("refused") and disk.state == :passed
    expect stubborn_check.tries.size == Calls.times("began").size
    expect disk.tries.size == Calls.times("disk").size
  })
}
