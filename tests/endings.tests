// What becomes of an attempt's checks when it ends before they do.

import sim
import tasks
import verifiers { Attempt, Position }
import ./helpers {
  Diary, Probe, Site, complete_or_abort, endings, hold_off_cancel, panic_if_canceled, plain_step,
  run_check, run_probes, run_step, states, step_checked_by,
}

with Site = Diary {}

fn retry_once_after_10s(take attempt: Attempt) {
  if attempt.record().position.number > 1 {
    complete_or_abort(attempt)
  } else {
    expect attempt.wait(10s) == :pending
    attempt.retry()
  }
}

test "a retry drops a waiting check, and discards a running one's result" {
  probes = [Probe { name: "running", delay: 0s, takes: 1m }, Probe { name: "waiting", delay: 11s }]
  report = run_probes(probes, retry_once_after_10s)

  expect Site.lines() == ["running", "running", "waiting"]
  expect states(report) == [[:discarded, :never_ran], [:passed, :passed]]
}

// The first try says `:ok` at 14 s, which is 4 s after the retry, while the second is under way.
test "a check that ignores its cancel can't answer for the next attempt" {
  sim.set_max_delay(0ms)
  report = run_step(checks => {
    is_first = Site.lines().is_empty()
    Site.note("restart")
    checks.add("port", after: 0s, () => {
      hold_off_cancel(14s)
      Site.note("answered")
      if is_first { :ok } else { :failed("refused") }
    })

    :ok
  }, retry_once_after_10s)

  expect Site.lines() == ["restart", "restart", "answered", "answered"]
  expect states(report) == [[:discarded], [:failed("refused")]]
  expect endings(report) == [:retried, :aborted] and report.attempts[1].ended_at == 24s
}

test "run returns only once a check that ignores its cancel has ended" {
  sim.set_max_delay(0ms)
  began = Clock.monotonic()
  report = run_check(
    () => {
      hold_off_cancel(14s)
      :ok
    },
    attempt => {
      _ = attempt.wait(10s)
      attempt.skip("not needed")
    },
  )

  expect states(report) == [[:discarded]] and report.attempts[0].ended_at == 10s
  expect Clock.monotonic() - began == 14s
}

test "a stale check that panics as it's canceled is discarded like any other" {
  sim.allow_panics(1)
  report = run_check(panic_if_canceled, retry_once_after_10s)
  expect states(report) == [[:discarded], [:passed]]
}

type GiveUp = retry | skip | abort

fn give_up_by(choice: GiveUp, take attempt: Attempt) {
  match choice {
    :retry => attempt.retry()
    :skip => attempt.skip("not needed")
    :abort => attempt.abort()
  }
}

test "however an attempt ends, its checks don't keep the runbook waiting" {
  sim.set_max_delay(0ms)
  probes = [Probe { name: "running", delay: 0s, takes: 1h }, Probe { name: "waiting", delay: 1h }]
  patience = each(none, some(10s))
  choice = each(GiveUp.all)
  began = Clock.monotonic()
  report = run_probes(probes, attempt => {
    if patience is some(timeout) { _ = attempt.wait(timeout) }
    give_up_by(if attempt.record().position.number == 1 { choice } else { :abort }, attempt)
  })

  expect report.attempts.size == if choice is :retry { 2 } else { 1 }
  expect Clock.monotonic() - began == (2s + (patience else 0s)) * report.attempts.size
}

test "a running check is canceled as its attempt ends, and not when the runbook does" {
  sim.set_max_delay(0ms)
  choice = each(GiveUp.retry, GiveUp.skip)
  began = Clock.monotonic()
  _ = verifiers.run(
    () => [
      step_checked_by(() => {
        end = tasks.sleep(1h)
        Site.note("{end} at {Clock.monotonic() - began}")
        :ok
      }),
      plain_step("switch"),
    ],
    attempt => {
      is_first = attempt.record().position == Position { step_index: 0, number: 1 }
      _ = tasks.sleep(10s)
      give_up_by(if is_first { choice } else { :abort }, attempt)
    },
  )

  expect Site.lines().has("canceled at 10s")
}
