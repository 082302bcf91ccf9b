// An operator who stops the checks' tasks with `runs.stop_all`. tries.tests has stops of checks
// that keep trying.

import runs
import sim
import tasks
import verifiers { Outcome }
import ./helpers {
  Diary, Probe, Site, complete_or_abort, endings, first_check, hold_off_cancel, ignore_every_cancel,
  panic_if_canceled, run_check, run_probes, states, stop_checks_after,
}

with Site = Diary {}

test "a check whose task is stopped before it starts has failed, so nobody waits for it" {
  report = run_probes([Probe { name: "port", delay: 1m }], attempt => {
    runs.stop_all()
    complete_or_abort(attempt)
  })

  expect states(report) == [[:failed("it was stopped")]] and Site.lines().is_empty()
}

test "a check that's stopped as it runs has failed, whatever it says" {
  sim.set_max_delay(0ms)
  outcome = each(Outcome.ok, Outcome.failed("no answer"))
  probes = [Probe { name: "port", delay: 0s, takes: 1s, outcome }]
  report = run_probes(probes, attempt => stop_checks_after(100ms, attempt))

  expect states(report) == [[:failed(if outcome is :failed(why) { why } else { "it was stopped" })]]
  expect first_check(report).finished_at == 2.1s
  expect endings(report) == [:aborted]
}

test "a check that's stopped has failed, even if it never notices" {
  report = run_check(
    () => {
      hold_off_cancel(1s)
      :ok
    },
    attempt => stop_checks_after(100ms, attempt),
  )

  expect states(report) == [[:failed("it was stopped")]] and endings(report) == [:aborted]
}

test "a check that panics as it's stopped has failed, and the runbook goes on" {
  sim.allow_panics(1)
  report = run_check(panic_if_canceled, attempt => stop_checks_after(100ms, attempt))
  expect states(report) == [[:failed("it panicked")]] and endings(report) == [:aborted]
}

fn panic_in_cleanup() -> Outcome {
  _cleanup = runs.on_exit(() => panic("a bug in the cleanup"))
  _ = tasks.sleep(1h)
  :ok
}

test "a check whose cleanup panics as it's stopped has failed" {
  sim.allow_panics(1)
  report = run_check(panic_in_cleanup, attempt => stop_checks_after(100ms, attempt))
  expect states(report) == [[:failed("it panicked")]] and endings(report) == [:aborted]
}

test "a check that goes on trying to wait after a stop is reported as having panicked" {
  report = run_check(ignore_every_cancel, attempt => stop_checks_after(100ms, attempt))
  expect states(report) == [[:failed("it panicked")]] and endings(report) == [:aborted]
}

test "a stop doesn't reach the next attempt's checks" {
  report = run_probes([Probe { name: "port", delay: 0s, takes: 1m }], attempt => {
    if attempt.record().position.number > 1 { return complete_or_abort(attempt) }
    _ = attempt.wait(1s)
    runs.stop_all()
    expect attempt.wait() == :failed
    attempt.retry()
  })

  expect states(report) == [[:failed("it was stopped")], [:passed]]
}

test "a stop doesn't fail a check that had already passed" {
  probes = [Probe { name: "quick", delay: 0s }, Probe { name: "slow", delay: 0s, takes: 1s }]
  sim.set_max_delay(0ms)
  report = run_probes(probes, attempt => stop_checks_after(100ms, attempt))
  expect states(report) == [[:passed, :failed("it was stopped")]]
}

test "a check's own time limit isn't a stop" {
  report = run_check(
    () => match tasks.limit_waits(1s, () => tasks.sleep(1m)) {
      :timed_out => :ok
      else => :failed("the old port still answers")
    },
    complete_or_abort,
  )

  expect states(report) == [[:passed]]
}
