// An operator who waits for the checks.

import sim
import tasks
import ./helpers {
  Diary, Probe, Site, complete_now_or_abort, complete_or_abort, endings, run_probes, run_step,
  states,
}

with Site = Diary {}

test "a step can't be completed early, and can be once its checks have passed" {
  report = run_probes([Probe { name: "empty", delay: 30s }], attempt => {
    expect attempt.wait(10s) == :pending
    if attempt.complete() is :refused(early) { complete_or_abort(early) }
  })

  expect endings(report) == [:completed] and states(report) == [[:passed]]
}

test "the operator hears of a failure at once" {
  sim.set_max_delay(0ms)
  probes = [
    Probe { name: "port", delay: 1s, outcome: :failed("refused") },
    Probe { name: "replica", delay: 1h },
  ]

  report = run_probes(probes, complete_or_abort)
  expect endings(report) == [:aborted] and report.attempts[0].ended_at == 3s
  expect states(report) == [[:failed("refused"), :never_ran]] and Site.lines() == ["port"]
}

test "an operator can wait for every outcome after a failure" {
  probes = [
    Probe { name: "port", delay: 1s, outcome: :failed("refused") },
    Probe { name: "replica", delay: 1h, takes: 1m },
  ]

  report = run_probes(probes, attempt => {
    expect attempt.wait_for_all(10s) == :pending
    expect attempt.wait_for_all() == :failed
    complete_or_abort(attempt)
  })

  expect states(report) == [[:failed("refused"), :passed]] and endings(report) == [:aborted]
}

test "an operator can wait for the checks or for a person, and that cancels no check" {
  probes = [Probe { name: "slow", delay: 0s, takes: 1m }]
  report = run_probes(probes, attempt => {
    (verdict, _) = tasks.race(() => attempt.wait(), () => tasks.sleep(5s))
    expect verdict == :canceled and attempt.record().checks[0].state == :running
    complete_or_abort(attempt)
  })

  expect states(report) == [[:passed]] and report.attempts[0].ended_at >= 62s
}

test "several tasks can wait for one attempt, and each hears when its own wait is over" {
  sim.set_max_delay(0ms)
  probes = [
    Probe { name: "port", delay: 1s, outcome: :failed("refused") },
    Probe { name: "replica", delay: 1m },
  ]

  began = Clock.monotonic()
  _ = run_probes(probes, attempt => {
    heard = tasks.map_index(4, n => {
      verdict = if n % 2 == 0 { attempt.wait_for_all(1h) } else { attempt.wait(1h) }
      "{verdict} at {Clock.monotonic() - began}"
    })

    expect heard == ["failed at 62s", "failed at 3s", "failed at 62s", "failed at 3s"]
    attempt.abort()
  })
}

test "an operator that polls without waiting doesn't starve the checks" {
  timeout = each(0s, -1s)
  report = run_probes([Probe { name: "port", delay: 0s }], attempt => {
    for _ in 0..1000 {
      if attempt.wait(timeout) is not :pending { break }
    }

    complete_now_or_abort(attempt)
  })

  expect endings(report) == [:completed]
}

test "an operator that goes on waiting after a failure doesn't starve the other checks" {
  report = run_step(
    checks => {
      checks.add("port", after: 0s, () => :failed("refused"))
      checks.add("replica", after: 0s, () => {
        for _ in 0..10 { _ = tasks.sleep(0s) }
        :ok
      })

      :ok
    },
    attempt => {
      for _ in 0..1000 { _ = attempt.wait(1s) }
      attempt.abort()
    },
  )

  expect states(report) == [[:failed("refused"), :passed]]
}
