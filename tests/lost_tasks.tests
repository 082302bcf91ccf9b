// Once memory is full, any of the package's tasks may be ended at any point, one after another.

import sim
import tasks
import verifiers { Attempt, CheckRecord, Checks, Outcome, Verdict }
import ./helpers { run_step }

type Move = ask | sleep | wait | wait_in_several_tasks
type Moves = List<Move> where it.size <= 4

fn answer_in_1s(outcome: Outcome) -> Outcome {
  _ = tasks.sleep(1s)
  outcome
}

// No check takes more than 10 s from when it's started or asked again.
fn restart(edit checks: Checks) -> Outcome {
  checks.add("port answers", after: 1s, window: 2s, () => answer_in_1s(:failed("refused")))
  checks.add("disk is mounted", after: 0s, passes: 2, () => answer_in_1s(:ok))
  :ok
}

// A wait that's only ended by its timeout may still give the right verdict, so this is timed.
fn expect_failure_soon(wait: fn(Duration) -> Verdict) {
  began = Clock.monotonic()
  expect wait(1h) == :failed and Clock.monotonic() - began < 1m
}

fn make(move: Move, attempt: Attempt) {
  match move {
    :ask => attempt.look_again()
    :sleep => _ = tasks.sleep(2s)
    :wait => expect_failure_soon(timeout => attempt.wait(timeout))
    :wait_in_several_tasks => tasks.each_index(3, n => expect_failure_soon(timeout => {
      if n == 1 { attempt.wait(timeout) } else { attempt.wait_for_all(timeout) }
    }))
  }
}

test "whichever tasks are lost, each wait ends, and no check is left unfinished" (moves: Moves) {
  simulate(only: [:task_panic], () => {
    report = run_step(restart, attempt => {
      for move in moves { make(move, attempt) }

      // The checks are over by now, whether or not the operator has waited for them.
      _ = tasks.sleep(1m)
      attempt.abort()
    })

    record = report.attempts[0].record
    expect record.action.outcome is :failed(_) or record.checks.all(is_finished)
  })
}

fn is_finished(check: CheckRecord) -> Bool {
  check.state is :passed | :failed("refused" | "it panicked")
    and check.tries.all(each => each.outcome is not none)
}

// The first try of "disk is mounted" panics at 1 s, and so does its task as it records that.
fn with_the_disk_check_lost(operate: scope fn(take Attempt)) -> List<CheckRecord> {
  sim.set_max_delay(0ms)
  faults = "task_panic(Journal.finish_try, 1), task_panic(Journal.fail_unfinished_check, 1)"
  simulate(replay: faults, () => run_step(restart, operate).attempts[0].record.checks)
}

test "every task that waits hears of a lost check at once, and the other checks go on" {
  began = Clock.monotonic()
  checks = with_the_disk_check_lost(attempt => {
    heard = tasks.map_index(4, n => {
      verdict = if n % 2 == 0 { attempt.wait_for_all() } else { attempt.wait() }
      "{verdict} at {Clock.monotonic() - began}"
    })

    expect heard == ["failed at 4s", "failed at 1s", "failed at 4s", "failed at 1s"]
    attempt.abort()
  })

  expect checks.map(check => check.state) == [:failed("refused"), :failed("it panicked")]
  expect checks.map(check => check.finished_at) == [some(4s), some(1s)]
}

test "an operator that never waits sees that a lost check failed, and can ask it again" {
  reads_record = each(false, true)
  checks = with_the_disk_check_lost(attempt => {
    _ = tasks.sleep(1m)
    if reads_record {
      expect attempt.record().checks[1].state == :failed("it panicked")
    }

    attempt.look_again()
    _ = tasks.sleep(1m)
    attempt.abort()
  })

  expect checks[1].state == :passed
  expect checks[1].tries[0].outcome == :failed("it panicked")
  expect checks[1].tries[0].finished_at == 1m
}

// `Runs.offer` starts a task. The first two are the checks', and the third is the restarter. Each
// check's task has made one call of `fail_unfinished_check` by the time of asking.
test "a check fails if its new round gets no task, and the one that would record that is lost" {
  faults = "task_panic(Runs.offer, 4), task_panic(Journal.fail_unfinished_check, 3)"
  simulate(replay: faults, () => {
    report = run_step(restart, attempt => {
      _ = tasks.sleep(1m)
      attempt.look_again()
      expect_failure_soon(timeout => attempt.wait_for_all(timeout))
      attempt.abort()
    })

    check = report.attempts[0].record.checks[0]
    expect check.round == 1 and check.state == :failed("it panicked")
  })
}
