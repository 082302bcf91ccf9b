// Once memory is full, any of the package's tasks may be ended at any point, one after another.

import tasks
import verifiers { Attempt, CheckRecord, Checks, Outcome, Report, Step, Verdict }

type Move = ask | sleep | wait | wait_in_several_tasks
type Moves = List<Move> where it.size <= 4

fn answer_in_1s(outcome: Outcome) -> Outcome {
  _ = tasks.sleep(1s)
  outcome
}

// No check takes more than 10 s from when it's started or asked again.
fn restart(edit checks: Checks) -> Outcome {
  checks.add("port answers", after: 1s, window: 2s, () => answer_in_1s(:failed("refused")))
  checks.add("disk is mounted", after: 0s, passes: 2, () => answer_in_1s(:ok))
  :ok
}

fn run_step(operate: scope fn(take Attempt)) -> Report {
  verifiers.run(() => [Step { name: "restart", action: restart }], operate)
}

// A wait that's only ended by its timeout may still give the right verdict, so this is timed.
fn expect_failure_soon(wait: fn(Duration) -> Verdict) {
  began = Clock.monotonic()
  expect wait(1h) == :failed and Clock.monotonic() - began < 1m
}

fn make(move: Move, attempt: Attempt) {
  match move {
    :ask => attempt.look_again()
    :sleep => _ = tasks.sleep(2s)
    :wait => expect_failure_soon(timeout => attempt.wait(timeout))
    :wait_in_several_tasks => tasks.each_index(3, n => expect_failure_soon(timeout => {
      if n == 1 { attempt.wait(timeout) } else { attempt.wait_for_all(timeout) }
    }))
  }
}

test "whichever tasks are lost, each wait ends, and no check is left unfinished" (moves: Moves) {
  simulate(only: [:task_panic], () => {
    report = run_step(attempt => {
      for move in moves { make(move, attempt) }

      // The checks are over by now, whether or not the operator has waited for them.
      _ = tasks.sleep(1m)
      attempt.abort()
    })

    record = report.attempts[0].record
    expect record.action.outcome is :failed(_) or record.checks.all(is_finished)
  })
}

fn is_finished(check: CheckRecord) -> Bool {
  check.state is :passed | :failed("refused" | "it panicked")
    and check.tries.all(each => each.outcome is not none)
}
