// A check's tries may have filled memory, so there may be no room for another copy of them.

import sim { Sim }
import tasks
import verifiers { Attempt, Outcome }
import ./helpers { complete_now_or_abort, run_step }

const failure_size = 100_000

type Failures = Int where 1 <= it <= 10
type Choice = complete | retry | skip | abort

fn end_by(choice: Choice, take attempt: Attempt) {
  match choice {
    :complete => complete_now_or_abort(attempt)
    :retry => attempt.retry()
    :skip => attempt.skip("not needed")
    :abort => attempt.abort()
  }
}

fn fail_until(time: MonotonicTime) -> Outcome {
  if Clock.monotonic() < time { :failed("x".repeat(failure_size)) } else { :ok }
}

test "ending an attempt and the runbook copies no try" (failures: Failures, choice: Choice) {
  sim.set_max_delay(0ms)
  settles_at = Clock.monotonic() + 1s * failures
  patience = each(500ms, 1h)
  var allocated_before: Int? = none
  report = run_step(
    checks => {
      checks.add("port answers", after: 0s, window: 1h, () => fail_until(settles_at))
      :ok
    },
    attempt => {
      if allocated_before is not none { return attempt.abort() }
      _ = attempt.wait(patience)
      allocated_before = Sim.bytes_allocated()
      end_by(choice, attempt)
    },
  )

  expect allocated_before is some(before) and Sim.bytes_allocated() - before < failure_size
  expect report.attempts[0].record.checks[0].tries[0].outcome == :failed("x".repeat(failure_size))
}
