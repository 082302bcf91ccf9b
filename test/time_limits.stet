// Tries that run out of time on the real clock. Simulated time doesn't move while code computes.

import tasks
import verifiers { Attempt, CheckRecord, Outcome, Step }

const limit = 5ms

fn compute_for(time: Duration) {
  began = Clock.monotonic()
  while Clock.monotonic() - began < time {}
}

fn pass_without_waiting() -> Outcome {
  compute_for(limit)
  :ok
}

// If its wait were cut short before its limit, it would pass.
fn hang() -> Outcome {
  _ = tasks.sleep(1m)
  :ok
}

fn abort_at_the_end(take attempt: Attempt) {
  _ = attempt.wait_for_all()
  attempt.abort()
}

fn always_timed_out(check: CheckRecord) -> Bool {
  check.state == :failed("it timed out")
    and check.tries.all(each => each.outcome == :failed("it timed out"))
}

fn main() {
  report = verifiers.run(
    () => [
      Step {
        name: "restart",
        action: checks => {
          for _ in 0..3 {
            checks.add(
              "busy",
              after: 0s,
              window: 500ms,
              pause: 20ms,
              time_limit: limit,
              pass_without_waiting,
            )
            checks.add("hung", after: 0s, window: 500ms, pause: 1us, time_limit: limit, hang)
          }

          :ok
        },
      },
    ],
    abort_at_the_end,
  )

  if not report.attempts[0].record.checks.all(always_timed_out) {
    panic("a try didn't time out: {report}")
  }
}
