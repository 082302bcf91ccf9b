// Checks take turns, so one that computes can make another time out. This needs the real clock,
// since simulated time doesn't move while code computes.

import tasks
import verifiers { Attempt, Checks, Outcome, Step }

fn port_answers() -> Outcome {
  _ = tasks.sleep(100ms)
  :ok
}

fn checksum_matches() -> Outcome {
  began = Clock.monotonic()
  while Clock.monotonic() - began < 300ms {}
  :ok
}

fn restart(edit checks: Checks) -> Outcome {
  checks.add("port answers", after: 0s, time_limit: 200ms, port_answers)
  checks.add("checksum matches", after: 50ms, checksum_matches)
  :ok
}

fn operate(take attempt: Attempt) {
  _ = attempt.wait_for_all()
  if attempt.complete() is :refused(unverified) { unverified.abort() }
}

fn main() {
  report = verifiers.run(() => [Step { name: "restart", action: restart }], operate)
  checks = report.attempts[0].record.checks

  // A busy machine may wake a task late.
  is_right = report.conclusion is :aborted
    and checks.map(check => check.state) == [:failed("it timed out"), :passed]
    and checks.all(check => check.finished_at is some(at) and 350ms <= at < 1350ms)
  if not is_right { panic("the report is wrong: {report}") }
}
