// Runs far larger runbooks than anyone writes by hand, on the real clock.

import runs
import verifiers { Attempt, Checks, Outcome, Report, Step }

const check_count = 20_000
const step_count = 20_000
const try_count = 20_000
const ask_count = 20_000

fn register(count: Int, edit checks: Checks) -> Outcome {
  for n in 0..count { checks.add("check {n}", after: n * 20us, () => :ok) }
  :ok
}

// Retries each step once, before any of its checks can start.
fn operate(take attempt: Attempt) {
  if attempt.record().position.number == 1 { return attempt.retry() }
  _ = attempt.wait()
  if attempt.complete() is :refused(unverified) { unverified.abort() }
}

fn is_right(report: Report, steps: Int, checks: Int) -> Bool {
  report.conclusion is :completed
    and report.attempts.size == 2 * steps
    and report.attempts.all(
      attempt => attempt.record.checks.size == checks
        and attempt.record.checks.all(check => match attempt.ending {
          :completed => check.started_at is some(at) and at >= check.earliest
          else => check.state is :never_ran
        })
    )
}

fn run_at_size(steps: Int, checks: Int) {
  began = Clock.monotonic()
  report = verifiers.run(
    () => List.filled_by(steps, n => Step {
      name: "step {n}",
      action: list => register(checks, edit list),
    }),
    operate,
  )

  if not is_right(report, steps, checks) { panic("the report is wrong") }
  Console.print("{steps} steps of {checks} checks took {Clock.monotonic() - began}")
}

fn try_at_size(count: Int, passes: Int) {
  began = Clock.monotonic()
  report = verifiers.run(
    () => [
      Step {
        name: "step",
        action: checks => {
          for n in 0..count {
            checks.add(
              "check {n}",
              after: 0s,
              pause: 1us,
              passes: passes,
              time_limit: 1h,
              () => :ok,
            )
          }

          :ok
        },
      },
    ],
    operate,
  )

  is_whole = report.conclusion is :completed
    and report.attempts[1].record.checks.all(check => check.tries.size == passes)
    and "{report}".count("    tries 1 to {passes}: ") == count
  if not is_whole { panic("the report is wrong") }
  Console.print("{count} checks of {passes} tries took {Clock.monotonic() - began}")
}

// Asks as soon as the checks have failed. Before every other request, it stops every run.
fn ask_at_size(count: Int, asks: Int) {
  began = Clock.monotonic()
  report = verifiers.run(
    () => [
      Step {
        name: "step",
        action: checks => {
          for n in 0..count {
            checks.add("check {n}", after: 0s, pause: 1us, () => :failed("no"))
          }

          :ok
        },
      },
    ],
    attempt => {
      for n in 0..asks {
        _ = attempt.wait_for_all()
        if n % 2 == 1 { runs.stop_all() }
        attempt.look_again()
      }

      _ = attempt.wait_for_all()
      attempt.abort()
    },
  )

  is_whole = report.attempts[0].record.checks.all(check => check.state == :failed("no"))
    and "{report}".count("    tries 1 to {asks + 1}: ") == count
  if not is_whole { panic("the report is wrong") }
  Console.print("{count} checks asked {asks} times took {Clock.monotonic() - began}")
}

fn main() {
  run_at_size(1, check_count)
  run_at_size(step_count, 1)
  try_at_size(1, try_count)
  try_at_size(check_count, 3)
  ask_at_size(1, ask_count)
  ask_at_size(check_count, 2)
}
