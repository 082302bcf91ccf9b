// A user's program, which test/added.sh builds. It runs the case that it's given on the real clock,
// and exits with 1 if the answer is wrong.

import runtime
import sockets
import tasks
import ops/verifiers { Attempt, CheckRecord, Checks, Outcome, Report, Step, Verdict }

const refused = Outcome.failed("refused")

// Runs one step, whose action succeeds, and prints the report.
fn restart(act: scope fn(edit Checks), operate: scope fn(take Attempt)) -> Report {
  report = verifiers.run(
    () => [
      Step {
        name: "restart",
        action: checks => {
          act(edit checks)
          :ok
        },
      },
    ],
    operate,
  )

  Console.print("{report}")
  report
}

fn first_check(report: Report) -> CheckRecord { report.attempts[0].record.checks[0] }

// A busy machine may wake a task late.
fn is_about(time: Duration, due: Duration) -> Bool { due <= time < due + 1s }

fn hold_off_cancel(time: Duration) -> tasks.WaitEnd {
  tasks.uncanceled(forever, () => tasks.sleep(time))
}

fn wait_for(verdict: Verdict, attempt: Attempt) {
  if tasks.uncanceled(forever, () => attempt.wait()) != verdict { panic("the verdict is wrong") }
}

fn complete_now_or_abort(take attempt: Attempt) {
  if attempt.complete() is :refused(unverified) { unverified.abort() }
}

// Ctrl-C comes at 1 s.
fn slow_action() -> Bool {
  (report, signal) = sockets.until_signal(
    [:int],
    1m,
    () => restart(
      checks => {
        _ = hold_off_cancel(7s)
        checks.add("port answers", after: 1s, () => :ok)
      },
      attempt => {
        _ = attempt.wait()
        attempt.abort()
      },
    ),
  )

  signal is not none
    and report.attempts[0].record.action.outcome is :ok
    and is_about(report.attempts[0].ended_at, 7s)
    and first_check(report).state == :failed("it was stopped")
    and first_check(report).tries.is_empty()
}

fn slow_rollback() -> Bool {
  report = tasks.limit_waits(
    1s,
    () => restart(
      checks => checks.add("port answers", after: 0s, () => :ok),
      attempt => {
        wait_for(:passed, attempt)
        _ = hold_off_cancel(7s)
        complete_now_or_abort(attempt)
      },
    ),
  )

  report.conclusion is :completed and is_about(report.attempts[0].ended_at, 7s)
}

fn late_asking() -> Bool {
  opens_at = Clock.monotonic() + 1s
  report = tasks.limit_waits(
    100ms,
    () => restart(
      checks => checks.add("port answers", after: 0s, () => {
        if Clock.monotonic() < opens_at { refused } else { :ok }
      }),
      attempt => {
        _ = hold_off_cancel(7s)
        attempt.look_again()
        wait_for(:failed, attempt)
        attempt.abort()
      },
    ),
  )

  is_about(report.attempts[0].ended_at, 7s)
    and first_check(report).state == :failed("refused")
    and first_check(report).tries.map(each => each.outcome) == [some(refused)]
}

// It's cut off 5 s after it's canceled.
fn remove_test_record() -> Outcome {
  if hold_off_cancel(8s) is :woke { panic("the work wasn't cut off") }
  :ok
}

fn slow_try_at_abort() -> Bool {
  began = Clock.monotonic()
  report = restart(
    checks => checks.add("writes work", after: 0s, remove_test_record),
    attempt => {
      _ = attempt.wait(100ms)
      attempt.abort()
    },
  )

  first_check(report).state is :discarded and is_about(Clock.monotonic() - began, 5.1s)
}

fn slow_try_at_limit() -> Bool {
  report = restart(
    checks => checks.add("writes work", after: 0s, time_limit: 100ms, remove_test_record),
    attempt => {
      wait_for(:failed, attempt)
      attempt.abort()
    },
  )

  first_check(report).state == :failed("it timed out")
    and is_about(report.attempts[0].ended_at, 5.1s)
}

fn verify_after(delay: verifiers.Delay) -> Report {
  restart(
    checks => checks.add("port answers", after: delay, () => :ok),
    attempt => {
      _ = tasks.uncanceled(forever, () => attempt.wait())
      complete_now_or_abort(attempt)
    },
  )
}

fn timely_check() -> Bool {
  report = tasks.limit_waits(100ms, () => verify_after(4s))
  report.conclusion is :completed and is_about(report.attempts[0].ended_at, 4s)
}

// The deadline's 100 ms begin just before the runbook's clock does.
fn late_check() -> Bool {
  report = tasks.limit_waits(100ms, () => verify_after(7s))
  report.conclusion is :aborted
    and is_about(report.attempts[0].ended_at, 5s)
    and first_check(report).state == :failed("it was stopped")
    and first_check(report).tries.is_empty()
}

fn has_panicked_with_its_tries(check: CheckRecord) -> Bool {
  check.state == :failed("it panicked")
    and check.tries.first()?.outcome == refused
    and check.tries.all(each => each.outcome is not none)
}

// The tries themselves fill memory, at about a megabyte a second.
fn many_tries(timeout: Duration) -> Bool {
  report = restart(
    checks => checks.add("port answers", after: 0s, window: 1h, pause: 1us, () => refused),
    attempt => {
      if attempt.wait(timeout) is not :failed { panic("the wait didn't end as failed") }
      attempt.abort()
    },
  )

  has_panicked_with_its_tries(first_check(report)) and report.attempts[0].ended_at < timeout
}

// The operator fills a limit of 16 MB at once, which Stet only enforces on the other tasks.
fn full_memory(operate: scope fn(Attempt)) -> Bool {
  report = restart(
    checks => {
      checks.add("port answers", after: 0s, window: 1h, pause: 10ms, () => refused)
      checks.add("queue empty", after: 0s, pause: 1us, () => :failed("3 jobs are left"))
    },
    attempt => {
      while attempt.record().checks.any(check => check.tries.is_empty()) { _ = tasks.sleep(1ms) }
      ballast = List.filled(15_500_000, u8(1))
      operate(attempt)
      if attempt.wait_for_all() is not :failed { panic("the wait didn't end as failed") }
      attempt.abort()
      Console.print("held {ballast.count(byte => byte == 1)} bytes")
    },
  )

  has_panicked_with_its_tries(first_check(report))
}

// Long failures fill memory in a moment, and the other checks' runs end after the attempt does.
fn long_failures() -> Bool {
  failure = "x".repeat(2_500_000)
  report = verifiers.run(
    () => [
      Step {
        name: "restart",
        action: checks => {
          checks.add("port answers", after: 0s, window: 1h, pause: 1us, () => :failed(failure))
          for _ in 0..300 { checks.add("replica caught up", after: 1h, () => :ok) }
          :ok
        },
      },
    ],
    attempt => {
      _ = attempt.wait()
      attempt.abort()
    },
  )

  first_check(report).state == :failed("it panicked") and first_check(report).tries.size > 1
}

// Twenty checks panic, and the next step's action follows at once.
fn after_twenty_panics(action: scope fn() -> Outcome, why: Str) -> Bool {
  report = verifiers.run(
    () => [
      Step {
        name: "restart",
        action: checks => {
          for _ in 0..20 {
            checks.add("port answers", after: 0s, () => panic("first bug"))
          }

          :ok
        },
      },
      Step { name: "undrain", action: _ => action() },
    ],
    attempt => {
      _ = attempt.wait_for_all()
      attempt.skip("done by hand")
    },
  )

  Console.print("{report}")
  report.attempts[0].record.checks.count(check => check.state == :failed("it panicked")) == 20
    and report.attempts[1].record.action.outcome is :failed(given)
    and given.starts_with(why)
}

fn undrain() -> Outcome { panic("second bug") }

// README.md shows this.
fn explained(work: concurrent fn() -> Outcome) -> Outcome {
  tasks.isolated(work) catch tasks.StopReport(_) {
    stop = runtime.last_stop() else return :failed("it panicked")
    :failed("{stop.kind} at {stop.file}:{stop.line}: {stop.message}")
  }
}

fn main() -> u8 {
  is_right = match Env.args() {
    ["slow_action"] => slow_action()
    ["slow_rollback"] => slow_rollback()
    ["late_asking"] => late_asking()
    ["slow_try_at_abort"] => slow_try_at_abort()
    ["slow_try_at_limit"] => slow_try_at_limit()
    ["timely_check"] => timely_check()
    ["late_check"] => late_check()
    ["many_tries"] => many_tries(forever)
    ["many_tries", "with_timeout"] => many_tries(90s)
    ["full_memory"] => full_memory(_ => {})
    ["full_memory", "asking"] => full_memory(attempt => attempt.look_again())
    ["long_failures"] => long_failures()
    ["many_panics"] => after_twenty_panics(undrain, "it panicked")
    ["many_panics", "explained"] => after_twenty_panics(() => explained(undrain), "Panic at ")
    else => panic("there's no such case")
  }

  if is_right { 0 } else { 1 }
}
