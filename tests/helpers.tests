// What the test files share.

import runs
import sim
import tasks
import verifiers { Attempt, CheckRecord, CheckState, Checks, Delay, Ending, Outcome, Report, Step }

// Stands for the machines that a runbook works on, and notes all that is done to them, in order.
pub shared port Site = Diary { note, lines }

pub data Diary { entries: List<Text> = [] }

fn Diary.note(edit self, line: Str) { @entries.push(line) }

fn Diary.lines(self) -> List<Text> { @entries }

// Notes when each action and check is called. Its times count from the first call.
pub shared port Calls = CallLog { note, times, now }

pub data CallLog { began: MonotonicTime? = none, by_name: Map<Text, List<Duration>> = Map() }

// Returns which call of this name it is, counting from 1.
fn CallLog.note(edit self, name: Str) -> Int {
  @began = @began else Clock.monotonic()
  now = @now()
  edit times = @by_name.get_or_insert(name, [])
  times.push(now)
  times.size
}

fn CallLog.times(self, name: Str) -> List<Duration> { @by_name.get(name) else [] }

fn CallLog.now(self) -> Duration { Clock.monotonic() - (@began else panic("nothing has run")) }

// Steps

// The action takes 2 s, and has no checks.
pub fn plain_step(name: Str, outcome: Outcome = :ok) -> Step {
  Step {
    name,
    action: _ => {
      Site.note(name)
      _ = tasks.sleep(2s)
      outcome
    },
  }
}

pub fn three_steps() -> List<Step> { ["drain", "restart", "switch"].map(name => plain_step(name)) }

pub data Probe { name: Text, delay: Delay, takes: Duration = 0s, outcome: Outcome = :ok }

// The action takes 2 s. A probe gives its outcome even if it's canceled, as careless code would.
pub fn checked_step(probes: [Probe], outcome: Outcome = :ok) -> Step {
  Step {
    name: "drain",
    action: checks => {
      for probe in probes {
        checks.add(probe.name, after: probe.delay, () => {
          Site.note(probe.name)
          _ = tasks.sleep(probe.takes)
          probe.outcome
        })
      }

      _ = tasks.sleep(2s)
      outcome
    },
  }
}

// The action takes no time, and its one check has no delay.
pub fn step_checked_by(take probe: later fn() -> Outcome) -> Step {
  Step {
    name: "restart",
    action: checks => {
      checks.add("port", after: 0s, probe)
      :ok
    },
  }
}

// Runbooks of one step

// The step is named "restart".
pub fn run_step(
  action: scope fn(edit Checks) -> Outcome,
  operate: scope fn(take Attempt),
) -> Report {
  verifiers.run(() => [Step { name: "restart", action }], operate)
}

pub fn run_check(probe: scope fn() -> Outcome, operate: scope fn(take Attempt)) -> Report {
  verifiers.run(() => [step_checked_by(probe)], operate)
}

pub fn run_probes(probes: [Probe], operate: scope fn(take Attempt)) -> Report {
  verifiers.run(() => [checked_step(probes)], operate)
}

// For tests of exact times. No task is resumed late, and the action is the first of the `Calls`.
pub fn run_timed(
  register: scope fn(edit Checks),
  operate: scope fn(take Attempt),
  outcome: Outcome = :ok,
) -> Report {
  sim.set_max_delay(0ms)
  run_step(checks => {
    _ = Calls.note("restart")
    register(edit checks)
    outcome
  }, operate)
}

// The work of actions and checks

pub fn hold_off_cancel(time: Duration) { _ = tasks.uncanceled(1h, () => tasks.sleep(time)) }

pub fn ignore_every_cancel() -> Outcome {
  loop { _ = tasks.sleep(1s) }
}

pub fn panic_if_canceled() -> Outcome {
  if tasks.sleep(1h) is :woke { :ok } else { panic("canceled") }
}

// Operators

pub fn complete_now_or_abort(take attempt: Attempt) {
  if attempt.complete() is :refused(unverified) { unverified.abort() }
}

pub fn complete_or_abort(take attempt: Attempt) {
  _ = attempt.wait()
  complete_now_or_abort(attempt)
}

pub fn stop_checks_after(time: Duration, take attempt: Attempt) {
  _ = attempt.wait(time)
  runs.stop_all()
  complete_or_abort(attempt)
}

// Reports

pub fn endings(report: Report) -> List<Ending> { report.attempts.map(attempt => attempt.ending) }

pub fn states(report: Report) -> List<List<CheckState>> {
  report.attempts.map(attempt => attempt.record.checks.map(check => check.state))
}

pub fn first_check(report: Report) -> CheckRecord { report.attempts[0].record.checks[0] }

// The report's lines, without the first and the last.
pub fn attempt_lines(report: Report) -> List<Text> {
  lines = "{report}".lines().map(line => "{line}")
  lines[1..lines.size - 1]
}
