import sim

// Stands for the machines that a runbook works on, and notes all that is done to them.
shared port Site = Diary { note, lines }

type Diary { entries: List<Text> = [] }

fn Diary.note(edit self, line: Str) { @entries.push(line) }

fn Diary.lines(self) -> List<Text> { @entries }

with Site = Diary {}

fn plain_step(name: Str, outcome: Outcome = :ok) -> Step {
  Step {
    name,
    action: () => {
      Site.note(name)
      _ = tasks.sleep(2s)
      outcome
    },
  }
}

fn three_steps() -> List<Step> { ["drain", "restart", "switch"].map(name => plain_step(name)) }

fn complete_or_abort(take attempt: Attempt) {
  if attempt.complete() is :refused(unverified) { unverified.abort() }
}

fn endings(report: Report) -> List<Ending> { report.attempts.map(attempt => attempt.ending) }

test "steps run in order, and the report has their times" {
  sim.set_max_delay(0ms)
  _ = tasks.sleep(1h)
  started_at = Clock.now()
  report = run(three_steps, complete_or_abort)

  expect Site.lines() == ["drain", "restart", "switch"]
  expect report.conclusion == :completed and report.started_at == started_at
  expect report.attempts[1] == EndedAttempt {
    record: AttemptRecord {
      step: "restart",
      position: Position { step_index: 1, number: 1 },
      action: ActionRecord { started_at: 2s, ended_at: 4s, outcome: :ok },
      checks: [],
    },
    ending: :completed,
    ended_at: 4s,
  }
}

test "an operator retries, skips and aborts" {
  report = run(three_steps, attempt => match attempt.record().position {
    Position { step_index: 0, number: 1 } => attempt.retry()
    Position { step_index: 0, .. } => attempt.skip("drained by hand")
    else => attempt.abort()
  })

  expect Site.lines() == ["drain", "drain", "restart"]
  expect endings(report) == [:retried, :skipped("drained by hand"), :aborted]
  expect report.conclusion == :aborted and report.not_reached == ["switch"]
}

test "a failed action's attempt comes back from complete" {
  report = run(() => [plain_step("drain", :failed("no such node"))], complete_or_abort)
  expect endings(report) == [:aborted]
  expect report.attempts[0].record.action.outcome == :failed("no such node")
}

test "a runbook with no steps completes" {
  report = run(() => [], complete_or_abort)
  expect report.conclusion == :completed and report.attempts.is_empty()
}

test "a blank text isn't a reason" { expect Reason.of(each("", " \n")) is none }
