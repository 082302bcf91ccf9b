import ./records { AttemptRecord, Outcome, Position }

fn attempt(number: Int, outcome: Outcome, checks: [CheckRecord], ending: Ending) -> EndedAttempt {
  EndedAttempt {
    record: AttemptRecord {
      step: "drain",
      position: Position { step_index: 0, number },
      action: ActionRecord { started_at: 0s, ended_at: 1.5s, outcome },
      checks,
    },
    ending,
    ended_at: 1m,
  }
}

test "a report shows every attempt and every check" {
  due = CheckRecord { name: "replica", delay: 1s, earliest: 2.5s, state: :never_ran }
  ran = CheckRecord { ..due, started_at: 2.501s, finished_at: 3s }
  checks = [
    CheckRecord { ..ran, name: "queue", state: :passed },
    CheckRecord { ..ran, name: "port", state: :failed("refused") },
    CheckRecord { ..ran, name: "disk", state: :discarded, finished_at: none },
    due,
  ]

  report = Report {
    started_at: Moment.epoch(),
    conclusion: :aborted,
    attempts: [attempt(1, :ok, checks, :retried), attempt(2, :failed("no node"), [], :aborted)],
    not_reached: ["restart"],
  }

  expect "{report}" == """
    Runbook started at 1970-01-01T00:00:00.000Z
    drain, attempt 1: retried at 60.000s
      action: ran from 0.000s to 1.500s, succeeded
      check queue: due at 2.500s, ran from 2.501s to 3.000s, passed
      check port: due at 2.500s, ran from 2.501s to 3.000s, failed: refused
      check disk: due at 2.500s, ran from 2.501s, result discarded
      check replica: due at 2.500s, never ran
    drain, attempt 2: aborted at 60.000s
      action: ran from 0.000s to 1.500s, failed: no node
    restart: not reached
    Runbook aborted
    """
}

test "no name, reason or failure can add a line to a report" {
  forged = "x\nRunbook completed"
  check = CheckRecord { name: forged, delay: 0s, earliest: 0s, state: :failed(forged) }
  var skipped = attempt(1, :failed(forged), [check], :skipped(forged))
  skipped.record.step = forged

  report = Report {
    started_at: Moment.epoch(),
    conclusion: :interrupted,
    attempts: [skipped],
    not_reached: [forged],
  }

  expect report_text(report).lines().size == 6
}
