import ./records { AttemptRecord, CheckState, Outcome, Policy, Position }

fn attempt(number: Int, outcome: Outcome, checks: [CheckRecord], ending: Ending) -> EndedAttempt {
  EndedAttempt {
    record: AttemptRecord {
      step: "drain",
      position: Position { step_index: 0, number },
      action: ActionRecord { started_at: 0s, ended_at: 1.5s, outcome },
      checks,
    },
    ending,
    ended_at: 1m,
  }
}

test "a report shows every attempt and every check" {
  due = CheckRecord { name: "replica", delay: 1s, earliest: 2.5s, state: :never_ran }
  ran = CheckRecord { ..due, started_at: 2.501s, finished_at: 3s }
  checks = [
    CheckRecord { ..ran, name: "queue", state: :passed },
    CheckRecord { ..ran, name: "port", state: :failed("refused") },
    CheckRecord { ..ran, name: "disk", state: :discarded, finished_at: none },
    due,
  ]

  report = Report {
    started_at: Moment.epoch(),
    conclusion: :aborted,
    attempts: [attempt(1, :ok, checks, :retried), attempt(2, :failed("no node"), [], :aborted)],
    not_reached: ["restart"],
  }

  expect "{report}" == """
    Runbook started at 1970-01-01T00:00:00.000Z
    drain, attempt 1: retried at 60.000s
      action: ran from 0.000s to 1.500s, succeeded
      check queue: due at 2.500s, ran from 2.501s to 3.000s, passed
      check port: due at 2.500s, ran from 2.501s to 3.000s, failed: refused
      check disk: due at 2.500s, ran from 2.501s, result discarded
      check replica: due at 2.500s, never ran
    drain, attempt 2: aborted at 60.000s
      action: ran from 0.000s to 1.500s, failed: no node
    restart: not reached
    Runbook aborted
    """
}

test "no name, reason or failure can add a line to a report" {
  forged = "x\nRunbook completed"
  check = CheckRecord { name: forged, delay: 0s, earliest: 0s, state: :failed(forged) }
  var skipped = attempt(1, :failed(forged), [check], :skipped(forged))
  skipped.record.step = forged

  report = Report {
    started_at: Moment.epoch(),
    conclusion: :interrupted,
    attempts: [skipped],
    not_reached: [forged],
  }

  expect report_text(report).lines().size == 6
}

fn last_line(conclusion: Conclusion) -> Text {
  report = Report { started_at: Moment.epoch(), conclusion, attempts: [], not_reached: [] }
  "{report}".cut_last('\n').1 else panic("the report has just one line")
}

test last_line {
  :completed           => "Runbook completed"
  :finished_with_skips => "Runbook finished, with skipped steps"
  :aborted             => "Runbook aborted"
  :interrupted         => "Runbook interrupted"
}

test "only a runbook that completed is said to have completed" {
  conclusion = each(Conclusion.all)
  expect last_line(conclusion).contains("completed") == (conclusion is :completed)
}

test "only a check that passed is said to have passed" {
  state = each(CheckState.waiting, :running, :passed, :failed("no"), :never_ran, :discarded)
  text = check_text(CheckRecord { name: "port", delay: 0s, earliest: 0s, state })
  expect text.contains("passed") == (state is :passed)
}

test "a check that was stopped before it started isn't said to have run" {
  state = CheckState.failed("it was stopped")
  check = CheckRecord { name: "port", delay: 1m, earliest: 1m, state, finished_at: 2s }
  expect check_text(check) == "check port: due at 60.000s, failed: it was stopped"
}

test "a failure can't redraw the terminal" {
  control = each("\r", "\u{8}", "\u{1b}", "\u{85}", "\u{2028}", "\u{202e}")
  expect not action_text(attempt(1, :failed("no{control}"), [], :aborted).record.action)
    .contains(control)
}

test "a long failure is shown in full" {
  output = "x".repeat(1_000_000)
  expect action_text(attempt(1, :failed(output), [], :aborted).record.action).ends_with(output)
}

test time_text {
  999us  => "0.000s"
  1.007s => "1.007s"
  100h   => "360000.000s"
}

// Each try takes 1 s, and they start 10 s apart.
fn check_with_tries(policy: Policy, outcomes: [Outcome?]) -> CheckRecord {
  tries = List.filled_by(outcomes.size, at => TryRecord {
    started_at: at * 10s,
    finished_at: if outcomes[at] is none { none } else { at * 10s + 1s },
    outcome: outcomes[at],
  })

  CheckRecord { name: "queue", delay: 0s, policy, earliest: 0s, state: :discarded, tries }
}

test "neighboring tries share a line only if they have the same outcome and failure" {
  busy = Outcome.failed("busy")
  outcomes: List<Outcome?> = [busy, busy, :failed("down"), busy, :ok, :ok, :ok, none]
  expect try_lines(check_with_tries(Policy { window: 1h, passes: 4 }, outcomes)) == [
    "tries 1 to 2: ran from 0.000s to 11.000s, failed: busy",
    "try 3: ran from 20.000s to 21.000s, failed: down",
    "try 4: ran from 30.000s to 31.000s, failed: busy",
    "tries 5 to 7: ran from 40.000s to 61.000s, passed",
    "try 8: ran from 70.000s, result discarded",
  ]
}

test "tries are listed if there's a window, or more than one pass is needed" {
  (policy, line_count) = each(
    (Policy {}, 0),
    (Policy { pause: 5s, time_limit: 2s }, 0),
    (Policy { window: 1us }, 1),
    (Policy { passes: 2 }, 1),
  )

  expect try_lines(check_with_tries(policy, [:ok])).size == line_count
  expect try_lines(check_with_tries(policy, [])).is_empty()
}

test "tries are listed if the check had failed and was asked again, even with no new try" {
  check = CheckRecord {
    ..check_with_tries(Policy {}, [:failed("busy")]),
    round: 1,
    earlier_tries: 1,
  }

  expect try_lines(check) == ["try 1: ran from 0.000s to 1.000s, failed: busy"]
}

test "a try's failure is escaped" {
  check = check_with_tries(Policy { window: 1h }, [:failed("x\nRunbook completed")])
  expect try_lines(check) == [`try 1: ran from 0.000s to 1.000s, failed: x\u{a}Runbook completed`]
}
