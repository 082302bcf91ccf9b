import ./records { CheckState }

fn action(outcome: Outcome = :ok) -> ActionRecord {
  ActionRecord { started_at: 1s, ended_at: 3s, outcome }
}

fn after_endings(endings: [Ending]) -> Ledger {
  var ledger = Ledger.new()
  for ending in endings {
    _ = ledger.open_attempt("drain", action(), [])
    expect ledger.end_attempt(ending, 4s)
  }

  ledger
}

test "a retry repeats a step, and completing or skipping it moves on" {
  expect after_endings([]).next_position() == Position { step_index: 0, number: 1 }
  expect after_endings([:retried]).next_position() == Position { step_index: 0, number: 2 }

  ending = each(Ending.completed, Ending.skipped("done by hand"))
  expect after_endings([:retried, ending]).next_position() == Position { step_index: 1, number: 1 }
}

fn report_of(endings: [Ending]) -> Report {
  var ledger = after_endings(endings)
  ledger.take_report(["drain", "restart"], Moment.epoch())
}

test "nothing follows an abort" { expect after_endings([:aborted]).next_position() is none }

test "every attempt is kept with its ending" {
  attempts = report_of([:retried, :completed, :aborted]).attempts
  expect attempts.map(attempt => attempt.record.position.step_index) == [0, 0, 1]
  expect attempts.map(attempt => attempt.ending) == [:retried, :completed, :aborted]
}

test "a report says that a runbook completed only if every step did" {
  expect report_of([:retried, :completed, :completed]).conclusion == :completed
  expect report_of([:skipped("done by hand"), :completed]).conclusion == :finished_with_skips
  expect report_of([:completed, :aborted]).conclusion == :aborted
  expect report_of([:completed, :retried]).conclusion == :interrupted
  expect report_of([:completed]).conclusion == :interrupted
}

test "a report names the steps that were never attempted" {
  expect report_of([]).not_reached == ["drain", "restart"]
  expect report_of([:aborted]).not_reached == ["restart"]
  expect report_of([:completed, :aborted]).not_reached.is_empty()
}

test "a step whose action failed can't be completed" {
  var ledger = Ledger.new()
  _ = ledger.open_attempt("drain", action(:failed("no such node")), [])
  expect not ledger.end_attempt(:completed, 4s)
  expect ledger.ended.is_empty()
  expect ledger.end_attempt(:retried, 5s)
}

const two_checks: List<Registered> = [
  Registered { name: "queue is empty", delay: 10s },
  Registered { name: "port answers", delay: 0s },
]

const queue = CheckId { attempt: 0, index: 0 }
const port_check = CheckId { attempt: 0, index: 1 }

fn with_two_checks(outcome: Outcome = :ok) -> Ledger {
  var ledger = Ledger.new()
  expect ledger.open_attempt("drain", action(outcome), two_checks) == 0
  ledger
}

fn Ledger.ended_states(self) -> List<List<CheckState>> {
  @ended.map(attempt => attempt.record.checks.map(check => check.state))
}

test "a check may start once, when its own delay has passed since the action's end" {
  var ledger = with_two_checks()
  expect ledger.start_try(port_check, 2s) == :too_early(1s)
  expect ledger.start_try(port_check, 3s) == :granted
  expect ledger.start_try(queue, 13s - 1us) == :too_early(1us)
  expect ledger.start_try(queue, 13s) == :granted
  expect ledger.start_try(queue, 14s) == :refused
}

test "a delay that runs past the end of time isn't cut short" {
  longest = Duration.from_seconds(Int.max_value())
  var ledger = Ledger.new()
  _ = ledger.open_attempt("drain", action(), [Registered { name: "never", delay: longest }])
  expect ledger.start_try(queue, longest) == :too_early(3s)
}

test "a failed action's checks never start" {
  var ledger = with_two_checks(:failed("no such node"))
  expect ledger.start_try(port_check, 1h) == :refused
}

test "a step can be completed only when its last check has passed" {
  var ledger = with_two_checks()
  for id in [port_check, queue] {
    expect not ledger.end_attempt(:completed, 20s)
    expect ledger.start_try(id, 20s) == :granted
    expect not ledger.end_attempt(:completed, 20s)
    expect not ledger.finish_try(id, :ok, 20s)
  }

  expect ledger.end_attempt(:completed, 20s)
}

test "a failed check stays failed, and one that never started can't pass" {
  var ledger = with_two_checks()
  expect not ledger.finish_try(queue, :ok, 20s)
  expect ledger.start_try(port_check, 20s) == :granted
  expect not ledger.finish_try(port_check, :failed("refused"), 21s)
  expect not ledger.finish_try(port_check, :ok, 22s)
  expect not ledger.end_attempt(:completed, 23s)
  expect ledger.end_attempt(:aborted, 23s)
  expect ledger.ended_states() == [[:never_ran, :failed("refused")]]
}

test "an earlier attempt's checks can't start, or pass in place of the new attempt's" {
  var ledger = with_two_checks()
  expect ledger.start_try(port_check, 3s) == :granted
  expect ledger.end_attempt(:retried, 4s)
  expect ledger.open_attempt("drain", action(), two_checks) == 1
  expect ledger.start_try(CheckId { attempt: 1, index: 1 }, 5s) == :granted

  expect ledger.start_try(queue, 1h) == :refused
  expect not ledger.finish_try(port_check, :ok, 1h)
  expect ledger.end_attempt(:aborted, 1h)
  expect ledger.ended_states() == [[:never_ran, :discarded], [:never_ran, :discarded]]
}

test "a try is in the record from its start, and has no result if its attempt ends first" {
  var ledger = with_two_checks()
  for id in [queue, port_check] { expect ledger.start_try(id, 20s) == :granted }
  expect not ledger.finish_try(port_check, :failed("refused"), 21s)
  expect ledger.end_attempt(:retried, 22s)
  expect not ledger.finish_try(queue, :ok, 23s)

  expect ledger.ended[0].record.checks.map(check => check.tries) == [
    [TryRecord { started_at: 20s }],
    [TryRecord { started_at: 20s, finished_at: 21s, outcome: :failed("refused") }],
  ]
}

test "a check that fails before it has started has no tries" {
  var ledger = with_two_checks()
  ledger.fail_unfinished_check(queue, "it was stopped", 4s)
  expect ledger.open_record().checks[0].tries.is_empty()
}

// Its one check is due at 13 s.
fn with_policy(policy: Policy) -> Ledger {
  var ledger = Ledger.new()
  _ = ledger.open_attempt("drain", action(), [Registered { name: "queue", delay: 10s, policy }])
  ledger
}

test "a try may start only once the one before has finished, and the pause has passed since" {
  var ledger = with_policy(Policy { pause: 5s, passes: 2 })
  expect ledger.start_try(queue, 13s) == :granted
  expect ledger.start_try(queue, 1h) == :refused
  expect ledger.finish_try(queue, :ok, 15s)
  expect ledger.start_try(queue, 20s - 1us) == :too_early(1us)
  expect ledger.start_try(queue, 20s) == :granted
}

test "a try counts once, even if it's answered twice" {
  var ledger = with_policy(Policy { passes: 2 })
  expect ledger.start_try(queue, 13s) == :granted
  expect ledger.finish_try(queue, :ok, 13s)
  expect not ledger.finish_try(queue, :ok, 14s)
  expect ledger.open_status() == :pending
}

test "a window is counted from when its check is due, even if the first try starts late" {
  var ledger = with_policy(Policy { window: 10s, pause: 2s })
  expect ledger.start_try(queue, 20s) == :granted
  finished_at = each(21s, 21s + 1us)
  expect ledger.finish_try(queue, :failed("busy"), finished_at) == (finished_at == 21s)
}

test "a try that was due inside the window may start after it has closed" {
  var ledger = with_policy(Policy { window: 1s })
  expect ledger.start_try(queue, 13s) == :granted
  expect ledger.finish_try(queue, :failed("busy"), 13s)
  expect ledger.start_try(queue, 1h) == :granted
}

test "a window and a pause that run past the end of time are compared exactly" {
  longest = Duration.from_seconds(Int.max_value())
  var ledger = with_policy(Policy { window: longest, pause: longest })
  expect ledger.start_try(queue, 13s) == :granted
  finished_at = each(13s, 13s + 1us)
  expect ledger.finish_try(queue, :failed("busy"), finished_at) == (finished_at == 13s)
}

test "a try that takes its time limit or longer has timed out, whatever it says" {
  var ledger = with_policy(Policy { time_limit: 2s })
  answer = each(Outcome.ok, Outcome.failed("busy"))
  takes = each(2s - 1us, 2s, 1h)
  expect ledger.start_try(queue, 20s) == :granted
  expect not ledger.finish_try(queue, answer, 20s + takes)
  expect ledger.open_record().checks[0].tries[0].outcome
    == if takes < 2s { answer } else { :failed("it timed out") }
}

const queue_again = CheckId { ..queue, round: 1 }

// Its one check was tried at 13 s, and failed at 14 s.
fn with_failure(policy: Policy = Policy {}) -> Ledger {
  var ledger = with_policy(policy)
  expect ledger.start_try(queue, 13s) == :granted
  expect not ledger.finish_try(queue, :failed("busy"), 14s)
  ledger
}

test "a failed check that's asked again is running, keeps its tries, and can pass" {
  var ledger = with_failure()
  before = ledger.open_record().checks[0]
  expect ledger.begin_round(0, 0) == queue_again
  expect ledger.open_status() == :pending
    and ledger.open_record().checks[0]
      == CheckRecord { ..before, state: :running, finished_at: none, round: 1, earlier_tries: 1 }

  expect ledger.start_try(queue_again, 20s) == :granted
  expect not ledger.finish_try(queue_again, :ok, 20s)
  expect ledger.end_attempt(:completed, 20s)
}

test "a check that's waiting, running or has passed has no next round" {
  var ledger = with_policy(Policy {})
  calls = each(0..=2)
  if calls > 0 { expect ledger.start_try(queue, 13s) == :granted }
  if calls > 1 { expect not ledger.finish_try(queue, :ok, 14s) }

  before = ledger.open_record()
  expect ledger.begin_round(0, 0) is none and ledger.open_record() == before
}

test "an earlier attempt's check can't be asked again in place of the new attempt's" {
  var ledger = with_failure()
  expect ledger.end_attempt(:retried, 15s)
  attempt = ledger.open_attempt("drain", action(), two_checks)
  ledger.fail_unfinished_check(CheckId { attempt, index: 0 }, "it was stopped", 16s)
  expect ledger.begin_round(0, 0) is none and ledger.open_status() == :failed
}

test "a task of an earlier round can't start, finish or fail a try of the new one" {
  var ledger = with_failure()
  expect ledger.begin_round(0, 0) == queue_again
  expect ledger.start_try(queue, 20s) == :refused
  expect ledger.start_try(queue_again, 20s) == :granted
  expect not ledger.finish_try(queue, :ok, 21s)
  ledger.fail_unfinished_check(queue, "it was stopped", 21s)
  expect ledger.open_status() == :pending
}

test "a check that's asked again still waits for its pause" {
  var ledger = with_failure(Policy { pause: 5s })
  expect ledger.begin_round(0, 0) == queue_again
  expect ledger.start_try(queue_again, 15s) == :too_early(4s)
}

test "a check that's asked again waits for its delay, and never ran if its attempt ends first" {
  var ledger = with_policy(Policy {})
  ledger.fail_unfinished_check(queue, "it was stopped", 4s)
  expect ledger.begin_round(0, 0) == queue_again
  expect ledger.open_record().checks[0].state == :running
  expect ledger.start_try(queue_again, 5s) == :too_early(8s)
  expect ledger.end_attempt(:aborted, 6s) and ledger.ended_states() == [[:never_ran]]
}

test "a pass from before a check failed and was asked again doesn't count" {
  var ledger = with_policy(Policy { passes: 2 })
  expect ledger.start_try(queue, 13s) == :granted and ledger.finish_try(queue, :ok, 13s)
  ledger.fail_unfinished_check(queue, "it was stopped", 13.5s)
  expect ledger.begin_round(0, 0) == queue_again
  expect ledger.start_try(queue_again, 20s) == :granted and ledger.finish_try(queue_again, :ok, 20s)
  expect ledger.start_try(queue_again, 21s) == :granted
  expect not ledger.finish_try(queue_again, :ok, 21s) and ledger.open_status() == :passed
}
