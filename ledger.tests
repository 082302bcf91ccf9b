import ./records { Outcome }

fn action(outcome: Outcome = :ok) -> ActionRecord {
  ActionRecord { started_at: 1s, ended_at: 3s, outcome }
}

fn after_endings(endings: [Ending]) -> Ledger {
  var ledger = Ledger.new(["drain", "restart"])
  for ending in endings {
    ledger.open_attempt(action())
    expect ledger.end_attempt(ending, 4s)
  }

  ledger
}

test "a retry repeats a step, and completing or skipping it moves on" {
  expect after_endings([]).next_position() == Position { step_index: 0, number: 1 }
  expect after_endings([:retried]).next_position() == Position { step_index: 0, number: 2 }

  ending = each(Ending.completed, Ending.skipped("done by hand"))
  expect after_endings([:retried, ending]).next_position() == Position { step_index: 1, number: 1 }
}

test "nothing follows the last step, or an abort" {
  expect after_endings([:completed, :completed]).next_position() is none
  expect after_endings([:aborted]).next_position() is none
  expect Ledger.new([]).next_position() is none
}

test "every attempt is kept with its ending" {
  ledger = after_endings([:retried, :completed, :aborted])
  expect ledger.ended.map(attempt => attempt.record.step) == ["drain", "drain", "restart"]
  expect ledger.ended.map(attempt => attempt.ending) == [:retried, :completed, :aborted]
}

test "a step whose action failed can't be completed" {
  var ledger = Ledger.new(["drain"])
  ledger.open_attempt(action(:failed("no such node")))
  expect not ledger.end_attempt(:completed, 4s)
  expect ledger.ended.is_empty()
  expect ledger.end_attempt(:retried, 5s)
}
