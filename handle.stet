// How an operator reaches its open attempt.
//
// Only the operator's task is sure to outlive a full memory, so it has to fail any lost checks
// (supervisor.stet) before it reads or changes the attempt. A Handle does that before it lends its
// Controls, so that no method of Attempt can forget to.

import ./journal { Journal, Stopwatch }
import ./records { AttemptRecord, Ending, Status }
import ./supervisor { Supervisor }

// The operator's code is written outside `run`'s `with`, so it can't reach the Journal. These
// functions were written inside, and can.
pub data Controls {
  record: later nonblocking fn() -> AttemptRecord,
  status: later nonblocking fn() -> Status,
  has_unfinished_checks: later nonblocking fn() -> Bool,
  end: later nonblocking fn(Ending) -> Bool,
  supervisor: Supervisor,
}

pub type Handle { controls: Controls, fail_lost_checks: later nonblocking fn() }

pub fn Handle.new(supervisor: Supervisor, stopwatch: Stopwatch) -> Handle {
  Handle {
    controls: Controls {
      record: () => Journal.open_record(),
      status: () => Journal.open_status(),
      has_unfinished_checks: () => Journal.has_unfinished_checks(),
      end: ending => Journal.end_attempt(ending, stopwatch.elapsed()),
      supervisor,
    },
    fail_lost_checks: () => supervisor.fail_lost_checks(),
  }
}

pub fn Handle.up_to_date(self) -> read Controls {
  @fail_lost_checks()
  @controls
}

// Returns the attempt's status once `is_over` is true, or none if that doesn't come in time.
pub fn Handle.wait_until(
  self,
  timeout: Duration,
  is_over: nonblocking fn(Controls) -> Bool,
) -> Status? {
  has_ended = @controls.supervisor.wait_until(timeout, () => is_over(@up_to_date()))
  if has_ended { @controls.status() } else { none }
}

// Returns false if the ledger refuses. This needn't look for lost checks, since a lost check hasn't
// passed, and so the ledger refuses whether or not it has been failed yet.
pub fn Handle.complete(self) -> Bool { @controls.end(:completed) }

// For once the attempt has ended.
pub fn Handle.cancel_checks(self) { @controls.supervisor.cancel_checks() }
