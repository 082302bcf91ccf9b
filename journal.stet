// What all of a runbook's tasks share: its ledger, and the clock that the ledger's times are read
// from. Each call of `run` has its own.

import ./ledger { Ledger }
import ./records { Elapsed }

pub shared port Journal = Ledger {
  next_position,
  open_attempt,
  open_id,
  open_record,
  open_status,
  has_unfinished_checks,
  unfinished_checks,
  start_try,
  finish_try,
  fail_unfinished_check,
  begin_round,
  end_attempt,
  take_report,
}

pub type Stopwatch { started_at: MonotonicTime }

pub fn Stopwatch.start() -> Stopwatch { Stopwatch { started_at: Clock.monotonic() } }

pub fn Stopwatch.elapsed(self) -> Elapsed {
  claim last Clock.monotonic() returned now and result == now - @started_at

  Clock.monotonic() - @started_at
}
