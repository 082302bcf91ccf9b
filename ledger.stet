// The rules of a runbook. A Ledger decides what may happen next, and records what did. It's told
// the time, and runs nothing itself.

import ./records { ActionRecord, AttemptRecord, Elapsed, EndedAttempt, Ending, Position }

pub type Ledger {
  pub readonly steps: List<Text>,
  pub readonly ended: List<EndedAttempt> = [],
  pub readonly open: AttemptRecord? = none,
}

pub fn Ledger.new(take steps: List<Text>) -> Ledger { Ledger { steps } }

// The attempt that follows those that have ended, or none if the runbook is over.
pub fn Ledger.next_position(self) -> Position? {
  next = match @ended.last() {
    none => Position { step_index: 0, number: 1 }
    some(last) => try position_after(last.record.position, last.ending)
  }

  if next.step_index < @steps.size { next } else { none }
}

fn position_after(position: Position, ending: Ending) -> Position? {
  match ending {
    :retried => Position { ..position, number: position.number + 1 }
    :completed | :skipped(_) => Position { step_index: position.step_index + 1, number: 1 }
    :aborted => none
  }
}

// Opens the next attempt, whose action has just ended.
pub fn Ledger.open_attempt(edit self, take action: ActionRecord) {
  require @open is none

  position = @next_position() else panic("the runbook is over")
  @open = AttemptRecord { step: @steps[position.step_index], position, action }
}

// Ends the open attempt. Returns false, and leaves it open, if it can't be completed.
pub fn Ledger.end_attempt(edit self, take ending: Ending, now: Elapsed) -> Bool {
  record = @open else panic("no attempt is open")
  if ending is :completed and record.action.outcome is not :ok { return false }

  @ended.push(EndedAttempt { record, ending, ended_at: now })
  @open = none
  true
}
