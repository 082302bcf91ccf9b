// The rules of a runbook. A Ledger decides what may happen next, and records what did. It's told
// the time, and runs nothing itself.

import ./records {
  ActionRecord, AttemptRecord, CheckRecord, Delay, Elapsed, EndedAttempt, Ending, Outcome, Position,
}

pub data Registered { name: Text, delay: Delay }

// An attempt's id is the number of attempts that ended before it, so no two have the same one.
pub data CheckId { attempt: Size, index: Size }

// `too_early` holds the time that's left to wait.
pub type Permission = granted | too_early(Duration) | refused

pub type Ledger {
  pub readonly steps: List<Text>,
  pub readonly ended: List<EndedAttempt> = [],
  pub readonly open: AttemptRecord? = none,
}

pub fn Ledger.new(take steps: List<Text>) -> Ledger { Ledger { steps } }

// The attempt that follows those that have ended, or none if the runbook is over.
pub fn Ledger.next_position(self) -> Position? {
  next = match @ended.last() {
    none => Position { step_index: 0, number: 1 }
    some(last) => try position_after(last.record.position, last.ending)
  }

  if next.step_index < @steps.size { next } else { none }
}

fn position_after(position: Position, ending: Ending) -> Position? {
  match ending {
    :retried => Position { ..position, number: position.number + 1 }
    :completed | :skipped(_) => Position { step_index: position.step_index + 1, number: 1 }
    :aborted => none
  }
}

// Opens the next attempt, whose action has just ended, and returns its id.
pub fn Ledger.open_attempt(edit self, take action: ActionRecord, registered: [Registered]) -> Size {
  require @open is none

  position = @next_position() else panic("the runbook is over")
  checks = registered.map(check => schedule(check, action))
  @open = AttemptRecord { step: @steps[position.step_index], position, action, checks }
  @ended.size
}

fn schedule(check: Registered, action: ActionRecord) -> CheckRecord {
  CheckRecord {
    name: check.name,
    delay: check.delay,
    earliest: action.ended_at + check.delay,
    state: if action.outcome is :ok { :waiting } else { :never_ran },
  }
}

// Asks whether a check may run now. If so, it's recorded as running, and is never let run again.
pub fn Ledger.start_check(edit self, id: CheckId, now: Elapsed) -> Permission {
  if id.attempt != @ended.size { return :refused }
  edit record = @open else return :refused
  edit check = record.checks.get(id.index) else return :refused
  if check.state is not :waiting { return :refused }

  settled_for = now - record.action.ended_at
  if settled_for < check.delay { return :too_early(check.delay - settled_for) }

  check.state = :running
  check.started_at = now
  :granted
}

// Records a running check's result. One that comes after its attempt has ended is discarded.
pub fn Ledger.finish_check(edit self, id: CheckId, take outcome: Outcome, now: Elapsed) {
  if id.attempt != @ended.size { return }
  edit record = @open else return
  edit check = record.checks.get(id.index) else return
  if check.state is not :running { return }

  check.finished_at = now
  check.state = match take outcome {
    :ok => :passed
    :failed(why) => :failed(why)
  }
}

// Ends the open attempt. Returns false, and leaves it open, if it can't be completed.
pub fn Ledger.end_attempt(edit self, take ending: Ending, now: Elapsed) -> Bool {
  open = @open else panic("no attempt is open")
  if ending is :completed and open.status() is not :passed { return false }

  record = AttemptRecord { ..open, checks: open.checks.map(cut_off) }
  @ended.push(EndedAttempt { record, ending, ended_at: now })
  @open = none
  true
}

// What becomes of a check when its attempt ends.
fn cut_off(check: CheckRecord) -> CheckRecord {
  match check.state {
    :waiting => CheckRecord { ..check, state: :never_ran }
    :running => CheckRecord { ..check, state: :discarded }
    :passed | :failed(_) | :never_ran | :discarded => check
  }
}
