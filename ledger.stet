// The rules of a runbook. A Ledger decides what may happen next, and records what did. It's told
// the time, and runs nothing itself.

import ./records {
  Conclusion, Report, ActionRecord, AttemptRecord, CheckRecord, Delay, Elapsed, EndedAttempt,
  Ending, Outcome, Position, Status,
}

pub data Registered { name: Text, delay: Delay }

// An attempt's id is the number of attempts that ended before it, so no two have the same one.
pub data CheckId { attempt: Size, index: Size }

// `too_early` holds the time that's left to wait.
pub type Permission = granted | too_early(Duration) | refused

pub type Ledger {
  pub readonly ended: List<EndedAttempt> = [],
  pub readonly open: AttemptRecord? = none,
}

pub fn Ledger.new() -> Ledger { Ledger {} }

// The attempt that follows those that have ended, or none after an abort. It may be past the
// runbook's last step.
pub fn Ledger.next_position(self) -> Position? {
  last = @ended.last() else return Position { step_index: 0, number: 1 }
  position_after(last.record.position, last.ending)
}

fn position_after(position: Position, ending: Ending) -> Position? {
  match ending {
    :retried => Position { ..position, number: position.number + 1 }
    :completed | :skipped(_) => Position { step_index: position.step_index + 1, number: 1 }
    :aborted => none
  }
}

// Opens the next attempt, whose action has just ended, and returns its id.
pub fn Ledger.open_attempt(
  edit self,
  take step: Text,
  take action: ActionRecord,
  registered: [Registered],
) -> Size {
  require @open is none

  position = @next_position() else panic("the runbook was aborted")
  checks = registered.map(check => schedule(check, action))
  @open = AttemptRecord { step, position, action, checks }
  @ended.size
}

fn schedule(check: Registered, action: ActionRecord) -> CheckRecord {
  CheckRecord {
    name: check.name,
    delay: check.delay,
    earliest: action.ended_at + check.delay,
    state: if action.outcome is :ok { :waiting } else { :never_ran },
  }
}

// Asks whether a check may run now. If so, it's recorded as running, and is never let run again.
pub fn Ledger.start_check(edit self, id: CheckId, now: Elapsed) -> Permission {
  if id.attempt != @ended.size { return :refused }
  edit record = @open else return :refused
  edit check = record.checks.get(id.index) else return :refused
  if check.state is not :waiting { return :refused }

  settled_for = now - record.action.ended_at
  if settled_for < check.delay { return :too_early(check.delay - settled_for) }

  check.state = :running
  check.started_at = now
  :granted
}

// Records a running check's result. One that comes after its attempt has ended is discarded.
pub fn Ledger.finish_check(edit self, id: CheckId, take outcome: Outcome, now: Elapsed) {
  if id.attempt != @ended.size { return }
  edit record = @open else return
  edit check = record.checks.get(id.index) else return
  if check.state is not :running { return }

  check.finished_at = now
  check.state = match take outcome {
    :ok => :passed
    :failed(why) => :failed(why)
  }
}

// For a check whose task has ended. If it gave no result it never will, so it has failed.
pub fn Ledger.fail_unfinished_check(edit self, id: CheckId, take why: Text, now: Elapsed) {
  if id.attempt != @ended.size { return }
  edit record = @open else return
  edit check = record.checks.get(id.index) else return
  if check.state is not :waiting and check.state is not :running { return }

  check.finished_at = now
  check.state = :failed(why)
}

// Ends the open attempt. Returns false, and leaves it open, if it can't be completed.
pub fn Ledger.end_attempt(edit self, take ending: Ending, now: Elapsed) -> Bool {
  open = @open else panic("no attempt is open")
  if ending is :completed and open.status() is not :passed { return false }

  record = AttemptRecord { ..open, checks: open.checks.map(cut_off) }
  @ended.push(EndedAttempt { record, ending, ended_at: now })
  @open = none
  true
}

// What becomes of a check when its attempt ends.
fn cut_off(check: CheckRecord) -> CheckRecord {
  match check.state {
    :waiting => CheckRecord { ..check, state: :never_ran }
    :running => CheckRecord { ..check, state: :discarded }
    :passed | :failed(_) | :never_ran | :discarded => check
  }
}

pub fn Ledger.open_record(self) -> AttemptRecord { @open else panic("no attempt is open") }

pub fn Ledger.open_status(self) -> Status { (@open else panic("no attempt is open")).status() }

pub fn Ledger.has_unfinished_checks(self) -> Bool {
  @open is some(record) and record.checks.any(check => check.state is :waiting | :running)
}

pub fn Ledger.report(self, steps: [Text], started_at: Moment) -> Report {
  require @open is none

  reached = if @ended.last() is some(last) { last.record.position.step_index + 1 } else { 0 }
  Report {
    started_at,
    conclusion: @conclusion(steps.size),
    attempts: @ended,
    not_reached: steps[reached..],
  }
}

fn Ledger.conclusion(self, step_count: Size) -> Conclusion {
  next = @next_position() else return :aborted
  if next.step_index < step_count {
    :interrupted
  } else if @ended.any(attempt => attempt.ending is :skipped(_)) {
    :finished_with_skips
  } else {
    :completed
  }
}
