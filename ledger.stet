// The rules of a runbook. A Ledger decides what may happen next, and records what did. It's told
// the time, and runs nothing itself. The terms in its claims are defined in ledger_terms.stet.

part ledger_terms

import ./records {
  Conclusion, Report, ActionRecord, AttemptRecord, CheckRecord, CheckState, Delay, Elapsed,
  EndedAttempt, Ending, Outcome, Policy, Position, Status, TryRecord,
}

pub data Registered { name: Text, delay: Delay, policy: Policy = Policy {} }

// An attempt's id is the number of attempts that ended before it, so no two have the same one. An
// id is for one round of a check, so a task that's left from an earlier round can't act for it.
pub data CheckId { attempt: Size, index: Size, round: Size = 0 }

// `too_early` holds the time that's left to wait.
pub type Permission = granted | too_early(Duration) | refused

pub type Ledger {
  pub readonly ended: List<EndedAttempt> = [],
  pub readonly open: AttemptRecord? = none,
}
  // No check starts before its delay has passed, or at all if its action failed.
  claim @every_record(keeps_delays)

  // Whatever its delay, no check can look at a system that its action is still changing.
  claim @every_record(checks_follow_action)

  // No try starts before its delay or its pause has passed, and none passes past its time limit.
  claim @every_record(record => every check in record.checks {
    tries_keep_time(record.action, check)
  })

  // A check has a finish exactly when it has passed or failed, and no start while it's waiting.
  claim @every_check(has_its_times)

  // A check never has two tries under way, or one once it has passed or failed.
  claim @every_check(has_its_tries)

  // No lucky or late answer passes a check.
  claim @every_check(check => check.state is not :passed or has_earned_its_pass(check))

  // A step is only completed if its action succeeded and every check passed.
  claim every attempt in @ended {
    if attempt.ending is :completed { is_verified(attempt.record) }
  }

  // No check is left waiting or running once its attempt has ended.
  claim every attempt in @ended {
    every check in attempt.record.checks { not is_live(check) }
  }

  // A check is only cut off by its action's failure, or by its attempt's end.
  claim if @open is some(record) and record.action.outcome is :ok {
    every check in record.checks {
      check.state is not :never_ran and check.state is not :discarded
    }
  }

  // Steps run in order.
  claim if @open is some(record) { comes_next(@ended, @ended.size, record.position) }
  claim every at, attempt in @ended { comes_next(@ended, at, attempt.record.position) }

  // A try that has started is never lost, even as its attempt ends, and one from before its check
  // was asked again never comes to count.
  claim every method {
    if old @open is some(before) {
      after = if @ended.size > old @ended.size {
        some(@ended[old @ended.size].record)
      } else {
        @open
      }

      after is some(record) and keeps_tries(before, record) and keeps_rounds_apart(before, record)
    }
  }

  // An attempt that has ended never changes, so it has one ending. The report gets it as it is.
  claim every method except [take_report] {
    @ended.size >= old @ended.size and every at, attempt in old @ended { @ended[at] == attempt }
  }

pub fn Ledger.new() -> Ledger { Ledger {} }

// The attempt that follows those that have ended, or none after an abort. It may be past the
// runbook's last step.
pub fn Ledger.next_position(self) -> Position? {
  claim match result {
    some(position) => comes_next(@ended, @ended.size, position)
    none => @ended.last() is some(last) and last.ending is :aborted
  }

  last = @ended.last() else return Position { step_index: 0, number: 1 }
  position_after(last.record.position, last.ending)
}

fn position_after(position: Position, ending: Ending) -> Position? {
  match ending {
    :retried => Position { ..position, number: position.number + 1 }
    :completed | :skipped(_) => Position { step_index: position.step_index + 1, number: 1 }
    :aborted => none
  }
}

// Opens the next attempt, whose action has just ended, and returns its id.
pub fn Ledger.open_attempt(
  edit self,
  take step: Text,
  take action: ActionRecord,
  registered: [Registered],
) -> Size {
  require @open is none
  claim result == @ended.size and @ended == old @ended
  claim @open is some(record)
    and record.step == old step
    and record.action == old action
    and record.checks.size == registered.size
    and every at, check in record.checks {
      check.name == registered[at].name
        and check.delay == registered[at].delay
        and check.policy == registered[at].policy
        and check.tries.is_empty()
        and check.round == 0
        and check.earlier_tries == 0
        and check.earliest == record.action.ended_at + check.delay
        and check.state == if record.action.outcome is :ok { :waiting } else { :never_ran }
    }

  position = @next_position() else panic("the runbook was aborted")
  checks = registered.map(check => schedule(check, action))
  @open = AttemptRecord { step, position, action, checks }
  @ended.size
}

fn schedule(check: Registered, action: ActionRecord) -> CheckRecord {
  CheckRecord {
    name: check.name,
    delay: check.delay,
    policy: check.policy,
    earliest: action.ended_at + check.delay,
    state: if action.outcome is :ok { :waiting } else { :never_ran },
  }
}

// The check with this id, or none if its attempt has ended or it has begun another round. It isn't
// a method, since one that lends a place would have to be left out of the claims on every method.
fn find_check(ledger: Ledger, id: CheckId) -> edit CheckRecord? {
  edit record = try ledger.open
  edit check = try record.checks.get(id.index)
  if id.attempt != ledger.ended.size or id.round != check.round { return none }
  check
}

fn is_unfinished(check: CheckRecord) -> Bool { check.state is :waiting | :running }

// Asks whether a check may be tried now. If so, the try is recorded as under way.
pub fn Ledger.start_try(edit self, id: CheckId, now: Elapsed) -> Permission {
  claim (result is :granted)
    == ((old self).check(id) is some(check)
      and awaits_a_try(check)
      and old @open is some(record)
      and has_settled(record.action, check.delay, now)
      and if check.tries.last() is some(previous) { has_paused(previous, check.policy, now) })
  claim if result is :granted {
    (old self).check(id) is some(before)
      and @check(id) is some(check)
      and check.state is :running
      and check.started_at == (before.started_at else now)
      and check.tries == before.tries + [TryRecord { started_at: now }]
  } else {
    identical(self, old self)
  }

  // A check that's told to wait is told for how long, and so it isn't late either.
  claim if (old self).check(id) is some(check) and awaits_a_try(check) {
    result is not :refused
  } else {
    result is :refused
  }

  claim if result is :too_early(left) {
    @check(id) is some(check)
      and @open is some(record)
      and if has_settled(record.action, check.delay, now) {
        check.tries.last()?.finished_at is some(finish)
          and if now >= finish {
            now.micros() + left.micros() == finish.micros() + check.policy.pause.micros()
          }
      } else if now >= record.action.ended_at {
        now.micros() + left.micros() == record.action.ended_at.micros() + check.delay.micros()
      }
  }

  claim if id.attempt < @ended.size { result is :refused }
  claim changes_only(old self, self, id)

  action_end = @open?.action.ended_at else return :refused
  edit check = find_check(edit self, id) else return :refused
  if not is_unfinished(check) { return :refused }
  if check.tries.last() is some(TryRecord { outcome: none, .. }) { return :refused }

  settled_for = now - action_end
  if settled_for < check.delay { return :too_early(check.delay - settled_for) }

  if check.tries.last()?.finished_at is some(finished_at) {
    paused_for = now - finished_at
    if paused_for < check.policy.pause { return :too_early(check.policy.pause - paused_for) }
  }

  check.state = :running
  check.started_at = check.started_at else now
  check.tries.push(TryRecord { started_at: now })
  :granted
}

// Records the result of a try that's under way, and returns whether another try is to follow. A
// result that comes after its attempt has ended is discarded.
pub fn Ledger.finish_try(edit self, id: CheckId, take answer: Outcome, now: Elapsed) -> Bool {
  claim if (old self).check(id) is some(before) and has_open_try(before) {
    start = before.tries[before.tries.size - 1].started_at
    judged: Outcome = if is_in_time(start, now, before.policy) {
      old answer
    } else {
      :failed("it timed out")
    }

    @check(id) is some(check)
      and @open is some(record)
      and finishes_its_try(before, check, judged, now)
      and check.state == match judged {
        :ok => if ends_in_passes(check) { :passed } else { :running }
        :failed(why) => if is_next_due_in_window(record.action, check, now) {
          :running
        } else {
          :failed(why)
        }
      }
      and result == (check.state is :running)
      and if not result { finishes_at(before, check, now) }
  } else {
    identical(self, old self) and not result
  }

  claim if id.attempt < @ended.size { identical(self, old self) }
  claim changes_only(old self, self, id)

  action_end = @open?.action.ended_at else return false
  edit check = find_check(edit self, id) else return false
  some(TryRecord { started_at, outcome: none, .. }) = check.tries.last() else return false

  is_late = check.policy.time_limit is some(limit) and now - started_at >= limit
  outcome: Outcome = if is_late { :failed("it timed out") } else { answer }
  finish_open_try(edit check.tries, outcome, now)
  check.state = match take outcome {
    :ok if has_enough_passes(check) => :passed
    :failed(why) if not has_time_to_try_again(check, action_end, now) => :failed(why)
    else => return true
  }

  check.finished_at = now
  false
}

fn has_enough_passes(check: CheckRecord) -> Bool {
  check.tries.size - check.earlier_tries >= check.policy.passes
    and check.tries.last_items(check.policy.passes).all(each => each.outcome is some(:ok))
}

// This is in whole microseconds, since a sum of Durations stops at the end of their range.
fn has_time_to_try_again(check: CheckRecord, action_end: Elapsed, now: Elapsed) -> Bool {
  closes_at = action_end.micros() + check.delay.micros() + check.policy.window.micros()
  now.micros() + check.policy.pause.micros() <= closes_at
}

// For a check whose task has ended or been stopped. It can't go on, so it has failed, and so has
// any try that's under way.
pub fn Ledger.fail_unfinished_check(edit self, id: CheckId, take why: Text, now: Elapsed) {
  claim if (old self).check(id) is some(before) and is_live(before) {
    @check(id) is some(check)
      and finishes_at(before, check, now)
      and check.state == :failed(old why)
      and if has_open_try(before) {
        finishes_its_try(before, check, :failed(old why), now)
      } else {
        check.tries == before.tries
      }
  } else {
    identical(self, old self)
  }

  claim changes_only(old self, self, id)

  edit check = find_check(edit self, id) else return
  if not is_unfinished(check) { return }

  finish_open_try(edit check.tries, :failed(why), now)
  check.finished_at = now
  check.state = :failed(why)
}

fn finish_open_try(edit tries: [TryRecord], take outcome: Outcome, now: Elapsed) {
  if edit tries.last() is some(last) and last.outcome is none {
    last.finished_at = now
    last.outcome = outcome
  }
}

// Asks a check to look again. If it had failed, this begins its next round, and returns that
// round's id. Its delay and its pause still decide when it may be tried.
pub fn Ledger.begin_round(edit self, attempt: Size, index: Size) -> CheckId? {
  // Only a failed check changes, and it keeps its tries and all that says when its window closes.
  claim if attempt == old @ended.size
      and old @open is some(record)
      and record.checks.get(index) is some(before)
      and before.state is :failed(_) {
    result is some(id)
      and id == CheckId { attempt, index, round: before.round + 1 }
      and changes_only(old self, self, id)
      and @check(id) == CheckRecord {
        ..before,
        state: :running,
        finished_at: none,
        round: id.round,
        earlier_tries: before.tries.size,
      }
  } else {
    result is none and identical(self, old self)
  }

  // Asking never starts or ends an attempt, or gets a step completed with no new try.
  claim @ended == old @ended and (@open is none) == (old @open is none)
  claim if @open is some(record) and is_verified(record) { old @open == record }

  // If the action failed, asking does nothing.
  claim if old @open is some(record) and record.action.outcome is :failed(_) { result is none }

  if attempt != @ended.size { return none }
  edit record = @open else return none
  edit check = record.checks.get(index) else return none
  if check.state is not :failed(_) { return none }

  check.state = :running
  check.finished_at = none
  check.round += 1
  check.earlier_tries = check.tries.size
  CheckId { attempt, index, round: check.round }
}

// Ends the open attempt. Returns false, and leaves it open, if it can't be completed.
pub fn Ledger.end_attempt(edit self, take ending: Ending, now: Elapsed) -> Bool {
  claim old @open is some(before)
    and result == (old ending is not :completed or is_verified(before))
  claim if result {
    @open is none
      and @ended.size == old @ended.size + 1
      and old @open is some(before)
      and @ended.last() is some(last)
      and last.ending == old ending
      and last.ended_at == now
      and is_final_form(last.record, before)
  } else {
    identical(self, old self)
  }

  if ending is :completed and @open_status() is not :passed { return false }

  // The tries may have filled memory, so they're moved and not copied.
  var record = @open.take() else panic("no attempt is open")
  for edit check in record.checks { check.state = final_state(check) }
  @ended.push(EndedAttempt { record, ending, ended_at: now })
  true
}

// What becomes of a check when its attempt ends. One that was stopped and then asked again may be
// running with no tries.
fn final_state(check: CheckRecord) -> CheckState {
  match check.state {
    :waiting => :never_ran
    :running if check.tries.is_empty() => :never_ran
    :running => :discarded
    :passed | :failed(_) | :never_ran | :discarded => check.state
  }
}

pub fn Ledger.open_id(self) -> Size? {
  claim (result is none) == (@open is none)

  if @open is none { none } else { @ended.size }
}

pub fn Ledger.open_record(self) -> AttemptRecord {
  claim @open == result

  @open else panic("no attempt is open")
}

pub fn Ledger.open_status(self) -> Status {
  claim @open is some(record) and match result {
    :passed => is_verified(record)
    :failed => has_failure(record)
    :pending => not is_verified(record) and not has_failure(record)
  }

  // An operator is never left waiting for an attempt that has nothing more to come.
  claim if result is :pending { @has_unfinished_checks() }

  (@open else panic("no attempt is open")).status()
}

pub fn Ledger.has_unfinished_checks(self) -> Bool {
  claim result == (@open is some(record) and any check in record.checks { is_live(check) })

  @open is some(record) and record.checks.any(is_unfinished)
}

// The ids of the checks that are waiting or running.
pub fn Ledger.unfinished_checks(self) -> List<CheckId> {
  claim every id: CheckId {
    result.has(id) == (@check(id) is some(check) and is_live(check))
  }

  var ids = List<CheckId>()
  record = @open else return ids
  for index, check in record.checks {
    invariant every id: CheckId {
      ids.has(id) == (id.index < index and @check(id) is some(seen) and is_live(seen))
    }

    if is_unfinished(check) {
      ids.push(CheckId { attempt: @ended.size, index, round: check.round })
    }
  }

  ids
}

// Moves the attempts out of the ledger, since there may be no room for a copy of their tries.
pub fn Ledger.take_report(edit self, steps: [Text], started_at: Moment) -> Report {
  require @open is none
  claim result.attempts == old @ended and result.started_at == started_at

  spec is_aborted = any attempt in old @ended { attempt.ending is :aborted }
  spec has_skips = any attempt in old @ended { attempt.ending is :skipped(_) }
  spec is_finished = every step in 0..steps.size { was_left_behind(old @ended, step) }
  claim match result.conclusion {
    :completed => not is_aborted and is_finished and not has_skips
    :finished_with_skips => not is_aborted and is_finished and has_skips
    :interrupted => not is_aborted and not is_finished
    :aborted => is_aborted
  }

  spec first_unreached = steps.size - result.not_reached.size
  claim first_unreached >= 0 and result.not_reached == steps[first_unreached..]
  claim every step in 0..steps.size { was_attempted(old @ended, step) == (step < first_unreached) }

  // Nobody is told that a runbook completed while one of its steps is unverified.
  claim if result.conclusion is :completed {
    every step in 0..steps.size {
      any attempt in result.attempts {
        attempt.record.position.step_index == step and is_verified(attempt.record)
      }
    }
  }

  proof steps_so_far(@ended, @ended.size)
  reached = if @ended.last() is some(last) { last.record.position.step_index + 1 } else { 0 }
  conclusion = @conclusion(steps.size)
  Report { started_at, conclusion, attempts: @ended.take(), not_reached: steps[reached..] }
}

fn Ledger.conclusion(self, step_count: Size) -> Conclusion {
  next = @next_position() else return :aborted
  if next.step_index < step_count {
    :interrupted
  } else if @ended.any(attempt => attempt.ending is :skipped(_)) {
    :finished_with_skips
  } else {
    :completed
  }
}
