// The terms that the ledger's claims are written in. They go from a try up to a whole runbook, and
// then to what a method may change, and each only uses those above it.
//
// Some look just like the ledger's code. Keep them apart, so that one slip can't change both.

part of ledger

// When a try may start, and whether it was in time

// This is in whole microseconds, since a sum of Durations stops at the end of their range.
spec fn has_settled(action: ActionRecord, delay: Delay, now: Elapsed) -> Bool {
  now.micros() >= action.ended_at.micros() + delay.micros()
}

spec fn has_paused(previous: TryRecord, policy: Policy, now: Elapsed) -> Bool {
  previous.finished_at is some(finish) and now.micros() >= finish.micros() + policy.pause.micros()
}

spec fn is_in_time(start: Elapsed, finish: Elapsed, policy: Policy) -> Bool {
  if policy.time_limit is some(limit) { finish.micros() < start.micros() + limit.micros() }
}

spec fn is_next_due_in_window(action: ActionRecord, check: CheckRecord, now: Elapsed) -> Bool {
  first_due = action.ended_at.micros() + check.delay.micros()
  next_due = now.micros() + check.policy.pause.micros()
  next_due - first_due <= check.policy.window.micros()
}

// One check

spec fn is_live(check: CheckRecord) -> Bool { check.state is :waiting | :running }

spec fn has_open_try(check: CheckRecord) -> Bool {
  check.tries.last() is some(last) and last.outcome is none
}

spec fn awaits_a_try(check: CheckRecord) -> Bool { is_live(check) and not has_open_try(check) }

spec fn was_asked_again(check: CheckRecord) -> Bool { check.state is :running and check.round > 0 }

// A check can fail without having started, if its task is stopped, and can then be asked again.
spec fn has_its_times(check: CheckRecord) -> Bool {
  match check.state {
    :waiting | :never_ran => check.started_at is none and check.finished_at is none
    :running | :discarded =>
      (check.started_at is not none or was_asked_again(check)) and check.finished_at is none
    :passed => check.started_at is not none and check.finished_at is not none
    :failed(_) => check.finished_at is not none
  }
}

// A check starts with its first try. Only its last can lack a result, and not once the check has
// one.
spec fn has_its_tries(check: CheckRecord) -> Bool {
  check.started_at == check.tries.first()?.started_at and every at, each in check.tries {
    (each.finished_at is none) == (each.outcome is none)
      and if each.outcome is none {
        at == check.tries.size - 1 and check.state is :running | :discarded
      }
  }
}

// No try started before the delay or its pause had passed, and none that passed was late.
spec fn tries_keep_time(action: ActionRecord, check: CheckRecord) -> Bool {
  every at, each in check.tries {
    has_settled(action, check.delay, each.started_at)
      and (at == 0 or has_paused(check.tries[at - 1], check.policy, each.started_at))
      and if each.outcome is some(:ok) {
        each.finished_at is some(finish) and is_in_time(each.started_at, finish, check.policy)
      }
  }
}

// Only the tries of its latest round count.
spec fn ends_in_passes(check: CheckRecord) -> Bool {
  first = check.tries.size - check.policy.passes
  first >= check.earlier_tries
    and every at in first..check.tries.size { check.tries[at].outcome is some(:ok) }
}

spec fn has_earned_its_pass(check: CheckRecord) -> Bool {
  ends_in_passes(check) and every at in check.tries.size - check.policy.passes..check.tries.size {
    each = check.tries[at]
    each.finished_at is some(finish) and is_in_time(each.started_at, finish, check.policy)
  }
}

// One attempt

spec fn keeps_delays(record: AttemptRecord) -> Bool {
  every check in record.checks {
    check.earliest >= record.action.ended_at + check.delay
      and (check.state is :never_ran or record.action.outcome is :ok)
      and match check.started_at {
        some(start) => has_settled(record.action, check.delay, start)
        none => check.state is :waiting | :never_ran | :failed(_) or was_asked_again(check)
      }
  }
}

spec fn checks_follow_action(record: AttemptRecord) -> Bool {
  every check in record.checks {
    check.earliest >= record.action.ended_at
      and (check.started_at else check.earliest) >= record.action.ended_at
  }
}

spec fn is_verified(record: AttemptRecord) -> Bool {
  record.action.outcome is :ok and every check in record.checks { check.state is :passed }
}

spec fn has_failure(record: AttemptRecord) -> Bool {
  record.action.outcome is :failed(_) or any check in record.checks { check.state is :failed(_) }
}

// The order of attempts

// Whether an attempt at this position may follow the first `count` that ended.
spec fn comes_next(ended: [EndedAttempt], count: Int, position: Position) -> Bool {
  previous = ended.get(count - 1) else return position.step_index == 0 and position.number == 1
  before = previous.record.position
  match previous.ending {
    :retried => position.step_index == before.step_index and position.number == before.number + 1
    :completed | :skipped(_) =>
      position.step_index == before.step_index + 1 and position.number == 1
    :aborted => false
  }
}

spec fn was_attempted(ended: [EndedAttempt], step: Int) -> Bool {
  any attempt in ended { attempt.record.position.step_index == step }
}

spec fn was_left_behind(ended: [EndedAttempt], step: Int) -> Bool {
  any attempt in ended {
    attempt.record.position.step_index == step and attempt.ending is :completed | :skipped(_)
  }
}

// Since attempts are in order, the last of the first `count` tells what became of every step.
proof fn steps_so_far(ended: [EndedAttempt], count: Int) {
  require 0 <= count <= ended.size
  require every at, attempt in ended { comes_next(ended, at, attempt.record.position) }
  claim if ended.get(count - 1) is some(last) {
    latest = last.record.position.step_index
    (every step in 0..latest { was_left_behind(ended, step) }) and every at in 0..count - 1 {
      step = ended[at].record.position.step_index
      ended[at].ending is not :aborted
        and (step < latest or (step == latest and ended[at].ending is :retried))
    }
  }

  if count > 1 { steps_so_far(ended, count - 1) }
}

// The whole ledger

// Whether a rule holds for the open attempt, and for each one that has ended.
spec fn Ledger.every_record(self, rule: fn(AttemptRecord) -> Bool) -> Bool {
  (if @open is some(record) { rule(record) }) and every attempt in @ended { rule(attempt.record) }
}

spec fn Ledger.every_check(self, rule: fn(CheckRecord) -> Bool) -> Bool {
  @every_record(record => every check in record.checks { rule(check) })
}

// The check with this id, if it belongs to the open attempt and is in this round.
spec fn Ledger.check(self, id: CheckId) -> CheckRecord? {
  record = try @open
  check = try record.checks.get(id.index)
  if id.attempt == @ended.size and id.round == check.round { check } else { none }
}

// What a method may change

spec fn finishes_at(before: CheckRecord, after: CheckRecord, now: Elapsed) -> Bool {
  after.started_at == before.started_at and after.finished_at == now
}

// Whether the last try has been given this result, and the others are as they were.
spec fn finishes_its_try(
  before: CheckRecord,
  after: CheckRecord,
  outcome: Outcome,
  now: Elapsed,
) -> Bool {
  after.tries.size == before.tries.size and every at, was in before.tries {
    after.tries[at]
      == if at < before.tries.size - 1 {
        was
      } else {
        TryRecord { ..was, finished_at: now, outcome }
      }
  }
}

// Whether two records are of the same attempt, with the same checks, whatever their states.
spec fn is_same_attempt(a: AttemptRecord, b: AttemptRecord) -> Bool {
  a.step == b.step
    and a.position == b.position
    and a.action == b.action
    and a.checks.size == b.checks.size
    and every at, check in a.checks {
      check.name == b.checks[at].name
        and check.delay == b.checks[at].delay
        and check.policy == b.checks[at].policy
        and check.earliest == b.checks[at].earliest
    }
}

// Each try is still there, and is as it was if it had finished.
spec fn keeps_tries(before: AttemptRecord, after: AttemptRecord) -> Bool {
  after.checks.size == before.checks.size and every index, check in before.checks {
    tries = after.checks[index].tries
    tries.size >= check.tries.size and every at, was in check.tries {
      tries[at].started_at == was.started_at and (was.outcome is none or tries[at] == was)
    }
  }
}

spec fn keeps_rounds_apart(before: AttemptRecord, after: AttemptRecord) -> Bool {
  after.checks.size == before.checks.size and every index, was in before.checks {
    check = after.checks[index]
    check.earlier_tries == if check.round == was.round { was.earlier_tries } else { was.tries.size }
  }
}

spec fn is_final_form(ended: AttemptRecord, open: AttemptRecord) -> Bool {
  is_same_attempt(ended, open) and every at, check in open.checks {
    match check.state {
      :waiting => ended.checks[at] == CheckRecord { ..check, state: :never_ran }
      :running => ended.checks[at] == CheckRecord {
        ..check,
        state: if check.started_at is none { :never_ran } else { :discarded },
      }
      else => ended.checks[at] == check
    }
  }
}

spec fn changes_only(before: Ledger, after: Ledger, id: CheckId) -> Bool {
  after.ended == before.ended and match (before.open, after.open) {
    (none, none) => true
    (some(was), some(now)) => is_same_attempt(was, now)
      and every at, check in was.checks { at == id.index or now.checks[at] == check }
    else => false
  }
}
