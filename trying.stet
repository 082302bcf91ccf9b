// One try of a check: asking the ledger, calling the check's function, and recording the result.

import tasks
import ./journal { Journal, Stopwatch }
import ./ledger { CheckId, Registered }
import ./records { Outcome }

// A check as its action registered it, with the function that each try calls.
pub data Check { registered: Registered, probe: later fn() -> Outcome }

// The ledger judges whether a try was in time, since one that never waits isn't cut short.
fn Check.call_probe(self) -> Outcome {
  limit = @registered.policy.time_limit else return @probe()
  tasks.limit_waits(limit, () => @probe())
}

// Makes one try at most. Returns how long to wait before asking again, or none if the check is
// over.
pub fn Check.try_if_allowed(self, id: CheckId, stopwatch: Stopwatch) -> Duration? {
  claim before Check.call_probe(_) {
    last Journal.start_try(asked, _) returned :granted and asked == id
  }

  // The ledger records a try as under way when it allows it, so no such answer may be passed over.
  claim Journal.start_try.calls.size <= 1
  claim last Journal.start_try(_, _) returned answer and match answer {
    :granted => Check.call_probe called
    :too_early(left) => result == left
    :refused => result is none
  }

  // Nothing waits between the ledger's answer and the try's start, so the attempt can't end in
  // between.
  claim never uses tasks except [self, tasks.is_canceled, tasks.limit_waits]
  claim Check.call_probe.calls.size <= 1
  claim before Journal.start_try(_, now) {
    last Stopwatch.elapsed(stopwatch) returned time and time == now
  }

  // The ledger hears the check's own answer.
  claim before Journal.finish_try(finished, outcome, _) {
    finished == id and last Check.call_probe(_) returned answer and answer == outcome
  }

  claim before Journal.fail_unfinished_check(failed, why, _) {
    failed == id and last Check.call_probe(_) returned answer and answer == :failed(why)
  }

  // A try is timed to a reading of the clock that was taken after it had returned.
  claim before Journal.finish_try(_, _, now) {
    last Stopwatch.elapsed(stopwatch) returned time
      and time == now
      and after Check.call_probe(_) returned _ { Stopwatch.elapsed called }
  }

  // It hears every failure, and hears a pass exactly when the check hadn't been stopped by its end.
  // A stopped try's failure is its check's too, and no try follows it.
  claim after Check.call_probe(_) returned outcome {
    last was_stopped() returned is_stopped
      and (Journal.finish_try called) != is_stopped
      and (Journal.fail_unfinished_check called) == (is_stopped and outcome is :failed(_))
  }

  claim if Check.call_probe called {
    result == if Journal.finish_try returned true { some(@registered.policy.pause) } else { none }
  }

  outcome = match Journal.start_try(id, stopwatch.elapsed()) {
    :granted => @call_probe()
    :too_early(left) => return left
    :refused => return none
  }

  if was_stopped() {
    // A try that was stopped may say `:ok` with its work half done. It then gives no result, and so
    // its check fails when its task ends.
    if outcome is :failed(why) { Journal.fail_unfinished_check(id, why, stopwatch.elapsed()) }
    return none
  }

  if Journal.finish_try(id, outcome, stopwatch.elapsed()) { @registered.policy.pause } else { none }
}

// A claim can name this, and can't name `tasks.is_canceled`.
fn was_stopped() -> Bool { tasks.is_canceled() }
