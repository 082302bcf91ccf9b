// What is recorded about a runbook's attempts. This is plain data, which callers may keep.

import ./wording

// A time, as the distance from the runbook's start. It's measured on a clock that never goes back,
// so setting the wall clock can't shorten a settling delay.
pub type Elapsed = Duration where it >= 0s

// How long after its step's action a check waits.
pub type Delay = Duration where it >= 0s

// For how long after it's due a check may follow a failed try with another.
pub type Window = Duration where it >= 0s

// The time from the end of one try to the start of the next.
pub type Pause = Duration where it > 0s

// How many tries in a row have to pass.
pub type Passes = Int where it >= 1

// A try that takes this long has failed.
pub type TimeLimit = Duration where it > 0s

pub const default_window = 0s
pub const default_pause = 1s
pub const default_passes = 1

// How a check is tried. With the defaults, it's tried once.
pub data Policy {
  window: Window = default_window,
  pause: Pause = default_pause,
  passes: Passes = default_passes,
  time_limit: TimeLimit? = none,
}

// Why a step was skipped.
pub type Reason = Text where not it.is_blank(), "can't be blank"

// What an action or a check says of itself.
pub type Outcome = ok | failed(Text)

pub data ActionRecord { started_at: Elapsed, ended_at: Elapsed, outcome: Outcome }

// Which attempt this is. Steps count from 0, as in a list, and each step's attempts count from 1.
pub data Position { step_index: Size, number: Int }

pub type CheckState =
  | waiting
  | running  // From its first try, or from being asked again, until it passes or fails.
  | passed
  | failed(Text)
  | never_ran  // Its action failed, or its attempt ended first.
  | discarded  // Its attempt ended while it was running.

// One call of a check's function. It has no finish or outcome while it's under way, and never gets
// them if its attempt ends first.
pub data TryRecord { started_at: Elapsed, finished_at: Elapsed? = none, outcome: Outcome? = none }

// A check's first round is 0, and it begins another each time that it has failed and is asked to
// look again. `earlier_tries` is how many of its tries belong to the rounds before this one.
pub data CheckRecord {
  name: Text,
  delay: Delay,
  policy: Policy = Policy {},
  earliest: Elapsed,
  state: CheckState,
  started_at: Elapsed? = none,
  finished_at: Elapsed? = none,
  tries: List<TryRecord> = [],
  round: Size = 0,
  earlier_tries: Size = 0,
}

pub data AttemptRecord {
  step: Text,
  position: Position,
  action: ActionRecord,
  checks: List<CheckRecord>,
}

// An attempt has failed as soon as its action or any of its checks has.
pub type Status = pending | passed | failed

pub fn AttemptRecord.status(self) -> Status {
  if @action.outcome is not :ok or @checks.any(check => check.state is :failed(_)) {
    :failed
  } else if @checks.all(check => check.state is :passed) {
    :passed
  } else {
    :pending
  }
}

pub type Ending = completed | retried | skipped(Reason) | aborted

pub data EndedAttempt { record: AttemptRecord, ending: Ending, ended_at: Elapsed }

pub type Conclusion =
  | completed            // Every step was completed.
  | finished_with_skips  // Every step was completed or skipped, and some were skipped.
  | aborted
  | interrupted  // The runbook was canceled before its next attempt could start.

// `not_reached` names the steps that were never attempted.
pub data Report {
  started_at: Moment,
  conclusion: Conclusion,
  attempts: List<EndedAttempt>,
  not_reached: List<Text>,
}

pub Report is Shown {
  fn text(self) -> Text { wording.report_text(self) }
}
