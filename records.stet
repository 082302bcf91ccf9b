// What is recorded about a runbook's attempts. This is plain data, which callers may keep.

// A time, as the distance from the runbook's start. It's measured on a clock that never goes back,
// so setting the wall clock can't shorten a settling delay.
pub type Elapsed = Duration where it >= 0s

// Why a step was skipped.
pub type Reason = Text where not it.is_blank(), "can't be blank"

// What an action or a check says of itself.
pub type Outcome = ok | failed(Text)

pub data ActionRecord { started_at: Elapsed, ended_at: Elapsed, outcome: Outcome }

// Which attempt this is. Steps count from 0, as in a list, and each step's attempts count from 1.
pub data Position { step_index: Size, number: Int }

pub data AttemptRecord { step: Text, position: Position, action: ActionRecord }

pub type Ending = completed | retried | skipped(Reason) | aborted

pub data EndedAttempt { record: AttemptRecord, ending: Ending, ended_at: Elapsed }
