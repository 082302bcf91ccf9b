// Calls a step's action, and opens its attempt however the action ends. It's a part of verifiers,
// since it makes the Checks and the Attempt, whose fields are private.

part of verifiers

fn begin_attempt(step: Step, stopwatch: Stopwatch) -> Attempt {
  // However the action ends, the ledger hears of its attempt.
  claim Journal.open_attempt returned _ or open_if_action_panicked returned _

  // No attempt can empty the ledger.
  claim never uses Journal.take_report

  supervisor = Supervisor.new(stopwatch)
  Registrations.clear()
  started_at = stopwatch.elapsed()

  // A check's function can't leave an isolated call, so its task is started from inside.
  tasks.isolated(() => {
    var checks = Checks { list: [], remember: check => Registrations.add(check) }
    outcome = perform(step, edit checks)
    action = ActionRecord { started_at, ended_at: stopwatch.elapsed(), outcome }
    registered = checks.list.map(check => check.registered)
    supervisor.start_checks(checks.list, Journal.open_attempt(step.name, action, registered))
  }) catch tasks.StopReport(_) {
    // Either the action panicked, or starting its checks did, as when memory runs out.
    open_if_action_panicked(step.name, started_at, stopwatch)
    supervisor.fail_unfinished_checks()
  }

  Attempt { handle: Handle.new(supervisor, stopwatch) }
}

// An action whose waits were canceled may say `:ok` with its work half done.
fn perform(step: Step, edit checks: Checks) -> Outcome {
  match tasks.within(forever, () => step.action(edit checks)) {
    :whole(outcome) => outcome
    :cut_short(:ok) => :failed("it was canceled")
    :cut_short(failure) => failure
  }
}

fn open_if_action_panicked(step: Str, started_at: Elapsed, stopwatch: Stopwatch) {
  // The operator always has an attempt to end. One that's opened here has a failed action, so the
  // ledger never lets it be completed, or lets a check of it run.
  claim last Journal.open_id() returned open and (Journal.open_attempt called) == (open is none)
  claim before Journal.open_attempt(_, action, _) { action.outcome == :failed("it panicked") }

  if Journal.open_id() is not none { return }
  action = ActionRecord {
    started_at,
    ended_at: stopwatch.elapsed(),
    outcome: :failed("it panicked"),
  }

  _ = Journal.open_attempt(step, action, Registrations.checks())
}

// The checks that the latest action has registered so far. A panic destroys its `Checks`, and
// leaves this.
shared port Registrations = RegisteredChecks { add, clear, checks }

type RegisteredChecks { list: List<Registered> = [] }

fn RegisteredChecks.add(edit self, take check: Registered) { @list.push(check) }

fn RegisteredChecks.clear(edit self) { @list.clear() }

fn RegisteredChecks.checks(self) -> List<Registered> { @list }
