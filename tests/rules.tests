// Runs generated runbooks with generated operators. The actions, checks and operators note what
// they see, and the rules and the report are judged against those notes alone.

import runs
import sim
import tasks
import verifiers {
  Attempt, CheckState, Checks, EndedAttempt, Ending, Outcome, Report, Step, TryRecord, Verdict,
}
import ./helpers { complete_now_or_abort, run_step }

// There are few lengths, so that a check is often due at the moment when the operator acts.
table Span | time: Duration {
  instant  | 0s
  short    | 1s
  long     | 2s
}

type SomeTime = Span where it is not :instant

data TryPlan { takes: Span, passes: Bool, ignores_cancel: Bool = false }

// A plan for each try in turn. The last one goes for any that follow it.
type TryPlans = List<TryPlan> where 1 <= it.size <= 3
type PassesNeeded = Int where 1 <= it <= 3

data Trying { window: Span, pause: SomeTime, passes: PassesNeeded, time_limit: SomeTime? }

// A check with no `trying` is registered with its delay alone.
data CheckPlan { delay: Span, tries: TryPlans, trying: Trying? = none }

fn CheckPlan.try_plan(self, number: Int) -> TryPlan { @tries[min(number, @tries.size - 1)] }

// Windows are twice as long as other spans, to leave room for several tries.
fn CheckPlan.policy(self) -> verifiers.Policy {
  trying = @trying
    else return verifiers.Policy { window: 0s, pause: 1s, passes: 1, time_limit: none }
  verifiers.Policy {
    window: trying.window.time * 2,
    pause: trying.pause.time,
    passes: trying.passes,
    time_limit: if trying.time_limit is some(limit) { limit.time } else { none },
  }
}

type CheckPlans = List<CheckPlan> where it.size <= 3
type ActionEnd = succeeded | failed | panicked(PanicPlace)
type PanicPlace = before_waiting | after_waiting | in_all | in_map | in_cleanup
type Patience = sleep(Span) | wait(Span) | wait_for_all
type Choice = retry | skip | abort

// Each time, the operator waits in this way and then asks the checks to look again.
type Asks = List<Patience> where it.size <= 3

data AttemptPlan {
  action_takes: Span,
  action_end: ActionEnd,
  checks: CheckPlans,
  asks: Asks = [],
  patience: Patience,
  tries_to_complete: Bool,
  otherwise: Choice,
}

fn AttemptPlan.action_fails(self) -> Bool { @action_end is not :succeeded }

// A plan for each attempt in turn. After those, an attempt has no checks and is completed.
type Plans = List<AttemptPlan> where it.size <= 5

const step_count = 3

fn plan_of(plans: [AttemptPlan], attempt: Int) -> AttemptPlan {
  plans.get(attempt) else AttemptPlan {
    action_takes: :instant,
    action_end: :succeeded,
    checks: [],
    patience: :wait_for_all,
    tries_to_complete: true,
    otherwise: :abort,
  }
}

// Each event's first number is its attempt's, counting through the whole runbook. A try's others
// are its check's and its own.
type Event =
  | action_began(Int, Int)
  | action_ended(Int)
  | try_began(Int, Int, Int)
  | try_answered(Int, Int, Int)
  | asked(Int)
  | checks_stopped(Int)
  | ended(Int, Ending)

data Sighting { event: Event, at: MonotonicTime }

shared port Witness = Notebook { see, sightings }

type Notebook { by_runbook: Map<Int, List<Sighting>> = Map() }

fn Notebook.see(edit self, runbook: Int, event: Event) {
  @by_runbook.get_or_insert(runbook, []).push(Sighting { event, at: Clock.monotonic() })
}

fn Notebook.sightings(self, runbook: Int) -> List<Sighting> { @by_runbook.get(runbook) else [] }

with Witness = Notebook {}

fn attempts_begun(runbook: Int) -> Int {
  Witness.sightings(runbook).count(seen => seen.event is :action_began(_, _))
}

fn outcome_of(is_ok: Bool) -> Outcome {
  if is_ok { :ok } else { :failed("no") }
}

fn act(runbook: Int, plans: [AttemptPlan], step: Int, edit checks: Checks) -> Outcome {
  attempt = attempts_begun(runbook)
  plan = plan_of(plans, attempt)
  Witness.see(runbook, :action_began(attempt, step))
  for index, check in plan.checks {
    register(edit checks, "{index}", check, () => probe(runbook, attempt, index, check))
  }

  if plan.action_end is :panicked(place) {
    panic_in(place, plan.action_takes, runbook, attempt)
    checks.add("after the panic", after: 0s, () => :ok)
    return :ok
  }

  _ = tasks.sleep(plan.action_takes.time)
  Witness.see(runbook, :action_ended(attempt))
  outcome_of(not plan.action_fails())
}

fn register(edit checks: Checks, name: Str, check: CheckPlan, take call: later fn() -> Outcome) {
  if check.trying is none { return checks.add(name, after: check.delay.time, call) }
  verifiers.Policy { window, pause, passes, time_limit } = check.policy()
  checks.add(name, after: check.delay.time, window, pause, passes, time_limit, call)
}

fn panic_in(place: PanicPlace, after: Span, runbook: Int, attempt: Int) {
  match place {
    :before_waiting => end_by_panic(runbook, attempt)
    :after_waiting => sleep_and_panic(after, runbook, attempt)
    :in_all => _ = tasks.all(() => tasks.sleep(1h), () => sleep_and_panic(after, runbook, attempt))
    :in_map => _ = tasks.map([true, false], is_sound => {
      if is_sound { _ = tasks.sleep(1h) } else { sleep_and_panic(after, runbook, attempt) }
    })
    :in_cleanup => {
      _cleanup = runs.on_exit(() => end_by_panic(runbook, attempt))
      _ = tasks.sleep(after.time)
    }
  }
}

fn sleep_and_panic(span: Span, runbook: Int, attempt: Int) {
  _ = tasks.sleep(span.time)
  end_by_panic(runbook, attempt)
}

fn end_by_panic(runbook: Int, attempt: Int) {
  Witness.see(runbook, :action_ended(attempt))
  panic("a bug in the action")
}

fn allow_planned_panics(plans: [AttemptPlan]) {
  sim.allow_panics(plans.count(plan => plan.action_end is :panicked(_)))
}

fn probe(runbook: Int, attempt: Int, index: Int, check: CheckPlan) -> Outcome {
  number = tries_seen(Witness.sightings(runbook), attempt, index, check).size
  plan = check.try_plan(number)
  Witness.see(runbook, :try_began(attempt, index, number))
  if plan.ignores_cancel {
    _ = tasks.uncanceled(1m, () => tasks.sleep(plan.takes.time))
  } else {
    _ = tasks.sleep(plan.takes.time)
  }

  Witness.see(runbook, :try_answered(attempt, index, number))
  outcome_of(plan.passes)
}

fn be_patient(patience: Patience, runbook: Int, number: Int, plan: AttemptPlan, attempt: Attempt) {
  match patience {
    :sleep(span) => _ = tasks.sleep(span.time)
    :wait(span) => {
      deadline = Clock.monotonic() + span.time
      verdict = attempt.wait(span.time)
      expect verdict == verdict_seen(Witness.sightings(runbook), number, plan)
      expect verdict is not :pending or Clock.monotonic() >= deadline
    }
    :wait_for_all => {
      verdict = attempt.wait_for_all()
      seen = Witness.sightings(runbook)
      expect verdict == verdict_seen(seen, number, plan)
      expect plan.action_fails()
        or states_seen(seen, number, plan).all(state => state is :passed | :failed(_))
    }
  }
}

// An ending is noted before it's made, since a check that's canceled may answer at once.
fn operate(runbook: Int, plans: [AttemptPlan], take attempt: Attempt) {
  number = attempts_begun(runbook) - 1
  plan = plan_of(plans, number)
  for patience in plan.asks {
    be_patient(patience, runbook, number, plan, attempt)
    Witness.see(runbook, :asked(number))
    attempt.look_again()

    // Asking doesn't wait, so nothing else has happened since.
    expect Witness.sightings(runbook).last() is some(last)
      and last == Sighting { event: :asked(number), at: Clock.monotonic() }
  }

  be_patient(plan.patience, runbook, number, plan, attempt)
  if not plan.tries_to_complete { return give_up(runbook, number, plan.otherwise, attempt) }

  seen = Witness.sightings(runbook)
  is_verified = not plan.action_fails() and every_passed(seen, number, plan)
  match attempt.complete() {
    :completed => {
      expect is_verified
      Witness.see(runbook, :ended(number, :completed))
    }
    :refused(unverified) => {
      expect not is_verified
      give_up(runbook, number, plan.otherwise, unverified)
    }
  }
}

fn every_passed(seen: [Sighting], attempt: Int, plan: AttemptPlan) -> Bool {
  states_seen(seen, attempt, plan).all(state => state is :passed)
}

fn verdict_seen(seen: [Sighting], attempt: Int, plan: AttemptPlan) -> Verdict {
  if plan.action_fails() or states_seen(seen, attempt, plan).any(state => state is :failed(_)) {
    return :failed
  }

  if every_passed(seen, attempt, plan) { :passed } else { :pending }
}

fn give_up(runbook: Int, number: Int, choice: Choice, take attempt: Attempt) {
  match choice {
    :retry => {
      Witness.see(runbook, :ended(number, :retried))
      attempt.retry()
    }
    :skip => {
      Witness.see(runbook, :ended(number, :skipped("not needed")))
      attempt.skip("not needed")
    }
    :abort => {
      Witness.see(runbook, :ended(number, :aborted))
      attempt.abort()
    }
  }
}

fn find(seen: [Sighting], event: Event) -> Int? { seen.find_where(each => each.event == event) }

fn run_and_judge(runbook: Int, plans: [AttemptPlan], max_lateness: Duration = forever) {
  origin = Clock.monotonic()
  report = verifiers.run(
    () => List.filled_by(step_count, step => Step {
      name: "step {step}",
      action: checks => act(runbook, plans, step, edit checks),
    }),
    attempt => operate(runbook, plans, attempt),
  )

  seen = Witness.sightings(runbook)
  expect report.attempts.size == attempts_begun(runbook)
  judge_order(seen, report)
  for number, attempt in report.attempts {
    plan = plan_of(plans, number)
    end = find(seen, :ended(number, attempt.ending)) else panic("the report has the wrong ending")
    expect attempt.record.checks.size == plan.checks.size
    expect attempt.record.action.outcome == match plan.action_end {
      :succeeded => :ok
      :failed => :failed("no")
      :panicked(_) => :failed("it panicked")
    }

    judge_times(seen[..end + 1], origin, number, plan, attempt)
    for index, check in plan.checks {
      judge_starts(seen, number, index, plan, end, max_lateness)
      expect attempt.record.checks[index].name == "{index}"
      expect attempt.record.checks[index].delay == check.delay.time
      expect attempt.record.checks[index].policy == check.policy()
      expect attempt.record.checks[index].state == state_seen(seen[..end], number, index, check)
      expect attempt.record.checks[index].round
        == replay(seen[..end], number, index, check).times_revived
    }
  }
}

fn judge_order(seen: [Sighting], report: Report) {
  var step = 0, is_aborted = false
  for number, attempt in report.attempts {
    expect not is_aborted and find(seen, :action_began(number, step)) is not none
    expect attempt.record.step == "step {step}"
    is_aborted = attempt.ending is :aborted
    if attempt.ending is :completed | :skipped(_) { step += 1 }
  }

  expect is_aborted or step == step_count
  has_skips = seen.any(sighting => sighting.event is :ended(_, :skipped(_)))
  expect report.conclusion
    == if is_aborted { :aborted } else if has_skips { :finished_with_skips } else { :completed }
  expect report.not_reached == List
    .filled_by(step_count, n => "step {n}")
    .filter(name => not report.attempts.any(attempt => attempt.record.step == name))
}

fn time_of(seen: [Sighting], origin: MonotonicTime, event: Event) -> Duration? {
  seen[try find(seen, event)].at - origin
}

// The report has each time that was seen up to the attempt's end, and no other.
fn judge_times(
  seen: [Sighting],
  origin: MonotonicTime,
  number: Int,
  plan: AttemptPlan,
  attempt: EndedAttempt,
) {
  action = attempt.record.action
  step = attempt.record.position.step_index
  expect time_of(seen, origin, :action_began(number, step)) == action.started_at
  expect time_of(seen, origin, :action_ended(number)) == action.ended_at
  expect time_of(seen, origin, :ended(number, attempt.ending)) == attempt.ended_at
  for index, check in attempt.record.checks {
    expect check.earliest == action.ended_at + check.delay
    expect check.started_at == time_of(seen, origin, :try_began(number, index, 0))
    tries = tries_seen(seen, number, index, plan.checks[index])
    expect check.tries == tries.map(each => TryRecord {
      started_at: each.began - origin,
      finished_at: if each.answered is some(at) { at - origin } else { none },
      outcome: each.outcome,
    })

    is_over = check.state is :passed | :failed(_)
    expect check.finished_at == if is_over { check.tries.last()?.finished_at } else { none }
  }
}

// Each try begins before its attempt's end, and after the delay or the pause that it follows. If
// its check had failed, it's due once that has passed and the operator has asked.
fn judge_starts(
  seen: [Sighting],
  attempt: Int,
  index: Int,
  plan: AttemptPlan,
  end: Int,
  max_lateness: Duration,
) {
  check = plan.checks[index]
  for number in 0..tries_seen(seen, attempt, index, check).size {
    (event, wait) = if number == 0 {
      (Event.action_ended(attempt), check.delay.time)
    } else {
      (Event.try_answered(attempt, index, number - 1), check.policy().pause)
    }

    before = find(seen, event) else panic("a try began too soon")
    began = find(seen, :try_began(attempt, index, number)) else panic("a try is missing")
    expect not plan.action_fails() and before < began < end
    asked_at = replay(seen[..began], attempt, index, check).revived_at else seen[before].at
    expect 0s <= seen[began].at - max(seen[before].at + wait, asked_at) <= max_lateness
  }
}

data TrySeen { began: MonotonicTime, answered: MonotonicTime? = none, outcome: Outcome? = none }

fn tries_seen(seen: [Sighting], attempt: Int, index: Int, check: CheckPlan) -> List<TrySeen> {
  var tries = List<TrySeen>()
  for sighting in seen {
    if sighting.event == :try_began(attempt, index, tries.size) {
      tries.push(TrySeen { began: sighting.at })
    } else if sighting.event == :try_answered(attempt, index, tries.size - 1) {
      said = outcome_of(check.try_plan(tries.size - 1).passes)
      edit last = tries[tries.size - 1]
      is_late = check.policy().time_limit is some(limit) and sighting.at >= last.began + limit
      last.answered = sighting.at
      last.outcome = if is_late { :failed("it timed out") } else { said }
    }
  }

  tries
}

// `state` is what a check's would be if its attempt ended now. It's revived when it has failed and
// the operator asks.
data CheckSeen {
  state: CheckState = :never_ran,
  times_revived: Int = 0,
  revived_at: MonotonicTime? = none,
}

// No try follows one that decides a check, until it's revived, and none overlaps another.
fn replay(seen: [Sighting], attempt: Int, index: Int, check: CheckPlan) -> CheckSeen {
  action_ended = find(seen, :action_ended(attempt)) else panic("the action never ended")
  policy = check.policy()
  closes_at = seen[action_ended].at + check.delay.time + policy.window
  tries = tries_seen(seen, attempt, index, check)
  var so_far = CheckSeen {}, count = 0, begun = 0, answered = 0
  for sighting in seen {
    if sighting.event == :asked(attempt) and so_far.state is :failed(_) {
      so_far = CheckSeen {
        state: :discarded,
        times_revived: so_far.times_revived + 1,
        revived_at: sighting.at,
      }

      count = 0
    } else if sighting.event == :try_began(attempt, index, begun) {
      expect so_far.state is :never_ran | :discarded and begun == answered
      so_far.state = :discarded
      begun += 1
    } else if sighting.event == :try_answered(attempt, index, answered) {
      if tries[answered].outcome is some(:failed(why)) {
        count = 0
        if sighting.at + policy.pause > closes_at { so_far.state = :failed(why) }
      } else {
        count += 1
        if count == policy.passes { so_far.state = :passed }
      }

      answered += 1
    }
  }

  so_far
}

fn state_seen(seen: [Sighting], attempt: Int, index: Int, check: CheckPlan) -> CheckState {
  replay(seen, attempt, index, check).state
}

fn states_seen(seen: [Sighting], attempt: Int, plan: AttemptPlan) -> List<CheckState> {
  List.filled_by(plan.checks.size, index => state_seen(seen, attempt, index, plan.checks[index]))
}

test "the rules hold, and the report says what happened" (plans: Plans) {
  allow_planned_panics(plans)
  run_and_judge(0, plans)
}

test "if no task is resumed late, each try starts just when it's due" (plans: Plans) {
  sim.set_max_delay(0ms)
  allow_planned_panics(plans)
  run_and_judge(0, plans, max_lateness: 0s)
}

// A panic in a check's task rightly fails a check whose plan says that it passes. So these
// leave out that fault, and the last test is for it.
test "the rules hold for two runbooks at once, in any task order" (first: Plans, second: Plans) {
  allow_planned_panics(first + second)
  simulate(except: [:task_panic], () => {
    _ = tasks.all(() => run_and_judge(0, first), () => run_and_judge(1, second))
  })
}

test "the rules hold when a retry comes just as checks are due to start and to answer" {
  racing = AttemptPlan {
    action_takes: :instant,
    action_end: :succeeded,
    checks: [
      CheckPlan { delay: :short, tries: [TryPlan { takes: :instant, passes: true }] },
      CheckPlan {
        delay: :instant,
        tries: [TryPlan { takes: :short, passes: true, ignores_cancel: true }],
      },
    ],
    patience: :sleep(:short),
    tries_to_complete: true,
    otherwise: :retry,
  }

  simulate(except: [:task_panic], () => run_and_judge(0, [racing, racing, racing]))
}

test "the rules hold when a retry comes just as a pause ends, or a try reaches its time limit" {
  trying = Trying { window: :long, pause: :short, passes: 2, time_limit: :short }
  racing = AttemptPlan {
    ..plan_of([], 0),
    checks: [
      CheckPlan { delay: :instant, tries: [TryPlan { takes: :instant, passes: true }], trying },
      CheckPlan { delay: :instant, tries: [TryPlan { takes: :long, passes: true }], trying },
    ],
    patience: :sleep(:short),
    otherwise: :retry,
  }

  simulate(except: [:task_panic], () => run_and_judge(0, [racing, racing]))
}

test "the rules hold when the operator asks just as checks fail, reach a pause's end or are due" {
  fails_twice: TryPlans = [
    TryPlan { takes: :short, passes: false },
    TryPlan { takes: :instant, passes: false },
    TryPlan { takes: :instant, passes: true },
  ]

  trying = Trying { window: :instant, pause: :short, passes: 2, time_limit: none }
  racing = AttemptPlan {
    ..plan_of([], 0),
    checks: [
      CheckPlan { delay: :instant, tries: fails_twice },
      CheckPlan { delay: :instant, tries: fails_twice, trying },
      CheckPlan { delay: :long, tries: fails_twice },
    ],
    asks: [:sleep(:short), :sleep(:short), :wait_for_all],
    otherwise: :retry,
  }

  simulate(except: [:task_panic], () => run_and_judge(0, [racing, racing]))
}

// Stops a step's checks after a while, and then tries to complete it.
fn stop_and_judge(checks: CheckPlans, patience: Span) {
  plans = [AttemptPlan { ..plan_of([], 0), checks }]
  report = run_step(
    list => act(0, plans, 0, edit list),
    attempt => {
      _ = tasks.sleep(patience.time)
      Witness.see(0, :checks_stopped(0))
      runs.stop_all()
      _ = attempt.wait_for_all()
      complete_now_or_abort(attempt)
    },
  )

  seen = Witness.sightings(0)
  before_stop = seen[..find(seen, :checks_stopped(0)) else panic("nothing was stopped")]
  expect (report.conclusion is :completed) == every_passed(before_stop, 0, plans[0])
  for index, check in checks {
    state = state_seen(before_stop, 0, index, check)
    answered = tries_seen(before_stop, 0, index, check).count(each => each.answered is not none)
    fails_as_stopped = find(seen, :try_answered(0, index, answered)) is not none
      and not check.try_plan(answered).passes

    record = report.attempts[0].record.checks[index]
    expect record.state
      == if state is :passed | :failed(_) {
        state
      } else {
        :failed(if fails_as_stopped { "no" } else { "it was stopped" })
      }

    expect record.tries.size == tries_seen(seen, 0, index, check).size <= answered + 1
    expect record.tries.all(each => each.outcome is not none)
  }
}

test "no check passes once it has been stopped" (checks: CheckPlans, patience: Span) {
  simulate(except: [:task_panic], () => stop_and_judge(checks, patience))
}

test "no check passes after a stop that comes just as checks are due to start and to answer" {
  checks = [
    CheckPlan { delay: :short, tries: [TryPlan { takes: :instant, passes: true }] },
    CheckPlan { delay: :instant, tries: [TryPlan { takes: :short, passes: true }] },
    CheckPlan {
      delay: :instant,
      tries: [TryPlan { takes: :short, passes: true, ignores_cancel: true }],
    },
  ]

  simulate(except: [:task_panic], () => stop_and_judge(checks, :short))
}

// The places are named, so that just one check panics. lost_tasks.tests searches for the others.
test "wherever a check's task panics, that check fails and its step isn't completed" {
  plan = CheckPlan { delay: :short, tries: [TryPlan { takes: :short, passes: true }] }
  place = each("Journal.start_try", "Witness.see", "Journal.finish_try")
  simulate(replay: "task_panic({place}, {each(1..=3)})", () => {
    report = run_step(
      checks => {
        for index in 0..3 {
          checks.add("{index}", after: 1s, () => probe(0, 0, index, plan))
        }

        :ok
      },
      attempt => {
        _ = attempt.wait_for_all()
        complete_now_or_abort(attempt)
      },
    )

    checks = report.attempts[0].record.checks
    expect checks.count(check => check.state == :failed("it panicked")) == 1
    expect checks.count(check => check.state is :passed) == 2
    expect report.conclusion == :aborted
  })
}
