// Generated runbooks in simulated time, which has the same limits for an added package.

import runs
import runtime
import sim

// A check gets 5 s after a cancel, so some of these end before that, and some after.
table Span | time: Duration {
  instant  | 0s
  short    | 2s
  long     | 7s
}

data CheckPlan { delay: Span, takes: Span, passes: Bool, keeps_trying: Bool }

type CheckPlans = List<CheckPlan> where it.size <= 3
type Move = ask | stop | hold(Span) | wait
type Moves = List<Move> where it.size <= 6
type Cancel = deadline | other_task

data Plan { cancel: Cancel, action_takes: Span, checks: CheckPlans, moves: Moves }

const cancel_at = 1s

fn run_and_cancel(cancel: Cancel, run: concurrent fn()) {
  match cancel {
    :deadline => tasks.limit_waits(cancel_at, run)
    :other_task => tasks.cancel_when(run, () => { _ = tasks.sleep(cancel_at) })
  }
}

fn register(plan: CheckPlan, edit checks: Checks) {
  window = if plan.keeps_trying { forever } else { 0s }
  checks.add("port answers", after: plan.delay.time, window, () => {
    _ = tasks.sleep(plan.takes.time)
    if plan.passes { :ok } else { refused }
  })
}

fn make(move: Move, attempt: Attempt) {
  match move {
    :ask => attempt.look_again()
    :stop => runs.stop_all()
    :hold(span) => _ = hold_off_cancel(span.time)
    :wait => expect tasks.uncanceled(forever, () => attempt.wait_for_all(1m)) is :passed | :failed
  }
}

// The operator makes its moves, and then calls `last`.
fn play(plan: Plan, last: concurrent fn(Attempt)) {
  run_and_cancel(plan.cancel, () => {
    _ = restart(
      checks => {
        _ = hold_off_cancel(plan.action_takes.time)
        for check in plan.checks { register(check, edit checks) }
      },
      attempt => {
        for move in plan.moves { make(move, attempt) }
        last(attempt)
        attempt.abort()
      },
    )
  })
}

// What all tasks use meanwhile.
data Cost { bytes: Int, steps: Int }

fn cost_of_holding(time: Duration) -> Cost {
  steps_before = steps_so_far()
  bytes = sim.bytes_allocated(() => { _ = hold_off_cancel(time) })
  Cost { bytes, steps: steps_so_far() - steps_before }
}

fn steps_so_far() -> Int { runtime.read(:test_steps) else panic("this isn't a test") }

test "however long a canceled attempt stays open, it costs nothing more" (plan: Plan) {
  sim.set_max_delay(0ms)
  play(plan, attempt => {
    _ = hold_off_cancel(10s)
    before = attempt.record()
    brief = cost_of_holding(1s)
    long = cost_of_holding(24h)
    expect long.bytes <= brief.bytes and long.steps <= brief.steps and attempt.record() == before
  })
}

test "until the cancel reaches the runs, a check can still be asked again after a stop" {
  sim.set_max_delay(0ms)
  check = CheckPlan { delay: :instant, takes: :instant, passes: false, keeps_trying: false }
  moves: Moves = [:hold(:short), :stop, :stop, :hold(:short), :ask, :wait]
  play(
    Plan { cancel: each(Cancel.all), action_takes: :instant, checks: [check], moves },
    attempt => { expect attempt.record().checks[0].tries.size == 2 },
  )
}

// Holds off any cancel for as long as it can, and fails with the time that it got.
fn hold_on() -> Outcome {
  began = Clock.monotonic()
  for _ in 0..2 { _ = hold_off_cancel(1h) }
  :failed("{Clock.monotonic() - began}")
}

type Interruption = runbook_canceled | attempt_ended | stopped | time_limit | own_deadline

test "a try gets 5 s past any cancel or deadline, however it holds that off" {
  sim.set_max_delay(0ms)
  cause = each(Interruption.all)
  began = Clock.monotonic()
  _ = tasks.limit_waits(
    if cause is :runbook_canceled { 1s } else { forever },
    () => restart(
      checks => checks.add(
        "writes work",
        after: 0s,
        time_limit: if cause is :time_limit { 1s } else { none },
        () => tasks.limit_waits(if cause is :own_deadline { 1s } else { forever }, hold_on),
      ),
      attempt => {
        _ = hold_off_cancel(1s)
        if cause is :stopped { runs.stop_all() }
        if cause is not :attempt_ended { wait_for(:failed, attempt) }
        attempt.abort()
      },
    ),
  )

  expect Clock.monotonic() - began == 6s
}

test "a run that an action has started gets 5 s past the runbook's cancel" {
  sim.set_max_delay(0ms)
  run_and_cancel(each(Cancel.all), () => {
    _ = restart(
      _ => {
        _ = runs.start(() => { expect hold_on() == :failed("6s") })
      },
      attempt => {
        _ = hold_off_cancel(1m)
        attempt.abort()
      },
    )
  })
}

test "5 s after a cancel, every check has passed or failed, and no try starts later" (plan: Plan) {
  sim.set_max_delay(0ms)
  play(plan, attempt => {
    _ = hold_off_cancel(5s + cancel_at + 1ms)
    attempt.look_again()
    for check in attempt.record().checks {
      expect check.state is :passed | :failed(_)
      expect check.tries.all(each => each.started_at <= cancel_at + 5s)
    }
  })
}

// README.md gives these two ways around the limit.

test "the operator's own work gets all of its time, after the attempt has ended too" {
  sim.set_max_delay(0ms)
  _ = tasks.limit_waits(
    1s,
    () => restart(
      checks => checks.add("writes work", after: 0s, hold_on),
      attempt => {
        _ = attempt.wait()
        attempt.abort()
        expect hold_off_cancel(1m) is :woke
      },
    ),
  )
}

test "checks outlast a cancel that's held off around the whole runbook" {
  sim.set_max_delay(0ms)
  run_and_cancel(each(Cancel.all), () => {
    expect tasks.uncanceled(forever, () => verify_after(1m)).conclusion == :completed
  })
}

fn find_node(panics_until: MonotonicTime) -> Outcome {
  if Clock.monotonic() < panics_until { panic("no such node") }
  :ok
}

test "a panic inside README.md's `explained` is an ordinary failure, so its check tries again" {
  sim.set_max_delay(0ms)
  sim.allow_panics(1)
  mended_at = Clock.monotonic() + 1s
  report = restart(
    checks => checks.add(
      "node",
      after: 0s,
      window: 10s,
      () => explained(() => find_node(mended_at)),
    ),
    attempt => {
      wait_for(:passed, attempt)
      complete_now_or_abort(attempt)
    },
  )

  [first, second] = first_check(report).tries else panic("there should be two tries")
  expect first.finished_at == 0s
    and first.outcome is some(:failed(why))
    and why.starts_with("Panic at src/main.tests:")
    and why.ends_with(": no such node")
  expect second == verifiers.TryRecord { started_at: 1s, finished_at: 1s, outcome: :ok }
  expect report.conclusion == :completed
}
