// Cancels a runbook whose actions never wait. This needs the real runtime, which only hears of a
// timer or a signal once its tasks have given way.

import tasks
import verifiers { Attempt, Outcome, Step }

const timer_started = tasks.Notify.new()

// The timer runs out while this is computing.
fn outlast_the_timer() -> Outcome {
  timer_started.wake_all()
  _ = tasks.sleep(1ms)
  began = Clock.monotonic()
  while Clock.monotonic() - began < 200ms {}
  :ok
}

fn complete_or_skip(take attempt: Attempt) {
  if attempt.complete() is :refused(unverified) { unverified.skip("not needed") }
}

fn main() {
  report = tasks.cancel_when(
    () => {
      _ = tasks.sleep(1ms)
      verifiers.run(
        () => [
          Step { name: "drain", action: _ => outlast_the_timer() },
          Step { name: "restart", action: _ => :ok },
        ],
        complete_or_skip,
      )
    },
    () => {
      _ = timer_started.wait()
      _ = tasks.sleep(50ms)
    },
  )

  if report.not_reached != ["restart"] { panic("a step started after the cancel") }
}
