// Drains a node, restarts its service and switches traffic back. The operator here is a policy, but
// it could as well ask a person, since it may wait for as long as it likes.

import verifiers { Attempt, Checks, Outcome, Step }
import ./cluster { Cluster, Machines }

fn steps() -> List<Step> {
  [
    Step { name: "drain the node", action: drain },
    Step { name: "restart the service", action: restart },
    Step { name: "switch traffic", action: switch_traffic },
  ]
}

fn drain(edit checks: Checks) -> Outcome {
  Cluster.drain()
  checks.add("the queue is empty", after: 300ms, () => {
    jobs = Cluster.queue_length()
    if jobs == 0 { :ok } else { :failed("{jobs} jobs are left") }
  })

  :ok
}

fn restart(edit checks: Checks) -> Outcome {
  Cluster.restart()
  checks.add("the port answers", after: 100ms, port_answers)
  checks.add("the port still answers", after: 1.5s, port_answers)
  :ok
}

fn port_answers() -> Outcome {
  if cluster.port_answers() { :ok } else { :failed("no answer") }
}

fn switch_traffic(edit checks: Checks) -> Outcome {
  checks.add("the replica has caught up", after: 200ms, () => {
    lag = Cluster.replica_lag()
    if lag < 1s { :ok } else { :failed("it's {lag} behind") }
  })

  :ok
}

// Gives a first attempt 1 s and a second one 5 s, and then gives up on the step.
fn operate(take attempt: Attempt) {
  record = attempt.record()
  is_first = record.position.number == 1
  _ = attempt.wait(if is_first { 1s } else { 5s })

  :refused(unverified) = attempt.complete() else return
  if is_first {
    unverified.retry()
  } else if record.step == "switch traffic" {
    unverified.skip("that replica is being retired")
  } else {
    unverified.abort()
  }
}

fn main() {
  report = with Cluster = Machines.new() { verifiers.run(steps, operate) }
  Console.print("{report}")
}
