// A make-believe cluster for the demo. Its service hangs the first time that it's restarted, and
// its old replica never catches up.

import tasks

pub shared port Cluster = Machines { drain, queue_length, restart, is_hung, replica_lag }

pub type Machines { drained_at: MonotonicTime? = none, restarts: Int = 0 }

pub fn Machines.new() -> Machines { Machines {} }

fn Machines.drain(edit self) { @drained_at = Clock.monotonic() }

// Once the node is drained, it works off a job every 10 ms.
fn Machines.queue_length(self) -> Int {
  drained_at = @drained_at else return 20
  max(20 - (Clock.monotonic() - drained_at) / 10ms, 0)
}

fn Machines.restart(edit self) { @restarts += 1 }

fn Machines.is_hung(self) -> Bool { @restarts == 1 }

fn Machines.replica_lag(self) -> Duration { 90s }

pub fn port_answers() -> Bool {
  tasks.sleep(if Cluster.is_hung() { 1h } else { 20ms }) is :woke
}
