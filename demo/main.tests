import sim
import system { FakeLog, FakeStdout }

test "the demo retries a hung restart, and skips a step that keeps failing" {
  sim.set_max_delay(0ms)
  var stdout = FakeStdout.new()
  with Console = edit stdout, Log = FakeLog.new() { main() }
  expect stdout.out.utf8_lossy().cut('\n').1 == """
    drain the node, attempt 1: completed at 0.300s
      action: ran from 0.000s to 0.000s, succeeded
      check the queue is empty: due at 0.300s, ran from 0.300s to 0.300s, passed
    restart the service, attempt 1: retried at 1.300s
      action: ran from 0.300s to 0.300s, succeeded
      check the port answers: due at 0.400s, ran from 0.400s, result discarded
      check the port still answers: due at 1.800s, never ran
    restart the service, attempt 2: completed at 2.820s
      action: ran from 1.300s to 1.300s, succeeded
      check the port answers: due at 1.400s, ran from 1.400s to 1.420s, passed
      check the port still answers: due at 2.800s, ran from 2.800s to 2.820s, passed
    switch traffic, attempt 1: retried at 3.020s
      action: ran from 2.820s to 2.820s, succeeded
      check the replica has caught up: due at 3.020s, ran from 3.020s to 3.020s, failed: it's 90s behind
    switch traffic, attempt 2: skipped at 3.220s: that replica is being retired
      action: ran from 3.020s to 3.020s, succeeded
      check the replica has caught up: due at 3.220s, ran from 3.220s to 3.220s, failed: it's 90s behind
    Runbook finished, with skipped steps

    """
}
