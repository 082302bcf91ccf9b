// How a report reads as text.

import error
import ./records { ActionRecord, CheckRecord, Conclusion, EndedAttempt, Ending, Report, TryRecord }

// Names, reasons and failures may hold a command's output, so they're escaped. Otherwise a line
// break in one could pass for a line of the report.
pub fn report_text(report: Report) -> Text {
  var lines: List<Text> = ["Runbook started at {report.started_at}"]
  for attempt in report.attempts { lines.append(attempt_lines(attempt)) }
  for step in report.not_reached { lines.push("{escaped(step)}: not reached") }
  lines.push("Runbook {conclusion_text(report.conclusion)}")
  lines.join("\n")
}

fn attempt_lines(attempt: EndedAttempt) -> List<Text> {
  record = attempt.record
  title = "{escaped(record.step)}, attempt {record.position.number}"
  var lines: List<Text> = [
    "{title}: {ending_text(attempt.ending, attempt.ended_at)}",
    "  action: {action_text(record.action)}",
  ]

  for check in record.checks {
    lines.push("  {check_text(check)}")
    for line in try_lines(check) { lines.push("    {line}") }
  }

  lines
}

fn ending_text(ending: Ending, at: Duration) -> Text {
  match ending {
    :completed => "completed at {time_text(at)}"
    :retried => "retried at {time_text(at)}"
    :skipped(reason) => "skipped at {time_text(at)}: {escaped(reason)}"
    :aborted => "aborted at {time_text(at)}"
  }
}

fn action_text(action: ActionRecord) -> Text {
  span = "ran from {time_text(action.started_at)} to {time_text(action.ended_at)}"
  match action.outcome {
    :ok => "{span}, succeeded"
    :failed(why) => "{span}, failed: {escaped(why)}"
  }
}

fn check_text(check: CheckRecord) -> Text {
  var text = "check {escaped(check.name)}: due at {time_text(check.earliest)}"
  if check.started_at is some(start) {
    text.add(", ran from {time_text(start)}")
    if check.finished_at is some(finish) { text.add(" to {time_text(finish)}") }
  }

  text + match check.state {
    :waiting => ", waiting"
    :running => ", running"
    :passed => ", passed"
    :failed(why) => ", failed: {escaped(why)}"
    :never_ran => ", never ran"
    :discarded => ", result discarded"
  }
}

// A check that could only be tried once has none, since its own line says it all.
fn try_lines(check: CheckRecord) -> List<Text> {
  var lines = List<Text>(), first = 1
  if check.policy.window == 0s and check.policy.passes == 1 and check.round == 0 { return lines }

  for alike in check.tries.chunks_by(each => each.outcome) {
    last = first + alike.size - 1
    title = if first == last { "try {first}" } else { "tries {first} to {last}" }
    lines.push("{title}: {tries_text(alike[0], alike[alike.size - 1])}")
    first = last + 1
  }

  lines
}

// A report has only ended attempts, so a try with no outcome will never have one.
fn tries_text(first: TryRecord, last: TryRecord) -> Text {
  var text = "ran from {time_text(first.started_at)}"
  if last.finished_at is some(finish) { text.add(" to {time_text(finish)}") }
  text + match last.outcome {
    some(:ok) => ", passed"
    some(:failed(why)) => ", failed: {escaped(why)}"
    none => ", result discarded"
  }
}

table conclusion_text(conclusion: Conclusion) -> Str {
  :completed           => "completed"
  :finished_with_skips => "finished, with skipped steps"
  :aborted             => "aborted"
  :interrupted         => "interrupted"
}

fn time_text(time: Duration) -> Text { "{time.seconds()}.{(time.ms() % 1000).zero_pad(3)}s" }

fn escaped(text: Str) -> Text { error.printable(text, max_bytes: Int.max_value()) }
