#!/bin/sh
# Every attempt ends exactly once, and every check that's registered counts, because the compiler
# refuses any operator or action that could do otherwise. This gives it some, and expects the right
# error for each.

set -eu
mkdir -p tmp
folder=$(mktemp -d tmp/misuse.XXXXXX)
trap 'rm -rf "$folder"' EXIT

# Checks a program whose operator has the body $1. The lines $2 and $3 go before and after the run.
operator() {
  check <<END
import verifiers { Step }

fn main() {
  ${2-}
  _ = verifiers.run(() => [Step { name: "drain", action: _ => :ok }], attempt => {
    $1
  })
  ${3-}
}
END
}

# Checks a program whose action has the body $1, and may use the declaration $2.
action() {
  check <<END
import verifiers { Checks, Outcome, Step }

${2-}

fn drain(edit checks: Checks) -> Outcome {
  $1
  :ok
}

fn main() {
  _ = verifiers.run(() => [Step { name: "drain", action: drain }], attempt => attempt.abort())
}
END
}

check() {
  cat >"$folder/main.stet"
  stet check "$folder/main.stet" >"$folder/output" 2>&1
}

give_up() {
  echo "$1"
  cat "$folder/main.stet" "$folder/output"
  exit 1
}

accepts() {
  "$@" || give_up "This should have compiled:"
}

refuses() {
  code=$1
  shift
  if "$@"; then give_up "This shouldn't have compiled:"; fi
  grep -q "main.stet:.*error: $code:" "$folder/output" || give_up "The error should have been $code:"
}

complete='if attempt.complete() is :refused(unverified) { unverified.retry() }'
accepts operator "$complete"

# An attempt can't be dropped, even one that comes back from `complete`.
refuses not-finished operator '_ = attempt.wait()'
refuses not-finished operator 'if attempt.wait() is :failed { attempt.abort() }'
refuses not-finished operator '_ = attempt.complete()'

# It can't be ended again after any of its four endings.
refuses use-after-move operator "$complete; attempt.abort()"
refuses use-after-move operator 'attempt.retry(); attempt.abort()'
refuses use-after-move operator 'attempt.skip("not needed"); attempt.abort()'
refuses use-after-move operator 'attempt.abort(); attempt.retry()'

# It can't be put aside, and left open as the runbook goes on.
refuses function-stored operator 'kept.push(attempt)' \
  'var kept = List<verifiers.Attempt>()' 'for attempt in take kept { attempt.abort() }'

# Its private parts would let an operator get around all of that.
refuses not-yours operator 'verifiers.Attempt { .. } = take attempt'
refuses private-field operator '_ = attempt.handle.complete(); attempt.abort()'
refuses not-public operator 'attempt.release()'

add='add("port", after: 0s, () => :failed("refused"))'
accepts action 'add_port(edit checks)' "fn add_port(edit checks: Checks) { checks.$add }"

# Adding a check needs no port, so a helper has none to list.
accepts action 'add_port(edit checks)' \
  "fn add_port(edit checks: Checks) uses nothing { checks.$add }"

# A check that was added to a copy of the list would be lost, and its step completed without it.
refuses move-borrowed action 'add_port(checks)' \
  "fn add_port(take checks: Checks) { checks.$add }"
refuses move-borrowed action "var node = Node { checks }; node.checks.$add" \
  'type Node { checks: Checks }'
refuses unmet-trait action "var mine = copy checks; mine.$add"
refuses borrow-conflict action "before = checks; checks.$add; checks = before"
