#!/bin/sh
# Every attempt ends exactly once because the compiler refuses any operator that could do
# otherwise. This gives it such operators, and expects the right error for each.

set -eu
mkdir -p tmp
folder=$(mktemp -d tmp/misuse.XXXXXX)
trap 'rm -rf "$folder"' EXIT

# Checks a program whose operator has the body $1. The lines $2 and $3 go before and after the run.
check() {
  cat >"$folder/main.stet" <<END
import verifiers { Step }

fn main() {
  ${2-}
  _ = verifiers.run(() => [Step { name: "drain", action: _ => :ok }], attempt => {
    $1
  })
  ${3-}
}
END
  stet check "$folder/main.stet" >"$folder/output" 2>&1
}

give_up() {
  echo "$1"
  cat "$folder/main.stet" "$folder/output"
  exit 1
}

accepts() {
  check "$@" || give_up "This should have compiled:"
}

refuses() {
  code=$1
  shift
  if check "$@"; then give_up "This shouldn't have compiled:"; fi
  grep -q "main.stet:.*error: $code:" "$folder/output" || give_up "The error should have been $code:"
}

complete='if attempt.complete() is :refused(unverified) { unverified.retry() }'
accepts "$complete"

# An attempt can't be dropped, even one that comes back from `complete`.
refuses not-finished '_ = attempt.wait()'
refuses not-finished 'if attempt.wait() is :failed { attempt.abort() }'
refuses not-finished '_ = attempt.complete()'

# It can't be ended again after any of its four endings.
refuses use-after-move "$complete; attempt.abort()"
refuses use-after-move 'attempt.retry(); attempt.abort()'
refuses use-after-move 'attempt.skip("not needed"); attempt.abort()'
refuses use-after-move 'attempt.abort(); attempt.retry()'

# It can't be put aside, and left open as the runbook goes on.
refuses function-stored 'kept.push(attempt)' \
  'var kept = List<verifiers.Attempt>()' 'for attempt in take kept { attempt.abort() }'

# Its private parts would let an operator get around all of that.
refuses not-yours 'verifiers.Attempt { .. } = take attempt'
refuses private-field '_ = attempt.end(:retried); attempt.abort()'
refuses not-public 'attempt.release()'
