#!/bin/sh
# An action's panic, on the real runtime. The program has to go on to its report, and the panic's
# message and place have to reach standard error, since it's among a second's first 20.

set -eu
mkdir -p tmp
folder=$(mktemp -d tmp/panic.XXXXXX)
trap 'rm -rf "$folder"' EXIT

cat >"$folder/main.stet" <<'END'
import verifiers { Checks, Outcome, Step }

fn restart(edit checks: Checks) -> Outcome {
  for n in 1..=20_000 { checks.add("port {n}", after: 0s, () => :ok) }
  panic("no process to restart")
}

fn main() {
  report = verifiers.run(
    () => [Step { name: "restart", action: restart }, Step { name: "undrain", action: _ => :ok }],
    attempt => {
      _ = attempt.wait()
      if attempt.complete() is :refused(unverified) { unverified.skip("restarted by hand") }
    },
  )

  Console.print("{report}")
}
END

give_up() {
  echo "$1"
  head -n 20 "$folder/out" "$folder/err"
  exit 1
}

has_lines() {
  [ "$(grep -c "$3" "$folder/$1")" = "$2" ] || give_up "$1 should have had $2 of: $3"
}

stet run "$folder/main.stet" >"$folder/out" 2>"$folder/err" || give_up "The program failed:"
has_lines err 1 'main.stet:5 "no process to restart"'
has_lines out 1 '^  action: .*, failed: it panicked$'
has_lines out 20000 '^  check port .*, never ran$'
has_lines out 1 '^undrain, attempt 1: completed'
