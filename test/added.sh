#!/bin/sh
# Tests the package from a program that adds it. Stet holds an added package to limits that don't
# apply inside this project, so the other tests can't show what a user gets after a cancel.

. test/added/setup.sh

stet test --thorough

# These have to fit in the least memory that Stet allows, with nothing on standard error.
start ctrl_c 16M timeout --foreground --preserve-status -s INT -k 60 1 ./program slow_action
quiet="slow_rollback late_asking slow_try_at_abort slow_try_at_limit timely_check late_check"
for name in $quiet; do start "$name" 16M timeout 60 ./program "$name"; done

# slow/memory.sh fills memory with tries instead.
start full_memory 16M timeout 60 ./program full_memory
start full_memory_asking 16M timeout 60 ./program full_memory asking

# Just where memory runs out differs from run to run.
start long_failures 64M \
  sh -c 'for _ in $(seq 30); do timeout 60 ./program long_failures || exit; done'

# Stet's count of panics starts again as each second does, which can fall within one of these two.
start many_panics 16M timeout 60 sh -c './program many_panics && ./program many_panics'
start explained 16M timeout 60 ./program many_panics explained

finish
for name in ctrl_c $quiet; do
  [ ! -s "$name.err" ] || give_up "$name" "Standard error should be empty."
done

[ "$(grep -c 'main.stet:[0-9]* "first bug"' many_panics.err)" = 40 ] &&
  [ "$(grep -c '"second bug"' many_panics.err)" -lt 2 ] ||
  give_up many_panics "Standard error should have a second's first 20 panics, and no other."
grep -q 'failed: Panic at src/main.stet:[1-9][0-9]*: second bug$' explained.out ||
  give_up explained "The report should have the panic's message and place."
