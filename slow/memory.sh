#!/bin/sh
# Has a check's tries fill memory, in a program that adds the package. Run it from the project's
# top. It takes half a minute or more, and a busy machine could run out its wait's timeout.

. test/added/setup.sh

for limit in 16M 24M 32M; do
  start "$limit" $limit timeout 300 ./program many_tries
  start "$limit-with-timeout" $limit timeout 300 ./program many_tries with_timeout
done

finish
grep 'check port answers' ./*.out
