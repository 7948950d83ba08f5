#!/bin/sh
# Checks the command line of the built program, PROGRAM, with no terminal.
set -eux

"$PROGRAM" --help </dev/null >out 2>err
head -n 1 out | grep -q '^usage: sumo'
test ! -s err

expect_refusal() {
  status=0
  "$PROGRAM" "$1" </dev/null >out 2>err || status=$?
  test "$status" = 2
  test ! -s out
  test "$(cat err)" = "sumo: $2 (see --help)"
}

expect_refusal 5 "it doesn't take any operands"
expect_refusal --fast "unknown option --fast"
