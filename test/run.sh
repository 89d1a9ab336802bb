#!/bin/sh
# Runs the built program, $PROGRAM, on large scripts. It starts in an empty folder.
set -eu

expect_line() {
  grep -qxF -- "$1" out || { echo "expected '$1', but got:"; tail -20 out; exit 1; }
}

# 5,000 functions, in chains of ten.
awk 'BEGIN {
  for (i = 0; i < 5000; i++) print "function f" i, "writes t" i, (i % 10 ? "current" : "reads"), "t" (i - 1)
}' > wide
"$PROGRAM" plan wide > out
expect_line '5,000 functions in 500 groups'
