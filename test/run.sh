#!/bin/sh
# Runs the built program, $PROGRAM, on large scripts. It starts in an empty folder.
set -eu

expect_line() {
  grep -qxF -- "$1" out || { echo "expected '$1', but got:"; tail -20 out; exit 1; }
}

# 5,000 functions, in chains of ten.
awk 'BEGIN {
  for (i = 0; i < 5000; i++) print "function f" i, "writes t" i, (i % 10 ? "current" : "reads"), "t" (i - 1)
}' > wide
"$PROGRAM" plan wide > out
expect_line '5,000 functions in 500 groups'

# Each of them is called and moved, on a lossy network. A broken rule would exit with 1.
awk 'BEGIN {
  for (i = 0; i < 5000; i++) print "at " i "ms call f" i "\nat " i "ms move f" i
  print "at 0s lose 20% for 5s\nat 1s crash new for 2s"
}' >> wide
"$PROGRAM" run wide > out
test "$(grep -c 'runs on  new' out)" = 500

# One group takes 100,000 calls, and has a long backlog to copy before it can move.
"$PROGRAM" run - > out <<'END'
function pay writes ledger balances
at 0s call pay every 1ms for 100s
at 0s lose 10% for 100s
at 0s delay 100ms for 100s
at 10s crash new for 30s
at 20s move pay
at 50s crash new for 10s
at 55s retreat pay
END
expect_line '    calls    100,000 answered'
expect_line '    runs on  old'
test "$(grep -c 'took over' out)" = 2

# 30,000 calls are running at each of 13,000 answers, and every message between the systems is
# repeated. The move is put off until the calls stop.
"$PROGRAM" run - > out <<'END'
function statement writes ledger takes 30s
at 0s call statement every 1ms for 100s
at 0s duplicate 100% between old new for 200s
at 1s move statement limit 200ms
END
expect_line '    1.015s    put off for 128.81s, by calls of statement'
expect_line '    calls    100,000 answered'
expect_line '    runs on  new'

# 200,000 lookups are made during one pause. Some 50,000 are still running at the handover, and
# start again on the other system.
"$PROGRAM" run - > out <<'END'
function pay writes ledger
function statement current ledger takes 50s
at 1s call pay
at 1s move pay
at 1020ms crash new for 200s
at 1020ms call statement every 1ms for 200s
END
expect_line '    calls    200,001 answered'
expect_line '    runs on  new'

# 120,000 writes are held through one pause, while lost lookups make each router ask who is serving
# again and again. If every answer made it go through those writes, this would take far longer.
"$PROGRAM" run - > out <<'END'
function pay writes ledger
function balance current ledger
at 1s call pay
at 1s move pay
at 1020ms crash new for 20m
at 1020ms call pay balance every 10ms for 20m
at 1020ms lose 20% to old for 20m
END
expect_line '    calls    240,001 answered'
expect_line '    runs on  new'
