// Whole reports of pauses during which lookups are made.
import server/scenarios { run_command }
import ../main { expect_report, with_tool }

test "lookups are answered on time during a drain" with scenarios {
  input = """
    function pay writes ledger takes 200ms
    function balance current ledger
    at 990ms call pay
    at 1s move pay
    at 1012ms call balance every 20ms for 100ms
    """
  report = """
    2 functions in 1 group, played with seed 1

    Group 1: pay, balance
      Tables that move with it
        ledger  written by pay; needed current by balance
      Orders and pauses
        1s      move pay, which takes 1 other function along
        1.015s  paused for 195ms, until new took over and began copying to old
                - 180ms to drain 1 running call
                - 10ms waiting to hear from new
                - 5ms to hand over, in 1 try, with 0 changes left to copy
                - no call was late
      In the end
        runs on  new
        calls    6 answered
        changes  1 copied to new, 0 to old
    """
  expect_report(input, report)
}

test "a call that writes is held, and its refusal doesn't hold up the lookups behind it"
    with scenarios {
  input = """
    function pay writes ledger takes 200ms
    function balance current ledger
    function receipt writes receipts current ledger
    at 990ms call pay
    at 1s move pay
    at 1012ms call receipt via r1
    at 1050ms call balance via r1
    at 1060ms call pay via r1
    at 1100ms call balance via r1
    """
  report = """
    3 functions in 1 group, played with seed 1

    Group 1: pay, balance, receipt
      Tables that move with it
        ledger    written by pay; needed current by balance, receipt
        receipts  written by receipt
      Orders and pauses
        1s      move pay, which takes 2 other functions along
        1.015s  paused for 195ms, until new took over and began copying to old
                - 180ms to drain 1 running call
                - 10ms waiting to hear from new
                - 5ms to hand over, in 1 try, with 0 changes left to copy
                - 2 calls were late, by up to 203ms
      In the end
        runs on  new
        calls    5 answered
        changes  1 copied to new, 2 to old
    """
  expect_report(input, report)
}

test "lookups are answered while the owner waits for a system that's down" with scenarios {
  input = """
    function pay writes ledger
    function balance current ledger
    at 1s call pay
    at 1s move pay
    at 1020ms crash new for 2s
    at 1100ms call balance every 5ms for 1800ms
    """
  report = """
    2 functions in 1 group, played with seed 1

    Group 1: pay, balance
      Tables that move with it
        ledger  written by pay; needed current by balance
      Orders and pauses
        1s      move pay, which takes 1 other function along
        1.015s  paused for 2.025s, until new took over and began copying to old
                - 10ms to drain 1 running call
                - 2.01s waiting to hear from new
                - 5ms to hand over, in 1 try, with 0 changes left to copy
                - meanwhile: at 1.02s crash new for 2s
                - no call was late
      In the end
        runs on  new
        calls    361 answered
        changes  1 copied to new, 0 to old
    """
  expect_report(input, report)
}

test "a lost lookup only holds up the others until its router has asked again" with scenarios {
  input = """
    function pay writes ledger
    function balance current ledger
    at 1s call pay
    at 1s move pay
    at 1020ms crash new for 2s
    at 1100ms call balance every 5ms for 1800ms
    at 1205ms lose 100% from r1 to old for 1ms
    """
  report = """
    2 functions in 1 group, played with seed 1

    Group 1: pay, balance
      Tables that move with it
        ledger  written by pay; needed current by balance
      Orders and pauses
        1s      move pay, which takes 1 other function along
        1.015s  paused for 2.025s, until new took over and began copying to old
                - 10ms to drain 1 running call
                - 2.01s waiting to hear from new
                - 5ms to hand over, in 1 try, with 0 changes left to copy
                - meanwhile: at 1.02s crash new for 2s
                - 2 calls were late, by up to 80ms
      In the end
        runs on  new
        calls    361 answered
        changes  1 copied to new, 0 to old
    """
  expect_report(input, report)
}

test "a router's stale news of the owner only holds up lookups until it has asked again"
    with scenarios {
  input = """
    function pay writes ledger
    function balance current ledger
    at 0s move pay
    at 0s lose 100% to r1 for 1020ms
    at 1s call pay via r2
    at 1s retreat pay
    at 1020ms crash old for 2s
    at 1100ms call balance via r1 every 5ms for 1800ms
    """
  report = """
    2 functions in 1 group, played with seed 1

    Group 1: pay, balance
      Tables that move with it
        ledger  written by pay; needed current by balance
      Orders and pauses
        0s      move pay, which takes 1 other function along
        15ms    paused for 5ms, until new took over and began copying to old
                - there were no calls to drain
                - 5ms to hand over, in 1 try, with 0 changes left to copy
                - no call was late
        1s      retreat pay, which takes 1 other function along
        1.015s  paused for 2.025s, until old took over and began copying to new
                - 10ms to drain 1 running call
                - 2.01s waiting to hear from old
                - 5ms to hand over, in 1 try, with 0 changes left to copy
                - meanwhile: at 1.02s crash old for 2s
                - 16 calls were late, by up to 80ms
      In the end
        runs on  old
        calls    361 answered
        changes  0 copied to new, 1 to old
    """
  expect_report(input, report)
}

test "a router's restart only holds up lookups until it has asked who is serving" with scenarios {
  input = """
    function pay writes ledger
    function balance current ledger
    at 1s call pay
    at 1s move pay
    at 1020ms crash new for 2s
    at 1050ms crash r1 for 1ms
    at 1100ms call balance via r1 every 20ms for 1800ms
    """
  with_tool(() => {
    expect run_command("run -", input: input).stdout.contains("- 1 call was late, by up to 10ms\n")
  })
}

test "a retreat drains a lookup that was running, and answers others meanwhile" with scenarios {
  input = """
    function pay writes ledger
    function statement current ledger takes 300ms
    function balance current ledger
    at 0s move pay
    at 1s call statement
    at 1s retreat pay
    at 1100ms call balance every 50ms for 150ms
    """
  report = """
    3 functions in 1 group, played with seed 1

    Group 1: pay, statement, balance
      Tables that move with it
        ledger  written by pay; needed current by statement, balance
      Orders and pauses
        0s      move pay, which takes 2 other functions along
        15ms    paused for 5ms, until new took over and began copying to old
                - there were no calls to drain
                - 5ms to hand over, in 1 try, with 0 changes left to copy
                - no call was late
        1s      retreat pay, which takes 2 other functions along
        1.015s  paused for 305ms, until old took over and began copying to new
                - 290ms to drain 1 running call
                - 10ms waiting to hear from old
                - 5ms to hand over, in 1 try, with 0 changes left to copy
                - no call was late
      In the end
        runs on  old
        calls    4 answered
        changes  0 copied to new, 0 to old
    """
  expect_report(input, report)
}

test "a lookup that outlives a pause's limit puts off the next pause" with scenarios {
  input = """
    function pay writes ledger
    function statement current ledger takes 500ms
    at 1s call pay
    at 1s move pay limit 100ms
    at 1015ms call statement
    at 1020ms crash new for 100ms
    """
  report = """
    2 functions in 1 group, played with seed 1

    Group 1: pay, statement
      Tables that move with it
        ledger  written by pay; needed current by statement
      Orders and pauses
        1s      move pay limit 100ms, which takes 1 other function along
        1.015s  paused for 100ms, until it reached its limit and old took calls again
                - 10ms to drain 1 running call
                - 90ms waiting to hear from new
                - meanwhile: at 1.02s crash new for 100ms
                - no call was late
        1.215s  put off for 220ms, by calls of statement
        1.435s  paused for 100ms, until new took over and began copying to old
                - 85ms to drain 1 running call
                - 10ms waiting to hear from new
                - 5ms to hand over, in 1 try, with 0 changes left to copy
                - no call was late
      In the end
        runs on  new
        calls    2 answered
        changes  1 copied to new, 0 to old
    """
  expect_report(input, report)
}

test "a lookup that outlives a pause that's called off is drained by the next one" with scenarios {
  input = """
    function pay writes ledger takes 200ms
    function statement current ledger takes 500ms
    at 990ms call pay
    at 1s move pay
    at 1050ms call statement
    at 1100ms retreat pay
    at 1300ms move pay
    """
  report = """
    2 functions in 1 group, played with seed 1

    Group 1: pay, statement
      Tables that move with it
        ledger  written by pay; needed current by statement
      Orders and pauses
        1s      move pay, which takes 1 other function along
        1.015s  paused for 90ms, until a later order kept it on old
                - the drain of 1 running call was cut short
                - no call was late
        1.1s    retreat pay, which takes 1 other function along
        1.3s    move pay, which takes 1 other function along
        1.315s  paused for 255ms, until new took over and began copying to old
                - 240ms to drain 1 running call
                - 10ms waiting to hear from new
                - 5ms to hand over, in 1 try, with 0 changes left to copy
                - no call was late
      In the end
        runs on  new
        calls    2 answered
        changes  1 copied to new, 0 to old
    """
  expect_report(input, report)
}

test "a lookup that's still running at the handover starts again, and doesn't lengthen the pause"
    with scenarios {
  input = """
    function pay writes ledger takes 200ms
    function statement current ledger takes 500ms
    at 990ms call pay
    at 1s move pay
    at 1100ms call statement
    """
  report = """
    2 functions in 1 group, played with seed 1

    Group 1: pay, statement
      Tables that move with it
        ledger  written by pay; needed current by statement
      Orders and pauses
        1s      move pay, which takes 1 other function along
        1.015s  paused for 195ms, until new took over and began copying to old
                - 180ms to drain 1 running call
                - 10ms waiting to hear from new
                - 5ms to hand over, in 1 try, with 0 changes left to copy
                - 1 call was late, by up to 115ms
      In the end
        runs on  new
        calls    2 answered
        changes  1 copied to new, 0 to old
    """
  expect_report(input, report)
}

// The first lookup starts again as soon as a held one would have. The second is sent to old just
// before its router hears from new, which costs it a round trip. The third is on time.
test "a lookup that meets the handover runs on the other system, and is counted as late"
    with scenarios {
  input = """
    function pay writes ledger takes 200ms
    function statement current ledger takes 500ms
    at 990ms call pay
    at 1s move pay
    at 1100ms call statement
    at 1214ms call statement
    at 1216ms call statement
    """
  report = """
    2 functions in 1 group, played with seed 1

    Group 1: pay, statement
      Tables that move with it
        ledger  written by pay; needed current by statement
      Orders and pauses
        1s      move pay, which takes 1 other function along
        1.015s  paused for 195ms, until new took over and began copying to old
                - 180ms to drain 1 running call
                - 10ms waiting to hear from new
                - 5ms to hand over, in 1 try, with 0 changes left to copy
                - 2 calls were late, by up to 115ms
      In the end
        runs on  new
        calls    4 answered
        changes  1 copied to new, 0 to old
    """
  expect_report(input, report)
}
