// Whole reports of moves that have a limit.
import server/scenarios
import ../main { expect_report }

test "a limit ends the pause if the other system went down during the drain" with scenarios {
  input = """
    function pay writes x takes 110ms
    at 1s call pay
    at 1s move pay limit 200ms
    at 1050ms crash new for 10s
    at 1100ms call pay
    """
  report = """
    1 function in 1 group, played with seed 1

    Group 1: pay
      Tables that move with it
        x  written by pay
      Orders and pauses
        1s       move pay limit 200ms
        1.015s   paused for 200ms, until it reached its limit and old took calls again
                 - 100ms to drain 1 running call
                 - 100ms waiting to hear from new
                 - meanwhile: at 1.05s crash new for 10s
                 - 1 call was late, by up to 120ms
        11.075s  paused for 5ms, until new took over and began copying to old
                 - there were no calls to drain
                 - 5ms to hand over, in 1 try, with 0 changes left to copy
                 - no call was late
      In the end
        runs on  new
        calls    2 answered
        changes  2 copied to new, 0 to old
    """
  expect_report(input, report)
}

test "the next pause waits until the owner has served for as long as the limit" with scenarios {
  input = """
    function pay writes x takes 110ms
    at 1s call pay
    at 1s move pay limit 1m
    at 1050ms crash new for 1m
    """
  report = """
    1 function in 1 group, played with seed 1

    Group 1: pay
      Tables that move with it
        x  written by pay
      Orders and pauses
        1s        move pay limit 1m
        1.015s    paused for 60s, until it reached its limit and old took calls again
                  - 100ms to drain 1 running call
                  - 59.9s waiting to hear from new
                  - meanwhile: at 1.05s crash new for 1m
                  - no call was late
        121.015s  paused for 5ms, until new took over and began copying to old
                  - there were no calls to drain
                  - 5ms to hand over, in 1 try, with 0 changes left to copy
                  - no call was late
      In the end
        runs on  new
        calls    1 answered
        changes  1 copied to new, 0 to old
    """
  expect_report(input, report)
}

test "an order that changes nothing doesn't cut short the time to serve after a limit"
    with scenarios {
  input = """
    function pay writes ledger
    at 1s call pay
    at 1s move pay limit 10s
    at 1020ms crash new for 11s
    at 13s move pay limit 10s
    """
  report = """
    1 function in 1 group, played with seed 1

    Group 1: pay
      Tables that move with it
        ledger  written by pay
      Orders and pauses
        1s       move pay limit 10s
        1.015s   paused for 10s, until it reached its limit and old took calls again
                 - 10ms to drain 1 running call
                 - 9.99s waiting to hear from new
                 - meanwhile: at 1.02s crash new for 11s
                 - no call was late
        13s      move pay limit 10s, which changes nothing for this group
        21.015s  paused for 5ms, until new took over and began copying to old
                 - there were no calls to drain
                 - 5ms to hand over, in 1 try, with 0 changes left to copy
                 - no call was late
      In the end
        runs on  new
        calls    1 answered
        changes  1 copied to new, 0 to old
    """
  expect_report(input, report)
}

test "a fault in the handover takes a pause over its limit, and breaks no rule" with scenarios {
  input = """
    function pay writes x
    at 1s move pay limit 50ms
    at 1012ms crash new for 1s
    """
  report = """
    1 function in 1 group, played with seed 1

    Group 1: pay
      Tables that move with it
        x  written by pay
      Orders and pauses
        1s      move pay limit 50ms
        1.015s  paused for 1.005s, until new took over and began copying to old
                - there were no calls to drain
                - 1.005s to hand over, in 21 tries, with 0 changes left to copy
                - meanwhile: at 1.012s crash new for 1s
                - 955ms over its limit of 50ms
                - no call was late
      In the end
        runs on  new
        calls    0 answered
        changes  0 copied to new, 0 to old
    """
  expect_report(input, report)
}

test "a long call puts a move off, and the group goes on serving" with scenarios {
  input = """
    function pay writes ledger
    function statement current ledger takes 30s
    at 0s call statement
    at 1s move pay limit 200ms
    at 10s call pay
    at 29.9s call pay
    """
  report = """
    2 functions in 1 group, played with seed 1

    Group 1: pay, statement
      Tables that move with it
        ledger  written by pay; needed current by statement
      Orders and pauses
        1s       move pay limit 200ms, which takes 1 other function along
        1.015s   put off for 28.81s, by calls of statement
        29.825s  paused for 195ms, until new took over and began copying to old
                 - 180ms to drain 1 running call
                 - 10ms waiting to hear from new
                 - 5ms to hand over, in 1 try, with 0 changes left to copy
                 - 1 call was late, by up to 125ms
      In the end
        runs on  new
        calls    3 answered
        changes  1 copied to new, 1 to old
    """
  expect_report(input, report)
}

test "a later order replaces a limit, even with none" with scenarios {
  input = """
    function pay writes x
    function export current x takes 10s
    function audit current x takes 5s
    at 0s move pay
    at 1s call audit export
    at 2s retreat pay limit 100ms
    at 2s call pay
    at 3002ms retreat pay
    """
  report = """
    3 functions in 1 group, played with seed 1

    Group 1: pay, export, audit
      Tables that move with it
        x  written by pay; needed current by export, audit
      Orders and pauses
        0s      move pay, which takes 2 other functions along
        15ms    paused for 5ms, until new took over and began copying to old
                - there were no calls to drain
                - 5ms to hand over, in 1 try, with 0 changes left to copy
                - no call was late
        2s      retreat pay limit 100ms, which takes 2 other functions along
        2.015s  put off for 1s, by calls of export, audit
        3.002s  retreat pay, which only changes the limit
        3.015s  paused for 8.005s, until old took over and began copying to new
                - 7.99s to drain 2 running calls
                - 10ms waiting to hear from old
                - 5ms to hand over, in 1 try, with 0 changes left to copy
                - no call was late
      In the end
        runs on  old
        calls    3 answered
        changes  0 copied to new, 1 to old
    """
  expect_report(input, report)
}

test "a pause begins if its calls leave three latencies of the limit, and not if they leave less"
    with scenarios {
  input = """
    function a writes x takes 195ms
    function b writes y takes 196ms
    at 1s call a b
    at 1s move a b limit 200ms
    """
  report = """
    2 functions in 2 groups, played with seed 1

    Group 1: a
      Tables that move with it
        x  written by a
      Orders and pauses
        1s      move a b limit 200ms
        1.015s  paused for 200ms, until new took over and began copying to old
                - 185ms to drain 1 running call
                - 10ms waiting to hear from new
                - 5ms to hand over, in 1 try, with 0 changes left to copy
                - no call was late
      In the end
        runs on  new
        calls    1 answered
        changes  1 copied to new, 0 to old

    Group 2: b
      Tables that move with it
        y  written by b
      Orders and pauses
        1s      move a b limit 200ms
        1.015s  put off for 10ms, by calls of b
        1.025s  paused for 191ms, until new took over and began copying to old
                - 176ms to drain 1 running call
                - 10ms waiting to hear from new
                - 5ms to hand over, in 1 try, with 0 changes left to copy
                - no call was late
      In the end
        runs on  new
        calls    1 answered
        changes  1 copied to new, 0 to old
    """
  expect_report(input, report)
}

test "a limit of one latency puts a move off until no call is running" with scenarios {
  input = """
    function pay writes ledger takes 100ms
    at 0s call pay
    at 10ms move pay limit 5ms
    """
  report = """
    1 function in 1 group, played with seed 1

    Group 1: pay
      Tables that move with it
        ledger  written by pay
      Orders and pauses
        10ms   move pay limit 5ms
        25ms   put off for 80ms, by calls of pay
        105ms  paused for 5ms, until new took over and began copying to old
               - there were no calls to drain
               - 5ms to hand over, in 1 try, with 1 change left to copy
               - no call was late
      In the end
        runs on  new
        calls    1 answered
        changes  1 copied to new, 0 to old
    """
  expect_report(input, report)
}

test "a retreat ends a move that's put off" with scenarios {
  input = """
    function report writes x takes 30s
    at 0s call report
    at 1s move report limit 1s
    at 2s crash new for 1s
    at 5s retreat report
    """
  report = """
    1 function in 1 group, played with seed 1

    Group 1: report
      Tables that move with it
        x  written by report
      Orders and pauses
        1s      move report limit 1s
        1.015s  put off for 3.99s, by calls of report
                - meanwhile: at 2s crash new for 1s
        5s      retreat report
      In the end
        runs on  old
        calls    1 answered
        changes  1 copied to new, 0 to old
    """
  expect_report(input, report)
}
