// Whole reports that show how late calls, stalls and totals are counted.
import server/scenarios
import ../main { expect_report }

test "an owner that restarts during a drain pauses again, and a call is late in both pauses"
    with scenarios {
  input = """
    function pay writes ledger takes 100ms
    at 0s call pay
    at 10ms move pay
    at 50ms crash old for 10ms
    """
  report = """
    1 function in 1 group, played with seed 1

    Group 1: pay
      Tables that move with it
        ledger  written by pay
      Orders and pauses
        10ms  move pay
        25ms  paused for 35ms, until old restarted and took calls again
              - the drain of 1 running call was cut short
              - meanwhile: at 50ms crash old for 10ms
              - 1 call was late, by up to 130ms
        70ms  paused for 5ms, until new took over and began copying to old
              - there were no calls to drain
              - 5ms to hand over, in 1 try, with 0 changes left to copy
              - 1 call was late, by up to 85ms
      In the end
        runs on  new
        calls    1 answered
        changes  0 copied to new, 1 to old
    """
  expect_report(input, report)
}

test "a pause isn't blamed for an earlier outage" with scenarios {
  input = """
    function pay writes x
    at 0s crash old for 1h
    at 1s call pay
    at 2s move pay
    """
  report = """
    1 function in 1 group, played with seed 1

    Group 1: pay
      Tables that move with it
        x  written by pay
      Orders and pauses
        2s         move pay
                   - meanwhile: at 0s crash old for 1h
        3600.015s  paused for 30ms, until new took over and began copying to old
                   - 15ms to drain 1 running call
                   - 10ms waiting to hear from new
                   - 5ms to hand over, in 1 try, with 0 changes left to copy
                   - no call was late
      In the end
        runs on  new
        calls    1 answered
        changes  1 copied to new, 0 to old
    """
  expect_report(input, report)
}

test "an order that stalls lists what was wrong with the systems meanwhile" with scenarios {
  input = """
    function pay writes ledger
    at 0s crash new for 1s
    at 0s lose 100% between old new for 10s
    at 1s move pay
    at 2s crash r1 for 5s
    """
  report = """
    1 function in 1 group, played with seed 1

    Group 1: pay
      Tables that move with it
        ledger  written by pay
      Orders and pauses
        1s       move pay
                 - meanwhile: at 0s lose 100% between old new for 10s
        10.015s  paused for 5ms, until new took over and began copying to old
                 - there were no calls to drain
                 - 5ms to hand over, in 1 try, with 0 changes left to copy
                 - no call was late
      In the end
        runs on  new
        calls    0 answered
        changes  0 copied to new, 0 to old
    """
  expect_report(input, report)
}

test "a call is late if a router held it until it heard that the pause was over" with scenarios {
  input = """
    function pay writes x
    at 1s move pay
    at 1022ms call pay
    """
  report = """
    1 function in 1 group, played with seed 1

    Group 1: pay
      Tables that move with it
        x  written by pay
      Orders and pauses
        1s      move pay
        1.015s  paused for 5ms, until new took over and began copying to old
                - there were no calls to drain
                - 5ms to hand over, in 1 try, with 0 changes left to copy
                - 1 call was late, by up to 3ms
      In the end
        runs on  new
        calls    1 answered
        changes  0 copied to new, 1 to old
    """
  expect_report(input, report)
}

test "a call is late if it was on its way when the pause began" with scenarios {
  input = """
    function look current x takes 100ms
    function pay writes x
    at 0s move pay
    at 1s call look
    at 1010ms retreat pay
    at 1021ms call pay
    """
  report = """
    2 functions in 1 group, played with seed 1

    Group 1: look, pay
      Tables that move with it
        x  written by pay; needed current by look
      Orders and pauses
        0s      move pay, which takes 1 other function along
        15ms    paused for 5ms, until new took over and began copying to old
                - there were no calls to drain
                - 5ms to hand over, in 1 try, with 0 changes left to copy
                - no call was late
        1.01s   retreat pay, which takes 1 other function along
        1.025s  paused for 95ms, until old took over and began copying to new
                - 80ms to drain 1 running call
                - 10ms waiting to hear from old
                - 5ms to hand over, in 1 try, with 0 changes left to copy
                - 1 call was late, by up to 104ms
      In the end
        runs on  old
        calls    2 answered
        changes  1 copied to new, 0 to old
    """
  expect_report(input, report)
}

test "the totals count the calls that a router's crash cuts off or turns away" with scenarios {
  input = """
    routers north south
    latency 10ms
    function pay writes ledger
    at 0s call pay via north
    at 15ms crash north for 1s
    at 100ms call pay via north
    at 100ms call pay
    """
  report = """
    1 function in 1 group, played with seed 1

    Group 1: pay
      Tables that move with it
        ledger  written by pay
      In the end
        runs on  old
        calls    1 answered, 1 cut off by a router's crash, 1 turned away
        changes  2 copied to new, 0 to old
    """
  expect_report(input, report)
}

test "the totals count repeated changes, and the reads that lagged" with scenarios {
  input = """
    function price writes prices
    function browse reads prices
    at 0s move browse
    at 1s lose 100% between old new for 1s
    at 1s call price price
    at 1500ms call browse
    at 3s duplicate 100% from old to new for 1s
    at 3s call price
    """
  report = """
    2 functions in 2 groups, played with seed 7

    Group 1: price
      Tables that move with it
        prices  written by price
      In the end
        runs on  old
        calls    3 answered
        changes  3 copied to new, 0 to old, 1 repeat ignored

    Group 2: browse
      Other tables that it reads
        prices  read by browse; moves with group 1, so it may lag
      Orders and pauses
        0s    move browse
        15ms  paused for 5ms, until new took over and began copying to old
              - there were no calls to drain
              - 5ms to hand over, in 1 try, with 0 changes left to copy
              - no call was late
      In the end
        runs on  new
        calls    1 answered
        changes  0 copied to new, 0 to old
        lag      1 read of prices, by up to 2 changes
    """
  expect_report(input, report, "run - --seed 7")
}
