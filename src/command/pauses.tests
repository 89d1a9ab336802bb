// Whole reports that show a pause's stages, and each way that it can end.
import server/scenarios
import ../main { expect_report }

pub const every_ending = """
  function pay writes ledger takes 100ms
  function audit current ledger
  at 0ms call pay via r1
  at 10ms move pay
  at 40ms call pay
  at 100ms crash new for 100ms
  at 500ms move pay audit
  at 1s call pay via r1
  at 1010ms retreat pay audit
  at 1030ms crash r1 for 10ms
  at 1035ms call pay via r1
  at 1050ms move pay audit
  at 2s call audit
  at 2010ms retreat pay audit
  at 2015ms call pay
  at 2030ms crash new for 10ms
  """

test "run explains each way that a pause can end" with scenarios {
  report = """
    2 functions in 1 group, played with seed 1

    Group 1: pay, audit
      Tables that move with it
        ledger  written by pay; needed current by audit
      Orders and pauses
        10ms    move pay, which takes 1 other function along
        25ms    paused for 195ms, until new took over and began copying to old
                - 80ms to drain 1 running call
                - 110ms waiting to hear from new
                - 5ms to hand over, in 1 try, with 0 changes left to copy
                - meanwhile: at 100ms crash new for 100ms
                - 1 call was late, by up to 185ms
        500ms   move pay audit, which changes nothing for this group
        1.01s   retreat pay audit
        1.025s  paused for 30ms, until a later order kept it on new
                - the drain of 1 running call was cut short
                - no call was late
        1.05s   move pay audit
        2.01s   retreat pay audit
        2.025s  paused for 15ms, until new restarted and took calls again
                - the drain of 1 running call was cut short
                - meanwhile: at 2.03s crash new for 10ms
                - 1 call was late, by up to 145ms
        2.05s   paused for 5ms, until old took over and began copying to new
                - there were no calls to drain
                - 5ms to hand over, in 1 try, with 0 changes left to copy
                - 1 call was late, by up to 120ms
      In the end
        runs on  old
        calls    4 answered, 1 cut off by a router's crash, 1 turned away
        changes  2 copied to new, 2 to old, 2 repeats ignored
    """
  expect_report(every_ending, report)
}

test "a retreat ends the pause if the other system went down during the drain" with scenarios {
  input = """
    function report writes x takes 30s
    function pay writes x
    at 0s call report
    at 1s move pay
    at 2s crash new for 10m
    at 35s call pay
    at 40s retreat pay
    """
  report = """
    2 functions in 1 group, played with seed 1

    Group 1: report, pay
      Tables that move with it
        x  written by report, pay
      Orders and pauses
        1s      move pay, which takes 1 other function along
        1.015s  paused for 38.99s, until a later order kept it on old
                - 28.99s to drain 1 running call
                - 10s waiting to hear from new
                - meanwhile: at 2s crash new for 10m
                - 1 call was late, by up to 5.01s
        40s     retreat pay, which takes 1 other function along
      In the end
        runs on  old
        calls    2 answered
        changes  2 copied to new, 0 to old
    """
  expect_report(input, report)
}

test "the owner waits for a system that went down during the drain, and then hands over"
    with scenarios {
  input = """
    function report writes x takes 1s
    at 0s call report
    at 100ms move report
    at 200ms crash new for 2s
    """
  report = """
    1 function in 1 group, played with seed 1

    Group 1: report
      Tables that move with it
        x  written by report
      Orders and pauses
        100ms  move report
        115ms  paused for 2.105s, until new took over and began copying to old
               - 890ms to drain 1 running call
               - 1.21s waiting to hear from new
               - 5ms to hand over, in 1 try, with 0 changes left to copy
               - meanwhile: at 200ms crash new for 2s
               - no call was late
      In the end
        runs on  new
        calls    1 answered
        changes  1 copied to new, 0 to old
    """
  expect_report(input, report)
}

test "after an overdue answer, an idle owner waits to hear, and a retreat ends that pause"
    with scenarios {
  input = """
    function pay writes ledger
    at 0s delay 20s from new to old for 1015ms
    at 1s move pay
    at 1011ms crash new for 10m
    at 20s call pay
    at 30s retreat pay
    """
  report = """
    1 function in 1 group, played with seed 1

    Group 1: pay
      Tables that move with it
        ledger  written by pay
      Orders and pauses
        1s      move pay
                - meanwhile: at 0s delay 20s from new to old for 1015ms
                - meanwhile: at 1.011s crash new for 10m
        3.886s  paused for 26.119s, until a later order kept it on old
                - there were no calls to drain
                - 26.119s waiting to hear from new
                - meanwhile: at 1.011s crash new for 10m
                - 1 call was late, by up to 10.01s
        30s     retreat pay
      In the end
        runs on  old
        calls    1 answered
        changes  1 copied to new, 0 to old
    """
  expect_report(input, report)
}

test "after an overdue answer, an idle owner waits to hear, and a limit ends that pause"
    with scenarios {
  input = """
    function pay writes ledger
    at 0s delay 20s from new to old for 1015ms
    at 1s move pay limit 100ms
    at 1011ms crash new for 3s
    """
  report = """
    1 function in 1 group, played with seed 1

    Group 1: pay
      Tables that move with it
        ledger  written by pay
      Orders and pauses
        1s      move pay limit 100ms
                - meanwhile: at 0s delay 20s from new to old for 1015ms
                - meanwhile: at 1.011s crash new for 3s
        3.886s  paused for 100ms, until it reached its limit and old took calls again
                - there were no calls to drain
                - 100ms waiting to hear from new
                - meanwhile: at 1.011s crash new for 3s
                - no call was late
        4.086s  paused for 5ms, until new took over and began copying to old
                - there were no calls to drain
                - 5ms to hand over, in 1 try, with 0 changes left to copy
                - no call was late
      In the end
        runs on  new
        calls    0 answered
        changes  0 copied to new, 0 to old
    """
  expect_report(input, report)
}

test "an answer that takes just a round trip and 40ms hands an idle group over at once"
    with scenarios {
  input = """
    function pay writes ledger
    at 0s delay 40ms from new to old for 1015ms
    at 1s move pay
    """
  report = """
    1 function in 1 group, played with seed 1

    Group 1: pay
      Tables that move with it
        ledger  written by pay
      Orders and pauses
        1s     move pay
               - meanwhile: at 0s delay 40ms from new to old for 1015ms
        1.02s  paused for 5ms, until new took over and began copying to old
               - there were no calls to drain
               - 5ms to hand over, in 1 try, with 0 changes left to copy
               - no call was late
      In the end
        runs on  new
        calls    0 answered
        changes  0 copied to new, 0 to old
    """
  expect_report(input, report)
}
