import server/scenarios { CommandResult, run_command, write_file }

const shop: Str = embed "../examples/shop.cutover"

pub fn with_tool(scene: fn()) {
  scenarios.run(main, autostart: false, files: [("shop", shop)], scene)
}

const shop_plan = """
  5 functions in 3 groups

  Group 1: place_order, ship_order, restock
    Tables that move with it
      orders     written by place_order; needed current by ship_order
      stock      written by place_order, restock
      shipments  written by ship_order
    Other tables that it reads
      prices     read by place_order; moves with group 2, so it may lag
      customers  read by place_order; moves with group 3, so it may lag

  Group 2: set_price
    Tables that move with it
      prices  written by set_price

  Group 3: edit_address
    Tables that move with it
      customers  written by edit_address
    Other tables that it reads
      pin_codes  read by edit_address; never written

  """

test "plan explains each group" with scenarios {
  with_tool(() => {
    expect run_command("plan shop") == CommandResult { stdout: shop_plan }
    expect run_command("plan -", input: "") == CommandResult { stdout: "0 functions in 0 groups\n" }
  })
}

test "plan says why a table is in a group or outside it, even if nothing writes it" with scenarios {
  input = """
    function order writes orders reads prices pins
    function ship current orders
    function price writes prices
    function quote current rates
    function convert current rates
    """
  stdout = """
    5 functions in 3 groups

    Group 1: order, ship
      Tables that move with it
        orders  written by order; needed current by ship
      Other tables that it reads
        prices  read by order; moves with group 2, so it may lag
        pins    read by order; never written

    Group 2: price
      Tables that move with it
        prices  written by price

    Group 3: quote, convert
      Tables that move with it
        rates  needed current by quote, convert

    """
  with_tool(() => {
    write_file("shop.cutover", input)
    expect run_command("plan shop.cutover") == CommandResult { stdout }
  })
}

test "a bad command line, file or script exits with 2" with scenarios {
  with_tool(() => {
    expect run_command("plan").exit_code == 2
    expect run_command("plan x")
      == CommandResult { exit_code: 2, stderr: "cutover: \"x\": no such file or folder\n" }
    expect run_command("plan -", input: "\nat 1s move f")
      == CommandResult { exit_code: 2, stderr: "cutover: line 2: there's no function 'f'\n" }
  })
}

test "a mistyped keyword isn't taken for a table" with scenarios {
  input = "function refund writes ledger\nfunction bill reads rates write ledger\n"
  stderr = "cutover: line 2: 'write' looks like a keyword, so it can't be a table's name\n"
  with_tool(() => {
    expect run_command("plan -", input: input) == CommandResult { exit_code: 2, stderr }
  })
}

test "both commands refuse a table that's spelled with other capitals" with scenarios {
  command = each("plan -", "run -")
  input = """
    function pay writes ledger
    function refund writes Ledger
    at 0s call pay refund every 10ms for 2s
    at 1s move pay
    """
  stderr = "cutover: line 2: the tables 'ledger' and 'Ledger' differ only in capitals\n"
  with_tool(() => {
    expect run_command(command, input: input) == CommandResult { exit_code: 2, stderr }
  })
}

test "a fault between two routers is refused, since they have no link" with scenarios {
  input = "function pay writes ledger\nat 1s lose 50% between r1 r2 for 1s\n"
  stderr = "cutover: line 2: those nodes never send each other messages\n"
  with_tool(() => {
    expect run_command("run -", input: input) == CommandResult { exit_code: 2, stderr }
  })
}

test "a time isn't rounded to whole milliseconds" with scenarios {
  stderr = "cutover: line 1: '1.0001ms' has to be whole milliseconds, from 0 to a year\n"
  with_tool(() => {
    expect run_command("plan -", input: "function pay writes x takes 1.0001ms\n")
      == CommandResult { exit_code: 2, stderr }
  })
}

test "a limit is refused if it's shorter than the latency, wherever that's declared"
    with scenarios {
  input = """
    function pay writes x
    at 1s move pay limit 20ms
    at 2s retreat pay limit 19ms
    latency 20ms
    """
  stderr = "cutover: line 3: a limit has to be at least one latency, which is 20ms\n"
  with_tool(() => {
    expect run_command("run -", input: input) == CommandResult { exit_code: 2, stderr }
  })
}

test "a lone carriage return ends a line, and its comment" with scenarios {
  input = "function a writes x # first\rfunction b writes x takes 1.5000s\r"
  stdout = """
    2 functions in 1 group

    Group 1: a, b
      Tables that move with it
        x  written by a, b

    """
  with_tool(() => {
    expect run_command("plan -", input: input) == CommandResult { stdout }
  })
}

const all_ok = """
  Checks
    ok  No table had two writing systems at once
    ok  Functions only ran where their group was
    ok  Reads that had to be current saw every change
    ok  Other reads saw every change that had reached their system
    ok  Each copied change was applied once, and none echoed
    ok  No call's change was lost or made twice
    ok  Every pause ended, and every group is where it was last ordered

  """

// Expects the script to give this report, and to break no rule. One with a limit has one more
// check.
pub fn expect_report(input: Str, report: Str, command: Str = "run -") {
  var stdout = "{report}\n\n{all_ok}"
  if input.contains(" limit ") {
    stdout += "  ok  No owner kept a group paused beyond its limit\n"
  }

  with_tool(() => {
    expect run_command(command, input: input) == CommandResult { stdout }
  })
}

pub const every_ending = """
  function pay writes ledger takes 100ms
  function audit current ledger
  at 0ms call pay via r1
  at 10ms move pay
  at 40ms call pay
  at 100ms crash new for 100ms
  at 500ms move pay audit
  at 1s call pay via r1
  at 1010ms retreat pay audit
  at 1030ms crash r1 for 10ms
  at 1035ms call pay via r1
  at 1050ms move pay audit
  at 2s call audit
  at 2010ms retreat pay audit
  at 2015ms call pay
  at 2030ms crash new for 10ms
  """

test "run explains each way that a pause can end" with scenarios {
  report = """
    2 functions in 1 group, played with seed 1

    Group 1: pay, audit
      Tables that move with it
        ledger  written by pay; needed current by audit
      Orders and pauses
        10ms    move pay, which takes 1 other function along
        25ms    paused for 195ms, until new took over and began copying to old
                - 80ms to drain 1 running call
                - 110ms waiting to hear from new
                - 5ms to hand over, in 1 try, with 0 changes left to copy
                - meanwhile: at 100ms crash new for 100ms
                - 1 call was late, by up to 185ms
        500ms   move pay audit, which changes nothing for this group
        1.01s   retreat pay audit
        1.025s  paused for 30ms, until a later order kept it on new
                - the drain of 1 running call was cut short
                - no call was late
        1.05s   move pay audit
        2.01s   retreat pay audit
        2.025s  paused for 15ms, until new restarted and took calls again
                - the drain of 1 running call was cut short
                - meanwhile: at 2.03s crash new for 10ms
                - 1 call was late, by up to 145ms
        2.05s   paused for 5ms, until old took over and began copying to new
                - there were no calls to drain
                - 5ms to hand over, in 1 try, with 0 changes left to copy
                - 1 call was late, by up to 120ms
      In the end
        runs on  old
        calls    4 answered, 1 cut off by a router's crash, 1 turned away
        changes  2 copied to new, 2 to old, 2 repeats ignored
    """
  expect_report(every_ending, report)
}

test "a retreat ends the pause if the other system went down during the drain" with scenarios {
  input = """
    function report writes x takes 30s
    function pay writes x
    at 0s call report
    at 1s move pay
    at 2s crash new for 10m
    at 35s call pay
    at 40s retreat pay
    """
  report = """
    2 functions in 1 group, played with seed 1

    Group 1: report, pay
      Tables that move with it
        x  written by report, pay
      Orders and pauses
        1s      move pay, which takes 1 other function along
        1.015s  paused for 38.99s, until a later order kept it on old
                - 28.99s to drain 1 running call
                - 10s waiting to hear from new
                - meanwhile: at 2s crash new for 10m
                - 1 call was late, by up to 5.01s
        40s     retreat pay, which takes 1 other function along
      In the end
        runs on  old
        calls    2 answered
        changes  2 copied to new, 0 to old
    """
  expect_report(input, report)
}

test "the owner waits for a system that went down during the drain, and then hands over"
    with scenarios {
  input = """
    function report writes x takes 1s
    at 0s call report
    at 100ms move report
    at 200ms crash new for 2s
    """
  report = """
    1 function in 1 group, played with seed 1

    Group 1: report
      Tables that move with it
        x  written by report
      Orders and pauses
        100ms  move report
        115ms  paused for 2.105s, until new took over and began copying to old
               - 890ms to drain 1 running call
               - 1.21s waiting to hear from new
               - 5ms to hand over, in 1 try, with 0 changes left to copy
               - meanwhile: at 200ms crash new for 2s
               - no call was late
      In the end
        runs on  new
        calls    1 answered
        changes  1 copied to new, 0 to old
    """
  expect_report(input, report)
}

test "after an overdue answer, an idle owner waits to hear, and a retreat ends that pause"
    with scenarios {
  input = """
    function pay writes ledger
    at 0s delay 20s from new to old for 1015ms
    at 1s move pay
    at 1011ms crash new for 10m
    at 20s call pay
    at 30s retreat pay
    """
  report = """
    1 function in 1 group, played with seed 1

    Group 1: pay
      Tables that move with it
        ledger  written by pay
      Orders and pauses
        1s      move pay
                - meanwhile: at 0s delay 20s from new to old for 1015ms
                - meanwhile: at 1.011s crash new for 10m
        3.886s  paused for 26.119s, until a later order kept it on old
                - there were no calls to drain
                - 26.119s waiting to hear from new
                - meanwhile: at 1.011s crash new for 10m
                - 1 call was late, by up to 10.01s
        30s     retreat pay
      In the end
        runs on  old
        calls    1 answered
        changes  1 copied to new, 0 to old
    """
  expect_report(input, report)
}

test "after an overdue answer, an idle owner waits to hear, and a limit ends that pause"
    with scenarios {
  input = """
    function pay writes ledger
    at 0s delay 20s from new to old for 1015ms
    at 1s move pay limit 100ms
    at 1011ms crash new for 3s
    """
  report = """
    1 function in 1 group, played with seed 1

    Group 1: pay
      Tables that move with it
        ledger  written by pay
      Orders and pauses
        1s      move pay limit 100ms
                - meanwhile: at 0s delay 20s from new to old for 1015ms
                - meanwhile: at 1.011s crash new for 3s
        3.886s  paused for 100ms, until it reached its limit and old took calls again
                - there were no calls to drain
                - 100ms waiting to hear from new
                - meanwhile: at 1.011s crash new for 3s
                - no call was late
        4.086s  paused for 5ms, until new took over and began copying to old
                - there were no calls to drain
                - 5ms to hand over, in 1 try, with 0 changes left to copy
                - no call was late
      In the end
        runs on  new
        calls    0 answered
        changes  0 copied to new, 0 to old
    """
  expect_report(input, report)
}

test "an answer that takes just a round trip and 40ms hands an idle group over at once"
    with scenarios {
  input = """
    function pay writes ledger
    at 0s delay 40ms from new to old for 1015ms
    at 1s move pay
    """
  report = """
    1 function in 1 group, played with seed 1

    Group 1: pay
      Tables that move with it
        ledger  written by pay
      Orders and pauses
        1s     move pay
               - meanwhile: at 0s delay 40ms from new to old for 1015ms
        1.02s  paused for 5ms, until new took over and began copying to old
               - there were no calls to drain
               - 5ms to hand over, in 1 try, with 0 changes left to copy
               - no call was late
      In the end
        runs on  new
        calls    0 answered
        changes  0 copied to new, 0 to old
    """
  expect_report(input, report)
}

test "an owner that restarts during a drain pauses again, and a call is late in both pauses"
    with scenarios {
  input = """
    function pay writes ledger takes 100ms
    at 0s call pay
    at 10ms move pay
    at 50ms crash old for 10ms
    """
  report = """
    1 function in 1 group, played with seed 1

    Group 1: pay
      Tables that move with it
        ledger  written by pay
      Orders and pauses
        10ms  move pay
        25ms  paused for 35ms, until old restarted and took calls again
              - the drain of 1 running call was cut short
              - meanwhile: at 50ms crash old for 10ms
              - 1 call was late, by up to 130ms
        70ms  paused for 5ms, until new took over and began copying to old
              - there were no calls to drain
              - 5ms to hand over, in 1 try, with 0 changes left to copy
              - 1 call was late, by up to 85ms
      In the end
        runs on  new
        calls    1 answered
        changes  0 copied to new, 1 to old
    """
  expect_report(input, report)
}

test "a pause isn't blamed for an earlier outage" with scenarios {
  input = """
    function pay writes x
    at 0s crash old for 1h
    at 1s call pay
    at 2s move pay
    """
  report = """
    1 function in 1 group, played with seed 1

    Group 1: pay
      Tables that move with it
        x  written by pay
      Orders and pauses
        2s         move pay
                   - meanwhile: at 0s crash old for 1h
        3600.015s  paused for 30ms, until new took over and began copying to old
                   - 15ms to drain 1 running call
                   - 10ms waiting to hear from new
                   - 5ms to hand over, in 1 try, with 0 changes left to copy
                   - no call was late
      In the end
        runs on  new
        calls    1 answered
        changes  1 copied to new, 0 to old
    """
  expect_report(input, report)
}

test "an order that stalls lists what was wrong with the systems meanwhile" with scenarios {
  input = """
    function pay writes ledger
    at 0s crash new for 1s
    at 0s lose 100% between old new for 10s
    at 1s move pay
    at 2s crash r1 for 5s
    """
  report = """
    1 function in 1 group, played with seed 1

    Group 1: pay
      Tables that move with it
        ledger  written by pay
      Orders and pauses
        1s       move pay
                 - meanwhile: at 0s lose 100% between old new for 10s
        10.015s  paused for 5ms, until new took over and began copying to old
                 - there were no calls to drain
                 - 5ms to hand over, in 1 try, with 0 changes left to copy
                 - no call was late
      In the end
        runs on  new
        calls    0 answered
        changes  0 copied to new, 0 to old
    """
  expect_report(input, report)
}

test "a call is late if a router held it until it heard that the pause was over" with scenarios {
  input = """
    function pay writes x
    at 1s move pay
    at 1022ms call pay
    """
  report = """
    1 function in 1 group, played with seed 1

    Group 1: pay
      Tables that move with it
        x  written by pay
      Orders and pauses
        1s      move pay
        1.015s  paused for 5ms, until new took over and began copying to old
                - there were no calls to drain
                - 5ms to hand over, in 1 try, with 0 changes left to copy
                - 1 call was late, by up to 3ms
      In the end
        runs on  new
        calls    1 answered
        changes  0 copied to new, 1 to old
    """
  expect_report(input, report)
}

test "a call is late if it was on its way when the pause began" with scenarios {
  input = """
    function look current x takes 100ms
    function pay writes x
    at 0s move pay
    at 1s call look
    at 1010ms retreat pay
    at 1021ms call pay
    """
  report = """
    2 functions in 1 group, played with seed 1

    Group 1: look, pay
      Tables that move with it
        x  written by pay; needed current by look
      Orders and pauses
        0s      move pay, which takes 1 other function along
        15ms    paused for 5ms, until new took over and began copying to old
                - there were no calls to drain
                - 5ms to hand over, in 1 try, with 0 changes left to copy
                - no call was late
        1.01s   retreat pay, which takes 1 other function along
        1.025s  paused for 95ms, until old took over and began copying to new
                - 80ms to drain 1 running call
                - 10ms waiting to hear from old
                - 5ms to hand over, in 1 try, with 0 changes left to copy
                - 1 call was late, by up to 104ms
      In the end
        runs on  old
        calls    2 answered
        changes  1 copied to new, 0 to old
    """
  expect_report(input, report)
}

test "the totals count the calls that a router's crash cuts off or turns away" with scenarios {
  input = """
    routers north south
    latency 10ms
    function pay writes ledger
    at 0s call pay via north
    at 15ms crash north for 1s
    at 100ms call pay via north
    at 100ms call pay
    """
  report = """
    1 function in 1 group, played with seed 1

    Group 1: pay
      Tables that move with it
        ledger  written by pay
      In the end
        runs on  old
        calls    1 answered, 1 cut off by a router's crash, 1 turned away
        changes  2 copied to new, 0 to old
    """
  expect_report(input, report)
}

test "the totals count repeated changes, and the reads that lagged" with scenarios {
  input = """
    function price writes prices
    function browse reads prices
    at 0s move browse
    at 1s lose 100% between old new for 1s
    at 1s call price price
    at 1500ms call browse
    at 3s duplicate 100% from old to new for 1s
    at 3s call price
    """
  report = """
    2 functions in 2 groups, played with seed 7

    Group 1: price
      Tables that move with it
        prices  written by price
      In the end
        runs on  old
        calls    3 answered
        changes  3 copied to new, 0 to old, 1 repeat ignored

    Group 2: browse
      Other tables that it reads
        prices  read by browse; moves with group 1, so it may lag
      Orders and pauses
        0s    move browse
        15ms  paused for 5ms, until new took over and began copying to old
              - there were no calls to drain
              - 5ms to hand over, in 1 try, with 0 changes left to copy
              - no call was late
      In the end
        runs on  new
        calls    1 answered
        changes  0 copied to new, 0 to old
        lag      1 read of prices, by up to 2 changes
    """
  expect_report(input, report, "run - --seed 7")
}

test "a seed repeats its run, and another seed gives another" with scenarios {
  with_tool(() => {
    first = run_command("run shop --seed 7")
    expect first.exit_code == 0 and run_command("run shop --seed 7") == first
    expect run_command("run shop --seed 8").stdout.lines()[1..] != first.stdout.lines()[1..]
  })
}
