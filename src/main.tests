// The command line, `plan` and bad scripts. What `run` prints is tested in command/, by subject,
// with the helpers here.
import server/scenarios { CommandResult, run_command, write_file }

const shop: Str = embed "../examples/shop.cutover"

pub fn with_tool(scene: fn()) {
  scenarios.run(main, autostart: false, files: [("shop", shop)], scene)
}

const all_ok = """
  Checks
    ok  No table had two writing systems at once
    ok  Functions only ran where their group was
    ok  Reads that had to be current saw every change
    ok  Other reads saw every change that had reached their system
    ok  Each copied change was applied once, and none echoed
    ok  No call's change was lost or made twice
    ok  Every pause ended, and every group is where it was last ordered

  """

// Expects the script to give this report, and to break no rule. One with a limit has one more
// check.
pub fn expect_report(input: Str, report: Str, command: Str = "run -") {
  var stdout = "{report}\n\n{all_ok}"
  if input.contains(" limit ") {
    stdout += "  ok  No owner kept a group paused beyond its limit\n"
  }

  with_tool(() => {
    expect run_command(command, input: input) == CommandResult { stdout }
  })
}

const shop_plan = """
  5 functions in 3 groups

  Group 1: place_order, ship_order, restock
    Tables that move with it
      orders     written by place_order; needed current by ship_order
      stock      written by place_order, restock
      shipments  written by ship_order
    Other tables that it reads
      prices     read by place_order; moves with group 2, so it may lag
      customers  read by place_order; moves with group 3, so it may lag

  Group 2: set_price
    Tables that move with it
      prices  written by set_price

  Group 3: edit_address
    Tables that move with it
      customers  written by edit_address
    Other tables that it reads
      pin_codes  read by edit_address; never written

  """

test "plan explains each group" with scenarios {
  with_tool(() => {
    expect run_command("plan shop") == CommandResult { stdout: shop_plan }
    expect run_command("plan -", input: "") == CommandResult { stdout: "0 functions in 0 groups\n" }
  })
}

test "plan says why a table is in a group or outside it, even if nothing writes it" with scenarios {
  input = """
    function order writes orders reads prices pins
    function ship current orders
    function price writes prices
    function quote current rates
    function convert current rates
    """
  stdout = """
    5 functions in 3 groups

    Group 1: order, ship
      Tables that move with it
        orders  written by order; needed current by ship
      Other tables that it reads
        prices  read by order; moves with group 2, so it may lag
        pins    read by order; never written

    Group 2: price
      Tables that move with it
        prices  written by price

    Group 3: quote, convert
      Tables that move with it
        rates  needed current by quote, convert

    """
  with_tool(() => {
    write_file("shop.cutover", input)
    expect run_command("plan shop.cutover") == CommandResult { stdout }
  })
}

test "a bad command line, file or script exits with 2" with scenarios {
  with_tool(() => {
    expect run_command("plan").exit_code == 2
    expect run_command("plan x")
      == CommandResult { exit_code: 2, stderr: "cutover: \"x\": no such file or folder\n" }
    expect run_command("plan -", input: "\nat 1s move f")
      == CommandResult { exit_code: 2, stderr: "cutover: line 2: there's no function 'f'\n" }
  })
}

test "a mistyped keyword isn't taken for a table" with scenarios {
  input = "function refund writes ledger\nfunction bill reads rates write ledger\n"
  stderr = "cutover: line 2: 'write' looks like a keyword, so it can't be a table's name\n"
  with_tool(() => {
    expect run_command("plan -", input: input) == CommandResult { exit_code: 2, stderr }
  })
}

test "both commands refuse a table that's spelled with other capitals" with scenarios {
  command = each("plan -", "run -")
  input = """
    function pay writes ledger
    function refund writes Ledger
    at 0s call pay refund every 10ms for 2s
    at 1s move pay
    """
  stderr = "cutover: line 2: the tables 'ledger' and 'Ledger' differ only in capitals\n"
  with_tool(() => {
    expect run_command(command, input: input) == CommandResult { exit_code: 2, stderr }
  })
}

test "a fault between two routers is refused, since they have no link" with scenarios {
  input = "function pay writes ledger\nat 1s lose 50% between r1 r2 for 1s\n"
  stderr = "cutover: line 2: those nodes never send each other messages\n"
  with_tool(() => {
    expect run_command("run -", input: input) == CommandResult { exit_code: 2, stderr }
  })
}

test "a time isn't rounded to whole milliseconds" with scenarios {
  stderr = "cutover: line 1: '1.0001ms' has to be whole milliseconds, from 0 to a year\n"
  with_tool(() => {
    expect run_command("plan -", input: "function pay writes x takes 1.0001ms\n")
      == CommandResult { exit_code: 2, stderr }
  })
}

test "a limit is refused if it's shorter than the latency, wherever that's declared"
    with scenarios {
  input = """
    function pay writes x
    at 1s move pay limit 20ms
    at 2s retreat pay limit 19ms
    latency 20ms
    """
  stderr = "cutover: line 3: a limit has to be at least one latency, which is 20ms\n"
  with_tool(() => {
    expect run_command("run -", input: input) == CommandResult { exit_code: 2, stderr }
  })
}

test "a lone carriage return ends a line, and its comment" with scenarios {
  input = "function a writes x # first\rfunction b writes x takes 1.5000s\r"
  stdout = """
    2 functions in 1 group

    Group 1: a, b
      Tables that move with it
        x  written by a, b

    """
  with_tool(() => {
    expect run_command("plan -", input: input) == CommandResult { stdout }
  })
}

test "a seed repeats its run, and another seed gives another" with scenarios {
  with_tool(() => {
    first = run_command("run shop --seed 7")
    expect first.exit_code == 0 and run_command("run shop --seed 7") == first
    expect run_command("run shop --seed 8").stdout.lines()[1..] != first.stdout.lines()[1..]
  })
}
