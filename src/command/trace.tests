// What `run --trace` prints.
import server/scenarios { CommandResult, run_command }
import ../main { expect_report, with_tool }
import ./pauses { every_ending }

const lost_order = """
  routers r
  function f
  at 0ms lose 100% to new for 1ms
  at 0ms move f
  """

const lost_order_trace: List<Text> = [
  "     0ms  script: lose 100% to new for 1ms",
  "     0ms  script: move f",
  "     0ms  group 1: console issues order 1",
  "     0ms  group 1: console -> old: order 1, run on new (due at 5ms)",
  "     0ms  group 1: console -> new: order 1, run on new (lost)",
  "     5ms  group 1: old -> console: has order 1 (due at 10ms)",
  "     5ms  group 1: old -> new: are you level? (due at 10ms)",
  "    10ms  group 1: new -> old: has 0 entries (due at 15ms)",
  "    15ms  group 1: old stops taking calls, with 0 running",
  "    15ms  group 1: old -> r: paused (due at 20ms)",
  "    15ms  group 1: old gives up the group",
  "    15ms  group 1: old -> new: 1 entry, from entry 1 (due at 20ms)",
  "    20ms  group 1: new applies the handover for order 1",
  "    20ms  group 1: new takes over",
  "    20ms  group 1: new -> r: serving (due at 25ms)",
  "    20ms  group 1: new -> old: has 1 entry (due at 25ms)",
  "    50ms  group 1: console -> new: order 1, run on new (due at 55ms)",
  "    55ms  group 1: new -> console: has order 1 (due at 60ms)",
]

test "--trace prints every step, and then the same report" with scenarios {
  with_tool(() => {
    report = run_command("run -", input: lost_order).stdout
    expect run_command("run - --trace", input: lost_order)
      == CommandResult { stdout: "{lost_order_trace.join("\n")}\n\n{report}" }
  })
}

const restarted_router_trace: List<Text> = [
  "     0ms  script: crash r for 1ms",
  "     0ms  r crashes",
  "     1ms  r restarts",
  "     1ms  script: call pay balance pay",
  "     1ms  r gets call 1 of pay",
  "     1ms  group 1: r holds call 1",
  "     1ms  group 1: r -> old: who is serving? (due at 6ms)",
  "     1ms  group 1: r -> new: who is serving? (due at 6ms)",
  "     1ms  r gets call 2 of balance",
  "     1ms  group 1: r holds call 2",
  "     1ms  r gets call 3 of pay",
  "     1ms  group 1: r holds call 3",
  "     6ms  group 1: old -> r: serving (due at 11ms)",
  "    11ms  group 1: r -> old: call 1 of pay (due at 16ms)",
  "    11ms  group 1: r -> old: call 2 of balance (due at 16ms)",
  "    11ms  group 1: r -> old: call 3 of pay (due at 16ms)",
  "    36ms  group 1: old finishes call 1 of pay",
  "    36ms  group 1: old -> r: call 1 is done (due at 41ms)",
  "    36ms  group 1: old -> new: 1 entry, from entry 1 (due at 41ms)",
  "    36ms  group 1: old finishes call 2 of balance",
  "    36ms  group 1: old -> r: call 2 is done (due at 41ms)",
  "    36ms  group 1: old finishes call 3 of pay",
  "    36ms  group 1: old -> r: call 3 is done (due at 41ms)",
  "    41ms  group 1: r answers call 1 of pay",
  "    41ms  group 1: new applies call 1's change to ledger",
  "    41ms  group 1: new -> old: has 1 entry (due at 46ms)",
  "    41ms  group 1: r answers call 2 of balance",
  "    41ms  group 1: r answers call 3 of pay",
  "    46ms  group 1: old -> new: 1 entry, from entry 2 (due at 51ms)",
  "    51ms  group 1: new applies call 3's change to ledger",
  "    51ms  group 1: new -> old: has 2 entries (due at 56ms)",
]

test "--trace shows a restarted router holding calls, and then sending them in order"
    with scenarios {
  input = """
    routers r
    function pay writes ledger
    function balance current ledger
    at 0s crash r for 1ms
    at 1ms call pay balance pay
    """
  report = """
    2 functions in 1 group, played with seed 1

    Group 1: pay, balance
      Tables that move with it
        ledger  written by pay; needed current by balance
      In the end
        runs on  old
        calls    3 answered
        changes  2 copied to new, 0 to old
    """
  expect_report(input, "{restarted_router_trace.join("\n")}\n\n{report}", "run - --trace")
}

const every_ending_steps: List<Text> = [
  "0ms  r1 gets call 1 of pay",
  "0ms  group 1: r1 -> old: call 1 of pay (due at 5ms)",
  "40ms  group 1: r1 holds call 2",
  "40ms  group 1: r1 -> old: who is serving? (due at 45ms)",
  "100ms  new crashes",
  "105ms  group 1: old finishes call 1 of pay",
  "105ms  group 1: old -> r1: call 1 is done (due at 110ms)",
  "105ms  group 1: old has drained, and waits to hear from the other system",
  "110ms  group 1: r1 answers call 1 of pay",
  "110ms  group 1: old -> new: 1 entry, from entry 1 (finds it down)",
  "200ms  new restarts",
  "210ms  group 1: new applies call 1's change to ledger",
  "1035ms  a call of pay is turned away",
  "1055ms  group 1: new calls the move off",
  "2040ms  group 1: new is serving again",
]

const limited_move = """
  function a writes x takes 100ms
  function b writes x takes 100ms
  at 0ms call b a
  at 0ms move a limit 100ms
  at 30ms crash new for 1s
  """

const limited_move_steps: List<Text> = [
  "0ms  group 1: console -> old: order 1, run on new, limit 100ms (due at 5ms)",
  "15ms  group 1: old puts the pause off, for calls of a, b",
  "25ms  group 1: old stops taking calls, with 2 running",
  "125ms  group 1: old reaches the pause's limit, and is serving again",
  "125ms  group 1: old -> r1: serving (due at 130ms)",
]

test "--trace has words for a limit" with scenarios {
  with_tool(() => {
    trace =
      run_command("run - --trace", input: limited_move).stdout.lines().map(line => "{line.trim()}")
    for line in limited_move_steps { expect trace.has(line) }
  })
}

test "--trace has words for calls, crashes and a move that's called off" with scenarios {
  with_tool(() => {
    trace =
      run_command("run - --trace", input: every_ending).stdout.lines().map(line => "{line.trim()}")
    for line in every_ending_steps { expect trace.has(line) }
  })
}
