import ./helpers { new_system, old_system }
import ./replica { Side }
import ./runs

data Played { cluster: Cluster, history: List<(Duration, Happening)> }

fn played(cues: Str) -> Played {
  var history = List<(Duration, Happening)>()
  text = "function f writes t\n{cues}"
  run = runs.watch(text, 1, none, (at, happening, _) => history.push((at, happening)))
  Played { cluster: run.cluster, history }
}

fn Played.times(self, is_wanted: fn(Happening) -> Bool) -> List<Duration> {
  @history.filter(entry => is_wanted(entry.1)).map(entry => entry.0)
}

test "a move takes an order, a round trip and a handover, and both systems end with every row" {
  run = played("at 0ms call f every 100ms for 300ms\nat 50ms move f")
  expect run.times(it => it is :noted(_, _, :answered(_))) == [30ms, 130ms, 230ms]
  expect run.times(it => it == :noted(old_system, 0, :handed_over)) == [65ms]
  expect run.times(it => it == :noted(new_system, 0, :took_over)) == [70ms]
  for side in Side.all {
    expect run.cluster.replica(0, side).rows("t") == [CallId(1), CallId(2), CallId(3)]
  }
}

test "a crash ends a running call, which its router then sends again" {
  run = played("at 0ms call f\nat 10ms crash old for 1ms")
  expect run.times(it => it is :noted(_, _, :ran(_, _))) == [105ms]
}

test "overlapping crashes keep a node down until the last of them ends" {
  run = played("at 0ms crash old for 50ms\nat 10ms crash old for 90ms\nat 20ms crash old for 5ms")
  expect run.times(it => it is :crashed(_) | :restarted(_)) == [0ms, 100ms]
}

test "calls go round a router that's down, unless they name it" {
  run = played("at 0ms crash r1 for 1s\nat 0ms call f f\nat 5ms call f via r1\nat 1s call f via r1")
  expect run.times(it => it is :arrived(call) and call.router == 1) == [0ms, 0ms]
  expect run.times(it => it is :turned_away(_)) == [5ms]
}

test "a move waits for a system that was down before the order, though an old answer turns up" {
  run = played("""
    at 0s delay 10s from new to old for 100ms
    at 0s call f
    at 1s crash new for 1m
    at 2s move f
    at 30s call f
    """)
  expect run.times(it => it is :noted(_, _, :answered(_))) == [30ms, 30030ms]
  expect run.times(it => it == :noted(new_system, 0, :took_over)).map(at => at > 61s) == [true]
}

test "a run isn't stopped as overdue while an owner serves out a limit, or its timer is yet to ring" {
  run = played("""
    function g writes t takes 110ms
    at 1s call g
    at 1s move g limit 30s
    at 1050ms crash new for 30s
    """)
  expect run.times(it => it is :overdue) == []
  expect run.times(it => it is :noted(_, _, :reached_limit | :took_over)) == [31015ms, 61020ms]
  expect played("at 0s call f\nat 0s move f limit 8760h").times(it => it is :overdue) == []
}

test "a run isn't stopped as overdue, however long one of its parts takes" {
  slow = each(
    "latency 1h",
    "function g writes t takes 1h\nat 0s call g",
    "at 0s call f every 10m for 1h",
    "at 0s crash old for 1m",
    "at 0s lose 100% for 1m",
    "at 0s delay 1h for 10ms",
  )
  run = played("{slow}\nat 0s call f\nat 0s move f")
  expect run.times(it => it is :overdue) == []
  expect run.cluster.replica(0, :modern).is_owner()
}
