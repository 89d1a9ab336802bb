// Each figure here was worked out by hand. A message takes 5ms, and a call of f takes 100ms.
import ./runs

fn groups_after(cues: Str) -> List<GroupSummary> {
  runs.play("function f writes t takes 100ms\nfunction g reads t\n{cues}").summary.groups
}

// The call runs from 5ms to 105ms, and the drain starts at 25ms.
const busy_move = "at 0ms call f via r1\nat 10ms move f\n"

test "a pause lasts through the drain, the wait and the handover, and delays the calls it holds" {
  group = groups_after("{busy_move}at 40ms call f")[0]
  expect group.pauses == [
    Pause {
      owner: :legacy,
      began: 25ms,
      running_calls: 1,
      drained: 105ms,
      handover: Handover { at: 115ms, uncopied_changes: 0, tries: 1 },
      end: (120ms, :moved),
      late_calls: 1,
      worst_delay: 85ms,
    },
  ]

  expect group.owner == :modern and group.answered == 2
  expect group.copied_to == [1, 1] and group.copies_received == 2
}

test "a handover is sent until the new system is back" {
  group = groups_after("{busy_move}at 112ms crash new for 100ms")[0]
  expect group.pauses[0].handover?.tries == 3 and group.pauses[0].end == (220ms, :moved)
  expect group.copies_received == 1
}

test "the batches that are sent while waiting to hear aren't tries at the handover" {
  pause = groups_after("{busy_move}at 100ms crash new for 100ms")[0].pauses[0]
  expect pause.drained == 105ms and pause.end == (220ms, :moved)
  expect pause.handover == Handover { at: 215ms, uncopied_changes: 0, tries: 1 }
}

// The drain ends at 223ms with 54 changes to copy. A retry carries 16 of them at 1123ms, and its
// answer starts the handover, with more left than a retry carries. Tries follow every 50ms. The one
// at 2133ms gets through, and its answer brings the rest.
test "each try at a handover counts, however many changes are waiting in front of it" {
  cues = """
    at 0ms call f every 2ms for 200ms
    at 100ms move f
    at 130ms crash new for 970ms
    at 1130ms crash new for 1s
    """
  expect groups_after(cues)[0].pauses.map(pause => pause.handover)
    == [Handover { at: 1133ms, uncopied_changes: 38, tries: 22 }]
}

test "a retreat or a restart ends a pause without a move" {
  expect groups_after("{busy_move}at 50ms retreat f")[0].pauses.map(pause => pause.end)
    == [(55ms, :called_off)]
  expect groups_after("{busy_move}at 50ms crash old for 10ms")[0].pauses.map(pause => pause.end)
    == [(60ms, :restarted), (75ms, :moved)]
}

test "a retreat or a restart ends a pause while the owner waits to hear" {
  (cue, ending) = each(
    ("at 145ms retreat f", Ending.called_off),
    ("at 140ms crash old for 10ms", Ending.restarted),
  )
  pause = groups_after("{busy_move}at 50ms crash new for 1s\n{cue}")[0].pauses[0]
  expect pause.drained == 105ms and pause.handover is none and pause.end == (150ms, ending)
}

// The pause lasts from 15ms to 20ms. The router asks every 50ms, and hears that it's over at 135ms.
test "a pause counts the calls that arrive up to a latency after it, with what later faults add" {
  (at, late) = each((25ms, (1, 110ms)), (26ms, (0, 0s)))
  cues = "at 0ms move f\nat 20ms lose 100% from new to r1 for 100ms\nat {at} call f via r1"
  pause = groups_after(cues)[0].pauses[0]
  expect (pause.late_calls, pause.worst_delay) == late
}

test "a call that a router's crash cuts off may still make its change" {
  group = groups_after("{busy_move}at 50ms crash r1 for 10ms\nat 55ms call f via r1")[0]
  expect (group.answered, group.cut_off, group.turned_away, group.changes) == (0, 1, 1, 1)
}

test "a plain read lags while the systems are cut apart" {
  groups = groups_after(
    "at 0s move g\nat 1s lose 100% between old new for 1s\nat 1s call f f\nat 1.5s call g"
  )
  expect groups[1].lags.get("t") == Lag { reads: 1, worst: 2 }
}

test "a plain read sees another group's changes, in the same system or once they're copied" {
  cues = each("", "at 0s move g", "at 0s move f")
  expect groups_after("{cues}\nat 1s call f\nat 2s call g")[1].lags.is_empty()
}

test "a backlog is copied before the pause, and not during it" {
  pauses =
    groups_after("at 0s call f every 10ms for 2s\nat 0s crash new for 3s\nat 1s move f")[0].pauses
  expect pauses.size == 1 and pauses[0].began > 3s
  expect pauses[0].handover?.uncopied_changes == 0
}

// When each began and ended.
fn put_offs_after(cues: Str) -> List<(Duration, Duration?)> {
  groups_after(cues)[0].put_offs.map(put_off => (put_off.began, put_off.ended))
}

// Answers come every 10ms from 25ms. The call fits this limit from 70ms.
const tight_move = "at 0ms call f via r1\nat 10ms move f limit 50ms\n"

test "a move is put off until the group pauses, or its owner is told to keep it or restarts" {
  expect put_offs_after(tight_move) == [(25ms, 75ms)]
  expect put_offs_after("{tight_move}at 40ms move f limit 40ms") == [(25ms, 85ms)]
  expect put_offs_after("{tight_move}at 30ms retreat f\nat 40ms move f limit 50ms")
    == [(25ms, 35ms), (55ms, 75ms)]
  expect put_offs_after("{tight_move}at 30ms crash old for 20ms") == [(25ms, 50ms)]
}

test "a limit with no room for a drain waits for a moment with no calls" {
  group = groups_after("at 0ms call f\nat 10ms move f limit 5ms")[0]
  expect group.pauses.map(pause => (pause.began, pause.end)) == [(105ms, (110ms, :moved))]
}

// The last call runs from 985ms to 1085ms.
test "calls that always overlap put a move off until they stop, however often answers are repeated" {
  fault = each("", "at 0ms duplicate 100% between old new for 2s")
  expect put_offs_after("at 0ms call f every 20ms for 1s\nat 10ms move f limit 50ms\n{fault}")
    == [(25ms, 1055ms)]
}

// The first pause lasts from 75ms to 125ms, and the second call runs from 135ms to 235ms.
test "a move isn't put off while its owner has to serve anyway" {
  expect put_offs_after("{tight_move}at 100ms crash new for 20ms\nat 130ms call f")
    == [(25ms, 75ms), (175ms, 205ms)]
}
