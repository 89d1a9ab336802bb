// Moving one group doesn't hold up the calls of any other.
import ./plan { GroupId }
import ./protocol { Call }
import ./random_scripts { Storm }
import ./script { Script }
import ./world

// How long each of a group's calls took, for those that were answered.
fn waits(parsed: Script, group: GroupId) -> Map<Call, Duration> {
  var arrived = Map<Call, Duration>(), waited = Map<Call, Duration>()
  _ = world.play(parsed, 1, (now, happening, _) => {
    if now > 10s or happening is :overdue { panic("the run should have settled by now") }
    if happening is :arrived(call) { arrived[call] = now }
    if happening is :noted(_, answered_in, :answered(call)) and answered_in == group {
      waited[call] = now - arrived[call]
    }
  })

  waited
}

// The script, with each order naming only the functions that `is_kept` picks by their group.
fn with_orders_for(parsed: Script, is_kept: fn(GroupId) -> Bool) -> Script {
  var cues = parsed.cues
  for edit cue in cues {
    if cue.act is :order(functions, target, limit) {
      cue.act =
        :order(functions.filter(id => is_kept(parsed.setup.plan.group_of[id])), target, limit)
    }
  }

  Script { ..parsed, cues }
}

test "a move makes its own group's calls late, and no other's, though they read its table" {
  parsed = script.parse("""
    function pay writes ledger takes 100ms
    function browse writes visits reads ledger
    at 0ms call pay browse every 10ms for 500ms
    at 100ms move pay
    at 300ms retreat pay
    """)
  expect waits(parsed, 0).any((_, wait) => wait > 110ms)
  expect waits(parsed, 1).values() == List.filled(50, 30ms)
}

test "with no faults, each call of a group that stays is on time, however the others move" {
  for seed in 0..200 {
    storm = random_scripts.storm(seed)
    parsed = script.parse(storm.declarations + storm.calls + storm.orders)
    setup = parsed.setup
    for group in 0..setup.plan.groups.size {
      waited = waits(with_orders_for(parsed, moved => moved != group), group)
      expect waited.size == waits(with_orders_for(parsed, _ => false), group).size
      for call, wait in waited {
        expect wait == setup.plan.functions[call.function].takes + setup.latency * 2
      }
    }
  }
}

// Only the faults that hit every message are kept. For the others, all groups draw from the same
// random numbers, so one group's messages change which of another's are hit.
test "through its own moves, crashes and cut links, a group's calls take as long as if no other moved" {
  has_limits = each(false, true)
  for seed in 0..200 {
    storm = random_scripts.storm(seed)
    sure_faults = storm.faults.lines().filter(line => line.contains(" 100% ")).join("\n")
    text = Storm { ..storm, faults: sure_faults }.text()
    parsed = script.parse(if has_limits { random_scripts.with_limits(text, seed) } else { text })
    for group in 0..parsed.setup.plan.groups.size {
      expect waits(parsed, group) == waits(with_orders_for(parsed, moved => moved == group), group)
    }
  }
}
