// Moving one group doesn't hold up the calls of any other.
import ./plan { GroupId }
import ./protocol { Call }
import ./random_scripts
import ./runs
import ./script

// How long each of a group's calls took, for those that were answered.
fn waits(text: Str, group: GroupId) -> Map<Call, Duration> {
  answers = runs.play(text, settles_by: 10s).answers_in(group)
  Map.of(answers, answer => (answer.call, answer.at - answer.arrived))
}

// The script, with each order naming only the functions that `is_kept` picks by their group.
fn with_orders_for(text: Str, is_kept: fn(GroupId) -> Bool) -> Text {
  parsed = script.parse(text)
  plan = parsed.setup.plan
  var kept = text.lines().filter(line => not line.starts_with("at ")).join("\n")
  for cue in parsed.cues {
    var act = copy cue.text
    if cue.act is :order(functions, target, limit) {
      names = functions.filter(id => is_kept(plan.group_of[id])).map(id => plan.functions[id].name)
      if names.is_empty() { continue }
      act = "{if target == :modern { "move" } else { "retreat" }} {names.join(" ")}"
      if limit is some(length) { act += " limit {length}" }
    }

    kept += "\nat {cue.at} {act}"
  }

  kept
}

test "a move makes its own group's calls late, and no other's, though they read its table" {
  text = """
    function pay writes ledger takes 100ms
    function browse writes visits reads ledger
    at 0ms call pay browse every 10ms for 500ms
    at 100ms move pay
    at 300ms retreat pay
    """
  expect waits(text, 0).any((_, wait) => wait > 110ms)
  expect waits(text, 1).values() == List.filled(50, 30ms)
}

test "with no faults, each call of a group that stays is on time, however the others move" {
  for seed in 0..200 {
    text = random_scripts.storm(seed).without_faults().text()
    setup = script.parse(text).setup
    for group in 0..setup.plan.groups.size {
      waited = waits(with_orders_for(text, moved => moved != group), group)
      expect waited.size == waits(with_orders_for(text, _ => false), group).size
      for call, wait in waited {
        expect wait == setup.plan.functions[call.function].takes + setup.latency * 2
      }
    }
  }
}

test "through its own moves, crashes and cut links, a group's calls take as long as if no other moved" {
  has_limits = each(false, true)
  for seed in 0..200 {
    plain = random_scripts.storm(seed).with_sure_faults().text()
    text = if has_limits { random_scripts.with_limits(plain, seed) } else { plain }
    for group in 0..script.parse(text).setup.plan.groups.size {
      expect waits(text, group) == waits(with_orders_for(text, moved => moved == group), group)
    }
  }
}
