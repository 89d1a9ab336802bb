// No group pauses for a system that has been down since before the move was ordered, and none is
// given to a system that has been down since before the drain's last call, or since well before the
// pause.
import random
import ./cluster { Cluster }
import ./plan { GroupId }
import ./protocol { Order }
import ./random_scripts
import ./replica { CallId, Side, other }
import ./runs
import ./script
import ./world { Envelope, Happening }

// What one system has been told about one group.
data Wish {
  order: Size = 0,
  since: Duration? = none,  // When the team first wanted it moved away, if it still does.
}

data Watcher {
  orders: Map<(GroupId, Size), (Duration, Order)> = Map(),
  wishes: Map<(GroupId, Side), Wish> = Map(),
  down_since: Map<Side, Duration> = Map(),
  calls: List<CallId> = [],
  draining: Map<(GroupId, Side), List<CallId>> = Map(),  // The calls that each drain has left.
  // The systems that were down when a drain of the group lost its last call, and still are.
  absent: Set<(GroupId, Side)> = Set(),
  paused_at: Map<GroupId, Duration> = Map(),
  // For each handover to a system that's down, how long it had been down when the pause began.
  absences: List<Duration> = [],
  needless_pauses: List<Duration> = [],
  blind_handovers: List<Duration> = [],
}

fn Watcher.observe(edit self, now: Duration, happening: Happening, nodes: Cluster) {
  match happening {
    :arrived(call) => @calls.push(call.id)
    :crashed(:system(side)) => {
      @down_since[side] = now
      for (group, owner) in @draining.keys() {
        if owner == side { @end_drain(group, owner) }
      }
    }
    :restarted(:system(side)) => {
      @down_since.swap_remove(side)
      @absent.retain(((_, system)) => system != side)
    }
    :noted(_, group, :ordered(order)) => @orders[(group, order.number)] = (now, order)
    :sent(Envelope { from: :system(side), group, message: :noted(number), .. }, _) => {
      (given, order) = @orders[(group, number)]
      edit wish = @wishes.get_or_insert((group, side), Wish {})
      if number <= wish.order { return }
      wish.order = number
      wish.since = if order.target == side { none } else { wish.since else given }
    }
    :noted(:system(side), group, :pause_began(_, _)) => {
      @paused_at[group] = now
      calls = @calls.filter(id => nodes.backend(group, side).is_running(id))
      if not calls.is_empty() { @draining[(group, side)] = calls }
      wanted = @wishes[(group, side)].since else panic("only an order begins a pause")
      if @down_since.get(other(side)) is some(crashed) and crashed <= wanted {
        @needless_pauses.push(now)
      }
    }
    :noted(:system(side), group, :ran(call, _)) => {
      edit calls = @draining.get((group, side)) else return
      calls.retain(id => id != call.id)
      if calls.is_empty() { @end_drain(group, side) }
    }
    :noted(:system(side), group, :called_off) => _ = @draining.swap_remove((group, side))
    :noted(:system(side), group, :handed_over) => {
      if @absent.has((group, other(side))) { @blind_handovers.push(now) }
      if @down_since.get(other(side)) is some(crashed) {
        @absences.push(@paused_at[group] - crashed)
      }
    }
    else => {}
  }
}

fn Watcher.end_drain(edit self, group: GroupId, owner: Side) {
  @draining.swap_remove((group, owner))
  if @down_since.has(other(owner)) { @absent.add((group, other(owner))) }
}

// A storm in which one system goes down for long, with some of what it has said still on its way.
fn storm_with_outage(seed: Int) -> Text {
  var rng = random.new(seed)
  victim = Side.all[rng.below(2)].text
  random_scripts.storm(seed).text()
    + "at 0s delay {rng.between(1, 2000)}ms from {victim} for {rng.between(1, 1000)}ms\n"
    + "at {rng.below(1000)}ms crash {victim} for 2s\n"
}

// The heir goes down during a long drain, and its earlier answers turn up late and twice. Meanwhile
// the owner restarts, or is told to keep the group and then to move it after all.
fn drain_with_outage(seed: Int) -> Text {
  var rng = random.new(seed)
  heir = Side.all[rng.below(2)]
  (go, stay) = if heir == :modern { ("move", "retreat") } else { ("retreat", "move") }
  var text = """
    function slow {["writes", "current"][rng.below(2)]} t takes {rng.between(50, 600)}ms
    function quick {["writes", "current"][rng.below(2)]} t
    at 0s {stay} slow
    at 100ms call quick every {rng.between(10, 200)}ms for {rng.between(1, 600)}ms
    at {rng.between(100, 300)}ms call slow
    at 300ms {go} slow
    at {rng.between(100, 500)}ms delay {rng.between(1, 1500)}ms from {heir.text} for 1s
    at 100ms duplicate {rng.between(0, 100)}% for 1s
    at {rng.between(300, 900)}ms crash {heir.text} for 3s

    """
  for _ in 0..rng.below(4) {
    at = rng.between(300, 1500)
    text += if rng.chance(0.7) {
      "at {at}ms crash {other(heir).text} for {rng.between(1, 50)}ms\n"
    } else {
      "at {at}ms {stay} slow\nat {at + rng.below(50)}ms {go} slow\n"
    }
  }

  text
}

// The heir goes down soon after an order for a group with few calls or none, and its answers turn
// up late and twice. Meanwhile the owner may restart.
fn idle_with_outage(seed: Int) -> Text {
  var rng = random.new(seed)
  heir = Side.all[rng.below(2)]
  (go, stay) = if heir == :modern { ("move", "retreat") } else { ("retreat", "move") }
  var text = """
    latency {rng.between(1, 20)}ms
    function rare writes t
    at 0s {stay} rare
    at {rng.between(100, 600)}ms call rare
    at 300ms {go} rare
    at 200ms delay {rng.between(1, [100, 1500][rng.below(2)])}ms between old new for 1s
    at 200ms duplicate {rng.between(0, 100)}% for 1s
    at {rng.between(300, 400)}ms crash {heir.text} for 3s

    """
  for _ in 0..rng.below(3) {
    text += "at {rng.between(300, 900)}ms crash {other(heir).text} for {rng.between(1, 50)}ms\n"
  }

  text
}

fn watcher_after(text: Str, seed: Int) -> Watcher {
  var watcher = Watcher {}
  _ = runs.watch(text, seed, 20s, (now, happening, nodes) => watcher.observe(now, happening, nodes))
  watcher
}

fn needless_pauses(seed: Int) -> List<Duration> {
  watcher_after(storm_with_outage(seed), seed).needless_pauses
}

fn blind_handovers(seed: Int) -> List<Duration> {
  watcher_after(storm_with_outage(seed), seed).blind_handovers
    + watcher_after(drain_with_outage(seed), seed).blind_handovers
}

test "no group pauses for a system that has been down since before its order" (seed: Int) {
  expect needless_pauses(seed) == []
}

test "no group pauses for a system that was down before its order, in the first 500 outages" {
  expect List.filled_by(500, seed => seed).filter(seed => needless_pauses(seed) != []) == []
}

test "no group is given to a system that has been down since before its drain ended" (seed: Int) {
  expect blind_handovers(seed) == []
}

test "no group is given to a system that was down before its drain ended, with the first 500 seeds" {
  expect List.filled_by(500, seed => seed).filter(seed => blind_handovers(seed) != []) == []
}

test "an owner that tries again after a limit neither pauses for an absent system nor hands over to one" {
  for seed in 0..500 {
    for text in [storm_with_outage(seed), drain_with_outage(seed)] {
      watcher = watcher_after(random_scripts.with_limits(text, seed), seed)
      expect watcher.needless_pauses == [] and watcher.blind_handovers == []
    }
  }
}

// Returns how many groups were given to a system that went down just before their pauses.
fn expect_no_long_absence(seed: Int) -> Int {
  var near_misses = 0
  for plain in [storm_with_outage(seed), drain_with_outage(seed), idle_with_outage(seed)] {
    for text in [plain, random_scripts.with_limits(plain, seed)] {
      for absence in watcher_after(text, seed).absences {
        expect absence <= script.parse(text).setup.latency * 2 + 40ms
        if absence > 0s { near_misses += 1 }
      }
    }
  }

  near_misses
}

test "no group is given to a system that was down over a round trip and 40ms before its pause" (
  seed: Int,
) {
  set_time_limit(120s)
  _ = expect_no_long_absence(seed)
}

test "no group is given to a system that was down well before its pause, with the first 500 seeds" {
  expect List.filled_by(500, seed => expect_no_long_absence(seed)).sum() >= 20
}
