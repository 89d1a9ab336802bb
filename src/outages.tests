// A system that's down can't be given a group, unless it was still up when the move was ordered.
import random
import ./plan { GroupId }
import ./protocol { Order }
import ./random_scripts
import ./replica { Side, other }
import ./script
import ./world { Envelope, Happening }

// What one system has been told about one group.
data Wish {
  order: Size = 0,
  since: Duration? = none,  // When the team first wanted it moved away, if it still does.
}

data Watcher {
  orders: Map<(GroupId, Size), (Duration, Order)> = Map(),
  wishes: Map<(GroupId, Side), Wish> = Map(),
  down_since: Map<Side, Duration> = Map(),
  needless_pauses: List<Duration> = [],
}

fn Watcher.observe(edit self, now: Duration, happening: Happening) {
  match happening {
    :crashed(:system(side)) => @down_since[side] = now
    :restarted(:system(side)) => _ = @down_since.swap_remove(side)
    :noted(_, group, :ordered(order)) => @orders[(group, order.number)] = (now, order)
    :sent(Envelope { from: :system(side), group, message: :noted(number), .. }, _) => {
      (given, order) = @orders[(group, number)]
      edit wish = @wishes.get_or_insert((group, side), Wish {})
      if number <= wish.order { return }
      wish.order = number
      wish.since = if order.target == side { none } else { wish.since else given }
    }
    :noted(:system(side), group, :draining(_)) => {
      wanted = @wishes[(group, side)].since else panic("only an order starts a drain")
      if @down_since.get(other(side)) is some(crashed) and crashed <= wanted {
        @needless_pauses.push(now)
      }
    }
    else => {}
  }
}

// A storm in which one system goes down for long, with some of what it has said still on its way.
fn storm_with_outage(seed: Int) -> Text {
  var rng = random.new(seed)
  victim = Side.all[rng.below(2)].text
  random_scripts.storm(seed).text()
    + "at 0s delay {rng.between(1, 2000)}ms from {victim} for {rng.between(1, 1000)}ms\n"
    + "at {rng.below(1000)}ms crash {victim} for 2s\n"
}

fn needless_pauses(seed: Int) -> List<Duration> {
  var watcher = Watcher {}
  _ = world.play(script.parse(storm_with_outage(seed)), seed, (now, happening, _) => {
    if now > 20s or happening is :overdue { panic("the run should have settled by now") }
    watcher.observe(now, happening)
  })

  watcher.needless_pauses
}

test "no group pauses for a system that has been down since before its order" (seed: Int) {
  expect needless_pauses(seed) == []
}

test "nor does any in the first 500 storms with an outage" {
  expect List.filled_by(500, seed => seed).filter(seed => needless_pauses(seed) != []) == []
}
