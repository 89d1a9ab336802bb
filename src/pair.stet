// Proves the rules that span both systems, for one group. It runs the real Backends, and lets an
// adversary choose every step and its time, so nothing here depends on routers, the console or the
// clock.
//
// The adversary can make up any message except a batch of entries. A batch that has been sent can
// be delivered at any time, any number of times or never, which covers each message fault. A call's
// timer rings at most once, and not after a crash.
import ./backend {
  Backend, count_timers, waits_for_calls, is_limit_timed, is_stamped_truly, ships_own_entries,
  tenure_of, timers_due,
}
import ./plan { Plan }
import ./protocol { Effect, Message, Node, Outbox, Setup }
import ./replica { CallId, Entry, Replica, Side, is_by, owner_after, rows_after }

pub type Step =
  | forge(from: Node, Message)
  | deliver(index: Size)  // A position in the other system's effects.
  | ring(index: Size)     // A position in its own.
  | crash

// A system, with every message that it has sent and each timer that has yet to ring.
pub type Host { pub readonly backend: Backend, pub readonly effects: List<Effect> = [] }
  claim every effect in @effects { ships_own_entries(effect, @backend.replica) }
  claim every effect in @effects { is_stamped_truly(effect, @backend) }
  // Leaving aside those of past tenures, which are ignored, each running call has one timer to end
  // it, and no other call has any. So a call never ends after its system has given the group away.
  claim every id: CallId {
    every tenure: Size {
      if tenure >= tenure_of(@backend) {
        count_timers(@effects, id, tenure) == timers_due(@backend, id, tenure)
      }
    }
  }
  // While it's paused with a limit, the timer that will end that pause has yet to ring.
  claim is_limit_timed(@backend, @effects)

pub fn Host.replica(self) -> read Replica { @backend.replica }

pub type Pair { pub readonly legacy: Host, pub readonly modern: Host }
  claim @legacy.replica().side == :legacy and @modern.replica().side == :modern
  claim is_in_step(@legacy.replica(), @modern.replica())
  claim is_in_step(@modern.replica(), @legacy.replica())

// What each step preserves, from one system's point of view.
spec fn is_in_step(here: Replica, there: Replica) -> Bool {
  (every at, entry in here.log {
    if at < there.log.size { there.log[at] == entry } else { entry.author == here.side }
  })
    and is_made_by_owners(here.log)
    and has_no_call_twice(here.log)
}

spec fn is_made_by_owners(log: [Entry]) -> Bool {
  every at, entry in log { entry.author == owner_after(log, at) }
}

spec fn has_no_call_twice(log: [Entry]) -> Bool {
  every at, entry in log {
    if entry.action is :change(change) {
      every earlier in 0..at { not is_by(log[earlier], change.call) }
    }
  }
}

pub fn Pair.new() -> Pair {
  Pair { legacy: Host { backend: Backend(:legacy) }, modern: Host { backend: Backend(:modern) } }
}

pub fn Pair.step(edit self, setup: Setup, now: Duration, side: Side, step: Step) {
  // Nothing that's in a log is ever changed or lost.
  claim (old @legacy.replica().log).is_prefix_of(@legacy.replica().log)
  claim (old @modern.replica().log).is_prefix_of(@modern.replica().log)

  // No pause is forgotten, so a batch that's stamped as before its drain was over stays so.
  claim old @legacy.backend.pauses_begun <= @legacy.backend.pauses_begun
  claim old @modern.backend.pauses_begun <= @modern.backend.pauses_begun

  match side {
    :legacy => @legacy.act(setup, now, @modern, step)
    :modern => @modern.act(setup, now, @legacy, step)
  }
}

fn Host.act(edit self, setup: Setup, now: Duration, there: Host, step: Step) {
  proved require @replica().side != there.replica().side
  proved require is_in_step(@replica(), there.replica())
  proved require is_in_step(there.replica(), @replica())
  claim is_in_step(@replica(), there.replica())
  claim is_in_step(there.replica(), @replica())
  claim @replica().side == old @replica().side
  claim (old @replica().log).is_prefix_of(@replica().log)

  match step {
    :forge(from, message) => if message is not :entries(_, _) { @hear(setup, now, from, message) }
    :deliver(index) => if there.effects.get(index) is some(:send(:system(_), message)) {
      @hear(setup, now, :system(there.replica().side), message)
    }
    :ring(index) => @ring(setup, now, index)
    :crash => @crash(setup, now)
  }
}

fn Host.hear(edit self, setup: Setup, now: Duration, from: Node, message: Message) {
  var out = Outbox {}
  @backend.receive(setup, now, from, message, edit out)
  @effects += out.effects
}

fn Host.ring(edit self, setup: Setup, now: Duration, index: Size) {
  some(:wake(_, :backend(timer))) = @effects.get(index) else return
  var out = Outbox {}
  @backend.wake(setup, now, timer, edit out)
  @effects.remove(index)
  @effects += out.effects
}

fn Host.crash(edit self, setup: Setup, now: Duration) {
  var out = Outbox {}
  @backend.restart(setup, now, edit out)
  @effects.retain(effect => effect is not :wake(_, _))
  @effects += out.effects
}

// The two systems never both own the group.
pub proof fn has_one_writer_at_most(pair: Pair) {
  claim not (pair.legacy.replica().is_owner() and pair.modern.replica().is_owner())
}

// No table is in a group that the old system owns and also in one that the new system owns. Here
// `pairs` has one for each of the plan's groups.
pub proof fn table_has_one_writer_at_most(plan: Plan, pairs: [Pair], name: Text) {
  require pairs.size == plan.groups.size
  claim not ((any group, pair in pairs {
    plan.groups[group].tables.has(name) and pair.legacy.replica().is_owner()
  })
    and any group, pair in pairs {
      plan.groups[group].tables.has(name) and pair.modern.replica().is_owner()
    })
}

// Whenever a call can end, its system owns the group, and the other has no call running.
pub proof fn calls_end_on_the_owner(pair: Pair, id: CallId, another: CallId) {
  claim if count_timers(pair.legacy.effects, id, tenure_of(pair.legacy.backend)) > 0 {
    pair.legacy.replica().is_owner() and not pair.modern.backend.is_running(another)
  }

  claim if count_timers(pair.modern.effects, id, tenure_of(pair.modern.backend)) > 0 {
    pair.modern.replica().is_owner() and not pair.legacy.backend.is_running(another)
  }
}

// Until a drain's last call has stopped, each batch that the owner has ever sent is stamped as
// before that drain. So `Backend.receive` won't give the group away on its answer, then or later.
pub proof fn batches_predate_the_drain(host: Host) {
  claim every effect in host.effects {
    if waits_for_calls(host.backend) and effect is :send(_, :entries(_, stamp)) {
      stamp.drains_over < host.backend.pauses_begun
    }
  }
}

// The owner's copy of a table has every row that the other system's has.
pub proof fn owner_is_current(pair: Pair, name: Text) {
  claim if pair.legacy.replica().is_owner() {
    pair.modern.replica().rows(name).is_prefix_of(pair.legacy.replica().rows(name))
  }

  claim if pair.modern.replica().is_owner() {
    pair.legacy.replica().rows(name).is_prefix_of(pair.modern.replica().rows(name))
  }

  if pair.legacy.replica().is_owner() {
    rows_only_grow(pair.modern.replica().log, pair.legacy.replica().log, name)
  }

  if pair.modern.replica().is_owner() {
    rows_only_grow(pair.legacy.replica().log, pair.modern.replica().log, name)
  }
}

// No call's change is in a table twice, in either system.
pub proof fn applies_once(pair: Pair, name: Text, call: CallId) {
  claim pair.legacy.replica().rows(name).count_of(call) <= 1
    and pair.modern.replica().rows(name).count_of(call) <= 1

  one_row_for_each_call(pair.legacy.replica().log, name, call)
  one_row_for_each_call(pair.modern.replica().log, name, call)
}

proof fn rows_only_grow(short: [Entry], long: [Entry], name: Text) {
  require short.is_prefix_of(long)
  claim rows_after(short, name).is_prefix_of(rows_after(long, name))

  if short.size < long.size { rows_only_grow(short, long[..long.size - 1], name) }
}

proof fn one_row_for_each_call(log: [Entry], name: Text, call: CallId) {
  require has_no_call_twice(log)
  claim rows_after(log, name).count_of(call)
    <= if any entry in log { is_by(entry, call) } { 1 } else { 0 }

  if log.size > 0 { one_row_for_each_call(log[..log.size - 1], name, call) }
}
