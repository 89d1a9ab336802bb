// Proves the rules that span both systems, for one group. It runs the real Replicas, and lets an
// adversary choose every step, so nothing here depends on routers, timers or acknowledgments.
//
// A crash needs no step, since it leaves a Replica as it was. Whatever has been sent stays in
// `sent` and can be delivered at any time, any number of times or never, which covers each message
// fault.
import ./replica { CallId, Change, Entry, Replica, Shipment, Side, is_by, owner_after, rows_after }

pub type Step = write(Change) | hand_over(order: Size) | ship(position: Size) | deliver(index: Size)

pub type Pair {
  pub readonly legacy: Replica,
  pub readonly modern: Replica,
  pub readonly sent: List<Shipment> = [],
}
  claim @legacy.side == :legacy and @modern.side == :modern
  claim is_in_step(@legacy, @modern, @sent) and is_in_step(@modern, @legacy, @sent)

// What each step preserves, from one system's point of view.
spec fn is_in_step(here: Replica, there: Replica, sent: [Shipment]) -> Bool {
  here.own_from <= there.log.size
    and (every at, entry in here.log {
      if at < there.log.size { there.log[at] == entry }
    })
    and is_made_by_owners(here.log)
    and has_no_call_twice(here.log)
    and every shipment in sent {
      if shipment.entry.author == here.side {
        shipment.position < here.log.size and here.log[shipment.position] == shipment.entry
      }
    }
}

spec fn is_made_by_owners(log: [Entry]) -> Bool {
  every at, entry in log { entry.author == owner_after(log, at) }
}

spec fn has_no_call_twice(log: [Entry]) -> Bool {
  every at, entry in log {
    if entry.action is :change(change) {
      every earlier in 0..at { not is_by(log[earlier], change.call) }
    }
  }
}

pub fn Pair.new() -> Pair { Pair { legacy: Replica(:legacy), modern: Replica(:modern) } }

pub fn Pair.step(edit self, side: Side, step: Step) {
  // Nothing that's in a log is ever changed or lost.
  claim (old @legacy.log).is_prefix_of(@legacy.log) and (old @modern.log).is_prefix_of(@modern.log)

  match side {
    :legacy => act(edit @legacy, @modern, edit @sent, step)
    :modern => act(edit @modern, @legacy, edit @sent, step)
  }
}

// Each condition here is the `require` of the method that it guards, so no caller can do more.
fn act(edit here: Replica, there: Replica, edit sent: List<Shipment>, step: Step) {
  proved require here.side != there.side
  proved require is_in_step(here, there, sent) and is_in_step(there, here, sent)
  claim is_in_step(here, there, sent) and is_in_step(there, here, sent)
  claim here.side == old here.side and (old here.log).is_prefix_of(here.log)

  match step {
    :write(change) => if here.is_owner() and not here.has_run(change.call) { here.write(change) }
    :hand_over(order) => if here.is_owner() { here.hand_over(order) }
    :ship(at) => if here.own_from <= at < here.log.size { sent.push(here.shipment(at)) }
    :deliver(index) => if sent.get(index) is some(shipment) { _ = here.apply(shipment) }
  }
}

// The two systems never both own the group.
pub proof fn has_one_writer_at_most(pair: Pair) {
  claim not (pair.legacy.is_owner() and pair.modern.is_owner())
}

// The owner's copy of a table has every row that the other system's has.
pub proof fn owner_is_current(pair: Pair, name: Text) {
  claim if pair.legacy.is_owner() { pair.modern.rows(name).is_prefix_of(pair.legacy.rows(name)) }
  claim if pair.modern.is_owner() { pair.legacy.rows(name).is_prefix_of(pair.modern.rows(name)) }

  if pair.legacy.is_owner() { rows_only_grow(pair.modern.log, pair.legacy.log, name) }
  if pair.modern.is_owner() { rows_only_grow(pair.legacy.log, pair.modern.log, name) }
}

// No call's change is in a table twice, in either system.
pub proof fn applies_once(pair: Pair, name: Text, call: CallId) {
  claim pair.legacy.rows(name).count_of(call) <= 1 and pair.modern.rows(name).count_of(call) <= 1

  one_row_for_each_call(pair.legacy.log, name, call)
  one_row_for_each_call(pair.modern.log, name, call)
}

proof fn rows_only_grow(short: [Entry], long: [Entry], name: Text) {
  require short.is_prefix_of(long)
  claim rows_after(short, name).is_prefix_of(rows_after(long, name))

  if short.size < long.size { rows_only_grow(short, long[..long.size - 1], name) }
}

proof fn one_row_for_each_call(log: [Entry], name: Text, call: CallId) {
  require has_no_call_twice(log)
  claim rows_after(log, name).count_of(call)
    <= if any entry in log { is_by(entry, call) } { 1 } else { 0 }

  if log.size > 0 { one_row_for_each_call(log[..log.size - 1], name, call) }
}

test "the steps can move a group over and back" {
  var pair = Pair()
  change = Change { call: CallId(1), tables: ["orders"] }
  for step in [Step.write(change), :hand_over(1), :ship(0), :ship(1)] { pair.step(:legacy, step) }
  for step in [Step.deliver(1), :deliver(0), :deliver(0), :deliver(1)] { pair.step(:modern, step) }
  expect pair.modern.is_owner()

  for step in [Step.write(change), :hand_over(2), :ship(2)] { pair.step(:modern, step) }
  pair.step(:legacy, :deliver(2))
  expect pair.legacy.is_owner() and pair.legacy.rows("orders") == [CallId(1)]
}
