// The rules that a system follows for one group. The old and the new system follow the same ones.
//
// This file has a system's state and its three kinds of step: a message, a timer and a restart.
// What they do about calls, moving and copying is in the parts.
part backend/calls, backend/moving, backend/copying

import ./plan { FunctionId, GroupId, Plan, is_tied }
import ./protocol {
  BackendTimer, Call, Effect, Message, Node, Order, Outbox, Reading, Setup, Stamp,
}
import ./replica { CallId, Change, Replica, Shipment, Side, is_by, other, owner_after }

pub type Backend {
  pub readonly replica: Replica,
  order: Order = Order {},              // The latest that it has heard. This is on disk too.
  pub readonly drains_begun: Size = 0,  // So is this, since an answer can outlive a crash.
  memory: Memory = Memory {},
}
  // Only the owner has calls running, so a group is never given away before it has drained.
  claim @replica.is_owner() or (@memory.running.is_empty() and @memory.phase == :steady)
  claim @replica.is_owner() or @memory.pause_lookups.is_empty()
  claim if @memory.phase == :drained { @memory.running.is_empty() }
  // A call whose change has been made isn't running again.
  claim every id in @memory.running { not @replica.has_run(id) }
  claim every id, _ in @memory.pause_lookups { not @replica.has_run(id) }

// All that a crash wipes.
data Memory {
  phase: Phase = :steady,
  running: Set<CallId> = Set(),  // The calls that a drain waits for.
  // The other running calls, which are lookups that it has taken during the latest pause.
  pause_lookups: Map<CallId, Call> = Map(),
  // Each handover begins a new one, so that a dropped lookup's timer can't end a later try of it.
  tenure: Size = 0,
  // Each function's latest call, while it's running. It will end last, as they all take as long.
  last_calls: Map<FunctionId, LastCall> = Map(),
  confirmed: Size = 0,  // The other system's log is at least this long.
  batches_sent: Size = 0,
  awaited: Batch? = none,         // New changes wait until this is answered.
  limit: Limit? = none,           // The latest pause's, which no later order changes.
  rests_until: Duration? = none,  // A limit ended that pause, and the next can't begin before this.
}

// How far an owner has got with giving the group away. Catching up holds the order that began it.
// Once it has drained, the group stays paused while it waits to hear from the other system.
type Phase = steady | catching_up(since_order: Size) | draining | drained

data LastCall { id: CallId, ends: Duration }
data Limit { length: Duration, runs_out: Duration }

// A complete batch reached the end of the log when it was sent.
data Batch { number: Size, end: Size, is_complete: Bool }

pub fn Backend.new(side: Side) -> Backend { Backend { replica: Replica(side) } }

pub fn Backend.receive(
  edit self,
  setup: Setup,
  now: Duration,
  from: Node,
  message: Message,
  edit out: Outbox,
) {
  // A message never makes a change. It can only bring copies, or lead to a handover.
  claim only_handed_over(old @replica, @replica)
    or (message is :entries(shipments, _) and only_copied(old @replica, @replica, shipments))
  claim adds_no_echo(old out, out, @replica)
  claim stamps_truly(old self, self, old out, out)

  // The group is only given away on an answer to a batch that's stamped as after the latest drain.
  claim if (old @replica).is_owner() and not @replica.is_owner() {
    message is :copied(_, stamp) and stamp.drains_over == old @drains_begun
  }

  // That batch was sent during the pause, or at most a round trip and 40ms before it. An idle group
  // only waits to hear if the answer that begins its pause is later than that.
  claim if (old self).is_serving() and not @is_serving() {
    message is :copied(_, stamp) and @replica.is_owner() == has_to_wait(old self, setup, now, stamp)
  }

  // A pause keeps the limit that it began with, and only ends in a handover with a latency to
  // spare.
  claim begins_no_pause(old self, self) or begins_pause(old self, self, now, out)
  claim if (old self).is_paused() and not @replica.is_owner() {
    has_a_latency_left(old self, setup, now)
  }

  // No message cuts short the time that an owner has to serve after a limit, unless it's a new
  // order with another side or limit. Such an order ends that time.
  claim if (old @replica).is_owner() {
    @memory.rests_until
      == if is_change_of_order(old self, message) { none } else { old @memory.rests_until }
  }

  claim if is_resting(old self, now) { @is_serving() }

  // Each call that starts gets one timer.
  claim times_each_call(old self, self, old out, out)

  // An owner takes any new lookup, even while it's paused. No other call starts in a pause.
  claim if message is :call(call)
      and is_new_lookup(old self, setup, call)
      and (old @replica).is_owner() {
    @is_running(call.id)
  }

  claim every id: CallId {
    if (old self).is_paused() and @is_running(id) and not (old self).is_running(id) {
      message is :call(call) and call.id == id and is_new_lookup(old self, setup, call)
    }
  }

  // An owner tells any router that asks whether it's serving or has paused.
  claim if message is :who_serves and (old @replica).is_owner() {
    out.effects.has(:send(from, if (old self).is_paused() { :paused } else { :serving }))
  }

  // The pause doesn't wait for those lookups, either to end its drain or to hand over.
  claim drain_goes_on(old self, self)
  claim if is_cue_to_hand_over(old self, setup, now, message) { not @replica.is_owner() }

  // They're the only calls that a message can stop, and their routers are told.
  claim refuses_what_it_drops(old self, self, out)

  match message {
    :call(call) => @start_call(setup, now, call, edit out)
    :who_serves => if @replica.is_owner() {
      out.send(from, if @is_paused() { :paused } else { :serving })
    }
    :entries(shipments, stamp) => {
      @apply_entries(setup, shipments, edit out)
      out.send(@peer(), :copied(@replica.log.size, stamp))
    }
    :copied(log_size, stamp) => @confirm(setup, now, log_size, stamp, edit out)
    :order(order) => {
      @learn(order)
      out.send(:console, :noted(order.number))
    }
    else => panic("a system was sent another node's message")
  }

  @follow_order(setup, now, edit out)
  @ship_news(setup, now, edit out)
}

// This takes all of a system's groups, since a call may read tables that move with other groups.
pub fn wake(
  edit system: [Backend],
  group: GroupId,
  setup: Setup,
  now: Duration,
  timer: BackendTimer,
  edit out: Outbox,
) {
  require if timer is :call_ends(call, _) { setup.plan.group_of[call.function] == group }

  // Only a group's owner writes to a table, and only to one of that group's own.
  claim every name: Text {
    if system[group].replica.rows(name) != (old system)[group].replica.rows(name) {
      (old system)[group].replica.is_owner() and setup.plan.groups[group].tables.has(name)
    }
  }

  if system[group].call_ended_by(timer) is some(call) {
    out.note(:ran(call, read_tables(system, setup.plan, call)))
  }

  system[group].wake(setup, now, timer, edit out)
}

pub fn Backend.wake(edit self, setup: Setup, now: Duration, timer: BackendTimer, edit out: Outbox) {
  claim only_made(old @replica, @replica) and is_routine(old out, out, @replica)
  claim stamps_truly(old self, self, old out, out)
  claim @replica.is_owner() == (old @replica).is_owner() and tenure_of(self) == tenure_of(old self)
  claim begins_no_pause(old self, self) and drain_goes_on(old self, self)

  // The timer for a pause's limit ends that pause.
  claim if (old self).is_paused() and timer == :limit_runs_out(old @drains_begun) { @is_serving() }

  // A call that ends adds one row to each table that its function writes, and nothing else changes.
  claim every name: Text {
    if timer is :call_ends(call, tenure)
        and tenure == tenure_of(old self)
        and setup.plan.functions[call.function].writes.has(name) {
      @replica.rows(name) == (old @replica).rows(name) + [call.id]
    } else {
      @replica.rows(name) == (old @replica).rows(name)
    }
  }

  // Only the call whose timer has rung ends.
  claim every id: CallId {
    @is_running(id)
      == ((old self).is_running(id)
        and not (timer is :call_ends(call, tenure)
          and call.id == id
          and tenure == tenure_of(old self)))
  }

  match timer {
    :call_ends(_, _) => if @call_ended_by(timer) is some(call) {
      @finish_call(setup, call, edit out)
    }
    :batch_overdue(number) => if @memory.awaited?.number == number { @probe(setup, now, edit out) }
    :limit_runs_out(drain) => if @is_paused() and drain == @drains_begun {
      @reach_limit(setup, now, edit out)
    }
  }

  @follow_order(setup, now, edit out)
  @ship_news(setup, now, edit out)
}

// Calls that were running have changed nothing, and their routers will send them again.
pub fn Backend.restart(edit self, setup: Setup, now: Duration, edit out: Outbox) {
  claim identical(@replica, old @replica)
  claim is_routine(old out, out, @replica)
  claim stamps_truly(old self, self, old out, out)
  claim every id: CallId { not @is_running(id) }
  claim not @is_paused()

  @memory = Memory {}
  if @replica.is_owner() {
    out.note(:reopened)
    tell_routers(setup, :serving, edit out)
  }

  @follow_order(setup, now, edit out)
  @probe(setup, now, edit out)
}

pub fn Backend.is_running(self, id: CallId) -> Bool {
  @memory.running.has(id) or @memory.pause_lookups.has(id)
}

fn Backend.is_paused(self) -> Bool { @memory.phase is :draining | :drained }
fn Backend.is_serving(self) -> Bool { @replica.is_owner() and not @is_paused() }
fn Backend.peer(self) -> Node { :system(other(@replica.side)) }

fn tell_routers(setup: Setup, message: Message, edit out: Outbox) {
  claim (old out.effects).is_prefix_of(out.effects)
  claim every at in old out.effects.size..out.effects.size {
    out.effects[at] is :send(_, sent) and sent == message
  }

  claim times_no_call(old out, out)

  for router in 0..setup.routers.size { out.send(:router(router), message) }
}

// Terms for the claims

// The log has only gained entries that this system made while it owned the group.
pub spec fn only_made(before: Replica, after: Replica) -> Bool {
  before.side == after.side
    and before.log.is_prefix_of(after.log)
    and every at in before.log.size..after.log.size {
      after.log[at].author == after.side
        and owner_after(after.log, at) == after.side
        and if after.log[at].action is :change(change) {
          every earlier in 0..at { not is_by(after.log[earlier], change.call) }
        }
    }
}

// The log has gained nothing but a handover, if that.
pub spec fn only_handed_over(before: Replica, after: Replica) -> Bool {
  only_made(before, after)
    and (after.log == before.log
      or (after.log.size == before.log.size + 1
        and after.log[before.log.size].action is :handover(_)))
}

// The log has only gained entries from these shipments, each at its own position.
pub spec fn only_copied(before: Replica, after: Replica, shipments: [Shipment]) -> Bool {
  before.side == after.side
    and before.log.is_prefix_of(after.log)
    and every at in before.log.size..after.log.size {
      any shipment in shipments { shipment.position == at and shipment.entry == after.log[at] }
    }
}

// What every step does, unless it starts a call.
pub spec fn is_routine(before: Outbox, after: Outbox, replica: Replica) -> Bool {
  adds_no_echo(before, after, replica) and times_no_call(before, after)
}

pub spec fn adds_no_echo(before: Outbox, after: Outbox, replica: Replica) -> Bool {
  before.effects.is_prefix_of(after.effects)
    and every at in before.effects.size..after.effects.size {
      ships_own_entries(after.effects[at], replica)
    }
}

// It sets no timer to end a call.
pub spec fn times_no_call(before: Outbox, after: Outbox) -> Bool {
  every id: CallId {
    every tenure: Size {
      count_timers(after.effects, id, tenure) == count_timers(before.effects, id, tenure)
    }
  }
}

// It sets one timer for each call that it starts, and only stops a call by ending its tenure.
spec fn times_each_call(
  before: Backend,
  after: Backend,
  sent_before: Outbox,
  sent: Outbox,
) -> Bool {
  tenure_of(before) <= tenure_of(after) and every id: CallId {
    every tenure: Size {
      if tenure >= tenure_of(after) {
        count_timers(sent.effects, id, tenure) - count_timers(sent_before.effects, id, tenure)
          == timers_due(after, id, tenure) - timers_due(before, id, tenure)
      }
    }
  }
}

// The same calls are running, unless it has handed over, which ends its tenure.
spec fn keeps_calls(before: Backend, after: Backend) -> Bool {
  if before.replica.is_owner() and not after.replica.is_owner() {
    tenure_of(after) == tenure_of(before) + 1
  } else {
    tenure_of(after) == tenure_of(before)
      and every id: CallId { after.is_running(id) == before.is_running(id) }
  }
}

spec fn is_new_lookup(backend: Backend, setup: Setup, call: Call) -> Bool {
  setup.plan.functions.get(call.function) is some(function)
    and function.writes.is_empty()
    and not backend.replica.has_run(call.id)
}

// No call joins a drain that has begun, and the drain is over as soon as its own calls have ended.
spec fn drain_goes_on(before: Backend, after: Backend) -> Bool {
  if before.is_paused() and after.is_paused() {
    (every id in after.memory.running { before.memory.running.has(id) })
      and (after.memory.phase == :drained) == after.memory.running.is_empty()
  }
}

// The drain is over, and this answers a batch that was sent since, with time left to hand over.
spec fn is_cue_to_hand_over(
  backend: Backend,
  setup: Setup,
  now: Duration,
  message: Message,
) -> Bool {
  backend.memory.phase == :drained
    and message is :copied(_, stamp)
    and stamp.drains_over == backend.drains_begun
    and has_a_latency_left(backend, setup, now)
}

// A call only stops at the handover, if it was taken during the pause that led to it.
spec fn refuses_what_it_drops(before: Backend, after: Backend, out: Outbox) -> Bool {
  every id: CallId {
    if before.is_running(id) and not after.is_running(id) {
      before.is_paused()
        and not after.replica.is_owner()
        and before.memory.pause_lookups.get(id) is some(call)
        and out.effects.has(:send(:router(call.router), :refused(id)))
    }
  }
}

// Each entry that it ships is in this system's log, and is one that the system made itself.
pub spec fn ships_own_entries(effect: Effect, replica: Replica) -> Bool {
  if effect is :send(_, :entries(shipments, _)) {
    every shipment in shipments {
      shipment.entry.author == replica.side and replica.log.get(shipment.position) == shipment.entry
    }
  }
}

// No drain is forgotten, and no new batch is stamped as after a drain that's still under way.
pub spec fn stamps_truly(
  before: Backend,
  after: Backend,
  sent_before: Outbox,
  sent: Outbox,
) -> Bool {
  before.drains_begun <= after.drains_begun
    and drains_past(before) <= drains_past(after)
    and every at in sent_before.effects.size..sent.effects.size {
      is_stamped_truly(sent.effects[at], after)
    }
}

pub spec fn is_stamped_truly(effect: Effect, backend: Backend) -> Bool {
  if effect is :send(_, :entries(_, stamp)) { stamp.drains_over <= drains_past(backend) }
}

// Whether it's paused, and still has a call to wait for.
pub spec fn is_draining(backend: Backend) -> Bool {
  backend.is_paused() and not backend.memory.running.is_empty()
}

spec fn drains_past(backend: Backend) -> Int {
  backend.drains_begun - if backend.memory.phase == :draining { 1 } else { 0 }
}

// If it's paused afterwards, that's the same pause as before, with the same limit.
spec fn begins_no_pause(before: Backend, after: Backend) -> Bool {
  if after.is_paused() {
    before.is_paused()
      and after.drains_begun == before.drains_begun
      and after.memory.limit == before.memory.limit
  }
}

// A pause begins now, with the limit of the latest order that it has heard, and a timer for that.
// Its drain has all the calls that were running.
spec fn begins_pause(before: Backend, after: Backend, now: Duration, out: Outbox) -> Bool {
  not before.is_paused()
    and after.memory.limit?.length == before.order.limit
    and (if after.memory.limit is some(limit) { limit.runs_out == now + limit.length })
    and is_limit_timed(after, out.effects)
    and after.memory.pause_lookups.is_empty()
    and every id: CallId { after.memory.running.has(id) == before.is_running(id) }
}

spec fn has_to_wait(backend: Backend, setup: Setup, now: Duration, stamp: Stamp) -> Bool {
  not backend.memory.running.is_empty()
    or not backend.memory.pause_lookups.is_empty()
    or now - stamp.sent > setup.latency * 2 + 40ms
}

spec fn is_resting(backend: Backend, now: Duration) -> Bool {
  backend.is_serving() and backend.memory.rests_until is some(until) and now < until
}

spec fn is_change_of_order(backend: Backend, message: Message) -> Bool {
  message is :order(order)
    and order.number > backend.order.number
    and (order.target != backend.order.target or order.limit != backend.order.limit)
}

spec fn has_a_latency_left(backend: Backend, setup: Setup, now: Duration) -> Bool {
  if backend.memory.limit is some(limit) { now + setup.latency <= limit.runs_out }
}

// If it's paused with a limit, one of these is a timer for that pause, set for just that long.
pub spec fn is_limit_timed(backend: Backend, effects: [Effect]) -> Bool {
  if backend.is_paused() and backend.memory.limit is some(limit) {
    any effect in effects {
      effect is :wake(after, :backend(:limit_runs_out(drain)))
        and after == limit.length
        and drain == backend.drains_begun
    }
  }
}

pub spec fn tenure_of(backend: Backend) -> Size { backend.memory.tenure }

// How many timers were set in that tenure to end this call.
pub spec fn count_timers(effects: [Effect], id: CallId, tenure: Size) -> Int {
  effects.count(
    effect => effect is :wake(_, :backend(:call_ends(call, set_in)))
      and call.id == id
      and set_in == tenure
  )
}

// How many there should be, unless that tenure is over.
pub spec fn timers_due(backend: Backend, id: CallId, tenure: Size) -> Int {
  if tenure == tenure_of(backend) and backend.is_running(id) { 1 } else { 0 }
}
