// The rules that a system follows for one group. The old and the new system follow the same ones.
//
// This file has a system's state and its three kinds of step: a message, a timer and a restart.
// What they do about calls, moving and copying is in the parts, each with a file of the terms that
// its claims use.
part backend/calls, backend/call_terms
part backend/moving, backend/move_terms
part backend/copying, backend/copy_terms

import ./plan { FunctionId, GroupId, Plan, is_tied }
import ./protocol {
  BackendTimer, Call, Effect, Message, Node, Order, Outbox, Reading, Setup, Stamp,
}
import ./replica { CallId, Change, Replica, Shipment, Side, is_by, other, owner_after }
import ./running_calls { RunningCalls, has_none_in_drain, is_in_drain }

pub type Backend {
  pub readonly replica: Replica,
  order: Order = Order {},              // The latest that it has heard. This is on disk too.
  pub readonly pauses_begun: Size = 0,  // So is this, since an answer can outlive a crash.
  memory: Memory = Memory {},
}
  // Only the owner has calls running, so a group is never given away before it has drained.
  claim @replica.is_owner() or (@memory.running.all.is_empty() and @memory.phase == :steady)
  claim if @memory.phase == :waiting_to_hear { has_none_in_drain(@memory.running) }
  // A call whose change has been made isn't running again.
  claim every id in @memory.running.all { not @replica.has_run(id) }

// All that a crash wipes.
data Memory {
  phase: Phase = :steady,
  running: RunningCalls = RunningCalls(),
  // Each handover begins a new one, so that a dropped lookup's timer can't end a later try of it.
  tenure: Size = 0,
  confirmed: Size = 0,  // The other system's log is at least this long.
  batches_sent: Size = 0,
  awaited: Batch? = none,         // New changes wait until this is answered.
  limit: Limit? = none,           // The latest pause's, which no later order changes.
  rests_until: Duration? = none,  // A limit ended that pause, and the next can't begin before this.
}

// How far an owner has got with giving the group away. Catching up holds the order that began it.
// The owner keeps the group paused in the last two phases, and goes back to steady as it hands
// over.
type Phase = steady | catching_up(since_order: Size) | draining | waiting_to_hear

data Limit { length: Duration, runs_out: Duration }

// A complete batch reached the end of the log when it was sent.
data Batch { number: Size, end: Size, is_complete: Bool }

pub fn Backend.new(side: Side) -> Backend { Backend { replica: Replica(side) } }

pub fn Backend.receive(
  edit self,
  setup: Setup,
  now: Duration,
  from: Node,
  message: Message,
  edit out: Outbox,
) {
  // The log and its copies
  claim makes_no_change(old @replica, @replica, message)
  claim adds_no_echo(old out, out, @replica)

  // Calls
  claim takes_any_lookup(old self, self, setup, message)
  claim takes_only_lookups_in_pause(old self, self, setup, message)
  claim tells_who_serves(old self, from, message, out)
  claim refuses_what_it_drops(old self, self, out)
  claim times_each_call(old self, self, old out, out)

  // Moving
  claim pauses_on_an_answer(old self, self, setup, now, message)
  claim drain_goes_on(old self, self) and stamps_truly(old self, self, old out, out)
  claim hands_over_only_after_drain(old self, self, message)
  claim hands_over_on_cue(old self, self, setup, now, message)
  claim keeps_to_limit(old self, self, setup, now, out)
  claim serves_its_time(old self, self, now, message)

  match message {
    :call(call) => @start_call(setup, now, call, edit out)
    :who_serves => if @replica.is_owner() {
      out.send(from, if @is_paused() { :paused } else { :serving })
    }
    :entries(shipments, stamp) => {
      @apply_entries(setup, shipments, edit out)
      out.send(@peer(), :copied(@replica.log.size, stamp))
    }
    :copied(log_size, stamp) => @hear_answer(setup, now, log_size, stamp, edit out)
    :order(order) => {
      @learn(order)
      out.send(:console, :noted(order.number))
    }
    else => panic("a system was sent another node's message")
  }

  @follow_order(setup, now, edit out)
  @ship_news(setup, now, edit out)
}

// This takes all of a system's groups, since a call may read tables that move with other groups.
pub fn wake(
  edit system: [Backend],
  group: GroupId,
  setup: Setup,
  now: Duration,
  timer: BackendTimer,
  edit out: Outbox,
) {
  require if timer is :call_ends(call, _) { setup.plan.group_of[call.function] == group }

  // Only a group's owner writes to a table, and only to one of that group's own.
  claim every name: Text {
    if system[group].replica.rows(name) != (old system)[group].replica.rows(name) {
      (old system)[group].replica.is_owner() and setup.plan.groups[group].tables.has(name)
    }
  }

  if system[group].call_ended_by(timer) is some(call) {
    out.note(:ran(call, read_tables(system, setup.plan, call)))
  }

  system[group].wake(setup, now, timer, edit out)
}

pub fn Backend.wake(edit self, setup: Setup, now: Duration, timer: BackendTimer, edit out: Outbox) {
  claim only_made(old @replica, @replica) and is_routine(old out, out, @replica)
  claim stamps_truly(old self, self, old out, out)
  claim @replica.is_owner() == (old @replica).is_owner() and tenure_of(self) == tenure_of(old self)
  claim begins_no_pause(old self, self) and drain_goes_on(old self, self)

  // The timer for a pause's limit ends that pause.
  claim if (old self).is_paused() and timer == :limit_runs_out(old @pauses_begun) { @is_serving() }

  // A call that ends adds one row to each table that its function writes, and nothing else changes.
  claim every name: Text {
    if timer is :call_ends(call, tenure)
        and tenure == tenure_of(old self)
        and setup.plan.functions[call.function].writes.has(name) {
      @replica.rows(name) == (old @replica).rows(name) + [call.id]
    } else {
      @replica.rows(name) == (old @replica).rows(name)
    }
  }

  // Only the call whose timer has rung ends.
  claim every id: CallId {
    @is_running(id)
      == ((old self).is_running(id)
        and not (timer is :call_ends(call, tenure)
          and call.id == id
          and tenure == tenure_of(old self)))
  }

  match timer {
    :call_ends(_, _) => if @call_ended_by(timer) is some(call) {
      @finish_call(setup, call, edit out)
    }
    :batch_overdue(number) => if @memory.awaited?.number == number { @probe(setup, now, edit out) }
    :limit_runs_out(pause) => if @is_paused() and pause == @pauses_begun {
      @reach_limit(setup, now, edit out)
    }
  }

  @follow_order(setup, now, edit out)
  @ship_news(setup, now, edit out)
}

// Calls that were running have changed nothing, and their routers will send them again.
pub fn Backend.restart(edit self, setup: Setup, now: Duration, edit out: Outbox) {
  claim identical(@replica, old @replica)
  claim is_routine(old out, out, @replica)
  claim stamps_truly(old self, self, old out, out)
  claim every id: CallId { not @is_running(id) }
  claim not @is_paused()

  @memory = Memory {}
  if @replica.is_owner() {
    out.note(:reopened)
    tell_routers(setup, :serving, edit out)
  }

  @follow_order(setup, now, edit out)
  @probe(setup, now, edit out)
}

pub fn Backend.is_running(self, id: CallId) -> Bool { @memory.running.all.has(id) }

fn Backend.is_paused(self) -> Bool { @memory.phase is :draining | :waiting_to_hear }
fn Backend.is_serving(self) -> Bool { @replica.is_owner() and not @is_paused() }
fn Backend.peer(self) -> Node { :system(other(@replica.side)) }

fn tell_routers(setup: Setup, message: Message, edit out: Outbox) {
  claim (old out.effects).is_prefix_of(out.effects)
  claim every at in old out.effects.size..out.effects.size {
    out.effects[at] is :send(_, sent) and sent == message
  }

  claim times_no_call(old out, out)

  for router in 0..setup.routers.size { out.send(:router(router), message) }
}
