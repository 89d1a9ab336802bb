// The rules that a system follows for one group. The old and the new system follow the same ones.
//
// When the team wants a group elsewhere, its owner lets the other system catch up, stops taking
// calls, waits for those that are running, and hands over. A retreat is the same move the other
// way.
import ./plan { GroupId, Plan, is_tied }
import ./protocol { BackendTimer, Call, Message, Node, Order, Outbox, Reading, Setup }
import ./replica { CallId, Change, Replica, Shipment, Side, other }

// A system that may be down is only sent this many entries, until it answers.
const probe_size = 16

pub type Backend {
  pub readonly replica: Replica,
  order: Order = Order {},  // The latest that it has heard. This is on disk too.
  memory: Memory = Memory {},
}
  // Only the owner has calls running, so a group is never given away before it has drained.
  claim @replica.is_owner() or (@memory.running.is_empty() and @memory.phase == :steady)
  // A call whose change has been made isn't running again.
  claim every id in @memory.running { not @replica.has_run(id) }

// All that a crash wipes.
data Memory {
  phase: Phase = :steady,
  running: Set<CallId> = Set(),
  confirmed: Size = 0,  // The other system's log is at least this long.
  batches_sent: Size = 0,
  awaited: Batch? = none,  // New changes wait until this is answered.
}

// How far an owner has got with giving the group away.
type Phase = steady | catching_up | draining

// A complete batch reached the end of the log when it was sent.
data Batch { number: Size, end: Size, is_complete: Bool }

pub fn Backend.new(side: Side) -> Backend { Backend { replica: Replica(side) } }

pub fn Backend.receive(edit self, setup: Setup, from: Node, message: Message, edit out: Outbox) {
  match message {
    :call(call) => @start_call(setup, call, edit out)
    :who_serves => if @is_serving() { out.send(from, :serving) }
    :entries(shipments) => @apply_entries(setup, shipments, edit out)
    :copied(log_size) => @confirm(setup, log_size, edit out)
    :order(order) => {
      @learn(order)
      out.send(:console, :noted(order.number))
    }
    else => panic("a system was sent another node's message")
  }

  @follow_order(setup, edit out)
  @ship_news(setup, edit out)
}

// This takes all of a system's groups, since a call may read tables that move with other groups.
pub fn wake(
  edit system: [Backend],
  group: GroupId,
  setup: Setup,
  timer: BackendTimer,
  edit out: Outbox,
) {
  if timer is :call_ends(call) { out.note(:ran(call, read_tables(system, setup.plan, call))) }
  system[group].wake(setup, timer, edit out)
}

fn Backend.wake(edit self, setup: Setup, timer: BackendTimer, edit out: Outbox) {
  match timer {
    :call_ends(call) => @finish_call(setup, call, edit out)
    :batch_overdue(number) => if @memory.awaited?.number == number { @probe(setup, edit out) }
  }

  @follow_order(setup, edit out)
  @ship_news(setup, edit out)
}

// Calls that were running have changed nothing, and their routers will send them again.
pub fn Backend.restart(edit self, setup: Setup, edit out: Outbox) {
  claim identical(@replica, old @replica)

  @memory = Memory {}
  if @replica.is_owner() {
    out.note(:reopened)
    tell_routers(setup, :serving, edit out)
  }

  @follow_order(setup, edit out)
  @probe(setup, edit out)
}

pub fn Backend.is_running(self, id: CallId) -> Bool { @memory.running.has(id) }
fn Backend.is_serving(self) -> Bool { @replica.is_owner() and @memory.phase != :draining }
fn Backend.peer(self) -> Node { :system(other(@replica.side)) }

fn tell_routers(setup: Setup, message: Message, edit out: Outbox) {
  for router in 0..setup.routers.size { out.send(:router(router), message) }
}

// Running calls

fn Backend.start_call(edit self, setup: Setup, call: Call, edit out: Outbox) {
  if @is_running(call.id) { return }
  if @replica.has_run(call.id) {
    out.send(:router(call.router), :done(call.id))
  } else if @is_serving() {
    @memory.running.add(call.id)
    out.wake(setup.plan.functions[call.function].takes, :backend(:call_ends(call)))
  } else {
    out.send(:router(call.router), :refused(call.id))
  }
}

fn read_tables(system: [Backend], plan: Plan, call: Call) -> List<Reading> {
  // A table that the function writes or needs current is read from the function's own group.
  claim every reading in result {
    if is_tied(plan.functions[call.function], reading.name) {
      reading.rows == system[plan.group_of[call.function]].replica.rows(reading.name).size
    }
  }

  function = plan.functions[call.function]
  (function.tied_tables() + function.reads).map(name => match plan.group_of_table.get(name) {
    some(group) => Reading { name, rows: system[group].replica.rows(name).size }
    none => Reading { name, rows: 0 }  // No function writes it.
  })
}

// A call does all of its reading and writing as it ends, in one transaction.
fn Backend.finish_call(edit self, setup: Setup, call: Call, edit out: Outbox) {
  require @is_running(call.id)

  function = setup.plan.functions[call.function]
  if not function.writes.is_empty() {
    @replica.write(Change { call: call.id, tables: function.writes })
  }

  @memory.running.swap_remove(call.id)
  out.send(:router(call.router), :done(call.id))
}

// Moving the group

fn Backend.learn(edit self, order: Order) {
  if order.number > @order.number { @order = order }
}

fn Backend.follow_order(edit self, setup: Setup, edit out: Outbox) {
  if not @replica.is_owner() { return }
  if @order.target == @replica.side {
    if @memory.phase != :steady { out.note(:called_off) }
    if @memory.phase == :draining { tell_routers(setup, :serving, edit out) }
    @memory.phase = :steady
    return
  }

  match @memory.phase {
    :steady => @memory.phase = :catching_up
    :catching_up => {}  // This ends in `confirm`.
    :draining => if @memory.running.is_empty() {
      @replica.hand_over(@order.number)
      @memory.phase = :steady
      out.note(:handed_over)

      // Callers are waiting, so don't wait for an earlier batch to be answered.
      @ship(setup, @replica.log.size, edit out)
    }
  }
}

// Copying the log

fn Backend.first_unconfirmed(self) -> Size { max(@memory.confirmed, @replica.own_from) }

// While catching up, even an empty batch is worth sending, since its answer is a sign of life.
fn Backend.has_news(self) -> Bool {
  @first_unconfirmed() < @replica.log.size or @memory.phase == :catching_up
}

fn Backend.ship_news(edit self, setup: Setup, edit out: Outbox) {
  if @memory.awaited is none and @has_news() { @ship(setup, @replica.log.size, edit out) }
}

fn Backend.probe(edit self, setup: Setup, edit out: Outbox) {
  @memory.awaited = none
  end = min(@first_unconfirmed() + probe_size, @replica.log.size)
  if @has_news() { @ship(setup, end, edit out) }
}

fn Backend.ship(edit self, setup: Setup, end: Size, edit out: Outbox) {
  var shipments = List<Shipment>()
  for position in @first_unconfirmed()..end { shipments.push(@replica.shipment(position)) }
  out.send(@peer(), :entries(shipments))

  @memory.batches_sent += 1
  number = @memory.batches_sent
  @memory.awaited = Batch { number, end, is_complete: end == @replica.log.size }
  out.wake(setup.timeout(), :backend(:batch_overdue(number)))
}

fn Backend.apply_entries(edit self, setup: Setup, shipments: [Shipment], edit out: Outbox) {
  for shipment in shipments {
    if @replica.is_owner() { break }  // It has every entry, so these are repeats.
    if not @replica.apply(shipment) { continue }
    out.note(:applied(shipment.entry))
    if shipment.entry.action is :handover(number) {
      // Without this, an older order that it still held would send the group straight back.
      @learn(Order { number, target: @replica.side })
      out.note(:took_over)
      tell_routers(setup, :serving, edit out)
    }
  }

  out.send(@peer(), :copied(@replica.log.size))
}

fn Backend.confirm(edit self, setup: Setup, log_size: Size, edit out: Outbox) {
  @memory.confirmed = max(@memory.confirmed, log_size)
  batch = @memory.awaited else return
  if log_size < batch.end { return }
  @memory.awaited = none

  // The pause only starts once the other system is up and nearly level, so that it's short.
  if @memory.phase == :catching_up and batch.is_complete {
    @memory.phase = :draining
    out.note(:draining(@memory.running.size))
    tell_routers(setup, :paused, edit out)
  }
}
