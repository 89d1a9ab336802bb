// How each system sends the other the entries that it has made, a batch at a time.
part of backend

// A system that may be down is only sent this many entries, until it answers.
const probe_size = 16

fn Backend.first_unconfirmed(self) -> Size { max(@memory.confirmed, @replica.own_from) }

// While a move waits for a sign of life, even an empty batch is worth sending, to get an answer.
fn Backend.has_news(self) -> Bool {
  @first_unconfirmed() < @replica.log.size or @memory.phase is :catching_up(_) | :waiting_to_hear
}

// Callers are waiting, so this doesn't wait for an earlier batch to be answered.
fn Backend.ship_at_once(edit self, setup: Setup, now: Duration, edit out: Outbox) {
  @ship(setup, now, @replica.log.size, edit out)
}

fn Backend.ship_news(edit self, setup: Setup, now: Duration, edit out: Outbox) {
  claim is_routine(old out, out, @replica)
  claim stamps_truly(old self, self, old out, out)

  if @memory.awaited is none and @has_news() { @ship(setup, now, @replica.log.size, edit out) }
}

fn Backend.probe(edit self, setup: Setup, now: Duration, edit out: Outbox) {
  @memory.awaited = none
  end = min(@first_unconfirmed() + probe_size, @replica.log.size)
  if @has_news() { @ship(setup, now, end, edit out) }
}

fn Backend.ship(edit self, setup: Setup, now: Duration, end: Size, edit out: Outbox) {
  claim is_routine(old out, out, @replica)
  claim stamps_truly(old self, self, old out, out)

  var shipments = List<Shipment>()
  for position in @first_unconfirmed()..end { shipments.push(@replica.shipment(position)) }
  @memory.batches_sent += 1
  number = @memory.batches_sent
  stamp = Stamp { order: @order.number, drains_over: @drains_over(), batch: number, sent: now }
  out.send(@peer(), :entries(shipments, stamp))

  @memory.awaited = Batch { number, end, is_complete: end == @replica.log.size }
  out.wake(setup.timeout(), :backend(:batch_overdue(number)))
}

fn Backend.apply_entries(edit self, setup: Setup, shipments: [Shipment], edit out: Outbox) {
  claim only_copied(old @replica, @replica, shipments) and is_routine(old out, out, @replica)
  claim @replica.log == old @replica.log or @memory.phase == :steady
  claim stamps_truly(old self, self, old out, out)
  claim if (old @replica).is_owner() { identical(self, old self) }
  claim begins_no_pause(old self, self)

  for shipment in shipments {
    if @replica.is_owner() { break }  // It has every entry, so these are repeats.
    if not @replica.apply(shipment) { continue }
    out.note(:applied(shipment.entry))
    if shipment.entry.action is :handover(number) {
      // Without this, an older order that it still held would send the group straight back.
      @learn(Order { number, target: @replica.side })
      out.note(:took_over)
      tell_routers(setup, :serving, edit out)
    }
  }
}

// Returns whether the other system has all of the batch that's awaited.
fn Backend.confirm(edit self, log_size: Size) -> Bool {
  @memory.confirmed = max(@memory.confirmed, log_size)
  @memory.awaited is some(batch) and batch.end <= log_size
}

// Lets the next batch go, if this answer is to the latest. It's for an owner that asks again and
// again. Any answer would do for an empty batch, and if each brought another, repeats would
// multiply.
fn Backend.ask_again(edit self, stamp: Stamp) {
  if @memory.awaited?.number == stamp.batch { @memory.awaited = none }
}
