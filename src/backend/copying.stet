// How each system sends the other the entries that it has made, a batch at a time.
part of backend

// A system that may be down is only sent this many entries, until it answers.
const probe_size = 16

fn Backend.first_unconfirmed(self) -> Size { max(@memory.confirmed, @replica.own_from) }

// While a move waits for a sign of life, even an empty batch is worth sending, to get an answer.
fn Backend.has_news(self) -> Bool {
  @first_unconfirmed() < @replica.log.size or @memory.phase is :catching_up(_) | :drained
}

// Callers are waiting, so this doesn't wait for an earlier batch to be answered.
fn Backend.ship_at_once(edit self, setup: Setup, now: Duration, edit out: Outbox) {
  @ship(setup, now, @replica.log.size, edit out)
}

fn Backend.ship_news(edit self, setup: Setup, now: Duration, edit out: Outbox) {
  claim is_routine(old out, out, @replica)
  claim stamps_truly(old self, self, old out, out)

  if @memory.awaited is none and @has_news() { @ship(setup, now, @replica.log.size, edit out) }
}

fn Backend.probe(edit self, setup: Setup, now: Duration, edit out: Outbox) {
  @memory.awaited = none
  end = min(@first_unconfirmed() + probe_size, @replica.log.size)
  if @has_news() { @ship(setup, now, end, edit out) }
}

fn Backend.ship(edit self, setup: Setup, now: Duration, end: Size, edit out: Outbox) {
  claim is_routine(old out, out, @replica)
  claim stamps_truly(old self, self, old out, out)

  var shipments = List<Shipment>()
  for position in @first_unconfirmed()..end { shipments.push(@replica.shipment(position)) }
  @memory.batches_sent += 1
  number = @memory.batches_sent
  stamp = Stamp { order: @order.number, drains_over: @drains_over(), batch: number, sent: now }
  out.send(@peer(), :entries(shipments, stamp))

  @memory.awaited = Batch { number, end, is_complete: end == @replica.log.size }
  out.wake(setup.timeout(), :backend(:batch_overdue(number)))
}

fn Backend.apply_entries(edit self, setup: Setup, shipments: [Shipment], edit out: Outbox) {
  claim only_copied(old @replica, @replica, shipments) and is_routine(old out, out, @replica)
  claim @replica.log == old @replica.log or @memory.phase == :steady
  claim stamps_truly(old self, self, old out, out)
  claim if (old @replica).is_owner() { identical(self, old self) }
  claim begins_no_pause(old self, self)

  for shipment in shipments {
    if @replica.is_owner() { break }  // It has every entry, so these are repeats.
    if not @replica.apply(shipment) { continue }
    out.note(:applied(shipment.entry))
    if shipment.entry.action is :handover(number) {
      // Without this, an older order that it still held would send the group straight back.
      @learn(Order { number, target: @replica.side })
      out.note(:took_over)
      tell_routers(setup, :serving, edit out)
    }
  }
}

fn Backend.confirm(
  edit self,
  setup: Setup,
  now: Duration,
  log_size: Size,
  stamp: Stamp,
  edit out: Outbox,
) {
  spec answer = Message.copied(log_size, stamp)
  claim only_handed_over(old @replica, @replica) and is_routine(old out, out, @replica)
  claim keeps_calls(old self, self) and refuses_what_it_drops(old self, self, out)
  claim pauses_on_an_answer(old self, self, setup, now, answer)
  claim stamps_truly(old self, self, old out, out)
  claim hands_over_only_after_drain(old self, self, answer)
  claim hands_over_on_cue(old self, self, setup, now, answer)
  claim keeps_to_limit(old self, self, setup, now, out)
  claim serves_its_time(old self, self, now, answer)

  @memory.confirmed = max(@memory.confirmed, log_size)

  // An answer may have been on its way for any time, so it's only a sign of life if its batch was
  // sent since the latest drain. That goes for a move that begins anew after a crash, too.
  is_since_drain = stamp.drains_over == @drains_begun
  if @memory.phase == :drained and is_since_drain and @has_time_to_hand_over(setup, now) {
    @hand_over(setup, now, edit out)
    return
  }

  batch = @memory.awaited else return
  if log_size < batch.end { return }

  // So that the pause is short, it only starts once the other system is nearly level, and has been
  // up since the order.
  is_ready = @memory.phase is :catching_up(since_order)
    and stamp.order >= since_order
    and is_since_drain
    and batch.is_complete
  if is_ready and @is_held_back(setup, now, edit out) {
    // Any answer would do for an empty batch. If each brought another, repeats would multiply.
    if stamp.batch == batch.number { @memory.awaited = none }
    return
  }

  @memory.awaited = none
  if is_ready { @start_drain(setup, now, stamp, edit out) }
}
