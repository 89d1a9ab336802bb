// How an owner gives its group away.
//
// When the team wants a group elsewhere, its owner lets the other system catch up, and then pauses:
// it takes no more calls but lookups. The pause has three stages. The owner drains the calls that
// were running, waits to hear that the other system is still up, and hands over. A retreat is the
// same move the other way.
//
// If the order has a limit, the owner only pauses when its running calls will end in time, and
// serves again if it still has the group when the limit runs out.
part of backend

fn Backend.learn(edit self, order: Order) {
  if order.number <= @order.number { return }
  if (order.target, order.limit) != (@order.target, @order.limit) { @memory.rests_until = none }
  @order = order
}

fn Backend.follow_order(edit self, setup: Setup, now: Duration, edit out: Outbox) {
  claim identical(@replica, old @replica) and is_routine(old out, out, @replica)
  claim stamps_truly(old self, self, old out, out)
  claim begins_no_pause(old self, self)

  if not @replica.is_owner() { return }
  if @order.target == @replica.side {
    if @memory.phase != :steady { out.note(:called_off) }
    if @is_paused() { tell_routers(setup, :serving, edit out) }
    @memory.phase = :steady
    return
  }

  match @memory.phase {
    :steady => @memory.phase = :catching_up(@order.number)
    :catching_up(_) | :waiting_to_hear => {}  // These end in `hear_answer`.
    :draining => if @memory.running.is_drained() { @wait_to_hear(setup, now, edit out) }
  }
}

// The other system's answers are what take a move from catching up to a pause, and to a handover.
fn Backend.hear_answer(
  edit self,
  setup: Setup,
  now: Duration,
  log_size: Size,
  stamp: Stamp,
  edit out: Outbox,
) {
  spec answer = Message.copied(log_size, stamp)
  claim only_handed_over(old @replica, @replica) and is_routine(old out, out, @replica)
  claim keeps_calls(old self, self) and refuses_what_it_drops(old self, self, out)
  claim pauses_on_an_answer(old self, self, setup, now, answer)
  claim stamps_truly(old self, self, old out, out)
  claim hands_over_only_after_drain(old self, self, answer)
  claim hands_over_on_cue(old self, self, setup, now, answer)
  claim keeps_to_limit(old self, self, setup, now, out)
  claim serves_its_time(old self, self, now, answer)

  has_batch = @confirm(log_size)
  if @may_hand_over(setup, now, stamp) {
    @hand_over(setup, now, edit out)
  } else if has_batch and @has_caught_up(stamp) {
    @pause_or_put_off(setup, now, stamp, edit out)
  } else if has_batch {
    @memory.awaited = none
  }
}

// An answer may have been on its way for any time, so it's only a sign of life if its batch was
// sent since the latest drain. That goes for a move that begins anew after a crash, too.
fn Backend.is_since_drain(self, stamp: Stamp) -> Bool { stamp.drains_over == @pauses_begun }

// So that the pause is short, it only begins once the other system is nearly level, and has been up
// since the order. This is for an answer that confirms the awaited batch.
fn Backend.has_caught_up(self, stamp: Stamp) -> Bool {
  @memory.phase is :catching_up(since_order)
    and stamp.order >= since_order
    and @is_since_drain(stamp)
    and @memory.awaited?.is_complete == true
}

fn Backend.pause_or_put_off(
  edit self,
  setup: Setup,
  now: Duration,
  stamp: Stamp,
  edit out: Outbox,
) {
  proved require @memory.phase is :catching_up(_)

  if @has_to_serve(now) {
    @ask_again(stamp)
    return
  }

  too_long = @too_long_for_limit(setup, now)
  if too_long.is_empty() {
    @memory.awaited = none
    @begin_pause(setup, now, stamp, edit out)
  } else {
    out.note(:put_off(too_long))
    @ask_again(stamp)
  }
}

fn Backend.has_to_serve(self, now: Duration) -> Bool {
  @memory.rests_until is some(until) and now < until
}

// The functions whose running calls wouldn't end in time, if a pause began now.
fn Backend.too_long_for_limit(self, setup: Setup, now: Duration) -> List<FunctionId> {
  limit = @order.limit else return []

  // After the drain, it takes a round trip to hear from the other system, and a trip to hand over.
  @memory.running.outlasting(now + limit - setup.latency * 3)
}

// A pause begins at the drain, the wait to hear or the handover, whichever is the first that it
// needs. The stamp is that of the answer that begins it.
fn Backend.begin_pause(edit self, setup: Setup, now: Duration, stamp: Stamp, edit out: Outbox) {
  proved require @replica.is_owner() and not @is_paused()
  claim only_handed_over(old @replica, @replica) and is_routine(old out, out, @replica)
  claim stamps_truly(old self, self, old out, out)
  claim not @is_paused() or begins_pause(old self, self, now, out)
  claim keeps_calls(old self, self) and refuses_what_it_drops(old self, self, out)
  claim @replica.is_owner() == has_to_wait(old self, setup, now, stamp)

  @memory.running.begin_drain()
  @pauses_begun += 1
  @memory.phase = :draining
  @memory.limit = @order.limit.map(length => Limit { length, runs_out: now + length })
  out.note(:pause_began(@memory.running.all.size, @order.limit))
  tell_routers(setup, :paused, edit out)

  if not @memory.running.is_drained() {
    @set_limit_timer(edit out)
  } else if is_overdue(setup, now, stamp) {
    @set_limit_timer(edit out)
    @wait_to_hear(setup, now, edit out)
  } else {
    @hand_over(setup, now, edit out)
  }
}

// The other system may have gone down long before such an answer came.
fn is_overdue(setup: Setup, now: Duration, stamp: Stamp) -> Bool {
  now - stamp.sent > setup.timeout()
}

fn Backend.set_limit_timer(self, edit out: Outbox) {
  if @order.limit is some(length) { out.wake(length, :backend(:limit_runs_out(@pauses_begun))) }
}

// With no call left to drain, the owner asks for a sign of life, and stays paused until it has one.
fn Backend.wait_to_hear(edit self, setup: Setup, now: Duration, edit out: Outbox) {
  proved require @is_paused() and has_none_in_drain(@memory.running)

  @memory.phase = :waiting_to_hear
  out.note(:drained)
  @ship_at_once(setup, now, edit out)
}

// The order stands, so `follow_order` then goes back to catching up.
fn Backend.reach_limit(edit self, setup: Setup, now: Duration, edit out: Outbox) {
  limit = @memory.limit else panic("only a pause with a limit sets a timer for it")
  @memory.phase = :steady
  @memory.rests_until = now + limit.length
  out.note(:reached_limit)
  tell_routers(setup, :serving, edit out)
}

// Each pause has one drain, which may have no calls. It's over once its last call has ended, or a
// retreat, a crash or a limit has cut it short.
fn Backend.drains_over(self) -> Size {
  if @memory.phase == :draining { @pauses_begun - 1 } else { @pauses_begun }
}

fn Backend.may_hand_over(self, setup: Setup, now: Duration, stamp: Stamp) -> Bool {
  @memory.phase == :waiting_to_hear
    and @is_since_drain(stamp)
    and @has_time_to_hand_over(setup, now)
}

// A handover can't be taken back, and takes a latency to arrive.
fn Backend.has_time_to_hand_over(self, setup: Setup, now: Duration) -> Bool {
  limit = @memory.limit else return true
  now + setup.latency <= limit.runs_out
}

fn Backend.hand_over(edit self, setup: Setup, now: Duration, edit out: Outbox) {
  proved require @replica.is_owner() and has_none_in_drain(@memory.running)
  claim only_handed_over(old @replica, @replica) and is_routine(old out, out, @replica)
  claim stamps_truly(old self, self, old out, out)
  claim not @replica.is_owner() and keeps_calls(old self, self)
  claim every id, call in old @memory.running.pause_lookups {
    out.effects.has(:send(:router(call.router), :refused(id)))
  }

  @drop_lookups(edit out)
  @memory.phase = :steady
  @replica.hand_over(@order.number)
  out.note(:handed_over)
  @ship_at_once(setup, now, edit out)
}
