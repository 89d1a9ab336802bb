// Terms for the claims about moving, in the order of a move. Most compare a system before a step
// with the same one after it.
part of backend

// Beginning a pause

// Only an answer begins a pause. The owner then gives the group away at once, unless it has a call
// running, or that answer's batch was sent more than a round trip and 40ms ago.
spec fn pauses_on_an_answer(
  before: Backend,
  after: Backend,
  setup: Setup,
  now: Duration,
  message: Message,
) -> Bool {
  if before.is_serving() and not after.is_serving() {
    message is :copied(_, stamp)
      and after.replica.is_owner() == has_to_wait(before, setup, now, stamp)
  }
}

spec fn has_to_wait(backend: Backend, setup: Setup, now: Duration, stamp: Stamp) -> Bool {
  not backend.memory.running.all.is_empty() or now - stamp.sent > setup.latency * 2 + 40ms
}

// A pause begins now, with the limit of the latest order that it has heard, and a timer for that.
// Its drain has all the calls that were running.
spec fn begins_pause(before: Backend, after: Backend, now: Duration, out: Outbox) -> Bool {
  not before.is_paused()
    and after.memory.limit?.length == before.order.limit
    and (if after.memory.limit is some(limit) { limit.runs_out == now + limit.length })
    and is_limit_timed(after, out.effects)
    and after.memory.running.pause_lookups.is_empty()
    and every id: CallId {
      is_in_drain(after.memory.running, id) == before.is_running(id)
    }
}

// If it's paused afterwards, that's the same pause as before, with the same limit.
spec fn begins_no_pause(before: Backend, after: Backend) -> Bool {
  if after.is_paused() {
    before.is_paused()
      and after.pauses_begun == before.pauses_begun
      and after.memory.limit == before.memory.limit
  }
}

// The drain

// No call joins a drain that has begun, and the drain is over as soon as its own calls have ended.
spec fn drain_goes_on(before: Backend, after: Backend) -> Bool {
  if before.is_paused() and after.is_paused() {
    (every id: CallId {
      if is_in_drain(after.memory.running, id) { is_in_drain(before.memory.running, id) }
    }) and (after.memory.phase == :waiting_to_hear) == has_none_in_drain(after.memory.running)
  }
}

// Whether it's paused, and still has a call to wait for.
pub spec fn waits_for_calls(backend: Backend) -> Bool {
  backend.is_paused() and not has_none_in_drain(backend.memory.running)
}

// No pause is forgotten, and no new batch is stamped as after a drain that's still under way.
pub spec fn stamps_truly(
  before: Backend,
  after: Backend,
  sent_before: Outbox,
  sent: Outbox,
) -> Bool {
  before.pauses_begun <= after.pauses_begun
    and drains_past(before) <= drains_past(after)
    and every at in sent_before.effects.size..sent.effects.size {
      is_stamped_truly(sent.effects[at], after)
    }
}

pub spec fn is_stamped_truly(effect: Effect, backend: Backend) -> Bool {
  if effect is :send(_, :entries(_, stamp)) { stamp.drains_over <= drains_past(backend) }
}

spec fn drains_past(backend: Backend) -> Int {
  backend.pauses_begun - if backend.memory.phase == :draining { 1 } else { 0 }
}

// Handing over

// The group is only given away on an answer to a batch that's stamped as after the latest drain.
spec fn hands_over_only_after_drain(before: Backend, after: Backend, message: Message) -> Bool {
  if before.replica.is_owner() and not after.replica.is_owner() {
    message is :copied(_, stamp) and stamp.drains_over == before.pauses_begun
  }
}

// Once the drain is over, any such answer that leaves time to hand over gives the group away,
// whatever lookups are running.
spec fn hands_over_on_cue(
  before: Backend,
  after: Backend,
  setup: Setup,
  now: Duration,
  message: Message,
) -> Bool {
  if before.memory.phase == :waiting_to_hear
      and message is :copied(_, stamp)
      and stamp.drains_over == before.pauses_begun
      and has_a_latency_left(before, setup, now) {
    not after.replica.is_owner()
  }
}

// Limits

// A pause keeps the limit that it began with, and only ends in a handover with a latency to spare.
spec fn keeps_to_limit(
  before: Backend,
  after: Backend,
  setup: Setup,
  now: Duration,
  out: Outbox,
) -> Bool {
  (begins_no_pause(before, after) or begins_pause(before, after, now, out))
    and if before.is_paused() and not after.replica.is_owner() {
      has_a_latency_left(before, setup, now)
    }
}

spec fn has_a_latency_left(backend: Backend, setup: Setup, now: Duration) -> Bool {
  if backend.memory.limit is some(limit) { now + setup.latency <= limit.runs_out }
}

// If it's paused with a limit, one of these is a timer for that pause, set for just that long.
pub spec fn is_limit_timed(backend: Backend, effects: [Effect]) -> Bool {
  if backend.is_paused() and backend.memory.limit is some(limit) {
    any effect in effects {
      effect is :wake(after, :backend(:limit_runs_out(pause)))
        and after == limit.length
        and pause == backend.pauses_begun
    }
  }
}

// No message cuts short the time that an owner has to serve after a limit, unless it's a new order
// with another side or limit. Such an order ends that time.
spec fn serves_its_time(before: Backend, after: Backend, now: Duration, message: Message) -> Bool {
  (if is_resting(before, now) { after.is_serving() })
    and if before.replica.is_owner() {
      after.memory.rests_until
        == if is_change_of_order(before, message) { none } else { before.memory.rests_until }
    }
}

spec fn is_resting(backend: Backend, now: Duration) -> Bool {
  backend.is_serving() and backend.memory.rests_until is some(until) and now < until
}

spec fn is_change_of_order(backend: Backend, message: Message) -> Bool {
  message is :order(order)
    and order.number > backend.order.number
    and (order.target != backend.order.target or order.limit != backend.order.limit)
}
