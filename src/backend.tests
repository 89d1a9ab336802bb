import ./helpers { call, lookup, new_system, sent_to, shop, shop_with_lookup }

const router: Node = :router(0)

fn Backend.hear(edit self, from: Node, message: Message, now: Duration = 0s) -> Outbox {
  var out = Outbox {}
  @receive(shop_with_lookup(), now, from, message, edit out)
  out
}

fn Backend.ring(edit self, timer: BackendTimer, now: Duration = 0s) -> Outbox {
  var out = Outbox {}
  @wake(shop_with_lookup(), now, timer, edit out)
  out
}

// Delivers the one message that the other system has just sent to this one.
fn Backend.hear_peer(edit self, sent: Outbox, now: Duration = 0s) -> Outbox {
  messages = sent_to(:system(@replica.side), sent)
  expect messages.size == 1
  @hear(@peer(), messages[0], now)
}

fn Backend.run_call(edit self, id: Int) -> Outbox {
  _ = @hear(router, :call(call(id)))
  @ring(:call_ends(call(id), 0))
}

test "only the owner takes calls" {
  var legacy = Backend(:legacy), modern = Backend(:modern)
  expect sent_to(router, legacy.hear(router, :who_serves)) == [:serving]
  expect modern.hear(router, :who_serves).effects.is_empty()
  expect modern.hear(router, :call(call(1))).effects == [:send(router, :refused(CallId(1)))]
}

test "a repeated call is answered by either system, and isn't run again" {
  var legacy = Backend(:legacy), modern = Backend(:modern)
  _ = legacy.hear(router, :call(call(1)))
  expect legacy.hear(router, :call(call(1))).effects.is_empty()
  _ = modern.hear_peer(legacy.ring(:call_ends(call(1), 0)))
  expect legacy.hear(router, :call(call(1))).effects == [:send(router, :done(CallId(1)))]
  expect modern.hear(router, :call(call(1))).effects == [:send(router, :done(CallId(1)))]
}

test "a copied change is acknowledged, and isn't sent back" {
  var legacy = Backend(:legacy), modern = Backend(:modern)
  expect sent_to(modern.peer(), modern.hear_peer(legacy.run_call(1)))
    == [:copied(1, Stamp { batch: 1 })]
}

test "after a timeout or a crash, a short batch goes first, and its answer brings the rest" {
  var legacy = Backend(:legacy), modern = Backend(:modern), probe = Outbox {}
  for id in 1..=40 { _ = legacy.run_call(id) }
  if each(true, false) {
    legacy.restart(shop(), 0s, edit probe)
  } else {
    probe = legacy.ring(:batch_overdue(1))
  }

  answer = modern.hear_peer(probe)
  expect modern.replica.log.size == probe_size
  last_answer = modern.hear_peer(legacy.hear_peer(answer))
  expect modern.replica.rows("orders").size == 40
  expect sent_to(new_system, legacy.hear_peer(last_answer)).is_empty()
}

fn Backend.hear_order(edit self, number: Size, target: Side, limit: Duration? = none) -> Outbox {
  @hear(:console, :order(Order { number, target, limit }))
}

// Orders a move, and lets the owner hear that the other system is level.
fn order_pause(edit owner: Backend, edit heir: Backend, order: Size) -> Outbox {
  answer = heir.hear_peer(owner.hear_order(order, heir.replica.side))
  owner.hear_peer(answer)
}

test "the owner goes on serving until the other system answers" {
  var legacy = Backend(:legacy)
  expect sent_to(:console, legacy.hear_order(1, :modern)) == [:noted(1)]
  expect sent_to(new_system, legacy.ring(:batch_overdue(1)))
    == [:entries([], Stamp { order: 1, batch: 2 })]
  expect legacy.is_serving()
}

test "an answer from before the order doesn't begin the pause, and a second order doesn't delay it" {
  var legacy = Backend(:legacy), modern = Backend(:modern)
  early_answer = modern.hear_peer(legacy.run_call(1))
  _ = legacy.hear_order(1, :modern)
  question = legacy.hear_peer(early_answer)
  expect legacy.is_serving()

  _ = legacy.hear_order(2, :modern)
  expect sent_to(router, legacy.hear_peer(modern.hear_peer(question))) == [:paused]
}

test "a move refuses new calls, waits for running ones, and reverses the copying" {
  var legacy = Backend(:legacy), modern = Backend(:modern)
  _ = legacy.hear(router, :call(call(1)))
  expect sent_to(router, order_pause(edit legacy, edit modern, 1)) == [:paused]
  expect sent_to(router, legacy.hear(router, :call(call(2)))) == [:refused(CallId(2))]
  expect legacy.replica.is_owner()

  answer = modern.hear_peer(legacy.ring(:call_ends(call(1), 0)))
  expect legacy.replica.is_owner()
  expect sent_to(router, legacy.hear(router, :call(call(2)))) == [:refused(CallId(2))]

  expect sent_to(router, modern.hear_peer(legacy.hear_peer(answer))) == [:serving]
  expect modern.is_serving() and not legacy.replica.is_owner()
  _ = legacy.hear_peer(modern.run_call(2))
  expect legacy.replica.rows("orders") == [CallId(1), CallId(2)]
}

test "a retreat during the drain calls the move off, and a late repeat doesn't revive it" {
  var legacy = Backend(:legacy), modern = Backend(:modern)
  _ = legacy.hear(router, :call(call(1)))
  _ = order_pause(edit legacy, edit modern, 1)
  expect sent_to(router, legacy.hear_order(2, :legacy)) == [:serving]
  _ = legacy.hear_order(1, :modern)
  _ = legacy.ring(:call_ends(call(1), 0))
  expect legacy.is_serving() and legacy.memory.phase == :steady
}

test "a handover overrides an older order that the new owner still holds" {
  var legacy = Backend(:legacy), modern = Backend(:modern)
  _ = modern.hear_order(2, :legacy)
  handover = order_pause(edit legacy, edit modern, 3)
  _ = modern.hear_peer(handover)
  expect modern.is_serving() and modern.memory.phase == :steady
}

test "an order and a handover both survive a crash" {
  var legacy = Backend(:legacy), modern = Backend(:modern), first = Outbox {}, second = Outbox {}
  _ = legacy.hear_order(1, :modern)
  legacy.restart(shop(), 0s, edit first)
  _ = legacy.hear_peer(modern.hear_peer(first))
  legacy.restart(shop(), 0s, edit second)
  expect not legacy.is_serving() and not modern.is_serving()
  _ = modern.hear_peer(second)
  expect modern.is_serving()
}

test "an owner applies no entry, and still acknowledges what it holds" {
  var legacy = Backend(:legacy), stranger = Replica(:legacy)
  _ = legacy.hear(router, :call(call(1)))
  stranger.hand_over(1)
  expect sent_to(new_system, legacy.hear(new_system, :entries([stranger.shipment(0)], Stamp {})))
    == [:copied(0, Stamp {})]
  expect legacy.is_serving() and legacy.is_running(CallId(1))
}

test "the batch that ends a drain is sent at once, though an earlier batch hasn't been answered" {
  var legacy = Backend(:legacy), modern = Backend(:modern)
  for id in [1, 2] { _ = legacy.hear(router, :call(call(id))) }
  _ = order_pause(edit legacy, edit modern, 1)
  _ = legacy.ring(:call_ends(call(1), 0))
  answer = modern.hear_peer(legacy.ring(:call_ends(call(2), 0)))
  _ = modern.hear_peer(legacy.hear_peer(answer))
  expect modern.is_serving() and modern.replica.rows("orders") == [CallId(1), CallId(2)]
}

test "an answer from before the drain's last call doesn't give the group away, even after a crash" {
  var legacy = Backend(:legacy), modern = Backend(:modern), ignored = Outbox {}
  for id in [1, 2] { _ = legacy.hear(router, :call(call(id))) }
  _ = order_pause(edit legacy, edit modern, 1)
  early_answer = modern.hear_peer(legacy.ring(:call_ends(call(1), 0)))
  (ends, crashes) = each((true, false), (true, true), (false, true))
  if ends { _ = legacy.ring(:call_ends(call(2), 0)) }
  if crashes { legacy.restart(shop(), 0s, edit ignored) }
  _ = legacy.hear_peer(early_answer)
  expect legacy.replica.is_owner() and legacy.is_serving() == crashes
}

test "an idle group is handed over at once unless the answer is overdue, even after a crash" {
  var legacy = Backend(:legacy), modern = Backend(:modern), ignored = Outbox {}
  answer = modern.hear_peer(legacy.hear_order(1, :modern))
  if each(true, false) { legacy.restart(shop(), 40ms, edit ignored) }
  (now, waits) = each((50ms, false), (51ms, true))
  _ = legacy.hear_peer(answer, now)
  expect legacy.replica.is_owner() == waits and not legacy.is_serving()
}

test "an idle owner's wait ends on any answer to a batch sent since it began, and on no other" {
  var legacy = Backend(:legacy), modern = Backend(:modern)
  first = modern.hear_peer(legacy.hear_order(1, :modern))
  second = modern.hear_peer(legacy.ring(:batch_overdue(1), 50ms))
  question = legacy.hear_peer(first, 55ms)
  _ = legacy.hear_peer(second, 60ms)
  expect legacy.is_paused()
  _ = legacy.hear_peer(modern.hear_peer(question), 10s)
  expect not legacy.replica.is_owner()
}

// Pauses at 0ms with a limit of 100ms, and drains one call. Returns the answer that it waits for.
fn drain_with_limit(edit legacy: Backend, edit modern: Backend) -> Outbox {
  _ = legacy.hear(router, :call(call(1)))
  paused = legacy.hear_peer(modern.hear_peer(legacy.hear_order(1, :modern, 100ms)))
  expect paused.effects.has(:wake(100ms, :backend(:limit_runs_out(1))))
  modern.hear_peer(legacy.ring(:call_ends(call(1), 0), 20ms))
}

test "the group is only given away with a latency of the pause's own limit left" {
  var legacy = Backend(:legacy), modern = Backend(:modern)
  answer = drain_with_limit(edit legacy, edit modern)
  if each(true, false) { _ = legacy.hear_order(2, :modern, each(none, 5ms, 1s)) }
  (now, is_kept) = each((95ms, false), (96ms, true))
  _ = legacy.hear_peer(answer, now)
  expect legacy.replica.is_owner() == is_kept and not legacy.is_serving()

  expect sent_to(router, legacy.ring(:limit_runs_out(1), 100ms)).has(:serving) == is_kept
  expect legacy.is_serving() == is_kept
}

test "after reaching a limit, the owner serves for as long, unless its order changes or it restarts" {
  var legacy = Backend(:legacy), modern = Backend(:modern), ignored = Outbox {}
  answer = drain_with_limit(edit legacy, edit modern)
  _ = legacy.hear_order(2, :modern, 10ms)
  _ = legacy.ring(:limit_runs_out(1), 100ms)
  (now, order, limit, restarts, moves) = each(
    (199ms, 2, 10ms, false, false),
    (200ms, 2, 10ms, false, true),
    (199ms, 3, 10ms, false, false),
    (110ms, 3, 100ms, false, true),
    (110ms, 1, 100ms, false, false),
    (110ms, 2, 10ms, true, true),
  )
  _ = legacy.hear_order(order, :modern, limit)
  if restarts { legacy.restart(shop(), 0s, edit ignored) }

  // The answer is from before the second order, so it only brings another batch.
  _ = legacy.hear_peer(modern.hear_peer(legacy.hear_peer(answer, 105ms)), now)
  expect legacy.is_serving() != moves
}

test "while the owner has to serve, each batch's answer brings one more batch, however often it comes" {
  var legacy = Backend(:legacy), modern = Backend(:modern)
  answer = drain_with_limit(edit legacy, edit modern)
  _ = legacy.ring(:limit_runs_out(1), 100ms)
  expect sent_to(new_system, legacy.hear_peer(answer, 110ms)).size == 1
  expect sent_to(new_system, legacy.hear_peer(answer, 110ms)).is_empty()

  // By now that answer is overdue, so it only begins the pause.
  question = legacy.hear_peer(answer, 200ms)
  expect legacy.is_paused()
  _ = legacy.hear_peer(modern.hear_peer(question), 210ms)
  expect not legacy.replica.is_owner()
}

test "the timer of a pause that's over doesn't end the next one" {
  var legacy = Backend(:legacy), modern = Backend(:modern)
  answer = drain_with_limit(edit legacy, edit modern)
  _ = legacy.hear_order(2, :legacy)
  _ = legacy.hear_peer(answer)
  _ = legacy.hear(router, :call(call(2)))
  _ = order_pause(edit legacy, edit modern, 3)
  expect legacy.ring(:limit_runs_out(1), 100ms).effects.is_empty() and legacy.is_paused()
}

// Lookups

test "a paused owner takes lookups and no other calls, and its drain doesn't wait for them" {
  var legacy = Backend(:legacy), modern = Backend(:modern)
  _ = legacy.hear(router, :call(lookup(1)))
  _ = order_pause(edit legacy, edit modern, 1)
  expect legacy.hear(router, :call(lookup(2))).effects
    == [:wake(500ms, :backend(:call_ends(lookup(2), 0)))]
  expect legacy.hear(router, :call(lookup(2))).effects.is_empty()
  expect legacy.hear(router, :call(call(3))).effects == [:send(router, :refused(CallId(3)))]
  expect modern.hear(router, :call(lookup(4))).effects == [:send(router, :refused(CallId(4)))]

  _ = legacy.hear(router, :call(lookup(4)))
  expect legacy.ring(:call_ends(lookup(2), 0)).effects == [:send(router, :done(CallId(2)))]
  expect legacy.ring(:call_ends(lookup(1), 0)).effects.has(:note(:drained))
}

test "a handover refuses the lookups that are left, and nothing of them lingers" {
  var legacy = Backend(:legacy), modern = Backend(:modern)
  answer = drain_with_limit(edit legacy, edit modern)
  _ = legacy.hear(router, :call(lookup(2)))
  handover = legacy.hear_peer(answer)
  expect sent_to(router, handover) == [:refused(CallId(2))]
  expect sent_to(router, legacy.hear(router, :call(lookup(2)))) == [:refused(CallId(2))]

  // The group comes back before the lookup's timer rings.
  _ = legacy.hear_peer(modern.hear_peer(handover))
  _ = legacy.hear_peer(order_pause(edit modern, edit legacy, 2))
  expect legacy.is_serving() and legacy.memory.running.outlasting(0s).is_empty()
  _ = legacy.hear(router, :call(lookup(2)))
  expect legacy.ring(:call_ends(lookup(2), 0)).effects.is_empty()
  expect sent_to(router, legacy.ring(:call_ends(lookup(2), 1))) == [:done(CallId(2))]
}

test "a lookup that outlives its pause puts off the next one, or is drained by it" {
  var legacy = Backend(:legacy), modern = Backend(:modern)
  answer = drain_with_limit(edit legacy, edit modern)
  _ = legacy.hear(router, :call(lookup(2)), 50ms)
  _ = legacy.ring(:limit_runs_out(1), 100ms)
  expect legacy.hear_peer(answer, 464ms).effects.has(:note(:put_off([1])))
  expect legacy.hear_peer(answer, 465ms).effects.has(:note(:pause_began(1, 100ms)))
  expect legacy.ring(:call_ends(lookup(2), 0), 550ms).effects.has(:note(:drained))
}
