import ./helpers { call, new_system, sent_to, shop }

const router: Node = :router(0)

fn Backend.hear(edit self, from: Node, message: Message) -> Outbox {
  var out = Outbox {}
  @receive(shop(), from, message, edit out)
  out
}

fn Backend.ring(edit self, timer: BackendTimer) -> Outbox {
  var out = Outbox {}
  @wake(shop(), timer, edit out)
  out
}

// Delivers the one message that the other system has just sent to this one.
fn Backend.hear_peer(edit self, sent: Outbox) -> Outbox {
  messages = sent_to(:system(@replica.side), sent)
  expect messages.size == 1
  @hear(@peer(), messages[0])
}

fn Backend.run_call(edit self, id: Int) -> Outbox {
  _ = @hear(router, :call(call(id)))
  @ring(:call_ends(call(id)))
}

test "only the owner takes calls" {
  var legacy = Backend(:legacy), modern = Backend(:modern)
  expect sent_to(router, legacy.hear(router, :who_serves)) == [:serving]
  expect modern.hear(router, :who_serves).effects.is_empty()
  expect modern.hear(router, :call(call(1))).effects == [:send(router, :refused(CallId(1)))]
}

test "a repeated call is answered by either system, and isn't run again" {
  var legacy = Backend(:legacy), modern = Backend(:modern)
  _ = legacy.hear(router, :call(call(1)))
  expect legacy.hear(router, :call(call(1))).effects.is_empty()
  _ = modern.hear_peer(legacy.ring(:call_ends(call(1))))
  expect legacy.hear(router, :call(call(1))).effects == [:send(router, :done(CallId(1)))]
  expect modern.hear(router, :call(call(1))).effects == [:send(router, :done(CallId(1)))]
}

test "a copied change is acknowledged, and isn't sent back" {
  var legacy = Backend(:legacy), modern = Backend(:modern)
  expect sent_to(modern.peer(), modern.hear_peer(legacy.run_call(1))) == [:copied(1, Stamp {})]
}

test "after a timeout or a crash, a short batch goes first, and its answer brings the rest" {
  var legacy = Backend(:legacy), modern = Backend(:modern), probe = Outbox {}
  for id in 1..=40 { _ = legacy.run_call(id) }
  if each(true, false) {
    legacy.restart(shop(), edit probe)
  } else {
    probe = legacy.ring(:batch_overdue(1))
  }

  answer = modern.hear_peer(probe)
  expect modern.replica.log.size == probe_size
  last_answer = modern.hear_peer(legacy.hear_peer(answer))
  expect modern.replica.rows("orders").size == 40
  expect sent_to(new_system, legacy.hear_peer(last_answer)).is_empty()
}

fn Backend.hear_order(edit self, number: Size, target: Side) -> Outbox {
  @hear(:console, :order(Order { number, target }))
}

// Orders a move, and lets the owner hear that the other system is level.
fn start_draining(edit owner: Backend, edit heir: Backend, order: Size) -> Outbox {
  answer = heir.hear_peer(owner.hear_order(order, heir.replica.side))
  owner.hear_peer(answer)
}

test "the owner goes on serving until the other system answers" {
  var legacy = Backend(:legacy)
  expect sent_to(:console, legacy.hear_order(1, :modern)) == [:noted(1)]
  expect sent_to(new_system, legacy.ring(:batch_overdue(1))) == [:entries([], Stamp { order: 1 })]
  expect legacy.is_serving()
}

test "an answer from before the order doesn't start the drain, and a second order doesn't delay it" {
  var legacy = Backend(:legacy), modern = Backend(:modern)
  early_answer = modern.hear_peer(legacy.run_call(1))
  _ = legacy.hear_order(1, :modern)
  question = legacy.hear_peer(early_answer)
  expect legacy.is_serving()

  _ = legacy.hear_order(2, :modern)
  expect sent_to(router, legacy.hear_peer(modern.hear_peer(question))) == [:paused]
}

test "a move refuses new calls, waits for running ones, and reverses the copying" {
  var legacy = Backend(:legacy), modern = Backend(:modern)
  _ = legacy.hear(router, :call(call(1)))
  expect sent_to(router, start_draining(edit legacy, edit modern, 1)) == [:paused]
  expect sent_to(router, legacy.hear(router, :call(call(2)))) == [:refused(CallId(2))]
  expect legacy.replica.is_owner()

  answer = modern.hear_peer(legacy.ring(:call_ends(call(1))))
  expect legacy.replica.is_owner()
  expect sent_to(router, legacy.hear(router, :call(call(2)))) == [:refused(CallId(2))]

  expect sent_to(router, modern.hear_peer(legacy.hear_peer(answer))) == [:serving]
  expect modern.is_serving() and not legacy.replica.is_owner()
  _ = legacy.hear_peer(modern.run_call(2))
  expect legacy.replica.rows("orders") == [CallId(1), CallId(2)]
}

test "a retreat during the drain calls the move off, and a late repeat doesn't revive it" {
  var legacy = Backend(:legacy), modern = Backend(:modern)
  _ = legacy.hear(router, :call(call(1)))
  _ = start_draining(edit legacy, edit modern, 1)
  expect sent_to(router, legacy.hear_order(2, :legacy)) == [:serving]
  _ = legacy.hear_order(1, :modern)
  _ = legacy.ring(:call_ends(call(1)))
  expect legacy.is_serving() and legacy.memory.phase == :steady
}

test "a handover overrides an older order that the new owner still holds" {
  var legacy = Backend(:legacy), modern = Backend(:modern)
  _ = modern.hear_order(2, :legacy)
  handover = start_draining(edit legacy, edit modern, 3)
  _ = modern.hear_peer(handover)
  expect modern.is_serving() and modern.memory.phase == :steady
}

test "an order and a handover both survive a crash" {
  var legacy = Backend(:legacy), modern = Backend(:modern), first = Outbox {}, second = Outbox {}
  _ = legacy.hear_order(1, :modern)
  legacy.restart(shop(), edit first)
  _ = legacy.hear_peer(modern.hear_peer(first))
  legacy.restart(shop(), edit second)
  expect not legacy.is_serving() and not modern.is_serving()
  _ = modern.hear_peer(second)
  expect modern.is_serving()
}

test "an owner applies no entry, and still acknowledges what it holds" {
  var legacy = Backend(:legacy), stranger = Replica(:legacy)
  _ = legacy.hear(router, :call(call(1)))
  stranger.hand_over(1)
  expect sent_to(new_system, legacy.hear(new_system, :entries([stranger.shipment(0)], Stamp {})))
    == [:copied(0, Stamp {})]
  expect legacy.is_serving() and legacy.is_running(CallId(1))
}

test "the batch that ends a drain is sent at once, though an earlier batch hasn't been answered" {
  var legacy = Backend(:legacy), modern = Backend(:modern)
  for id in [1, 2] { _ = legacy.hear(router, :call(call(id))) }
  _ = start_draining(edit legacy, edit modern, 1)
  _ = legacy.ring(:call_ends(call(1)))
  answer = modern.hear_peer(legacy.ring(:call_ends(call(2))))
  _ = modern.hear_peer(legacy.hear_peer(answer))
  expect modern.is_serving() and modern.replica.rows("orders") == [CallId(1), CallId(2)]
}

test "an answer from before the drain's last call doesn't give the group away, even after a crash" {
  var legacy = Backend(:legacy), modern = Backend(:modern), ignored = Outbox {}
  for id in [1, 2] { _ = legacy.hear(router, :call(call(id))) }
  _ = start_draining(edit legacy, edit modern, 1)
  early_answer = modern.hear_peer(legacy.ring(:call_ends(call(1))))
  (ends, crashes) = each((true, false), (true, true), (false, true))
  if ends { _ = legacy.ring(:call_ends(call(2))) }
  if crashes { legacy.restart(shop(), edit ignored) }
  _ = legacy.hear_peer(early_answer)
  expect legacy.replica.is_owner() and legacy.is_serving() == crashes
}
