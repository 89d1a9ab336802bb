import ./helpers { call, new_system, sent_to, shop }

const router: Node = :router(0)

fn Backend.hear(edit self, from: Node, message: Message) -> Outbox {
  var out = Outbox {}
  @receive(shop(), from, message, edit out)
  out
}

fn Backend.ring(edit self, timer: BackendTimer) -> Outbox {
  var out = Outbox {}
  @wake(shop(), timer, edit out)
  out
}

// Delivers the one message that the other system has just sent to this one.
fn Backend.hear_peer(edit self, sent: Outbox) -> Outbox {
  messages = sent_to(:system(@replica.side), sent)
  expect messages.size == 1
  @hear(@peer(), messages[0])
}

fn Backend.run_call(edit self, id: Int) -> Outbox {
  _ = @hear(router, :call(call(id)))
  @ring(:call_ends(call(id)))
}

test "only the owner takes calls" {
  var legacy = Backend(:legacy), modern = Backend(:modern)
  expect sent_to(router, legacy.hear(router, :who_serves)) == [:serving]
  expect modern.hear(router, :who_serves).effects.is_empty()
  expect modern.hear(router, :call(call(1))).effects == [:send(router, :refused(CallId(1)))]
}

test "a repeated call is answered by either system, and isn't run again" {
  var legacy = Backend(:legacy), modern = Backend(:modern)
  _ = legacy.hear(router, :call(call(1)))
  expect legacy.hear(router, :call(call(1))).effects.is_empty()
  _ = modern.hear_peer(legacy.ring(:call_ends(call(1))))
  expect legacy.hear(router, :call(call(1))).effects == [:send(router, :done(CallId(1)))]
  expect modern.hear(router, :call(call(1))).effects == [:send(router, :done(CallId(1)))]
}

test "a copied change is acknowledged, and isn't sent back" {
  var legacy = Backend(:legacy), modern = Backend(:modern)
  expect sent_to(modern.peer(), modern.hear_peer(legacy.run_call(1))) == [:copied(1)]
}

test "after a timeout or a crash, a short batch goes first, and its answer brings the rest" {
  var legacy = Backend(:legacy), modern = Backend(:modern), probe = Outbox {}
  for id in 1..=40 { _ = legacy.run_call(id) }
  if each(true, false) {
    legacy.restart(shop(), edit probe)
  } else {
    probe = legacy.ring(:batch_overdue(1))
  }

  answer = modern.hear_peer(probe)
  expect modern.replica.log.size == probe_size
  last_answer = modern.hear_peer(legacy.hear_peer(answer))
  expect modern.replica.rows("orders").size == 40
  expect sent_to(new_system, legacy.hear_peer(last_answer)).is_empty()
}
