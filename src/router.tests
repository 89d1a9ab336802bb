import ./helpers { call, lookup, new_system, old_system, sent_to, shop_with_lookup }

fn Router.hear(edit self, from: Side, message: Message) -> Outbox {
  var out = Outbox {}
  @receive(shop_with_lookup(), from, message, edit out)
  out
}

fn Router.ring(edit self, timer: RouterTimer) -> Outbox {
  var out = Outbox {}
  @wake(shop_with_lookup(), timer, edit out)
  out
}

fn Router.accept(edit self, id: Int) -> Outbox {
  var out = Outbox {}
  @dispatch(shop_with_lookup(), call(id), edit out)
  out
}

test "calls are held through a pause, and then go to the new owner" {
  var router = Router()
  expect sent_to(old_system, router.accept(1)) == [:call(call(1))]
  _ = router.hear(:legacy, :paused)
  expect sent_to(old_system, router.accept(2)) == [:who_serves]
  expect router.hear(:legacy, :refused(CallId(1))).effects == [:note(:held(CallId(1)))]
  expect sent_to(new_system, router.hear(:modern, :serving)) == [:call(call(2)), :call(call(1))]
}

test "late news from the former owner doesn't close the new route" {
  var router = Router()
  _ = router.accept(1)
  _ = router.hear(:modern, :serving)
  _ = router.hear(:legacy, :paused)
  expect sent_to(new_system, router.hear(:legacy, :refused(CallId(1)))) == [:call(call(1))]
  expect router.hear(:legacy, :refused(CallId(1))).effects.is_empty()
  expect router.ring(:call_overdue(CallId(1), 1)).effects.is_empty()
}

test "an overdue call is held, and its late answer is passed on once" {
  var router = Router()
  _ = router.accept(1)
  expect sent_to(new_system, router.ring(:call_overdue(CallId(1), 1))) == [:who_serves]
  expect router.hear(:legacy, :done(CallId(1))).effects == [:note(:answered(call(1)))]
  expect router.hear(:legacy, :done(CallId(1))).effects.is_empty()
  expect router.ring(:ask_again).effects.is_empty()
}

test "a restarted router asks both systems until one is serving" {
  var router = Router.restarted()
  first = router.accept(1)
  again = router.ring(:ask_again)
  for system in [old_system, new_system] {
    expect sent_to(system, first) == [:who_serves] and sent_to(system, again) == [:who_serves]
  }
}

// Lookups

fn Router.look_up(edit self, id: Int) -> Outbox {
  var out = Outbox {}
  @dispatch(shop_with_lookup(), lookup(id), edit out)
  out
}

test "lookups go to a paused owner, whether it has said so or only refused another call" {
  var router = Router()
  _ = router.accept(1)
  _ = router.hear(:legacy, each(:paused, :refused(CallId(1))))
  expect sent_to(old_system, router.look_up(2)) == [:call(lookup(2))]
  expect router.accept(3).effects.has(:note(:held(CallId(3))))
}

test "after a refused lookup or an overdue call, lookups are held for the next owner" {
  var router = Router()
  _ = router.accept(1)
  _ = router.hear(:legacy, :paused)
  _ = router.look_up(2)
  _ = if each(true, false) {
    router.hear(:legacy, :refused(CallId(2)))
  } else {
    router.ring(:call_overdue(CallId(1), 1))
  }

  expect router.look_up(3).effects == [:note(:held(CallId(3)))]
  expect sent_to(new_system, router.hear(:modern, :serving)).last() == :call(lookup(3))
}

test "news of a pause releases the lookups that were held, and nothing else" {
  var router = Router.restarted()
  _ = router.accept(1)
  _ = router.look_up(2)
  expect sent_to(new_system, router.hear(:modern, :paused)) == [:call(lookup(2))]
  expect sent_to(old_system, router.hear(:legacy, :serving)) == [:call(call(1))]
}

test "each answer that the owner has paused releases the latest lookups, and the writes keep their order" {
  var router = Router.restarted()
  for id in 1..=3 { _ = router.accept(id) }
  _ = router.hear(:legacy, :paused)
  _ = router.look_up(4)
  _ = router.hear(:legacy, :refused(CallId(4)))
  for id in 5..=6 { _ = router.accept(id) }
  expect sent_to(old_system, router.hear(:legacy, :paused)) == [:call(lookup(4))]
  expect held_calls.ids_of(router.held) == [1, 2, 3, 5, 6]

  // A late answer to the first call moves the lookup into its place.
  _ = router.hear(:legacy, :refused(CallId(4)))
  _ = router.hear(:legacy, :done(CallId(1)))
  expect sent_to(old_system, router.hear(:legacy, :paused)) == [:call(lookup(4))]
}

test "late news from the former owner doesn't divert lookups from the new one" {
  var router = Router()
  _ = router.look_up(1)
  _ = router.hear(:modern, :serving)
  _ = router.hear(:legacy, :paused)
  expect sent_to(new_system, router.look_up(2)) == [:call(lookup(2))]

  _ = router.hear(:modern, :paused)
  expect sent_to(new_system, router.hear(:legacy, :refused(CallId(1)))) == [:call(lookup(1))]
}
