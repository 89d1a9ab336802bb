import ./helpers { new_system, old_system, sent_to, shop }

fn Orders.repeated(self, number: Size) -> Outbox {
  var out = Outbox {}
  @repeat(shop(), number, edit out)
  out
}

test "only the latest order is repeated, and only to a system that hasn't saved it" {
  var orders = Orders(), out = Outbox {}
  orders.issue(shop(), :modern, 1s, edit out)
  orders.issue(shop(), :legacy, none, edit out)
  orders.confirm(:legacy, 1)
  orders.confirm(:modern, 2)
  expect orders.repeated(1).effects.is_empty()
  expect sent_to(old_system, orders.repeated(2)) == [:order(Order { number: 2, target: :legacy })]
  expect sent_to(new_system, orders.repeated(2)).is_empty()

  orders.confirm(:legacy, 2)
  expect orders.repeated(2).effects.is_empty()
}
