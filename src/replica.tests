fn order(call: Int) -> Change { Change { call: CallId(call), tables: ["orders"] } }

test "the new system can't take over until it has every change" {
  var legacy = Replica(:legacy), modern = Replica(:modern)
  expect legacy.is_owner() and not modern.is_owner()
  legacy.write(order(1))
  legacy.hand_over(1)
  expect not modern.apply(legacy.shipment(1))
  expect not legacy.is_owner() and not modern.is_owner()

  expect modern.apply(legacy.shipment(0))
  expect modern.apply(legacy.shipment(1))
  expect modern.is_owner() and modern.has_run(CallId(1))
}

test "a repeated change is applied once" {
  var legacy = Replica(:legacy), modern = Replica(:modern)
  legacy.write(order(1))
  expect modern.apply(legacy.shipment(0))
  expect not modern.apply(legacy.shipment(0))
  expect modern.rows("orders") == [CallId(1)] and modern.rows("stock").is_empty()
}

test "after a retreat, a late copy of the first handover doesn't make a second owner" {
  var legacy = Replica(:legacy), modern = Replica(:modern)
  legacy.hand_over(1)
  handover = legacy.shipment(0)
  expect modern.apply(handover)
  modern.write(order(1))
  modern.hand_over(2)
  expect modern.own_from == 1
  for position in 1..3 { expect legacy.apply(modern.shipment(position)) }

  expect not modern.apply(handover)
  expect legacy.is_owner() and not modern.is_owner()
  expect legacy.rows("orders") == [CallId(1)]
}
