// A proof would also hold of steps that did nothing, so this shows that they reach what it's about.
import ./helpers { call, shop }
import ./protocol { Order }
import ./replica { other }

fn Pair.host(self, side: Side) -> read Host {
  if side == :legacy { @legacy } else { @modern }
}

fn Pair.order(edit self, side: Side, number: Size) {
  @step(shop(), 0s, side, :forge(:console, :order(Order { number, target: other(side) })))
}

fn Pair.start_call(edit self, side: Side, id: Int) {
  @step(shop(), 0s, side, :forge(:router(0), :call(call(id))))
}

fn Pair.ring_all(edit self, side: Side) {
  for index in reverse 0..@host(side).effects.size { @step(shop(), 0s, side, :ring(index)) }
}

// Delivers every message that either system has ever sent, again, and the latest first.
fn Pair.deliver_all(edit self) {
  for side in Side.all {
    for index in reverse 0..@host(other(side)).effects.size {
      @step(shop(), 0s, side, :deliver(index))
    }
  }
}

test "the steps can move a group over and back" {
  var pair = Pair()
  pair.start_call(:legacy, 1)
  pair.order(:legacy, 1)
  for _ in 0..3 { pair.deliver_all() }
  expect pair.legacy.replica().is_owner()
  pair.ring_all(:legacy)
  for _ in 0..3 { pair.deliver_all() }
  expect pair.modern.replica().is_owner()

  // The first call is a repeat, and a crash ends the second.
  for id in [1, 2] { pair.start_call(:modern, id) }
  pair.step(shop(), 0s, :modern, :crash)
  pair.start_call(:modern, 3)
  pair.ring_all(:modern)
  pair.order(:modern, 2)
  for _ in 0..4 { pair.deliver_all() }
  expect pair.legacy.replica().is_owner()
  expect pair.legacy.replica().rows("orders") == [CallId(1), CallId(3)]
}
