// The rules that the team's console follows for one group. It repeats its latest order until both
// systems have saved it, so it doesn't have to know which of them owns the group.
import ./protocol { Order, Outbox, Setup }
import ./replica { Side }

pub type Orders { latest: Order = Order {}, unaware: List<Side> = [] }

pub fn Orders.new() -> Orders { Orders {} }

pub fn Orders.issue(edit self, setup: Setup, target: Side, limit: Duration?, edit out: Outbox) {
  @latest = Order { number: @latest.number + 1, target, limit }
  @unaware = [:legacy, :modern]
  out.note(:ordered(@latest))
  @announce(setup, edit out)
}

pub fn Orders.confirm(edit self, from: Side, number: Size) {
  if number == @latest.number { @unaware.retain(side => side != from) }
}

pub fn Orders.repeat(self, setup: Setup, number: Size, edit out: Outbox) {
  if number == @latest.number and not @unaware.is_empty() { @announce(setup, edit out) }
}

fn Orders.announce(self, setup: Setup, edit out: Outbox) {
  for side in @unaware { out.send(:system(side), :order(@latest)) }
  out.wake(setup.timeout(), :order_overdue(@latest.number))
}
