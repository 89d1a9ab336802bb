// What the tests of single nodes share.
import ./plan { Function, Plan }
import ./protocol { Call, Message, Node, Outbox, Setup }
import ./replica { CallId }

pub const old_system: Node = :system(:legacy)
pub const new_system: Node = :system(:modern)

pub fn shop() -> Setup {
  Setup { plan: Plan([Function { name: "order", writes: ["orders"] }]), routers: ["r1"] }
}

// The shop, with a lookup in the same group.
pub fn shop_with_lookup() -> Setup {
  track = Function { name: "track", current: ["orders"], takes: 500ms }
  Setup { ..shop(), plan: Plan(shop().plan.functions + [track]) }
}

pub fn lookup(id: Int) -> Call { Call { ..call(id), function: 1 } }
pub fn call(id: Int) -> Call { Call { id: CallId(id), function: 0, router: 0 } }

pub fn sent_to(node: Node, out: Outbox) -> List<Message> {
  out.effects.filter_map(effect => if effect is :send(to, message) and to == node {
    message
  } else {
    none
  })
}
