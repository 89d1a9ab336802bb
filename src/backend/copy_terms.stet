// Terms for the claims about the log and its copies. Most compare a system's disk or its outbox
// before a step with the same one after it.
part of backend

// What a log may gain

// A message never makes a change. It can only bring copies, or lead to a handover.
spec fn makes_no_change(before: Replica, after: Replica, message: Message) -> Bool {
  only_handed_over(before, after)
    or (message is :entries(shipments, _) and only_copied(before, after, shipments))
}

// The log has only gained entries that this system made while it owned the group.
pub spec fn only_made(before: Replica, after: Replica) -> Bool {
  before.side == after.side
    and before.log.is_prefix_of(after.log)
    and every at in before.log.size..after.log.size {
      after.log[at].author == after.side
        and owner_after(after.log, at) == after.side
        and if after.log[at].action is :change(change) {
          every earlier in 0..at { not is_by(after.log[earlier], change.call) }
        }
    }
}

// The log has gained nothing but a handover, if that.
pub spec fn only_handed_over(before: Replica, after: Replica) -> Bool {
  only_made(before, after)
    and (after.log == before.log
      or (after.log.size == before.log.size + 1
        and after.log[before.log.size].action is :handover(_)))
}

// The log has only gained entries from these shipments, each at its own position.
pub spec fn only_copied(before: Replica, after: Replica, shipments: [Shipment]) -> Bool {
  before.side == after.side
    and before.log.is_prefix_of(after.log)
    and every at in before.log.size..after.log.size {
      any shipment in shipments { shipment.position == at and shipment.entry == after.log[at] }
    }
}

// What a system may send

// What every step does, unless it starts a call.
pub spec fn is_routine(before: Outbox, after: Outbox, replica: Replica) -> Bool {
  adds_no_echo(before, after, replica) and times_no_call(before, after)
}

pub spec fn adds_no_echo(before: Outbox, after: Outbox, replica: Replica) -> Bool {
  before.effects.is_prefix_of(after.effects)
    and every at in before.effects.size..after.effects.size {
      ships_own_entries(after.effects[at], replica)
    }
}

// Each entry that it ships is in this system's log, and is one that the system made itself.
pub spec fn ships_own_entries(effect: Effect, replica: Replica) -> Bool {
  if effect is :send(_, :entries(shipments, _)) {
    every shipment in shipments {
      shipment.entry.author == replica.side and replica.log.get(shipment.position) == shipment.entry
    }
  }
}
