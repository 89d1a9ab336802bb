// Terms for the claims about calls. Most compare a system before a step with the same one after it.
part of backend

// Which calls start and stop

// An owner takes any new lookup, even while it's paused.
spec fn takes_any_lookup(before: Backend, after: Backend, setup: Setup, message: Message) -> Bool {
  if message is :call(call) and is_new_lookup(before, setup, call) and before.replica.is_owner() {
    after.is_running(call.id)
  }
}

// No other call starts in a pause.
spec fn takes_only_lookups_in_pause(
  before: Backend,
  after: Backend,
  setup: Setup,
  message: Message,
) -> Bool {
  every id: CallId {
    if before.is_paused() and after.is_running(id) and not before.is_running(id) {
      message is :call(call) and call.id == id and is_new_lookup(before, setup, call)
    }
  }
}

spec fn is_new_lookup(backend: Backend, setup: Setup, call: Call) -> Bool {
  setup.plan.functions.get(call.function) is some(function)
    and function.writes.is_empty()
    and not backend.replica.has_run(call.id)
}

// An owner tells any router that asks whether it's serving or has paused.
spec fn tells_who_serves(backend: Backend, from: Node, message: Message, out: Outbox) -> Bool {
  if message is :who_serves and backend.replica.is_owner() {
    out.effects.has(:send(from, if backend.is_paused() { :paused } else { :serving }))
  }
}

// The same calls are running, unless it has handed over, which ends its tenure.
spec fn keeps_calls(before: Backend, after: Backend) -> Bool {
  if before.replica.is_owner() and not after.replica.is_owner() {
    tenure_of(after) == tenure_of(before) + 1
  } else {
    tenure_of(after) == tenure_of(before)
      and every id: CallId { after.is_running(id) == before.is_running(id) }
  }
}

// A call only stops at the handover, if it was taken during the pause that led to it, and its
// router is told.
spec fn refuses_what_it_drops(before: Backend, after: Backend, out: Outbox) -> Bool {
  every id: CallId {
    if before.is_running(id) and not after.is_running(id) {
      before.is_paused()
        and not after.replica.is_owner()
        and before.memory.running.pause_lookups.get(id) is some(call)
        and out.effects.has(:send(:router(call.router), :refused(id)))
    }
  }
}

// The timers that end them

// It sets one timer for each call that it starts, and only stops a call by ending its tenure.
spec fn times_each_call(
  before: Backend,
  after: Backend,
  sent_before: Outbox,
  sent: Outbox,
) -> Bool {
  tenure_of(before) <= tenure_of(after) and every id: CallId {
    every tenure: Size {
      if tenure >= tenure_of(after) {
        count_timers(sent.effects, id, tenure) - count_timers(sent_before.effects, id, tenure)
          == timers_due(after, id, tenure) - timers_due(before, id, tenure)
      }
    }
  }
}

// It sets no timer to end a call.
pub spec fn times_no_call(before: Outbox, after: Outbox) -> Bool {
  every id: CallId {
    every tenure: Size {
      count_timers(after.effects, id, tenure) == count_timers(before.effects, id, tenure)
    }
  }
}

pub spec fn tenure_of(backend: Backend) -> Size { backend.memory.tenure }

// How many timers were set in that tenure to end this call.
pub spec fn count_timers(effects: [Effect], id: CallId, tenure: Size) -> Int {
  effects.count(
    effect => effect is :wake(_, :backend(:call_ends(call, set_in)))
      and call.id == id
      and set_in == tenure
  )
}

// How many there should be, unless that tenure is over.
pub spec fn timers_due(backend: Backend, id: CallId, tenure: Size) -> Int {
  if tenure == tenure_of(backend) and backend.is_running(id) { 1 } else { 0 }
}
