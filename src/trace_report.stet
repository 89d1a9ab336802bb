// Words for each step of a run, for `--trace`.
import ./protocol { Call, Event, Message, Node, Setup }
import ./world { Envelope, Happening }

pub fn line(setup: Setup, now: Duration, happening: Happening) -> Text? {
  what = try describe(setup, happening)
  "{now.ms()}ms  ".pad_start(10) + what
}

fn describe(setup: Setup, happening: Happening) -> Text? {
  match happening {
    :cue(cue) => "script: {cue.text}"
    :arrived(call) => "{setup.routers[call.router]} gets {call_name(setup, call)}"
    :turned_away(function) => "a call of {setup.plan.functions[function].name} is turned away"
    :crashed(node) => "{node_name(setup, node)} crashes"
    :restarted(node) => "{node_name(setup, node)} restarts"
    :sent(envelope, arrivals) => {
      times = arrivals.map(at => "{at.ms()}ms").join(" and ")
      fate = if arrivals.is_empty() { "lost" } else { "due at {times}" }
      "{describe_envelope(setup, envelope)} ({fate})"
    }
    :missed(envelope) => "{describe_envelope(setup, envelope)} (finds it down)"
    :noted(node, group, event) =>
      "group {group + 1}: {node_name(setup, node)} {describe_event(setup, event)}"
    :stepped(_, _) => none  // The lines before it have said what the system did.
    :overdue => "the run is stopped"
  }
}

fn node_name(setup: Setup, node: Node) -> Text {
  match node {
    :console => "console"
    :router(id) => setup.routers[id]
    :system(side) => side.text
  }
}

fn call_name(setup: Setup, call: Call) -> Text {
  "call {Int(call.id)} of {setup.plan.functions[call.function].name}"
}

fn describe_envelope(setup: Setup, envelope: Envelope) -> Text {
  link = "{node_name(setup, envelope.from)} -> {node_name(setup, envelope.to)}"
  "group {envelope.group + 1}: {link}: {describe_message(setup, envelope.message)}"
}

fn describe_message(setup: Setup, message: Message) -> Text {
  match message {
    :call(call) => call_name(setup, call)
    :who_serves => "who is serving?"
    :done(id) => "call {Int(id)} is done"
    :refused(id) => "call {Int(id)} is refused"
    :serving => "serving"
    :paused => "paused"
    :entries(shipments, _) => {
      first = shipments.first() else return "are you level?"
      "{shipments.size.with_noun("entry", "entries")}, from entry {first.position + 1}"
    }
    :copied(size, _) => "has {size.with_noun("entry", "entries")}"
    :order(order) => {
      limit = order.limit.map(length => ", limit {length}") else ""
      "order {order.number}, run on {order.target.text}{limit}"
    }
    :noted(number) => "has order {number}"
  }
}

fn describe_event(setup: Setup, event: Event) -> Text {
  match event {
    :ordered(order) => "issues order {order.number}"
    :held(id) => "holds call {Int(id)}"
    :answered(call) => "answers {call_name(setup, call)}"
    :ran(call, _) => "finishes {call_name(setup, call)}"
    :applied(entry) => match entry.action {
      :change(change) => "applies call {Int(change.call)}'s change to {change.tables.join(", ")}"
      :handover(order) => "applies the handover for order {order}"
    }
    :put_off(too_long) => {
      names = too_long.sorted().map(id => setup.plan.functions[id].name)
      "puts the pause off, for calls of {names.join(", ")}"
    }
    :pause_began(running, _) => "stops taking calls, with {running} running"
    :drained => "has drained, and waits to hear from the other system"
    :called_off => "calls the move off"
    :reached_limit => "reaches the pause's limit, and is serving again"
    :handed_over => "gives up the group"
    :took_over => "takes over"
    :reopened => "is serving again"
  }
}
