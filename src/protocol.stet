// What the nodes say to each other, and how their rules reach the world. Groups never wait for one
// another, so each node follows its rules for each group separately, and each message, timer and
// event is about one group.
import ./plan { FunctionId, Plan }
import ./replica { CallId, Entry, Shipment, Side }

// A position in a setup's list of routers.
pub type RouterId = Size

pub type Node = console | router(RouterId) | system(Side)

// What every node knows from the start.
pub data Setup { plan: Plan, routers: List<Text> = ["r1", "r2"], latency: Duration = 5ms }

// How long a node waits for an answer before it tries again: a round trip, and a margin.
pub fn Setup.timeout(self) -> Duration { @latency * 2 + 40ms }

pub data Call { id: CallId, function: FunctionId, router: RouterId }

pub fn Setup.is_lookup(self, call: Call) -> Bool { @plan.functions[call.function].is_lookup() }

// The team's wish for where a group should run, and for how long it may pause on the way. It
// replaces any order with a lower number.
pub data Order { number: Size = 0, target: Side = :legacy, limit: Duration? = none }

// When a batch was sent: after this order, once this many of its sender's drains were over, and at
// this time by its sender's clock. All three survive a crash. The answer repeats them, which shows
// that the other system was up after that, however long the answer took. The batch's own number
// starts again after a crash.
pub data Stamp { order: Size = 0, drains_over: Size = 0, sent: Duration = 0s, batch: Size = 0 }

pub type Message =
  // From a router to a system.
  | call(Call)
  | who_serves
  // From a system to a router.
  | done(CallId)
  | refused(CallId)
  | serving
  | paused
  // Between the systems.
  | entries(List<Shipment>, Stamp)
  | copied(log_size: Size, Stamp)
  // From the console to a system, and back.
  | order(Order)
  | noted(order: Size)

pub type BackendTimer =
  | call_ends(Call, tenure: Size)
  | batch_overdue(number: Size)
  | limit_runs_out(pause: Size)

pub type RouterTimer = call_overdue(CallId, attempt: Size) | ask_again
pub type Timer = backend(BackendTimer) | router(RouterTimer) | order_overdue(number: Size)

// How many rows a call found in a table.
pub data Reading { name: Text, rows: Size }

// What a node has done. No rule depends on these, which are only for those who watch.
pub type Event =
  | ordered(Order)
  | held(CallId)
  | answered(Call)
  | ran(Call, List<Reading>)
  | applied(Entry)
  | put_off(too_long: List<FunctionId>)  // Only these functions' running calls prevent a pause.
  | pause_began(running_calls: Size, limit: Duration?)
  | drained        // The drain has no call left, and the owner waits to hear.
  | called_off     // The owner is keeping the group after all.
  | reached_limit  // It's serving again for now, though the order stands.
  | handed_over
  | took_over
  | reopened  // The owner is serving again after a crash.

pub type Effect = send(to: Node, Message) | wake(after: Duration, Timer) | note(Event)

pub data Outbox { effects: List<Effect> = [] }

pub fn Outbox.send(edit self, to: Node, take message: Message) { @effects.push(:send(to, message)) }
pub fn Outbox.note(edit self, take event: Event) { @effects.push(:note(event)) }

// A crash cancels all of a node's timers.
pub fn Outbox.wake(edit self, after: Duration, timer: Timer) { @effects.push(:wake(after, timer)) }
