// The calls that a router is holding for one group, in the order that it will send them.
//
// That order shows in a run, and it rests on how a Map works. A Map keeps its entries in the order
// that they were put in, except that `swap_remove` moves the last one into the gap. So a call that
// leaves from the middle gives its place to the last, and removing the last disturbs no other.
import ./protocol { Call, Setup }
import ./replica { CallId }

pub type HeldCalls {
  calls: Map<CallId, Call> = Map(),
  // No lookup is among this many calls at the front. In a long pause, a router may hold any number
  // of writes, and be told again and again that lookups can go. This lets it skip those writes.
  writes_in_front: Size = 0,
}

pub fn HeldCalls.new() -> HeldCalls { HeldCalls {} }
pub fn HeldCalls.is_empty(self) -> Bool { @calls.is_empty() }
pub fn HeldCalls.add(edit self, call: Call) { @calls[call.id] = call }

pub fn HeldCalls.remove(edit self, id: CallId) -> Call? {
  // The call that takes its place may be a lookup.
  @writes_in_front = min(@writes_in_front, try @calls.position(id))
  @calls.swap_remove(id)
}

pub fn HeldCalls.take_all(edit self) -> List<Call> {
  @writes_in_front = 0
  @split_off(0)
}

// Removing just the lookups would shuffle the writes, and `retain` would visit every call. So this
// takes off all that it hasn't looked at yet, and puts the writes back in their order.
pub fn HeldCalls.take_lookups(edit self, setup: Setup) -> List<Call> {
  var lookups = List<Call>()
  for call in @split_off(@writes_in_front) {
    if setup.is_lookup(call) { lookups.push(call) } else { @add(call) }
  }

  @writes_in_front = @calls.size
  lookups
}

// Removes and returns the calls from this position on. Going from the end, it never leaves a gap.
fn HeldCalls.split_off(edit self, first: Size) -> List<Call> {
  tail = List.filled_by(@calls.size - first, at => @calls.value_at(first + at))
  for call in reverse tail { @calls.swap_remove(call.id) }
  tail
}
