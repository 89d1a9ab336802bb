// The calls that one system is running for one group. A crash wipes them.
import ./plan { FunctionId }
import ./protocol { Call }
import ./replica { CallId }

pub type RunningCalls {
  pub readonly all: Set<CallId> = Set(),
  // Those that the latest pause took. They're the only ones that its drain doesn't wait for.
  pub readonly pause_lookups: Map<CallId, Call> = Map(),
  // Each function's latest call, while it's running. It will end last, as they all take as long.
  latest: Map<FunctionId, LatestCall> = Map(),
}
  claim every id, _ in @pause_lookups { @all.has(id) }

data LatestCall { id: CallId, ends: Duration }

pub fn RunningCalls.new() -> RunningCalls { RunningCalls {} }

pub fn RunningCalls.start(edit self, call: Call, ends: Duration, is_in_pause: Bool) {
  @all.add(call.id)
  if is_in_pause { @pause_lookups[call.id] = call }
  @latest[call.function] = LatestCall { id: call.id, ends }
}

pub fn RunningCalls.finish(edit self, call: Call) {
  @all.swap_remove(call.id)
  @pause_lookups.swap_remove(call.id)
  if @latest.get(call.function)?.id == call.id { @latest.swap_remove(call.function) }
}

// A drain waits for every call that's running as it begins, even a lookup from an earlier pause.
pub fn RunningCalls.begin_drain(edit self) { @pause_lookups = Map() }

pub spec fn is_in_drain(calls: RunningCalls, id: CallId) -> Bool {
  calls.all.has(id) and not calls.pause_lookups.has(id)
}

pub spec fn has_none_in_drain(calls: RunningCalls) -> Bool {
  every id: CallId { not is_in_drain(calls, id) }
}

pub fn RunningCalls.is_drained(self) -> Bool {
  claim result == has_none_in_drain(self)

  // One set is inside the other, so they're the same just if their sizes are.
  proof pigeonhole(@pause_lookups.keys(), id => id, @all.keys())
  proof if has_none_in_drain(self) { pigeonhole(@all.keys(), id => id, @pause_lookups.keys()) }
  @all.size == @pause_lookups.size
}

// The functions with a call that will still be running after that time.
pub fn RunningCalls.outlasting(self, time: Duration) -> List<FunctionId> {
  @latest.filter_map((function, call) => if call.ends > time { function } else { none })
}
