// How a system takes calls and ends them.
//
// A paused owner still takes lookups, which write nothing. The pause doesn't wait for those, so any
// that are left when it hands over are refused, and their routers send them to the other system.
part of backend

fn Backend.start_call(edit self, setup: Setup, now: Duration, call: Call, edit out: Outbox) {
  claim adds_no_echo(old out, out, @replica) and stamps_truly(old self, self, old out, out)
  claim times_each_call(old self, self, old out, out)

  if @is_running(call.id) { return }
  if @replica.has_run(call.id) {
    out.send(:router(call.router), :done(call.id))
    return
  }

  if not @may_start(setup, call) {
    out.send(:router(call.router), :refused(call.id))
    return
  }

  takes = setup.plan.functions[call.function].takes
  @memory.running.start(call, now + takes, @is_paused())
  out.wake(takes, :backend(:call_ends(call, @memory.tenure)))
}

fn Backend.may_start(self, setup: Setup, call: Call) -> Bool {
  @is_serving() or (@is_paused() and setup.is_lookup(call))
}

fn Backend.call_ended_by(self, timer: BackendTimer) -> Call? {
  if timer is :call_ends(call, tenure) and tenure == @memory.tenure { call } else { none }
}

fn read_tables(system: [Backend], plan: Plan, call: Call) -> List<Reading> {
  // A table that the function writes or needs current is read from the function's own group.
  claim every reading in result {
    if is_tied(plan.functions[call.function], reading.name) {
      reading.rows == system[plan.group_of[call.function]].replica.rows(reading.name).size
    }
  }

  // None of those is left out.
  claim every name: Text {
    if is_tied(plan.functions[call.function], name) {
      any reading in result { reading.name == name }
    }
  }

  function = plan.functions[call.function]
  (function.tied_tables() + function.reads).map(name => match plan.group_of_table.get(name) {
    some(group) => Reading { name, rows: system[group].replica.rows(name).size }
    none => Reading { name, rows: 0 }  // No function writes it.
  })
}

// A call does all of its reading and writing as it ends, in one transaction.
fn Backend.finish_call(edit self, setup: Setup, call: Call, edit out: Outbox) {
  require @is_running(call.id)

  function = setup.plan.functions[call.function]
  if not function.writes.is_empty() {
    @replica.write(Change { call: call.id, tables: function.writes })
  }

  @memory.running.finish(call)
  out.send(:router(call.router), :done(call.id))
}

// After a drain, only the lookups that the pause took are left. Once the group is gone, they could
// miss a change that they have to see. Their routers are told, so that they don't wait for a
// timeout.
fn Backend.drop_lookups(edit self, edit out: Outbox) {
  proved require has_none_in_drain(@memory.running)
  claim (old out.effects).is_prefix_of(out.effects) and times_no_call(old out, out)
  claim every id, call in old @memory.running.pause_lookups {
    out.effects.has(:send(:router(call.router), :refused(id)))
  }

  claim every at in old out.effects.size..out.effects.size {
    out.effects[at] is :send(_, :refused(_))
  }

  for id, call in @memory.running.pause_lookups { out.send(:router(call.router), :refused(id)) }
  @memory.running = RunningCalls()
  @memory.tenure += 1
}
