// Checks the rules on a run, from outside. It keeps its own record of who owns each group and what
// each table should hold, as if there were only one system, and compares the nodes with that.
//
// The nodes' notes tell it what to expect, and after each of a system's steps it looks at that
// system's disk, so a note can't be false or missing. All that it takes from the plan is the list
// of functions and each one's group. It finds a table's group by seeing where calls use it, and a
// pause's limit from the script and the orders that the owner has acknowledged.
import ./cluster { Cluster }
import ./plan { GroupId, Plan }
import ./protocol { Call, Event, Reading }
import ./replica { CallId, Entry, Side, other }
import ./world { Envelope, Happening }

pub table Rule | text: Str {
  one_writer   | "No table had two writing systems at once"
  together     | "Functions only ran where their group was"
  current      | "Reads that had to be current saw every change"
  local        | "Other reads saw every change that had reached their system"
  copied_once  | "Each copied change was applied once, and none echoed"
  made_once    | "No call's change was lost or made twice"
  settles      | "Every pause ended, and every group is where it was last ordered"
  within_limit | "No owner kept a group paused beyond its limit"
}

pub type Audit {
  // The first breach of each rule that was broken.
  pub readonly breaches: Map<Rule, Text> = Map(),
  now: Duration = 0s,
  groups: List<Custody>,
  limits: Map<(GroupId, Size), Duration?> = Map(),  // By the order's number.
  homes: Map<Text, GroupId> = Map(),  // Where each table was first written or needed current.
  rows: Map<Text, List<CallId>> = Map(),
  rows_held: Map<(Side, Text), Int> = Map(),
  made_by: Map<CallId, Side> = Map(),
  copied: Set<CallId> = Set(),
  unanswered: Set<Call> = Set(),
  new_rows: List<Row> = [],  // What the step that's under way should have put on disk.
}

data Custody {
  owner: Side? = :legacy,
  target: Side = :legacy,
  limit: Duration? = none,           // That of the script's latest order.
  orders_heard: [Size; 2] = [0, 0],  // By side.
  is_paused: Bool = false,
  due: Duration? = none,  // When the owner has to have given the group away, or be serving it.
  log_sizes: [Size; 2] = [0, 0],  // By side.
}

data Row { name: Text, position: Int }

pub fn Audit.new(plan: Plan) -> Audit {
  Audit { groups: List.filled(plan.groups.size, Custody {}) }
}

pub fn Audit.observe(edit self, plan: Plan, now: Duration, happening: Happening, cluster: Cluster) {
  @now = now
  match happening {
    :cue(cue) => if cue.act is :order(functions, target, limit) {
      for id in functions {
        edit custody = @groups[plan.group_of[id]]
        custody.target = target
        custody.limit = limit
      }
    }
    :noted(:console, group, :ordered(order)) =>
      @limits[(group, order.number)] = @groups[group].limit
    :sent(Envelope { from: :system(side), group, message: :noted(number), .. }, _) => {
      edit heard = @groups[group].orders_heard[Int(side)]
      heard = max(heard, number)
    }
    :arrived(call) => @unanswered.add(call)
    :crashed(:router(router)) => @unanswered.retain(call => call.router != router)
    :crashed(:system(side)) => for group in 0..@groups.size {
      if @groups[group].owner == side { @close_limit(group) }
    }
    :sent(Envelope { from: :system(side), message: :entries(shipments, _), .. }, _) => {
      if shipments.any(shipment => @source_of(shipment.entry) != side) {
        @flag(:copied_once, "{side.text} sent an entry that it didn't make")
      }
    }
    :noted(:system(side), group, event) => @observe_system(plan, side, group, event)
    :stepped(side, group) => @check_disk(cluster, side, group)
    :noted(_, _, :answered(call)) => @check_answer(plan, call)
    :overdue => @flag(:settles, "the nodes were still retrying, so the run was stopped")
    else => {}
  }
}

fn Audit.flag(edit self, rule: Rule, what: Str) {
  if not @breaches.has(rule) { @breaches[rule] = "at {@now}, {what}" }
}

fn Audit.source_of(self, entry: Entry) -> Side? {
  if entry.action is :change(change) { @made_by.get(change.call) } else { entry.author }
}

fn Audit.true_rows(self, name: Text) -> [CallId] {
  if @rows.get(name) is some(rows) { rows } else { [] }
}

fn Audit.observe_system(edit self, plan: Plan, side: Side, group: GroupId, event: Event) {
  match event {
    :ran(call, readings) => {
      @check_place(plan, side, group, call)
      @check_reads(plan, side, call, readings)
      @check_writes(plan, side, group, call)
    }
    :applied(entry) => {
      @groups[group].log_sizes[Int(side)] += 1
      :change(change) = entry.action else return
      if not @copied.add(change.call) or @source_of(entry) != other(side) {
        @flag(:copied_once, "{side.text} applied call {Int(change.call)} again")
      }

      for name in change.tables { @expect_row(side, name) }
    }
    :pause_began(_, _) => {
      edit custody = @groups[group]
      custody.is_paused = true
      if @limits.get((group, custody.orders_heard[Int(side)])) is some(some(limit)) {
        custody.due = @now + limit
      }
    }
    :called_off | :reached_limit | :reopened => {
      @close_limit(group)
      @groups[group].is_paused = false
    }
    :handed_over => {
      @close_limit(group)
      @groups[group].log_sizes[Int(side)] += 1
      if @groups[group].owner == side { @groups[group].owner = none }
    }
    :took_over => {
      if @groups[group].owner is not none {
        @flag(:one_writer, "{side.text} took group {group + 1} before it was given up")
      }

      @groups[group].owner = side
      @groups[group].is_paused = false
    }
    else => {}
  }
}

// The owner has stopped keeping the group paused, by serving it, giving it away or crashing.
fn Audit.close_limit(edit self, group: GroupId) {
  if @groups[group].due.take() is some(due) and @now > due {
    @flag(:within_limit, "group {group + 1} had been kept paused {@now - due} beyond its limit")
  }
}

fn Audit.check_place(edit self, plan: Plan, side: Side, group: GroupId, call: Call) {
  function = plan.functions[call.function]
  if group != plan.group_of[call.function] or @groups[group].owner != side {
    @flag(:together, "{function.name} ran on {side.text}")
  }

  for name in function.writes + function.current {
    home = @homes.get_or_insert(name, group)
    if home != group {
      @flag(:together, "{name} was in both group {home + 1} and group {group + 1}")
    }
  }
}

fn Audit.check_reads(edit self, plan: Plan, side: Side, call: Call, readings: [Reading]) {
  function = plan.functions[call.function]
  for name in function.writes + function.current {
    if not readings.has(Reading { name, rows: @true_rows(name).size }) {
      @flag(:current, "{function.name} saw a stale copy of {name}")
    }
  }

  for name in function.reads {
    if not readings.has(Reading { name, rows: @rows_held.get((side, name)) else 0 }) {
      @flag(:local, "{function.name} didn't see what {side.text} holds of {name}")
    }
  }
}

fn Audit.check_writes(edit self, plan: Plan, side: Side, group: GroupId, call: Call) {
  writes = plan.functions[call.function].writes
  if writes.is_empty() { return }
  @groups[group].log_sizes[Int(side)] += 1
  if @made_by.put(call.id, side) is not none { @flag(:made_once, "call {Int(call.id)} ran twice") }
  for name in writes {
    if @groups[@homes[name]].owner != side {
      @flag(:one_writer, "{side.text} wrote {name} without owning it")
    }

    @rows.get_or_insert(name, []).push(call.id)
    @expect_row(side, name)
  }
}

fn Audit.expect_row(edit self, side: Side, name: Text) {
  edit held = @rows_held.get_or_insert((side, name), 0)
  @new_rows.push(Row { name, position: held })
  held += 1
}

// This only looks at what the step should have changed, so that it stays quick as tables grow. Any
// other change would have made the log longer.
fn Audit.check_disk(edit self, cluster: Cluster, side: Side, group: GroupId) {
  disk = cluster.replica(group, side)
  custody = @groups[group]
  if disk.is_owner() and cluster.replica(group, other(side)).is_owner() {
    @flag(:one_writer, "both systems held group {group + 1}")
  } else if disk.is_owner() != (custody.owner == side) {
    @flag(:one_writer, "{side.text}'s disk and its notes differed on who owned group {group + 1}")
  }

  if disk.log.size != custody.log_sizes[Int(side)] {
    @flag(:made_once, "{side.text}'s log of group {group + 1} wasn't what it had made and copied")
  }

  while @new_rows.pop() is some(row) {
    if disk.rows(row.name).get(row.position) != @true_rows(row.name).get(row.position) {
      @flag(:made_once, "{row.name} on {side.text} didn't get the row that was written")
    }
  }
}

fn Audit.check_answer(edit self, plan: Plan, call: Call) {
  if not @unanswered.swap_remove(call) {
    @flag(:made_once, "call {Int(call.id)} was answered twice")
  }

  if not plan.functions[call.function].writes.is_empty() and not @made_by.has(call.id) {
    @flag(:made_once, "call {Int(call.id)} was answered without having run")
  }
}

// Checks what the systems really hold once the run is over.
pub fn Audit.finish(edit self, plan: Plan, cluster: Cluster) {
  if not @unanswered.is_empty() { @flag(:settles, "a call was still unanswered") }
  for group, custody in copy @groups {
    if custody.is_paused { @flag(:settles, "group {group + 1} was still paused") }
    if custody.due is not none {
      @flag(:within_limit, "group {group + 1} was still kept paused, despite its limit")
    }

    for side in Side.all {
      if cluster.replica(group, side).is_owner() != (side == custody.target) {
        @flag(:settles, "group {group + 1} wasn't on {custody.target.text} alone")
      }
    }
  }

  var tables = Set<(GroupId, Text)>()
  for id, function in plan.functions {
    for name in function.writes + function.current { tables.add((plan.group_of[id], name)) }
  }

  for (group, name) in tables {
    for side in Side.all {
      if cluster.replica(group, side).rows(name) != @true_rows(name) {
        @flag(:made_once, "{name} on {side.text} didn't hold just what was written")
      }
    }
  }
}
