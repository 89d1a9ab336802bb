// What one system keeps on disk for one group: its tables, and the log that they're built from.
//
// The log is the only record of who owns the group. The owner appends to it, and the other system
// copies it in order. A handover is just the owner's last entry, so the other system can't own the
// group until it has every change, and from then on the copying runs the other way.
//
// Each method that edits a Replica stands for one database transaction.
import ./plan { DistinctNames }

pub table Side | text: Str {
  legacy       | "old"
  modern       | "new"
}

pub table other(side: Side) -> Side {
  :legacy => :modern
  :modern => :legacy
}

pub type CallId = distinct Int

// A call adds one row to each table that it writes. The row is just the call's id, so a change that
// was applied twice would show.
pub data Change { call: CallId, tables: DistinctNames }

// A handover holds the number of the team's order that it carries out.
pub type Action = change(Change) | handover(order: Size)
pub data Entry { author: Side, action: Action }

// An entry on its way to the other system. Only `Replica.shipment` can make one.
pub type Shipment { pub readonly position: Size, pub readonly entry: Entry }

pub type Replica {
  pub readonly side: Side,
  pub readonly log: List<Entry> = [],
  // Where this system's latest run of entries starts. The other system has all that's before it.
  pub readonly own_from: Size = 0,
  tables: Map<Text, List<CallId>> = Map(),
  calls: Set<CallId> = Set(),
}
  claim @own_from <= @log.size and every at in @own_from..@log.size { @log[at].author == @side }
  // Each table has one row for each change to it in the log, in the log's order.
  claim every name: Text { rows_in(@tables, name) == rows_after(@log, name) }
  claim every call: CallId {
    @calls.has(call) == any entry in @log { is_by(entry, call) }
  }

pub spec fn is_by(entry: Entry, call: CallId) -> Bool {
  entry.action is :change(change) and change.call == call
}

// What a table holds if each change in the log is applied once.
pub spec fn rows_after(log: [Entry], name: Text) -> [CallId] {
  last = log.last() else return []
  before = rows_after(log[..log.size - 1], name)
  if last.action is :change(change) and change.tables.has(name) {
    before + [change.call]
  } else {
    before
  }
}

spec fn rows_in(tables: Map<Text, List<CallId>>, name: Text) -> [CallId] {
  if tables.get(name) is some(rows) { rows } else { [] }
}

pub fn Replica.new(side: Side) -> Replica { Replica { side } }

// Who owns the group once the first `size` entries have been made. The old system starts with it.
pub fn owner_after(log: [Entry], size: Size) -> Side {
  require size <= log.size

  if size == 0 { return :legacy }
  last = log[size - 1]
  if last.action is :handover(_) { other(last.author) } else { last.author }
}

pub fn Replica.is_owner(self) -> Bool { owner_after(@log, @log.size) == @side }

pub fn Replica.rows(self, name: Text) -> [CallId] {
  claim result == rows_after(@log, name)

  if @tables.get(name) is some(rows) { rows } else { [] }
}

// This is true whichever system ran the call, once its change has been copied.
pub fn Replica.has_run(self, call: CallId) -> Bool { @calls.has(call) }

// Here and in `hand_over`, the requirement is stated twice, since the two forms do different jobs.
// Every caller has to prove a `proved require`, but it never runs. The plain one stops the program
// before it spoils the log, even in a build that hasn't been proved, as in the tests.
pub fn Replica.write(edit self, change: Change) {
  require @is_owner() and not @has_run(change.call)
  proved require @is_owner() and not @has_run(change.call)
  claim @log == old @log + [Entry { author: @side, action: :change(change) }]

  @append(Entry { author: @side, action: :change(change) })
}

// `write` says why the requirement comes twice.
pub fn Replica.hand_over(edit self, order: Size) {
  require @is_owner()
  proved require @is_owner()
  claim @log == old @log + [Entry { author: @side, action: :handover(order) }]
  claim not @is_owner()

  @append(Entry { author: @side, action: :handover(order) })
}

pub fn Replica.shipment(self, position: Size) -> Shipment {
  require @own_from <= position < @log.size
  claim result.position == position and result.entry == @log[position]

  // A system only ships what it made itself, so nothing echoes.
  claim result.entry.author == @side

  Shipment { position, entry: @log[position] }
}

// Returns false for an entry that's a repeat, or that has overtaken another.
pub fn Replica.apply(edit self, shipment: Shipment) -> Bool {
  claim result == (shipment.position == old @log.size)
  claim @log == if result { old @log + [shipment.entry] } else { old @log }

  if shipment.position != @log.size { return false }
  @append(shipment.entry)
  true
}

fn Replica.append(edit self, entry: Entry) {
  claim @log == old @log + [entry]

  if entry.action is :change(change) {
    @calls.add(change.call)
    add_rows(edit @tables, change)
  }

  @log.push(entry)
  if entry.author != @side { @own_from = @log.size }
}

fn add_rows(edit tables: Map<Text, List<CallId>>, change: Change) {
  claim every name: Text {
    rows_in(tables, name)
      == rows_in(old tables, name) + if change.tables.has(name) { [change.call] } else { [] }
  }

  for at, written in change.tables {
    invariant every name: Text {
      rows_in(tables, name)
        == rows_in(old tables, name)
          + if change.tables[..at].has(name) { [change.call] } else { [] }
    }

    tables.get_or_insert(written, []).push(change.call)
  }
}
