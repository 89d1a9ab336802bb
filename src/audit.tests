// The real nodes break no rule, so these histories are made up, to show that the audit would
// notice.
import ./helpers { call, new_system, old_system, shop }
import ./cluster { Input }
import ./plan { Function }
import ./protocol { Node, Order, Stamp }
import ./replica { Change, Replica }
import ./script { Cue }

// The systems' disks are as they started, unless `cluster` is given.
fn audit_of(history: [Happening], cluster: Cluster = Cluster(shop())) -> Audit {
  var audit = Audit(shop().plan)
  for happening in history { audit.observe(shop().plan, 1s, happening, cluster) }
  audit
}

fn broken_by(history: [Happening]) -> List<Rule> { audit_of(history).breaches.keys() }

// The rules that are broken if the systems are then found as they started.
fn broken_at_end(history: [Happening]) -> List<Rule> {
  var audit = audit_of(history)
  audit.finish(shop().plan, Cluster(shop()))
  audit.breaches.keys()
}

fn ran(system: Node, id: Int, rows_seen: Size) -> Happening {
  :noted(system, 0, :ran(call(id), [Reading { name: "orders", rows: rows_seen }]))
}

test "a second writer is noticed" {
  expect broken_by([:noted(new_system, 0, :took_over)]) == [:one_writer]
  expect broken_by([ran(new_system, 1, 0)]) == [:together, :one_writer]
  expect broken_by([:noted(old_system, 0, :handed_over), ran(old_system, 1, 0)])
    == [:together, :one_writer]
}

test "a stale read is noticed" {
  audit = audit_of([ran(old_system, 1, 0), ran(old_system, 2, 0)])
  expect audit.breaches.get(:current) == "at 1s, order saw a stale copy of orders"
}

test "a change that's applied twice or echoed is noticed" {
  var source = Replica(:legacy)
  source.write(Change { call: CallId(1), tables: ["orders"] })
  shipment = source.shipment(0)
  made = ran(old_system, 1, 0)
  applied: Happening = :noted(new_system, 0, :applied(shipment.entry))
  echo = Envelope {
    from: new_system,
    to: old_system,
    group: 0,
    message: :entries([shipment], Stamp {}),
  }

  expect broken_by([made, applied]).is_empty()
  expect broken_by([made, applied, applied]) == [:copied_once]
  expect broken_by([made, applied, :sent(echo, [])]) == [:copied_once]
  expect broken_by([made, :noted(old_system, 0, :applied(shipment.entry))]) == [:copied_once]
}

test "a call that runs twice, or whose change is lost, is noticed" {
  expect broken_by([ran(old_system, 1, 0), ran(old_system, 1, 1)]) == [:made_once]
  expect broken_by([:arrived(call(1)), :noted(:router(0), 0, :answered(call(1)))]) == [:made_once]
  expect broken_at_end([ran(old_system, 1, 0)]) == [:made_once]
}

test "unfinished work is noticed" {
  expect broken_at_end([:arrived(call(1))]) == [:settles]
  expect broken_at_end([:arrived(call(1)), :crashed(:router(0))]).is_empty()
  expect broken_at_end([:noted(old_system, 0, :pause_began(0, none))]) == [:settles]

  // This counts even if the order never reached the console.
  expect broken_at_end([:cue(Cue { at: 0s, act: :order([0], :modern, none), text: "move order" })])
    == [:settles]
}

test "a plain read that isn't what its system holds is noticed" {
  plan = Plan([Function { name: "browse", reads: ["orders"] }])
  var audit = Audit(plan)
  audit.observe(plan, 1s, ran(old_system, 1, 3), Cluster(shop()))
  expect audit.breaches.keys() == [:local]
}

test "a second answer is noticed" {
  answer: Happening = :noted(:router(0), 0, :answered(call(1)))
  expect broken_by([:arrived(call(1)), ran(old_system, 1, 0), answer, answer]) == [:made_once]
}

// The nodes after one system has had these inputs, with nobody watching.
fn cluster_after(system: Node, inputs: [Input]) -> Cluster {
  var cluster = Cluster(shop())
  for input in inputs { _ = cluster.handle(shop(), 0s, system, 0, input) }
  cluster
}

test "a second owner is noticed on disk, though no note tells of it" {
  var stranger = Replica(:legacy)
  stranger.hand_over(1)
  cluster =
    cluster_after(new_system, [:message(old_system, :entries([stranger.shipment(0)], Stamp {}))])
  expect audit_of([:stepped(:modern, 0)], cluster).breaches.get(:one_writer)
    == "at 1s, both systems held group 1"
}

test "a note that the disk doesn't bear out is noticed at once" {
  expect broken_by([:stepped(:legacy, 0), :stepped(:modern, 0)]).is_empty()
  expect broken_by([:noted(old_system, 0, :handed_over), :stepped(:legacy, 0)])
    == [:one_writer, :made_once]
  expect broken_by([ran(old_system, 1, 0), :stepped(:legacy, 0)]) == [:made_once]
}

test "a change that no note tells of, or the wrong change, is noticed at once" {
  cluster = cluster_after(old_system, [
    :message(:router(0), :call(call(1))),
    :timer(:backend(:call_ends(call(1), 0))),
  ])
  step: Happening = :stepped(:legacy, 0)
  expect audit_of([ran(old_system, 1, 0), step], cluster).breaches.is_empty()
  expect audit_of([step], cluster).breaches.get(:made_once)
    == "at 1s, old's log of group 1 wasn't what it had made and copied"
  expect audit_of([ran(old_system, 2, 0), step], cluster).breaches.get(:made_once)
    == "at 1s, orders on old didn't get the row that was written"
}

// No real plan could split a table, so the second call is just made to run in another group.
test "a table that two groups use is noticed" {
  plan = Plan([Function { name: "order", writes: ["orders"] }, Function { name: "browse" }])
  var audit = Audit(plan)
  history: List<Happening> = [
    :noted(old_system, 1, :handed_over),
    :noted(new_system, 1, :took_over),
    :noted(new_system, 1, :ran(call(1), [Reading { name: "orders", rows: 0 }])),
  ]
  for happening in history { audit.observe(plan, 1s, happening, Cluster(shop())) }
  expect audit.breaches.keys() == [:together]

  audit.observe(plan, 2s, ran(old_system, 2, 1), Cluster(shop()))
  expect audit.breaches.get(:one_writer) == "at 2s, old wrote orders without owning it"
}

// The script gives this order. The console's note leaves the limit out, as a faulty one might.
fn ordered(number: Size, limit: Duration?) -> List<Happening> {
  [
    :cue(Cue { at: 0s, act: :order([0], :modern, limit), text: "move order" }),
    :noted(:console, 0, :ordered(Order { number, target: :modern })),
  ]
}

fn heard(system: Node, number: Size) -> Happening {
  :sent(Envelope { from: system, to: :console, group: 0, message: :noted(number) }, [])
}

// The old system pauses at 1s. The latest order that it has heard has a limit of 100ms.
fn audit_of_pause() -> Audit {
  pause: List<Happening> = [
    heard(old_system, 2),
    heard(old_system, 1),
    heard(new_system, 3),
    :noted(old_system, 0, :pause_began(1, none)),
    heard(old_system, 3),
  ]
  audit_of(ordered(1, 1s) + ordered(2, 100ms) + ordered(3, none) + pause)
}

test "an owner that keeps a group paused beyond its limit is noticed, however it lets go" {
  end: Happening = each(
    :noted(old_system, 0, :reached_limit),
    :noted(old_system, 0, :called_off),
    :noted(old_system, 0, :handed_over),
    :crashed(old_system),
  )
  var on_time = audit_of_pause(), late = audit_of_pause()
  on_time.observe(shop().plan, 1100ms, end, Cluster(shop()))
  on_time.observe(shop().plan, 2s, :noted(old_system, 0, :reopened), Cluster(shop()))
  expect on_time.breaches.is_empty()

  late.observe(shop().plan, 1101ms, end, Cluster(shop()))
  expect late.breaches.get(:within_limit)
    == "at 1.101s, group 1 had been kept paused 1ms beyond its limit"
}

test "an owner that never lets go of a limited pause is noticed, though the other system has crashed" {
  var audit = audit_of_pause()
  audit.observe(shop().plan, 1s, :crashed(new_system), Cluster(shop()))
  audit.finish(shop().plan, Cluster(shop()))
  expect audit.breaches.get(:within_limit)
    == "at 1s, group 1 was still kept paused, despite its limit"
}
