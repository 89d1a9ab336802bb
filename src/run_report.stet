// Explains a run: what each group was told to do, why it paused, and whether the rules held.
import ./audit { Audit, Rule }
import ./plan { FunctionId, GroupId }
import ./plan_report
import ./replica { Side, other }
import ./script { Cue, Script }
import ./summary { Ending, GroupSummary, Pause, PutOff, Summary }

pub fn describe_run(script: Script, seed: Int, summary: Summary, audit: Audit) -> Text {
  plan = script.setup.plan
  var text = "{plan_report.headline(plan)}, played with seed {seed}\n"
  for id, group in summary.groups {
    text += "\n{plan_report.describe_group(plan, id)}"
    text += plan_report.section("Orders and pauses", timeline(script, id, group))
    text += plan_report.section("In the end", totals(group))
  }

  has_limits = script.cues.any(cue => cue.act.limit() is not none)
  "{text}\n{verdicts(audit, has_limits)}"
}

fn verdicts(audit: Audit, has_limits: Bool) -> Text {
  var text = "Checks\n"
  for rule in Rule.all {
    if rule == :within_limit and not has_limits { continue }
    text += if audit.breaches.get(rule) is some(breach) {
      "  BROKEN  {rule.text}: {breach}\n"
    } else {
      "  ok  {rule.text}\n"
    }
  }

  text
}

data Item { at: Duration, title: Text, details: List<Text> = [] }

fn timeline(script: Script, id: GroupId, group: GroupSummary) -> List<List<Text>> {
  titles = order_titles(script.setup.plan.groups[id].functions, group.orders)
  var items = List<Item>()
  for at, title in take titles {
    items.push(Item { at: group.orders[at].at, title, details: describe_stall(script, group, at) })
  }

  for put_off in group.put_offs { items.push(describe_put_off(script, put_off)) }
  for pause in group.pauses { items.push(describe_pause(script.cues, pause)) }

  // The sort is stable, so an order comes before whatever begins in the same instant.
  items.sort_by(item => item.at)

  var rows = List<List<Text>>()
  for item in items {
    rows.push(["{item.at}", item.title])
    for detail in item.details { rows.push(["", "- {detail}"]) }
  }

  rows
}

// An order takes a trip to reach the owner, which then takes a round trip to hear from the other
// system. If a pause or a put-off is longer than that in coming, the order says what was wrong,
// unless another order comes first.
fn describe_stall(script: Script, group: GroupSummary, order: Size) -> List<Text> {
  from = group.orders[order].at
  to = next_wait(group, from) else return []
  is_replaced = group.orders.get(order + 1) is some(next) and next.at <= to
  if is_replaced or to - from <= script.setup.latency * 3 { return [] }
  describe_meanwhile(script.cues, from, to)
}

// When the first pause or put-off from that time on began.
fn next_wait(group: GroupSummary, from: Duration) -> Duration? {
  pause = group.pauses.get(group.pauses.partition_point(it => it.began < from))?.began
  put_off = group.put_offs.get(group.put_offs.partition_point(it => it.began < from))?.began
  if (pause, put_off) is (some(a), some(b)) { min(a, b) } else { pause else put_off }
}

fn order_titles(members: [FunctionId], orders: [Cue]) -> List<Text> {
  var titles = List<Text>(), last_target = Side.legacy, last_limit: Duration? = none
  for cue in orders {
    :order(named, target, limit) =
      cue.act else panic("a summary only lists the cues that are orders")
    unnamed = members.count(id => not named.has(id))
    var title = cue.text
    if target == last_target and limit != last_limit and not titles.is_empty() {
      title += ", which only changes the limit"
    } else if target == last_target {
      title += ", which changes nothing for this group"
    } else if unnamed > 0 {
      title += ", which takes {unnamed.with_noun("other function", "other functions")} along"
    }

    titles.push(title)
    last_target = target
    last_limit = limit
  }

  titles
}

fn describe_put_off(script: Script, put_off: PutOff) -> Item {
  names = put_off.too_long.keys().sorted().map(id => script.setup.plan.functions[id].name)
  cause = "by calls of {names.join(", ")}"
  ended = put_off.ended else return Item { at: put_off.began, title: "put off for good, {cause}" }
  Item {
    at: put_off.began,
    title: "put off for {ended - put_off.began}, {cause}",
    details: describe_meanwhile(script.cues, put_off.began, ended),
  }
}

fn describe_pause(cues: [Cue], pause: Pause) -> Item {
  (ended, ending) = pause.end
    else return Item { at: pause.began, title: "paused, and never resumed" }
  var details = describe_stages(pause, ended) + describe_meanwhile(cues, pause.began, ended)
  if pause.limit is some(limit) and ended - pause.began > limit {
    details.push("{ended - pause.began - limit} over its limit of {limit}")
  }

  late_calls = pause.late_calls.with_noun("call was", "calls were")
  details.push(
    if pause.late_calls == 0 {
      "no call was late"
    } else {
      "{late_calls} late, by up to {pause.worst_delay}"
    }
  )
  Item {
    at: pause.began,
    title: "paused for {ended - pause.began}, {describe_ending(ending, pause.owner)}",
    details,
  }
}

fn describe_ending(ending: Ending, owner: Side) -> Text {
  heir = other(owner)
  match ending {
    :moved => "until {heir.text} took over and began copying to {owner.text}"
    :called_off => "until a later order kept it on {owner.text}"
    :reached_limit => "until it reached its limit and {owner.text} took calls again"
    :restarted => "until {owner.text} restarted and took calls again"
  }
}

fn describe_stages(pause: Pause, ended: Duration) -> List<Text> {
  running = pause.running_calls.with_noun("running call", "running calls")
  var stages: List<Text> = match pause.drained {
    _ if pause.running_calls == 0 => ["there were no calls to drain"]
    some(drained) => ["{drained - pause.began} to drain {running}"]
    none => ["the drain of {running} was cut short"]
  }

  if pause.drained is some(drained) {
    wait = (pause.handover?.at else ended) - drained
    stages.push("{wait} waiting to hear from {other(pause.owner).text}")
  }

  handover = pause.handover else return stages
  changes = handover.uncopied_changes.with_noun("change", "changes")
  tries = handover.tries.with_noun("try", "tries")
  stages + ["{ended - handover.at} to hand over, in {tries}, with {changes} left to copy"]
}

fn describe_meanwhile(cues: [Cue], from: Duration, to: Duration) -> List<Text> {
  cues
    .filter(cue => disturbs_systems(cue, from, to))
    .map(cue => "meanwhile: at {cue.at} {cue.text}")
}

// Whether a system was down, or the link between the two was faulty, at some time in this span.
fn disturbs_systems(cue: Cue, from: Duration, to: Duration) -> Bool {
  lasts = match cue.act {
    :crash(:system(_), span) => span
    :fault(fault, span)
      if Side.all.any(side => fault.links.covers(:system(side), :system(other(side)))) => span
    else => return false
  }

  cue.at < to and from < cue.at + lasts
}

fn totals(group: GroupSummary) -> List<List<Text>> {
  var calls = "{group.answered.with_commas()} answered"
  if group.cut_off > 0 {
    calls += ", {group.cut_off.with_commas()} cut off by a router's crash"
  }

  if group.turned_away > 0 { calls += ", {group.turned_away.with_commas()} turned away" }

  to_new = group.copied_to[Int(Side.modern)]
  to_old = group.copied_to[Int(Side.legacy)]
  repeats = group.copies_received - to_new - to_old
  var changes = "{to_new.with_commas()} copied to new, {to_old.with_commas()} to old"
  if repeats > 0 {
    changes += ", {repeats.with_noun("repeat", "repeats")} ignored"
  }

  var rows: List<List<Text>> = [
    ["runs on", group.owner.text],
    ["calls", calls],
    ["changes", changes],
  ]
  for name, lag in group.lags {
    reads = lag.reads.with_noun("read", "reads")
    rows.push(["lag", "{reads} of {name}, by up to {lag.worst.with_noun("change", "changes")}"])
  }

  rows
}
