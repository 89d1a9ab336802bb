import ./cluster { Cluster }
import ./helpers { new_system, shop }
import ./random_scripts
import ./runs { Run }
import ./summary { Lag }
import ./words

test "a broken rule is shown with its first breach" {
  var audit = Audit(shop().plan)
  for now in [1s, 2s] {
    audit.observe(shop().plan, now, :noted(new_system, 0, :took_over), Cluster(shop()))
  }

  expect verdicts(audit, false).lines()[1]
    == "  BROKEN  {Rule.one_writer.text}: at 1s, new took group 1 before it was given up"
}

// What may have held up a pause from 100ms to 200ms.
fn is_meanwhile(cue: Str) -> Bool { disturbs_systems(script.parse(cue).cues[0], 100ms, 200ms) }

test is_meanwhile {
  "at 50ms crash old for 50ms"              => false
  "at 50ms crash old for 51ms"              => true
  "at 199ms crash new for 1s"               => true
  "at 200ms crash new for 1s"               => false
  "at 150ms crash r1 for 1s"                => false
  "at 150ms lose 5% from new to old for 1s" => true
  "at 150ms delay 5ms for 1s"               => true
  "at 150ms lose 5% to r1 for 1s"           => false
}

test "the totals leave out what didn't happen, and give each table's lag" {
  group = GroupSummary {
    answered: 9,
    copied_to: [1, 4],
    copies_received: 5,
    lags: Map.of_pairs([("prices", Lag { reads: 3, worst: 2 })]),
  }

  expect totals(group) == [
    ["runs on", "old"],
    ["calls", "9 answered"],
    ["changes", "4 copied to new, 1 to old"],
    ["lag", "3 reads of prices, by up to 2 changes"],
  ]
}

test "a pause that never ended says so" {
  pause = Pause { owner: :legacy, began: 1s, running_calls: 0 }
  expect describe_pause([], pause) == Item { at: 1s, title: "paused, and never resumed" }
}

test "a move that was put off for good says so" {
  put_off = PutOff { began: 1s, too_long: Set.of([0]) }
  expect describe_put_off(script.parse("function f"), put_off)
    == Item { at: 1s, title: "put off for good, by calls of f" }
}

// The title of the last of these orders, for a group of f and g.
fn last_title(orders: Str) -> Text {
  cues = orders.split(',').map(order => "at 1s {order}\n").join("")
  titles = order_titles([0, 1], script.parse("function f\nfunction g\n{cues}").cues)
  titles[titles.size - 1]
}

test last_title {
  "move f limit 1s"                      => "move f limit 1s, which takes 1 other function along"
  "move f, move f limit 1s"              => "move f limit 1s, which only changes the limit"
  "move f limit 1s, move g limit 2s"     => "move g limit 2s, which only changes the limit"
  "retreat f limit 1s, retreat f"        => "retreat f, which only changes the limit"
  "move f limit 1s, move f limit 1000ms" => "move f limit 1000ms, which changes nothing for this group"
  "move f limit 1s, move f, move f"      => "move f, which changes nothing for this group"
  "retreat f limit 1s"                   => "retreat f limit 1s, which changes nothing for this group"
  "move f limit 1s, retreat f g"         => "retreat f g"
}

// Each group's orders and pauses, read back from the report's rows.
fn timelines_of(run: Run) -> List<List<Item>> {
  var timelines = List<List<Item>>()
  for id, group in run.summary.groups {
    var items = List<Item>()
    for row in timeline(run.script, id, group) {
      if row[0].is_empty() {
        items[items.size - 1].details.push(row[1].trim_prefix("- "))
      } else {
        items.push(Item { at: words.parse_time(row[0]), title: row[1] })
      }
    }

    timelines.push(items)
  }

  timelines
}

fn Item.is_wait(self) -> Bool {
  @title.starts_with("paused") or @title.starts_with("put off")
}

test "an order has the meanwhile lines of a pause as long as its stall, and no others" {
  var stalls = List<Text>(), prompt_despite_faults = 0
  for seed in 0..500 {
    run = runs.play(random_scripts.limited_storm(seed), seed)
    for items in timelines_of(run) {
      for at, order in items {
        if order.is_wait() { continue }
        if items.get(at + 1)?.is_wait() != true {
          expect order.details == []
          continue
        }

        next = items[at + 1]
        pause = Pause { owner: :legacy, began: order.at, running_calls: 0, end: (next.at, :moved) }
        lines =
          describe_pause(run.script.cues, pause).details.filter(line => line.contains("meanwhile"))
        if next.at <= order.at + run.script.setup.latency * 3 {
          expect order.details == []
          if lines != [] { prompt_despite_faults += 1 }
        } else {
          expect order.details == lines
          if lines != [] { stalls.push(next.title) }
        }
      }
    }
  }

  expect prompt_despite_faults >= 5
  for kind in ["paused", "put off"] { expect stalls.count(title => title.starts_with(kind)) >= 5 }
}
