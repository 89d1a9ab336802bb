// Lookups are answered during a pause, and cost neither that pause nor their callers more than the
// rules allow. These go by the clock, and by comparing runs that differ only in their lookups.
import random
import ./plan { GroupId }
import ./protocol { Node }
import ./random_scripts { Storm }
import ./replica { CallId, Side }
import ./runs { Answer, Run, play }
import ./script { Script }
import ./summary { Ending, Pause }
import ./world { Envelope }

fn Run.pauses(self, group: GroupId) -> List<Pause> { @summary.groups[group].pauses }

fn end_of(pause: Pause) -> Duration { pause.end?.0 else panic("a pause never ended") }

// These scripts declare `look` first, so it's function 0, in group 0. Its answers are in the order
// that the calls arrived.
fn Run.looks(self) -> List<Answer> {
  @answers.filter(answer => answer.call.function == 0).sorted_by(answer => Int(answer.call.id))
}

// A storm with `look`, and a busy function that it needs, in front of its declarations.
fn storm_with_look(seed: Int) -> Storm {
  storm = random_scripts.storm(seed)
  var rng = random.new(seed)
  declarations = """
    function look takes {rng.between(1, [10, 60, 600][rng.below(3)])}ms current t0
    function busy takes {rng.between(1, 400)}ms writes t0
    {storm.declarations}at 0s call busy every {rng.between(20, 200)}ms for 1s

    """
  Storm { ..storm, declarations }
}

// Calls of `look` that reach the owner from just after the pause begins until some time after it.
fn looks_during(pause: Pause, latency: Duration) -> Text {
  first = pause.began - latency + 1ms
  span = (end_of(pause) - first + latency * 3).ms()
  "at {first.ms()}ms call look via r0 every {span / 40 + 1}ms for {span}ms\n"
}

test "lookups that are taken during a pause never make it longer, or change its drain" {
  mishaps = ["", "lose 100% to new for 1s", "retreat busy", "crash old for 5ms"]
  var endings = List<Ending?>()
  for seed in 0..400 {
    plain = storm_with_look(seed).with_sure_faults().text() + "at 300ms move busy\n"
    var text = random_scripts.with_limits(plain, seed)
    first = play(text).pauses(0).first()?.began else continue
    if seed % 4 > 0 { text += "at {first.ms() + 1}ms {mishaps[seed % 4]}\n" }

    quiet = play(text)
    pause = quiet.pauses(0)[0]
    crowded = play(text + looks_during(pause, quiet.script.setup.latency)).pauses(0)[0]
    expect Pause { ..crowded, late_calls: pause.late_calls, worst_delay: pause.worst_delay }
      == pause
    endings.push(pause.end?.1)
  }

  for ending in Ending.all { expect endings.count(seen => seen == ending) >= 5 }
}

// To see how long they'd have been held, `look` is given a table to write.
test "with no faults or later order, no lookup is over a round trip later than if it had been held" {
  var sooner = 0, at_the_bound = 0
  is_retreat = each(false, true)
  for seed in 0..300 {
    storm = storm_with_look(seed)
    earlier = if is_retreat { "at 0s move busy\n" } else { "" }
    order = "at 900ms {if is_retreat { "retreat" } else { "move" }} busy"
    limit = ["", " limit 500ms"][seed % 2]
    ordered = storm.declarations + storm.calls + "{earlier}{order}{limit}\n"
    quiet = play(ordered)
    pause = quiet.pauses(0).first_where(pause => pause.began > 900ms) else continue
    latency = quiet.script.setup.latency

    // The worst case is a router that has had no refusal, and is just about to hear of the new
    // owner.
    with_looks = ordered
      + if seed % 3 == 0 {
        "at {(end_of(pause) + latency).ms()}ms call look via r0\n"
      } else {
        looks_during(pause, latency)
      }

    taken = play(with_looks).looks()
    held = play(with_looks.replace("ms current t0\nfunction busy", "ms writes t0\nfunction busy"))
      .looks()
    expect taken.size == held.size
    for at, answer in taken {
      expect answer.at <= held[at].at + latency * 2
      if answer.at < held[at].at { sooner += 1 }
      if answer.at == held[at].at + latency * 2 { at_the_bound += 1 }
    }
  }

  expect sooner >= 1000 and at_the_bound >= 5
}

test "with no faults, only a handover makes a lookup late, whatever the orders" {
  var answered_in_pauses = 0
  for seed in 0..300 {
    plain = storm_with_look(seed).without_faults().text()
      + "at 0s call look every 13ms for 1s\nat 300ms move busy\n"
    run = play(random_scripts.with_limits(plain, seed))
    setup = run.script.setup
    for answer in run.answers {
      function = setup.plan.functions[answer.call.function]
      if not function.writes.is_empty() { continue }
      ends = answer.arrived + setup.latency + function.takes
      pauses = run.pauses(setup.plan.group_of[answer.call.function])

      // A router hears of the new owner two latencies after a handover.
      meets_handover = pauses.any(
        pause => pause.handover is some(handover)
          and answer.arrived - setup.latency * 2 <= handover.at <= ends
      )
      if meets_handover { continue }
      expect answer.at == ends + setup.latency
      if pauses.any(pause => pause.began < answer.arrived < end_of(pause)) {
        answered_in_pauses += 1
      }
    }
  }

  expect answered_in_pauses >= 1000
}

fn stormy_looks(seed: Int) -> Text {
  text = storm_with_look(seed).text()
    + "at 0s call look every 13ms for 1500ms\n"
    + List.filled_by(6, at => "at {200 + at * 150}ms {["move", "retreat"][at % 2]} busy\n").join("")
  random_scripts.with_limits(text, seed)
}

test "every rule holds in a storm in which a group goes to and fro under lookups" (seed: Int) {
  set_time_limit(120s)
  _ = play(stormy_looks(seed))
}

test "every rule holds in the first 500 storms in which a group goes to and fro under lookups" {
  for seed in 0..500 { _ = play(stormy_looks(seed)) }
}

// Holding lookups

data Span { from: Duration, to: Duration }

// A time for which a router held one of group 0's lookups.
data Hold { router: Node, span: Span }

// The group's holds, and the times for which its owner was up and paused.
fn holds_and_pauses(text: Str, seed: Int) -> (List<Hold>, List<Span>) {
  setup = script.parse(text).setup
  var holds = List<Hold>(), pauses = List<Span>()
  var lookups = Set<CallId>(), held = Map<CallId, (Node, Duration)>()
  var paused: (Side, Duration)? = none
  _ = runs.watch(text, seed, none, (now, happening, _) => {
    var let_go = List<CallId>(), stopped: Side? = none
    match happening {
      :arrived(call) => if setup.is_lookup(call) { lookups.add(call.id) }
      :noted(router, 0, :held(id)) => if lookups.has(id) { held[id] = (router, now) }
      :sent(Envelope { message: :call(call), .. }, _) | :noted(_, _, :answered(call)) =>
        let_go.push(call.id)
      :crashed(:router(id)) => let_go = held.filter((_, hold) => hold.0 == :router(id)).keys()
      :noted(:system(side), 0, :pause_began(_, _)) => paused = (side, now)
      :noted(:system(side), 0, :called_off | :reached_limit | :handed_over)
        | :crashed(:system(side)) => stopped = side
      else => {}
    }

    for id in let_go {
      (router, from) = held.swap_remove(id) else continue
      holds.push(Hold { router, span: Span { from, to: now } })
    }

    if paused is some((owner, from)) and stopped == owner {
      pauses.push(Span { from, to: now })
      paused = none
    }
  })

  expect held.is_empty() and paused is none
  (holds, pauses)
}

// The longest stretch of that time in which no fault covers any of the router's links.
fn longest_sound(parsed: Script, router: Node, span: Span) -> Duration {
  var from = span.from, longest = 0s
  for cue in parsed.cues.sorted_by(cue => cue.at) {
    :fault(fault, lasts) = cue.act else continue
    if Side.all.any(
      side => fault.links.covers(router, :system(side)) or fault.links.covers(:system(side), router)
    ) {
      longest = max(longest, min(cue.at, span.to) - from)
      from = max(from, cue.at + lasts)
    }
  }

  max(longest, span.to - from)
}

// A storm, and then a long drain, during which mishaps hit the router that takes the lookups.
fn shaken_looks(seed: Int) -> Text {
  var rng = random.new(seed)
  (stay, go) = [("move", "retreat"), ("retreat", "move")][rng.below(2)]
  var text = stormy_looks(seed) + """
    function slow writes t0 takes 1500ms
    at 1s {stay} slow
    at 1500ms call slow
    at 1600ms {go} slow
    at 1500ms call look busy via r0 every {rng.between(10, 200)}ms for 1500ms

    """
  for _ in 0..rng.between(1, 6) {
    mishap = ["crash r0", "lose 100% from r0", "lose 70% to r0", "delay 300ms to r0"][rng.below(4)]
    text += "at {rng.between(1000, 2800)}ms {mishap} for {rng.between(1, 400)}ms\n"
  }

  text
}

// Returns how many holds came within a round trip of the bound.
fn expect_brief_holds(seed: Int) -> Int {
  text = shaken_looks(seed)
  parsed = script.parse(text)
  round_trip = parsed.setup.latency * 2
  (holds, pauses) = holds_and_pauses(text, seed)
  var near_the_bound = 0
  for hold in holds {
    for pause in pauses {
      both = Span { from: max(hold.span.from, pause.from), to: min(hold.span.to, pause.to) }
      wait = longest_sound(parsed, hold.router, both)
      expect wait <= round_trip * 2 + 40ms
      if wait > round_trip + 40ms { near_the_bound += 1 }
    }
  }

  near_the_bound
}

test "while an owner is up and paused, sound links hold a lookup for two round trips and 40ms at most" (
  seed: Int,
) {
  set_time_limit(120s)
  _ = expect_brief_holds(seed)
}

test "no lookup is held too long for a paused owner in the first 500 storms that shake a router" {
  expect List.filled_by(500, seed => expect_brief_holds(seed)).sum() >= 20
}
