// Works out the report's figures a second time, slowly, from a whole run's history. The summary
// follows the systems' notes as they come, so this goes by the messages, the disks and the script.
import ./plan { GroupId }
import ./protocol { Call, Message, Node }
import ./random_scripts
import ./replica { Entry, Side, other }
import ./script { Script }
import ./summary { Ending, Handover, Lag, Pause, Summary }
import ./world { Happening }

// A happening, and the length of each system's log of each group after its step.
data Sight { at: Duration, happening: Happening, log_sizes: List<[Int; 2]> }

// The logs are each group's as the run left them.
data History { script: Script, sights: List<Sight>, logs: List<List<Entry>>, summary: Summary }

fn history_of(text: Str, seed: Int) -> History {
  parsed = script.parse(text)
  groups = parsed.setup.plan.groups.size
  var sights = List<Sight>(), figures = Summary(parsed.setup)
  cluster = world.play(parsed, seed, (at, happening, nodes) => {
    if at > 10s or happening is :overdue { panic("the run should have settled by now:\n{text}") }
    log_sizes = List.filled_by(groups, group => [
      nodes.replica(group, :legacy).log.size,
      nodes.replica(group, :modern).log.size,
    ])
    sights.push(Sight { at, happening, log_sizes })
    figures.observe(parsed.setup, at, happening)
  })

  logs = List.filled_by(groups, group => copy cluster.replica(group, :legacy).log)
  History { script: parsed, sights, logs, summary: figures }
}

// The system that told the first router this about the group, if that's what happened.
fn Sight.teller(self, group: GroupId, news: Message) -> Side? {
  :sent(envelope, _) = @happening else return none
  :system(side) = envelope.from else return none
  if (envelope.group, envelope.to) == (group, :router(0)) and envelope.message == news {
    side
  } else {
    none
  }
}

// Whether this is a batch from the system, sent while its log had this many entries.
fn Sight.ships(self, group: GroupId, side: Side, log_size: Int) -> Bool {
  @happening is :sent(envelope, _)
    and (envelope.group, envelope.from) == (group, :system(side))
    and envelope.message is :entries(_, _)
    and @log_sizes[group][Int(side)] == log_size
}

fn is_change(entry: Entry) -> Bool { entry.action is :change(_) }

// A call that was answered, and how long it takes when nothing holds it up.
data Answer { arrived: Duration, at: Duration, usual: Duration }

fn Answer.delay(self) -> Duration { @at - @arrived - @usual }

fn History.calls(self, group: GroupId) -> Map<Call, Duration> {
  var arrivals = Map<Call, Duration>()
  for sight in @sights {
    if sight.happening is :arrived(call) and @script.setup.plan.group_of[call.function] == group {
      arrivals[call] = sight.at
    }
  }

  arrivals
}

fn History.answers(self, group: GroupId) -> List<Answer> {
  calls = @calls(group)
  var answers = List<Answer>()
  for sight in @sights {
    if sight.happening is :noted(_, _, :answered(call)) and calls.get(call) is some(arrived) {
      latency = @script.setup.latency
      usual = latency + @script.setup.plan.functions[call.function].takes + latency
      answers.push(Answer { arrived, at: sight.at, usual })
    }
  }

  answers
}

// A pause lasts from when a system tells the routers so, until either says that it's serving.
fn History.pauses(self, group: GroupId) -> List<Pause> {
  answers = @answers(group)
  var pauses = List<Pause>()
  for start, first in @sights {
    owner = first.teller(group, :paused) else continue
    length = @sights[start..].find_where(sight => sight.teller(group, :serving) is not none)
      else panic("a pause never ended")
    during = @sights[start..start + length]
    last = @sights[start + length]
    ending: Ending = if last.teller(group, :serving) != owner {
      :moved
    } else if during.any(sight => sight.happening == :crashed(:system(owner))) {
      :restarted
    } else {
      :called_off
    }

    latency = @script.setup.latency
    delays = answers
      .filter(answer => answer.arrived <= last.at + latency)
      .map(answer => Answer { ..answer, arrived: max(answer.arrived, first.at - latency) }.delay())
      .filter(delay => delay > 0s)

    // A drain that's cut short leaves no trace of how many calls it began with, but for its note.
    :noted(_, _, :draining(noted_calls, _)) =
      @sights[start - 1].happening else panic("a drain is noted just before the routers are told")
    ran = during.filter(
      sight => sight.happening is :noted(_, ran_in, :ran(_, _)) and ran_in == group
    )
    running_calls = if ending == :moved { ran.size } else { noted_calls }
    pauses.push(Pause {
      owner,
      began: first.at,
      running_calls,
      drained: if ran.size == running_calls { ran.last()?.at } else { none },
      handover: if ending == :moved { @handover(group, owner, during) } else { none },
      end: (last.at, ending),
      late_calls: delays.size,
      worst_delay: delays.max() else 0s,
    })
  }

  pauses
}

// The handover is the last entry in the owner's log once the pause is over.
fn History.handover(self, group: GroupId, owner: Side, during: [Sight]) -> Handover {
  size = during[during.size - 1].log_sizes[group][Int(owner)]
  saved = during.first_where(sight => sight.log_sizes[group][Int(owner)] == size)
    else panic("the last sight has that size")
  Handover {
    at: saved.at,
    uncopied_changes: @logs[group][saved.log_sizes[group][Int(other(owner))]..size].count(
      is_change
    ),
    tries: during.count(sight => sight.ships(group, owner, size)),
  }
}

// A plain read misses the changes to its table that are only in the other system's log.
fn History.lags(self, group: GroupId) -> Map<Text, Lag> {
  plan = @script.setup.plan
  var misses = Map<Text, List<Int>>()
  for sight in @sights {
    :noted(:system(side), ran_in, :ran(call, _)) = sight.happening else continue
    if ran_in != group { continue }
    for name in plan.functions[call.function].reads {
      home = plan.group_of_table.get(name) else continue
      sizes = sight.log_sizes[home]
      missed = @logs[home][sizes[Int(side)]..max(sizes[0], sizes[1])].count(
        entry => entry.action is :change(change) and change.tables.has(name)
      )
      if missed > 0 { misses.get_or_insert(name, []).push(missed) }
    }
  }

  Map.of_pairs(
    misses.map((name, counts) => (name, Lag { reads: counts.size, worst: counts.max() else 0 }))
  )
}

fn History.is_down(self, node: Node, at: Duration) -> Bool {
  @script.cues.any(
    cue => cue.act is :crash(victim, lasts) and victim == node and cue.at <= at < cue.at + lasts
  )
}

fn History.copies_received(self, group: GroupId) -> Int {
  @sights.sum(sight => {
    :sent(envelope, arrivals) = sight.happening else return 0
    :entries(shipments, _) = envelope.message else return 0
    if envelope.group != group { return 0 }
    arrivals.count(at => not @is_down(envelope.to, at))
      * shipments.count(shipment => is_change(shipment.entry))
  })
}

fn History.calls_in_script(self, group: GroupId) -> Int {
  @script.cues.sum(cue => {
    :call(traffic) = cue.act else return 0
    traffic.rounds * traffic.functions.count(id => @script.setup.plan.group_of[id] == group)
  })
}

fn expect_same_figures(history: History) {
  for group, figures in history.summary.groups {
    expect figures.pauses == history.pauses(group)
    expect figures.lags == history.lags(group)

    calls = history.calls(group).size
    answered = history.answers(group).size
    expect (figures.answered, figures.cut_off, figures.turned_away)
      == (answered, calls - answered, history.calls_in_script(group) - calls)

    log = history.logs[group]
    for side in Side.all {
      expect figures.copied_to[Int(side)]
        == log.count(entry => is_change(entry) and entry.author != side)
    }

    expect figures.copies_received == history.copies_received(group)
    expect figures.owner == replica.owner_after(log, log.size)
  }
}

test "a storm's figures are the same when they're worked out from its history" (seed: Int) {
  expect_same_figures(history_of(random_scripts.storm(seed).text(), seed))
}

test "so are those of the first 300 storms, which have every kind of pause without a limit" {
  var pauses = List<Pause>(), lags = List<Lag>()
  for seed in 0..300 {
    history = history_of(random_scripts.storm(seed).text(), seed)
    expect_same_figures(history)
    for group in history.summary.groups {
      pauses += group.pauses
      lags += group.lags.values()
    }
  }

  for ending in [Ending.moved, :called_off, :restarted] {
    expect pauses.count(pause => pause.end?.1 == ending) >= 5
  }

  expect pauses.count(pause => pause.drained is not none and pause.handover is none) >= 5
  expect pauses.count(pause => pause.late_calls > 1) >= 5
  handovers = pauses.filter_map(pause => pause.handover)
  expect handovers.count(handover => handover.tries > 1) >= 5
  expect handovers.count(handover => handover.uncopied_changes > 1) >= 5
  expect lags.count(lag => lag.reads > 1 and lag.worst > 1) >= 5
}

// This goes by the clock, and not by the messages. An owner that stays up never waits longer than
// its timeout to try again.
fn expect_tries_to_fill_handovers(history: History) {
  for pause in history.summary.groups.flat_map(group => group.pauses) {
    (some(handover), some((ended, _))) = (pause.handover, pause.end) else continue
    has_crashed = history.sights.any(
      sight => sight.happening == :crashed(:system(pause.owner))
        and handover.at <= sight.at <= ended
    )
    expect has_crashed or ended - handover.at <= history.script.setup.timeout() * handover.tries
  }
}

test "a handover's tries account for its length, in storms that leave many changes to copy" {
  var handovers = List<Handover>()
  for seed in 0..100 {
    history = history_of(
      random_scripts.storm(seed).text() + """
        function busy writes t0 takes 300ms
        at 0s call busy every 4ms for 600ms
        at 300ms move busy
        at {300 + seed * 2}ms lose 100% between old new for 500ms
        at 800ms lose 50% between old new for 1s
        """,
      seed,
    )
    expect_tries_to_fill_handovers(history)
    expect_same_figures(history)
    for group in history.summary.groups {
      handovers += group.pauses.filter_map(pause => pause.handover)
    }
  }

  expect handovers.count(handover => handover.tries > 1 and handover.uncopied_changes > 20) >= 5
}

// The last two don't use the rule for which calls a pause counts, so they can't share its mistakes.
test "no pause is blamed for time that a call lost more than a latency before it began" {
  for seed in 0..300 {
    history = history_of(random_scripts.storm(seed).text(), seed)
    for group, figures in history.summary.groups {
      answers = history.answers(group)
      for pause in figures.pauses {
        earliest = pause.began - history.script.setup.latency

        // The most that each late call can have lost since then.
        losses =
          answers.map(answer => min(answer.delay(), answer.at - earliest)).filter(loss => loss > 0s)
        expect pause.late_calls <= losses.size and pause.worst_delay <= (losses.max() else 0s)
      }
    }
  }
}

test "with no faults, a group's only pause is blamed for all that its calls lost" {
  var late_calls = 0
  for seed in 0..300 {
    storm = random_scripts.storm(seed)
    history = history_of(storm.declarations + storm.calls + storm.orders, seed)
    for group, figures in history.summary.groups {
      [pause] = figures.pauses else continue
      delays = history.answers(group).map(answer => answer.delay()).filter(delay => delay > 0s)
      expect (pause.late_calls, pause.worst_delay) == (delays.size, delays.max() else 0s)
      late_calls += delays.size
    }
  }

  expect late_calls >= 100
}
