// Works out the report's figures a second time, slowly, from a whole run's history. The summary
// follows the systems' notes as they come, so this goes by the messages, the disks and the script.
import ./plan { GroupId }
import ./protocol { Call, Message, Node, Order, Stamp }
import ./random_scripts
import ./replica { Entry, Side, other }
import ./runs { Answer, Run }
import ./script
import ./summary { Ending, Handover, Lag, Pause, PutOff }
import ./world { Envelope, Happening }

// A happening, and the length of each system's log of each group after its step. If a pause begins
// there, it also has the calls that the owner is running.
pub data Sight {
  at: Duration,
  happening: Happening,
  log_sizes: List<[Int; 2]>,
  running: List<Call>,
}

// The logs are each group's as the run left them.
pub data History { run: Run, sights: List<Sight>, logs: List<List<Entry>> }

pub fn history_of(text: Str, seed: Int) -> History {
  groups = script.parse(text).setup.plan.groups.size
  var sights = List<Sight>(), calls = List<Call>()
  run = runs.watch(text, seed, 10s, (at, happening, nodes) => {
    log_sizes = List.filled_by(groups, group => [
      nodes.replica(group, :legacy).log.size,
      nodes.replica(group, :modern).log.size,
    ])
    if happening is :arrived(call) { calls.push(call) }
    running: List<Call> = if happening is :noted(:system(side), group, :pause_began(_, _)) {
      calls.filter(call => nodes.backend(group, side).is_running(call.id))
    } else {
      []
    }

    sights.push(Sight { at, happening, log_sizes, running })
  })

  logs = List.filled_by(groups, group => copy run.cluster.replica(group, :legacy).log)
  History { run, sights, logs }
}

// The system that told the first router this about the group, if that's what happened.
pub fn Sight.teller(self, group: GroupId, news: Message) -> Side? {
  :sent(envelope, _) = @happening else return none
  :system(side) = envelope.from else return none
  if (envelope.group, envelope.to) == (group, :router(0)) and envelope.message == news {
    side
  } else {
    none
  }
}

// Whether this is a batch from the system, sent while its log had this many entries.
fn Sight.ships(self, group: GroupId, side: Side, log_size: Int) -> Bool {
  @happening is :sent(envelope, _)
    and (envelope.group, envelope.from) == (group, :system(side))
    and envelope.message is :entries(_, _)
    and @log_sizes[group][Int(side)] == log_size
}

fn is_change(entry: Entry) -> Bool { entry.action is :change(_) }

// The latest of the script's orders that the system had acknowledged before that sight.
pub fn History.order_heard(self, group: GroupId, side: Side, before: Size) -> Order {
  var number: Size = 0
  for sight in @sights[..before] {
    if sight.happening is :sent(envelope, _)
        and (envelope.group, envelope.from) == (group, :system(side))
        and envelope.message is :noted(heard) {
      number = max(number, heard)
    }
  }

  cues = @run.script.cues
    .sorted_by(cue => cue.at)
    .filter(
      cue => cue.act is :order(ids, _, _)
        and ids.any(id => @run.script.setup.plan.group_of[id] == group)
    )
  :order(_, target, limit) = cues[number - 1].act else panic("only orders were kept")
  Order { number, target, limit }
}

// A pause lasts from when a system tells the routers so, until either says that it's serving.
pub fn History.pauses(self, group: GroupId) -> List<Pause> {
  answers = @run.answers_in(group)
  var pauses = List<Pause>(), end = 0
  for start, first in @sights {
    owner = first.teller(group, :paused) else continue
    if start < end { continue }  // It's saying so again, to a router that has asked.
    length = @sights[start..].find_where(sight => sight.teller(group, :serving) is not none)
      else panic("a pause never ended")
    end = start + length
    during = @sights[start..start + length]
    last = @sights[start + length]
    ending: Ending = if last.teller(group, :serving) != owner {
      :moved
    } else if during.any(sight => sight.happening == :crashed(:system(owner))) {
      :restarted
    } else if @order_heard(group, owner, start + length).target == owner {
      :called_off
    } else {
      :reached_limit
    }

    latency = @run.script.setup.latency
    delays = answers
      .filter(answer => answer.arrived <= last.at + latency)
      .map(answer => Answer { ..answer, arrived: max(answer.arrived, first.at - latency) }.delay())
      .filter(delay => delay > 0s)

    // A pause is noted just before the routers are told. A lookup in its drain may be repeated once
    // it has ended, so only the first run counts.
    running = @sights[start - 1].running
    ends = running.filter_map(
      call => during.first_where(
        sight => sight.happening is :noted(_, _, :ran(ran, _)) and ran == call
      )?.at
    )
    expect ending != :moved or ends.size == running.size

    // A pause's sights have the disks as they are after its first step.
    is_given_away = replica.owner_after(@logs[group], first.log_sizes[group][Int(owner)]) != owner
    if running.is_empty() {
      expect @overdue_at(group, owner, first.at).has(not is_given_away)
    }

    pauses.push(Pause {
      owner,
      began: first.at,
      running_calls: running.size,
      limit: @order_heard(group, owner, start).limit,
      drained: if ends.size < running.size or is_given_away {
        none
      } else {
        ends.max() else first.at
      },
      handover: if ending == :moved { @handover(group, owner, during) } else { none },
      end: (last.at, ending),
      late_calls: delays.size,
      worst_delay: delays.max() else 0s,
    })
  }

  pauses
}

// Whether each answer that reaches the owner in that instant is overdue, going by when its batch
// was seen to be sent.
fn History.overdue_at(self, group: GroupId, owner: Side, at: Duration) -> List<Bool> {
  var sent_at = Map<Stamp, Duration>(), overdue = List<Bool>()
  for sight in @sights {
    :sent(envelope, arrivals) = sight.happening else continue
    if envelope.group != group { continue }
    match envelope.message {
      :entries(_, stamp) if envelope.from == :system(owner) => sent_at[stamp] = sight.at
      :copied(_, stamp) if envelope.to == :system(owner) and arrivals.has(at) =>
        overdue.push(at - sent_at[stamp] > @run.script.setup.latency * 2 + 40ms)
      else => {}
    }
  }

  overdue
}

// The handover is the last entry in the owner's log once the pause is over.
fn History.handover(self, group: GroupId, owner: Side, during: [Sight]) -> Handover {
  size = during[during.size - 1].log_sizes[group][Int(owner)]
  saved = during.first_where(sight => sight.log_sizes[group][Int(owner)] == size)
    else panic("the last sight has that size")
  Handover {
    at: saved.at,
    uncopied_changes: @logs[group][saved.log_sizes[group][Int(other(owner))]..size].count(
      is_change
    ),
    tries: during.count(sight => sight.ships(group, owner, size)),
  }
}

// Whether the owner pauses, restarts or acknowledges an order to keep the group at that sight.
fn History.ends_put_off(self, group: GroupId, owner: Side, index: Size) -> Bool {
  sight = @sights[index]
  sight.teller(group, :paused) == owner
    or sight.happening == :restarted(:system(owner))
    or (sight.happening is :sent(envelope, _)
      and (envelope.group, envelope.from) == (group, :system(owner))
      and envelope.message is :noted(_)
      and @order_heard(group, owner, index + 1).target == owner)
}

// Putting a pause off sends no message of its own, so this starts from the notes. Another test
// holds those to the calls.
fn History.put_offs(self, group: GroupId) -> List<PutOff> {
  var put_offs = List<PutOff>(), end = 0
  for start, first in @sights {
    :noted(:system(owner), noted_in, :put_off(_)) = first.happening else continue
    if noted_in != group or start < end { continue }
    var put_off = PutOff { began: first.at }
    end = start
    while not @ends_put_off(group, owner, end) {
      if @sights[end].happening is :noted(_, named_in, :put_off(ids)) and named_in == group {
        put_off.too_long.extend(ids)
      }

      end += 1
    }

    put_offs.push(PutOff { ..put_off, ended: @sights[end].at })
  }

  put_offs
}

// A plain read misses the changes to its table that are only in the other system's log.
fn History.lags(self, group: GroupId) -> Map<Text, Lag> {
  plan = @run.script.setup.plan
  var misses = Map<Text, List<Int>>()
  for sight in @sights {
    :noted(:system(side), ran_in, :ran(call, _)) = sight.happening else continue
    if ran_in != group { continue }
    for name in plan.functions[call.function].reads {
      home = plan.group_of_table.get(name) else continue
      sizes = sight.log_sizes[home]
      missed = @logs[home][sizes[Int(side)]..max(sizes[0], sizes[1])].count(
        entry => entry.action is :change(change) and change.tables.has(name)
      )
      if missed > 0 { misses.get_or_insert(name, []).push(missed) }
    }
  }

  Map.of_pairs(
    misses.map((name, counts) => (name, Lag { reads: counts.size, worst: counts.max() else 0 }))
  )
}

fn History.is_down(self, node: Node, at: Duration) -> Bool {
  @run.script.cues.any(
    cue => cue.act is :crash(victim, lasts) and victim == node and cue.at <= at < cue.at + lasts
  )
}

fn History.copies_received(self, group: GroupId) -> Int {
  @sights.sum(sight => {
    :sent(envelope, arrivals) = sight.happening else return 0
    :entries(shipments, _) = envelope.message else return 0
    if envelope.group != group { return 0 }
    arrivals.count(at => not @is_down(envelope.to, at))
      * shipments.count(shipment => is_change(shipment.entry))
  })
}

fn History.calls_taken(self, group: GroupId) -> Int {
  @run.arrivals.count((call, _) => @run.script.setup.plan.group_of[call.function] == group)
}

fn History.calls_in_script(self, group: GroupId) -> Int {
  @run.script.cues.sum(cue => {
    :call(traffic) = cue.act else return 0
    traffic.rounds * traffic.functions.count(id => @run.script.setup.plan.group_of[id] == group)
  })
}

fn expect_same_figures(history: History) {
  for group, figures in history.run.summary.groups {
    expect figures.pauses == history.pauses(group)
    expect figures.put_offs == history.put_offs(group)
    expect figures.lags == history.lags(group)

    calls = history.calls_taken(group)
    answered = history.run.answers_in(group).size
    expect (figures.answered, figures.cut_off, figures.turned_away)
      == (answered, calls - answered, history.calls_in_script(group) - calls)

    log = history.logs[group]
    for side in Side.all {
      expect figures.copied_to[Int(side)]
        == log.count(entry => is_change(entry) and entry.author != side)
    }

    expect figures.copies_received == history.copies_received(group)
    expect figures.owner == replica.owner_after(log, log.size)
  }
}

test "a storm's figures are the same when they're worked out from its history" (seed: Int) {
  expect_same_figures(history_of(random_scripts.storm(seed).text(), seed))
}

test "the recount agrees in the first 300 storms, which have every kind of pause without a limit" {
  var pauses = List<Pause>(), lags = List<Lag>()
  for seed in 0..300 {
    history = history_of(random_scripts.storm(seed).text(), seed)
    expect_same_figures(history)
    for group in history.run.summary.groups {
      pauses += group.pauses
      lags += group.lags.values()
    }
  }

  for ending in [Ending.moved, :called_off, :restarted] {
    expect pauses.count(pause => pause.end?.1 == ending) >= 5
  }

  expect pauses.count(pause => pause.drained is not none and pause.handover is none) >= 5
  expect pauses.count(pause => pause.drained is not none and pause.running_calls == 0) >= 5
  expect pauses.count(pause => pause.late_calls > 1) >= 5
  handovers = pauses.filter_map(pause => pause.handover)
  expect handovers.count(handover => handover.tries > 1) >= 5
  expect handovers.count(handover => handover.uncopied_changes > 1) >= 5
  expect lags.count(lag => lag.reads > 1 and lag.worst > 1) >= 5
}

// This goes by the clock, and not by the messages. An owner that stays up never waits longer than
// its timeout to try again.
fn expect_tries_to_fill_handovers(history: History) {
  for pause in history.run.summary.groups.flat_map(group => group.pauses) {
    (some(handover), some((ended, _))) = (pause.handover, pause.end) else continue
    has_crashed = history.sights.any(
      sight => sight.happening == :crashed(:system(pause.owner))
        and handover.at <= sight.at <= ended
    )
    expect has_crashed or ended - handover.at <= history.run.script.setup.timeout() * handover.tries
  }
}

test "a handover's tries account for its length, in storms that leave many changes to copy" {
  var handovers = List<Handover>()
  for seed in 0..100 {
    history = history_of(
      random_scripts.storm(seed).text() + """
        function busy writes t0 takes 300ms
        at 0s call busy every 4ms for 600ms
        at 300ms move busy
        at {300 + seed * 2}ms lose 100% between old new for 500ms
        at 800ms lose 50% between old new for 1s
        """,
      seed,
    )
    expect_tries_to_fill_handovers(history)
    expect_same_figures(history)
    for group in history.run.summary.groups {
      handovers += group.pauses.filter_map(pause => pause.handover)
    }
  }

  expect handovers.count(handover => handover.tries > 1 and handover.uncopied_changes > 20) >= 5
}

// The last two don't use the rule for which calls a pause counts, so they can't share its mistakes.
test "no pause is blamed for time that a call lost more than a latency before it began" {
  for seed in 0..300 {
    history = history_of(random_scripts.storm(seed).text(), seed)
    for group, figures in history.run.summary.groups {
      answers = history.run.answers_in(group)
      for pause in figures.pauses {
        earliest = pause.began - history.run.script.setup.latency

        // The most that each late call can have lost since then.
        losses =
          answers.map(answer => min(answer.delay(), answer.at - earliest)).filter(loss => loss > 0s)
        expect pause.late_calls <= losses.size and pause.worst_delay <= (losses.max() else 0s)
      }
    }
  }
}

test "with no faults, a group's only pause is blamed for all that its calls lost" {
  var late_calls = 0
  for seed in 0..300 {
    history = history_of(random_scripts.storm(seed).without_faults().text(), seed)
    for group, figures in history.run.summary.groups {
      [pause] = figures.pauses else continue
      delays =
        history.run.answers_in(group).map(answer => answer.delay()).filter(delay => delay > 0s)
      expect (pause.late_calls, pause.worst_delay) == (delays.size, delays.max() else 0s)
      late_calls += delays.size
    }
  }

  expect late_calls >= 100
}

test "the recount agrees in a storm with limits" (seed: Int) {
  expect_same_figures(history_of(random_scripts.limited_storm_with_cut(seed), seed))
}

test "the recount agrees in the first 200 storms with limits" {
  for seed in 0..200 {
    expect_same_figures(history_of(random_scripts.limited_storm_with_cut(seed), seed))
  }
}
