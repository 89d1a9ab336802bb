// Measures a run for its report: each group's orders, pauses, calls and copied changes.
import ./plan { FunctionId, GroupId }
import ./protocol { Call, Event, Message, Reading, Setup }
import ./replica { Side }
import ./script { Cue }
import ./world { Envelope, Happening }

pub type Ending = moved | called_off | reached_limit | restarted

// The time from when an owner stopped taking all calls but lookups, until either system took every
// kind again.
pub data Pause {
  owner: Side,
  began: Duration,
  running_calls: Size,
  limit: Duration? = none,
  drained: Duration? = none,  // When those calls had ended, and it began waiting to hear.
  handover: Handover? = none,
  end: (Duration, Ending)? = none,
  // The calls that the pause is blamed for, and the most that one of them lost.
  late_calls: Size = 0,
  worst_delay: Duration = 0s,
}

// Each batch that the owner sends until the other system takes over is a try, even one that only
// has room for the changes in front of the handover's own entry.
pub data Handover { at: Duration, uncopied_changes: Size, tries: Size = 0 }

// The time from when only running calls prevented a pause, until the group paused, or its owner was
// told to keep it or restarted.
pub data PutOff { began: Duration, ended: Duration? = none, too_long: Set<FunctionId> = Set() }

// The reads of one table that missed a change, and the most changes that one missed.
pub data Lag { reads: Size = 0, worst: Size = 0 }

pub data GroupSummary {
  owner: Side = :legacy,
  orders: List<Cue> = [],
  put_offs: List<PutOff> = [],
  pauses: List<Pause> = [],
  answered: Size = 0,
  cut_off: Size = 0,  // Their routers crashed before they were answered.
  turned_away: Size = 0,
  changes: Size = 0,
  copied_to: [Size; 2] = [0, 0],  // By side.
  copies_received: Size = 0,      // This includes repeats.
  lags: Map<Text, Lag> = Map(),
}

pub type Summary {
  pub readonly groups: List<GroupSummary>,
  arrival_times: Map<Call, Duration> = Map(),
  rows_written: Map<Text, Int> = Map(),
}

pub fn Summary.new(setup: Setup) -> Summary {
  Summary { groups: List.filled(setup.plan.groups.size, GroupSummary {}) }
}

pub fn Summary.observe(edit self, setup: Setup, now: Duration, happening: Happening) {
  group_of = setup.plan.group_of
  match happening {
    :cue(cue) => if cue.act is :order(functions, _, _) {
      for group in setup.plan.groups_with(functions) { @groups[group].orders.push(cue) }
    }
    :arrived(call) => @arrival_times[call] = now
    :turned_away(function) => @groups[group_of[function]].turned_away += 1
    :crashed(:router(router)) => for call in @arrival_times.keys()
        .filter(call => call.router == router) {
      @arrival_times.swap_remove(call)
      @groups[group_of[call.function]].cut_off += 1
    }
    :sent(envelope, arrivals) => @groups[envelope.group].count_sent(envelope, arrivals.size)
    :missed(envelope) => @groups[envelope.group].copies_received -= changes_in(envelope.message)
    :noted(_, group, :ran(call, readings)) => @count_run(setup, group, call, readings)
    :noted(_, group, :answered(call)) => if @arrival_times.swap_remove(call) is some(arrived) {
      usual = setup.plan.functions[call.function].takes + setup.latency * 2
      @groups[group].count_answer(setup.latency, arrived, now - arrived - usual)
    }
    :noted(:system(side), group, event) => @groups[group].follow_system(now, side, event)
    else => {}
  }
}

fn Summary.count_run(edit self, setup: Setup, group: GroupId, call: Call, readings: [Reading]) {
  for reading in readings {
    missed = (@rows_written.get(reading.name) else 0) - reading.rows
    if missed > 0 {
      edit lag = @groups[group].lags.get_or_insert(reading.name, Lag {})
      lag = Lag { reads: lag.reads + 1, worst: max(lag.worst, missed) }
    }
  }

  writes = setup.plan.functions[call.function].writes
  for name in writes { @rows_written.increment(name) }
  if not writes.is_empty() { @groups[group].changes += 1 }
}

fn changes_in(message: Message) -> Size {
  :entries(shipments, _) = message else return 0
  shipments.count(shipment => shipment.entry.action is :change(_))
}

fn GroupSummary.count_sent(edit self, envelope: Envelope, copies: Size) {
  if envelope.message is not :entries(_, _) { return }
  @copies_received += changes_in(envelope.message) * copies
  edit pause = @pauses.last() else return
  if envelope.from == :system(pause.owner) and pause.end is none {
    if edit pause.handover is some(handover) { handover.tries += 1 }
  }
}

// A pause reaches one latency further each way. A call that's on its way as it begins is refused,
// and a router holds calls until it hears that it's over.
fn GroupSummary.count_answer(edit self, latency: Duration, arrived: Duration, delay: Duration) {
  @answered += 1
  if delay == 0s { return }
  for at in reverse 0..@pauses.size {
    edit pause = @pauses[at]
    if pause.end is some((ended, _)) and ended + latency < arrived { break }
    counted_from = max(arrived, pause.began - latency)
    blamed = delay - (counted_from - arrived)
    if blamed <= 0s { continue }
    pause.late_calls += 1
    pause.worst_delay = max(pause.worst_delay, blamed)
  }
}

fn GroupSummary.follow_system(edit self, now: Duration, side: Side, event: Event) {
  match event {
    :applied(entry) => if entry.action is :change(_) { @copied_to[Int(side)] += 1 }
    :put_off(too_long) => {
      if @put_offs.last() is none or @put_offs.last()?.ended is not none {
        @put_offs.push(PutOff { began: now })
      }

      @put_offs[@put_offs.size - 1].too_long.extend(too_long)
    }
    :pause_began(running_calls, limit) => {
      @end_put_off(now)
      @pauses.push(Pause { owner: side, began: now, running_calls, limit })
    }
    :drained => {
      edit pause = @pauses.last() else panic("a drain is part of a pause")
      pause.drained = now
    }
    :handed_over => {
      uncopied_changes = @changes - @copied_to.sum()
      edit pause = @pauses.last() else panic("a handover is part of a pause")
      pause.handover = Handover { at: now, uncopied_changes }
    }
    :took_over => {
      @owner = side
      @end_pause(now, :moved)
    }
    :called_off => {
      @end_put_off(now)
      @end_pause(now, :called_off)
    }
    :reached_limit => @end_pause(now, :reached_limit)
    :reopened => {
      @end_put_off(now)
      @end_pause(now, :restarted)
    }
    else => {}
  }
}

fn GroupSummary.end_put_off(edit self, now: Duration) {
  edit put_off = @put_offs.last() else return
  if put_off.ended is none { put_off.ended = now }
}

fn GroupSummary.end_pause(edit self, now: Duration, ending: Ending) {
  edit pause = @pauses.last() else return
  if pause.end is none { pause.end = (now, ending) }
}
