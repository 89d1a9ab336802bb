// The rules on limits, in storms. These go by the pauses that the recount finds in a run's history,
// and not by the report's own.
import random
import ./plan { GroupId }
import ./random_scripts
import ./recount { History, history_of }
import ./summary { Ending, Pause, PutOff }
import ./world { Envelope }

fn limited_history(seed: Int) -> History {
  history_of(random_scripts.limited_storm_with_cut(seed), seed)
}

// These go by the messages and the disks, and by the script for each limit.
fn expect_limits_to_be_kept(history: History) {
  latency = history.run.script.setup.latency
  for group in 0..history.run.summary.groups.size {
    for pause in history.pauses(group) {
      (some(limit), some((ended, ending))) = (pause.limit, pause.end) else continue
      runs_out = pause.began + limit
      expect (pause.drained else pause.began) + latency * 3 <= runs_out or pause.running_calls == 0
      match ending {
        :moved => expect pause.handover is some(handover) and handover.at + latency <= runs_out
        :called_off => expect ended <= runs_out
        :restarted => expect history.sights.any(
          sight => sight.happening == :crashed(:system(pause.owner))
            and pause.began <= sight.at <= runs_out
        )
        :reached_limit => expect ended == runs_out
      }
    }

    expect_rests(history, group)
  }
}

// An owner that has reached a limit is only excused from serving by a restart, or by an order with
// another side or limit than it had heard last.
fn expect_rests(history: History, group: GroupId) {
  for start, first in history.sights {
    :noted(:system(owner), reached_in, :reached_limit) = first.happening else continue
    if reached_in != group { continue }
    paused = history.sights[..start].find_last_where(
      sight => sight.happening is :noted(_, paused_in, :pause_began(_, _)) and paused_in == group
    ) else panic("a limit ends a pause")
    length = history.sights[start..].find_where(
      sight => sight.teller(group, :paused) == owner or sight.happening == :crashed(:system(owner))
    ) else continue
    next = history.sights[start + length]
    had = history.order_heard(group, owner, start)
    is_told_otherwise = List.filled_by(length, at => start + at).any(index => {
      :sent(Envelope { message: :noted(_), .. }, _) =
        history.sights[index].happening else return false
      heard = history.order_heard(group, owner, index + 1)
      (heard.target, heard.limit) != (had.target, had.limit)
    })

    expect next.happening is :crashed(_)
      or next.at - first.at >= first.at - history.sights[paused].at
      or is_told_otherwise
  }
}

test "a storm keeps to its limits" (seed: Int) { expect_limits_to_be_kept(limited_history(seed)) }

test "the first 200 storms keep to their limits, and have every kind of pause" {
  var pauses = List<Pause>(), put_offs = List<PutOff>()
  for seed in 0..200 {
    history = limited_history(seed)
    expect_limits_to_be_kept(history)
    for group in history.run.summary.groups {
      pauses += group.pauses.filter(pause => pause.limit is not none)
      put_offs += group.put_offs
    }
  }

  for ending in Ending.all { expect pauses.count(pause => pause.end?.1 == ending) >= 5 }
  expect put_offs.count(put_off => put_off.too_long.size > 1) >= 5
}

// The first pause reaches its limit, and more orders come during it and after it. Most are repeats.
fn reordered_history(seed: Int) -> History {
  var rng = random.new(seed)
  (stay, go) = [("move", "retreat"), ("retreat", "move")][rng.below(2)]
  var text = """
    function pay writes ledger
    at 0s {stay} pay
    at 100ms call pay
    at 100ms {go} pay limit 1s
    at 120ms lose 100% between old new for 1s
    at 200ms {["lose 50%", "duplicate 50%", "delay 300ms"][rng.below(3)]} from console for 2s

    """
  for _ in 0..rng.between(1, 4) {
    others = ["{go} pay", "{go} pay limit 999ms", "{stay} pay limit 1s"]
    order = if rng.chance(0.7) { "{go} pay limit 1000ms" } else { others[rng.below(3)] }
    text += "at {rng.between(900, 2200)}ms {order}\n"
  }

  history_of(text, seed)
}

test "an owner serves its time after a limit, however often the order is repeated" {
  for seed in 0..300 { expect_limits_to_be_kept(reordered_history(seed)) }
}

fn calm_limited_history(seed: Int) -> History {
  text = random_scripts.storm(seed).without_faults().text()
  history_of(random_scripts.with_limits(text, seed), seed)
}

test "with no faults, no pause outlasts its limit or is ended by it" {
  var full_pauses = 0
  for seed in 0..500 {
    history = calm_limited_history(seed)
    for group in 0..history.run.summary.groups.size {
      for pause in history.pauses(group) {
        (some(limit), some((ended, ending))) = (pause.limit, pause.end) else continue
        expect ended - pause.began <= limit and ending != :reached_limit
        if ended - pause.began == limit and pause.running_calls > 0 { full_pauses += 1 }
      }
    }
  }

  expect full_pauses >= 5
}

// This goes by when the calls did end. One that began in the answer's instant may be on either
// side.
test "with no faults, an owner looks at each round trip, and only waits for calls that are too long" {
  var looks = 0
  for seed in 0..200 {
    history = calm_limited_history(seed)
    setup = history.run.script.setup
    for index, look in history.sights {
      :noted(:system(owner), group, :put_off(named)) = look.happening else continue
      limit = history.order_heard(group, owner, index).limit else panic("only a limit puts off")
      var surely = Set<Size>(), perhaps = Set<Size>()
      for sight in history.sights[index..] {
        :noted(_, ran_in, :ran(call, _)) = sight.happening else continue
        if ran_in != group or look.at + limit - sight.at >= setup.latency * 3 { continue }
        began = sight.at - setup.plan.functions[call.function].takes
        if began < look.at { surely.add(call.function) }
        if began <= look.at { perhaps.add(call.function) }
      }

      expect not named.is_empty()
        and Set.of(named).has_all(surely)
        and perhaps.has_all(Set.of(named))
      next = history.sights[index + 1..].first_where(
        sight => sight.happening
            is :noted(_, noted_in, :put_off(_) | :pause_began(_, _) | :called_off)
          and noted_in == group
      ) else panic("the move was put off for good")
      expect next.at - look.at <= setup.latency * 2
      looks += 1
    }
  }

  expect looks >= 1000
}
