// The simulated network, which decides when each message arrives, and how many times.
import random
import ./protocol { Node }

pub type Percent = Int where 0 <= it <= 100

// Delays differ from one message to the next, so they also reorder messages.
pub type Harm = lose(Percent) | duplicate(Percent) | delay(up_to: Duration)

// An end that's none stands for any node.
pub type Links = one_way(from: Node?, to: Node?) | between(Node, Node)

pub fn Links.covers(self, sender: Node, receiver: Node) -> Bool {
  match self {
    :one_way(from, to) => (from is none or from == sender) and (to is none or to == receiver)
    :between(a, b) => (a == sender and b == receiver) or (b == sender and a == receiver)
  }
}

pub data Fault { harm: Harm, links: Links }

pub type Network { latency: Duration, rng: random.Rng, faults: List<ActiveFault> = [] }
data ActiveFault { fault: Fault, until: Duration }

pub fn Network.new(latency: Duration, seed: Int) -> Network {
  Network { latency, rng: random.new(seed) }
}

pub fn Network.start_fault(edit self, fault: Fault, until: Duration) {
  @faults.push(ActiveFault { fault, until })
}

// Returns the time at which each copy of a message arrives, if it's sent now.
pub fn Network.arrivals(edit self, now: Duration, from: Node, to: Node) -> List<Duration> {
  @faults.retain(active => now < active.until)
  var copies: Size = 1, longest_delay = 0s
  for active in @faults {
    if not active.fault.links.covers(from, to) { continue }
    match active.fault.harm {
      :lose(percent) => if @rng.below(100) < percent { return [] }
      :duplicate(percent) => if @rng.below(100) < percent { copies = 2 }
      :delay(up_to) => longest_delay = max(longest_delay, up_to)
    }
  }

  on_time = now + @latency
  List.filled_by(copies, _ => on_time + Duration.from_ms(@rng.between(0, longest_delay.ms())))
}
