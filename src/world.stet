// Plays a script on a simulated clock, until no message or timer is left, or the run is overdue.
import ./cluster { Cluster, Input }
import ./network { Network }
import ./plan { FunctionId, GroupId }
import ./protocol { Call, Event, Message, Node, RouterId, Setup, Timer }
import ./replica { CallId, Side }
import ./script { Act, Cue, Script, Traffic }

pub data Envelope { from: Node, to: Node, group: GroupId, message: Message }

// All that a watcher sees of a run.
pub type Happening =
  | cue(Cue)
  | arrived(Call)
  | turned_away(FunctionId)  // No router was up to take the call.
  | crashed(Node)
  | restarted(Node)
  | sent(Envelope, arrivals: List<Duration>)
  | missed(Envelope)  // It arrived while its receiver was down.
  | noted(Node, GroupId, Event)
  | stepped(Side, GroupId)  // A system has dealt with an input, so its disk may have changed.
  | overdue  // The run is being stopped, since the nodes should have settled long ago.

// Returns the nodes as the run leaves them. The same script and seed always give the same run.
// The watcher also gets the nodes as they are just after each happening's step.
pub fn play(script: Script, seed: Int, watch: fn(Duration, Happening, Cluster)) -> Cluster {
  var world = World(script, seed)
  deadline = deadline_of(script)
  while world.agenda.pop(is_sooner) is some(next) {
    if next.at > deadline {
      watch(deadline, :overdue, world.cluster)
      break
    }

    world.now = next.at
    world.perform(script.setup, next.task)
    for happening in world.happenings { watch(world.now, happening, world.cluster) }
    world.happenings.clear()
  }

  world.cluster
}

// Once the cues are over, the nodes only have to finish a move, make one more, and answer the calls
// that are left. That takes a few calls' time and a few timeouts, however much there is to copy.
const rounds_to_settle = 100

// Only nodes that would retry forever are still busy after this.
fn deadline_of(script: Script) -> Duration {
  setup = script.setup
  longest_call = setup.plan.functions.map(function => function.takes).max() else 0s
  last_effect = script.cues.map(cue => cue.at + reach_of(cue.act)).max() else 0s

  // An owner that has just reached a limit serves for that long. Its next pause then sets a timer
  // for as long again, which rings even if the group has gone.
  longest_limit = script.cues.filter_map(cue => cue.act.limit()).max() else 0s
  last_effect + longest_limit * 2 + (longest_call + setup.timeout()) * rounds_to_settle
}

// How long it goes on making calls, keeping a node down or holding messages up.
fn reach_of(act: Act) -> Duration {
  match act {
    :call(traffic) => traffic.gap * traffic.rounds
    :order(_, _, _) => 0s
    :crash(_, lasts) => lasts
    :fault(fault, lasts) => if fault.harm is :delay(up_to) { lasts + up_to } else { lasts }
  }
}

type World {
  cluster: Cluster,
  network: Network,
  now: Duration = 0s,
  agenda: Heap<Appointment> = Heap(),
  appointments_made: Size = 0,
  down_until: Map<Node, Duration> = Map(),
  calls_made: Size = 0,
  next_router: RouterId = 0,
  happenings: List<Happening> = [],
}

data Appointment { at: Duration, number: Size, task: Task }

type Task =
  | cue(Cue)
  | round(Traffic, number: Size)
  | deliver(Envelope)
  | ring(Node, GroupId, Timer)
  | restart(Node)

fn is_sooner(a: Appointment, b: Appointment) -> Bool { (a.at, a.number) < (b.at, b.number) }

// Within one instant, restarts come first, then cues in the script's order, and then the rest.
fn World.new(script: Script, seed: Int) -> World {
  var world = World { cluster: Cluster(script.setup), network: Network(script.setup.latency, seed) }
  for cue in script.cues {
    if cue.act is :crash(node, lasts) { world.schedule(cue.at + lasts, :restart(node)) }
  }

  for cue in script.cues { world.schedule(cue.at, :cue(cue)) }
  world
}

fn World.schedule(edit self, at: Duration, take task: Task) {
  @appointments_made += 1
  @agenda.push(Appointment { at, number: @appointments_made, task }, is_sooner)
}

fn World.perform(edit self, setup: Setup, task: Task) {
  match task {
    :cue(cue) => @follow_cue(setup, cue)
    :round(traffic, number) => @make_calls(setup, traffic, number)
    :deliver(envelope) => if @down_until.has(envelope.to) {
      @happenings.push(:missed(envelope))
    } else {
      @give(setup, envelope.to, envelope.group, :message(envelope.from, envelope.message))
    }
    :ring(node, group, timer) => @give(setup, node, group, :timer(timer))
    :restart(node) => @restart(setup, node)
  }
}

fn World.follow_cue(edit self, setup: Setup, cue: Cue) {
  @happenings.push(:cue(cue))
  match cue.act {
    :call(traffic) => @make_calls(setup, traffic, 1)
    :order(functions, target, limit) => for group in setup.plan.groups_with(functions) {
      @give(setup, :console, group, :order(target, limit))
    }
    :crash(node, lasts) => @crash(node, @now + lasts)
    :fault(fault, lasts) => @network.start_fault(fault, @now + lasts)
  }
}

fn World.make_calls(edit self, setup: Setup, traffic: Traffic, round: Size) {
  if round < traffic.rounds { @schedule(@now + traffic.gap, :round(traffic, round + 1)) }
  for function in traffic.functions {
    router = @choose_router(setup, traffic.via) else {
      @happenings.push(:turned_away(function))
      continue
    }

    @calls_made += 1
    call = Call { id: CallId(@calls_made), function, router }
    @happenings.push(:arrived(call))
    @give(setup, :router(router), setup.plan.group_of[function], :call(call))
  }
}

// Unless the script names a router, those that are up take turns.
fn World.choose_router(edit self, setup: Setup, via: RouterId?) -> RouterId? {
  if via is some(named) {
    return if @down_until.has(:router(named)) { none } else { named }
  }

  for _ in setup.routers {
    router = @next_router
    @next_router = (router + 1) % setup.routers.size
    if not @down_until.has(:router(router)) { return router }
  }

  none
}

fn World.crash(edit self, node: Node, until: Duration) {
  if edit @down_until.get(node) is some(end) {
    end = max(end, until)
    return
  }

  @down_until[node] = until
  @agenda.retain(next => not (next.task is :ring(owner, _, _) and owner == node), is_sooner)
  @happenings.push(:crashed(node))
}

fn World.restart(edit self, setup: Setup, node: Node) {
  if @down_until.get(node) != @now { return }  // Another crash overlaps this one.
  @down_until.swap_remove(node)
  @happenings.push(:restarted(node))
  for group in 0..setup.plan.groups.size { @give(setup, node, group, :restart) }
}

// Gives a node an input, and carries out what its rules ask for.
fn World.give(edit self, setup: Setup, node: Node, group: GroupId, input: Input) {
  out = @cluster.handle(setup, @now, node, group, input)
  for effect in out.effects {
    match effect {
      :send(to, message) => {
        envelope = Envelope { from: node, to, group, message }
        arrivals = @network.arrivals(@now, node, to)
        for at in arrivals { @schedule(at, :deliver(envelope)) }
        @happenings.push(:sent(envelope, arrivals))
      }
      :wake(after, timer) => @schedule(@now + after, :ring(node, group, timer))
      :note(event) => @happenings.push(:noted(node, group, event))
    }
  }

  if node is :system(side) { @happenings.push(:stepped(side, group)) }
}
