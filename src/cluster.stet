// Holds every node's state for every group, and passes each input to the rules that handle it.
import ./backend { Backend }
import ./orders { Orders }
import ./plan { GroupId }
import ./protocol { Call, Message, Node, Outbox, Setup, Timer }
import ./replica { Replica, Side }
import ./router { Router }

pub type Input =
  | message(from: Node, Message)
  | timer(Timer)
  | call(Call)
  | order(target: Side, limit: Duration?)
  | restart

// Each node has a list with its state for each group.
pub type Cluster { console: List<Orders>, routers: List<List<Router>>, systems: [List<Backend>; 2] }

pub fn Cluster.new(setup: Setup) -> Cluster {
  groups = setup.plan.groups.size
  Cluster {
    console: List.filled(groups, Orders()),
    routers: List.filled(setup.routers.size, List.filled(groups, Router())),
    systems: [List.filled(groups, Backend(:legacy)), List.filled(groups, Backend(:modern))],
  }
}

pub fn Cluster.backend(self, group: GroupId, side: Side) -> read Backend {
  @systems[Int(side)][group]
}

pub fn Cluster.replica(self, group: GroupId, side: Side) -> read Replica {
  @systems[Int(side)][group].replica
}

pub fn Cluster.handle(
  edit self,
  setup: Setup,
  now: Duration,
  node: Node,
  group: GroupId,
  input: Input,
) -> Outbox {
  // No node's state for any other group changes.
  claim every bystander: GroupId {
    if bystander != group { is_left_alone(old self, self, bystander) }
  }

  var out = Outbox {}
  match node {
    :console => give_console(edit @console[group], setup, input, edit out)
    :router(id) => give_router(edit @routers[id][group], setup, input, edit out)
    :system(side) => give_system(edit @systems[Int(side)], group, setup, now, input, edit out)
  }

  out
}

spec fn is_left_alone(before: Cluster, after: Cluster, group: GroupId) -> Bool {
  identical(after.console.get(group), before.console.get(group))
    and after.routers.size == before.routers.size
    and (every id, router in after.routers {
      identical(router.get(group), before.routers[id].get(group))
    })
    and every side in 0..2 {
      identical(after.systems[side].get(group), before.systems[side].get(group))
    }
}

fn give_console(edit orders: Orders, setup: Setup, input: Input, edit out: Outbox) {
  match input {
    :order(target, limit) => orders.issue(setup, target, limit, edit out)
    :message(:system(from), :noted(number)) => orders.confirm(from, number)
    :timer(:order_overdue(number)) => orders.repeat(setup, number, edit out)
    else => panic("the console was given another node's input")
  }
}

fn give_router(edit router: Router, setup: Setup, input: Input, edit out: Outbox) {
  match input {
    :call(call) => router.dispatch(setup, call, edit out)
    :message(:system(from), message) => router.receive(setup, from, message, edit out)
    :timer(:router(timer)) => router.wake(setup, timer, edit out)
    :restart => router = Router.restarted()
    else => panic("a router was given another node's input")
  }
}

fn give_system(
  edit system: [Backend],
  group: GroupId,
  setup: Setup,
  now: Duration,
  input: Input,
  edit out: Outbox,
) {
  match input {
    :message(from, message) => system[group].receive(setup, now, from, message, edit out)
    :timer(:backend(timer)) => backend.wake(edit system, group, setup, now, timer, edit out)
    :restart => system[group].restart(setup, now, edit out)
    else => panic("a system was given another node's input")
  }
}
