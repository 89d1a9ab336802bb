// Holds every node's state for every group, and passes each input to the rules that handle it.
import ./backend { Backend }
import ./orders { Orders }
import ./plan { GroupId }
import ./protocol { Call, Message, Node, Outbox, Setup, Timer }
import ./replica { Replica, Side }
import ./router { Router }

pub type Input =
  | message(from: Node, Message)
  | timer(Timer)
  | call(Call)
  | order(target: Side)
  | restart

pub type Cluster { groups: List<GroupState> }
data GroupState { orders: Orders, routers: List<Router>, backends: [Backend; 2] }

pub fn Cluster.new(setup: Setup) -> Cluster {
  first = GroupState {
    orders: Orders(),
    routers: List.filled(setup.routers.size, Router()),
    backends: [Backend(:legacy), Backend(:modern)],
  }

  Cluster { groups: List.filled(setup.plan.groups.size, first) }
}

pub fn Cluster.replica(self, group: GroupId, side: Side) -> read Replica {
  @groups[group].backends[Int(side)].replica
}

pub fn Cluster.handle(edit self, setup: Setup, node: Node, group: GroupId, input: Input) -> Outbox {
  var out = Outbox {}
  edit state = @groups[group]
  match node {
    :console => match input {
      :order(target) => state.orders.issue(setup, target, edit out)
      :message(:system(from), :noted(number)) => state.orders.confirm(from, number)
      :timer(:order_overdue(number)) => state.orders.repeat(setup, number, edit out)
      else => panic("the console was given another node's input")
    }
    :router(id) => match input {
      :call(call) => state.routers[id].dispatch(setup, call, edit out)
      :message(:system(from), message) => state.routers[id].receive(setup, from, message, edit out)
      :timer(:router(timer)) => state.routers[id].wake(setup, timer, edit out)
      :restart => state.routers[id] = Router.restarted()
      else => panic("a router was given another node's input")
    }
    :system(side) => match input {
      :message(from, message) => state.backends[Int(side)].receive(setup, from, message, edit out)
      :timer(:backend(timer)) => state.backends[Int(side)].wake(setup, timer, edit out)
      :restart => state.backends[Int(side)].restart(setup, edit out)
      else => panic("a system was given another node's input")
    }
  }

  out
}
