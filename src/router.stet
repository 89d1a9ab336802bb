// The rules that a router follows for one group. It sends calls to the system that last said it was
// serving, and holds them while none does. It asks who is serving for as long as it holds any. A
// system that says it has paused still gets the lookups.
//
// Its route is only a guess, so a move never waits for a router, and a router needs no disk.
import ./held_calls { HeldCalls }
import ./protocol { Call, Message, Outbox, RouterTimer, Setup }
import ./replica { CallId, Side }
import ./route { Route, Sign }

pub type Router {
  route: Route,
  held: HeldCalls = HeldCalls(),
  sent: Map<CallId, Attempt> = Map(),
  attempts_made: Size = 0,
  is_asking: Bool = false,  // Whether an `ask_again` timer is set.
}

data Attempt { call: Call, to: Side, number: Size }

pub fn Router.new() -> Router { Router { route: :serving(:legacy) } }

// A router that has crashed has lost its calls, and doesn't know where the group is.
pub fn Router.restarted() -> Router { Router { route: :unknown } }

pub fn Router.dispatch(edit self, setup: Setup, call: Call, edit out: Outbox) {
  to = @route.side_for(setup.is_lookup(call)) else {
    @held.add(call)
    out.note(:held(call.id))
    if not @is_asking { @ask_who_serves(setup, edit out) }
    return
  }

  @attempts_made += 1
  @sent[call.id] = Attempt { call, to, number: @attempts_made }
  out.send(:system(to), :call(call))
  patience = setup.plan.functions[call.function].takes + setup.timeout()
  out.wake(patience, :router(:call_overdue(call.id, @attempts_made)))
}

pub fn Router.receive(edit self, setup: Setup, from: Side, message: Message, edit out: Outbox) {
  match message {
    :done(id) => {
      // A late answer may find its call held again, and a repeated one finds nothing.
      if @sent.swap_remove(id) is some(attempt) { out.note(:answered(attempt.call)) }
      if @held.remove(id) is some(call) { out.note(:answered(call)) }
    }
    :refused(id) => if @sent.get(id) is some(attempt) and attempt.to == from {
      sign: Sign = if setup.is_lookup(attempt.call) { :failed_call } else { :refused_write }
      @retry(setup, id, sign, edit out)
    }
    :paused => {
      @route = @route.after(:says_paused, from)
      for call in @held.take_lookups(setup) { @dispatch(setup, call, edit out) }
    }
    :serving => {
      @route = @route.after(:says_serving, from)
      for call in @held.take_all() { @dispatch(setup, call, edit out) }
    }
    else => panic("a router was sent another node's message")
  }
}

pub fn Router.wake(edit self, setup: Setup, timer: RouterTimer, edit out: Outbox) {
  match timer {
    :call_overdue(id, number) => if @sent.get(id) is some(attempt) and attempt.number == number {
      @retry(setup, id, :failed_call, edit out)
    }
    :ask_again => {
      @is_asking = false
      if not @held.is_empty() { @ask_who_serves(setup, edit out) }
    }
  }
}

fn Router.retry(edit self, setup: Setup, id: CallId, sign: Sign, edit out: Outbox) {
  attempt = @sent.swap_remove(id) else panic("only a call that was sent is retried")
  @route = @route.after(sign, attempt.to)
  @dispatch(setup, attempt.call, edit out)
}

fn Router.ask_who_serves(edit self, setup: Setup, edit out: Outbox) {
  @is_asking = true
  for side in Side.all { out.send(:system(side), :who_serves) }
  out.wake(setup.timeout(), :router(:ask_again))
}
