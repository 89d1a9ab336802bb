// Where a router thinks that a group's calls should go. It's only a guess, since a system refuses
// any call that it mustn't run.
import ./replica { Side, other }

// Messages can be overtaken, so the two systems may seem to disagree. The one that said it was
// serving still gets every call, until it says otherwise or lets one down. So the last three cases
// only differ in where lookups go after that.
pub type Route =
  | unknown         // Every call is held.
  | paused(Side)    // Lookups go there, and other calls are held.
  | serving(Side)   // It said that it was serving, and that's the latest news.
  | disputed(Side)  // It said so, and then the other system said that it had paused.
  | doubtful(Side)  // It was disputed, and then the other system failed a call.

// What a router can learn of a system.
pub type Sign =
  | says_serving
  | says_paused
  | refused_write  // It may only have paused.
  | failed_call    // It refused even a lookup, or didn't answer a call in time.

pub fn Route.after(self, sign: Sign, from: Side) -> Route {
  match (self, sign) {
    (_, :says_serving) => :serving(from)
    (:serving(side) | :disputed(side) | :doubtful(side), :says_paused) if side != from =>
      :disputed(side)
    (_, :says_paused) => :paused(from)
    (:serving(side), :refused_write) if side == from => :paused(side)
    (:serving(side) | :paused(side), :failed_call) if side == from => :unknown
    (:disputed(side), _) if side == from => :paused(other(side))
    (:disputed(side), :failed_call) => :doubtful(side)
    (:doubtful(side), _) if side == from => :unknown
    else => self
  }
}

// Returns none if such a call has to be held.
pub fn Route.side_for(self, is_lookup: Bool) -> Side? {
  match self {
    :unknown => none
    :paused(side) => if is_lookup { side } else { none }
    :serving(side) | :disputed(side) | :doubtful(side) => side
  }
}
