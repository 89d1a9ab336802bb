// The route after each sign from that system, in the order that `Sign` lists them.
fn routes_after(route: Route, from: Side) -> List<Route> {
  Sign.all.map(sign => route.after(sign, from))
}

test "a system's own signs confirm its route, or take it away" {
  side = each(Side.all)
  (serving, paused) = (Route.serving(side), Route.paused(side))
  rival = Route.paused(other(side))
  expect routes_after(:unknown, side) == [serving, paused, :unknown, :unknown]
  expect routes_after(paused, side) == [serving, paused, paused, :unknown]
  expect routes_after(serving, side) == [serving, paused, paused, :unknown]
  expect routes_after(:disputed(side), side) == [serving, paused, rival, rival]
  expect routes_after(:doubtful(side), side) == [serving, paused, :unknown, :unknown]
}

test "the other system only takes a serving one's calls away by saying that it's serving" {
  side = each(Side.all)
  from = other(side)
  (moved, disputed) = (Route.serving(from), Route.disputed(side))
  expect routes_after(:paused(side), from) == [moved, :paused(from), :paused(side), :paused(side)]
  expect routes_after(:serving(side), from) == [moved, disputed, :serving(side), :serving(side)]
  expect routes_after(disputed, from) == [moved, disputed, disputed, :doubtful(side)]
  expect routes_after(:doubtful(side), from) == [moved, disputed, :doubtful(side), :doubtful(side)]
}

// Where a write goes, and where a lookup does.
fn sides_for(route: Route) -> (Side?, Side?) { (route.side_for(false), route.side_for(true)) }

test sides_for {
  :unknown           => (none, none)
  :paused(:modern)   => (none, some(:modern))
  :serving(:modern)  => (some(:modern), some(:modern))
  :disputed(:modern) => (some(:modern), some(:modern))
  :doubtful(:modern) => (some(:modern), some(:modern))
}
