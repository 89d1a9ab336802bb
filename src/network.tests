import ./helpers { new_system, old_system }

fn faulty(harm: Harm, links: Links = :one_way(none, none)) -> Network {
  var network = Network(5ms, 1)
  network.start_fault(Fault { harm, links }, 1s)
  network
}

test "a fault only harms its own links, and only until it ends" {
  var network = faulty(:lose(100), :one_way(old_system, none))
  expect network.arrivals(0s, new_system, old_system) == [5ms]
  expect network.arrivals(999ms, old_system, new_system).is_empty()
  expect network.arrivals(1s, old_system, new_system) == [1005ms]
}

test "a fault between two nodes covers both directions" {
  var network = faulty(:duplicate(100), :between(old_system, new_system))
  expect network.arrivals(0s, old_system, new_system) == [5ms, 5ms]
  expect network.arrivals(0s, new_system, old_system) == [5ms, 5ms]
  expect network.arrivals(0s, :console, old_system) == [5ms]
}

test "about the given share is lost" {
  var network = faulty(:lose(30)), arrived = 0
  for _ in 0..1000 { arrived += network.arrivals(0s, old_system, new_system).size }
  expect 650 < arrived < 750
}

test "delays cover their whole range" {
  var network = faulty(:delay(2ms)), times = Set<Duration>()
  for _ in 0..100 { times.extend(network.arrivals(0s, old_system, new_system)) }
  expect times.keys().sorted() == [5ms, 6ms, 7ms]
}

test "a fault of 0% hits nothing" {
  var network = faulty(each(Harm.lose(0), :duplicate(0)))
  for _ in 0..1000 { expect network.arrivals(0s, old_system, new_system) == [5ms] }
}
