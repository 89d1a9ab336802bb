import ./helpers { call, lookup }

test "a drain waits for the calls that were running as it began, and for no others" {
  var running = RunningCalls()
  running.start(call(1), 20ms, false)
  running.begin_drain()
  running.start(lookup(2), 510ms, true)
  expect not running.is_drained()
  running.finish(call(1))
  expect running.is_drained() and running.all.keys() == [CallId(2)]

  running.begin_drain()
  expect not running.is_drained()
  running.finish(lookup(2))
  expect running.is_drained() and running.all.is_empty()
}

test "a function outlasts a time for as long as its latest call runs and ends after it" {
  var running = RunningCalls()
  running.start(call(1), 20ms, false)
  running.start(call(2), 30ms, false)
  running.start(lookup(3), 500ms, true)
  running.finish(call(1))
  expect running.outlasting(29ms) == [0, 1] and running.outlasting(30ms) == [1]
  running.finish(lookup(3))
  expect running.outlasting(0s) == [0]
}
