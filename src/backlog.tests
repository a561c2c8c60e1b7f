test "items come out in order, apart from those that have waited too long" {
  start = Clock.monotonic()
  var backlog = new<Int>(50ms)
  for item in 0..6 { backlog.push(item, start + 10ms * item) }
  expect backlog.pop(start + 50ms) == 0
  expect backlog.pop(start + 71ms) == 3
  expect backlog.pop(start + 1s) == 5
  expect backlog.pop(start + 1s) is none
}
