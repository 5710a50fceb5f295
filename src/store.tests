fn Store.pointers(self) -> (Int, Int, Int) { (@released, @sent, @recorded) }

test "a protected store refuses packets until the ground's report frees their slots" {
  var store = Store.new(:protected, 4)
  store.record(6)
  store.send(4, arrived: true)
  store.record(1)
  expect store.pointers() == (0, 4, 4)

  store.hear_report()
  store.record(2)
  expect store.pointers() == (4, 4, 6)
  expect store.refused.runs == Deque.of([Span { start: 4, end: 7 }])
}

test "a missed packet holds the release pointer back, and is repeated before new data" {
  var store = Store.new(:protected, 10)
  store.record(8)
  store.send(2, arrived: true)
  store.send(1, arrived: false)
  store.send(3, arrived: true)
  expect store.waiting() == Span { start: 6, end: 8 }

  store.hear_report()
  expect store.pointers() == (2, 6, 8)
  expect store.waiting() == Span { start: 2, end: 3 }

  store.send(1, arrived: true)
  store.hear_report()
  expect store.pointers() == (6, 6, 8)
  expect (store.confirmed, store.stored()) == (6, 2)
}

test "overwriting loses the missed and the unsent packets, but not those that arrived" {
  var store = Store.new(:overwrite, 5)
  store.record(5)
  store.send(1, arrived: false)
  store.send(2, arrived: true)
  store.record(4)
  expect store.pointers() == (4, 4, 9)
  expect store.overwritten.runs == Deque.of([Span { start: 0, end: 1 }, Span { start: 3, end: 4 }])
  expect (store.confirmed, store.stored()) == (2, 5)
}

test "a burst that's larger than the store overwrites its own start" {
  var store = Store.new(:overwrite, 3)
  store.record(1_000_000)
  expect store.overwritten.runs == Deque.of([Span { start: 0, end: 999_997 }])
}
