fn Store.pointers(self) -> (Int, Int, Int) { (@released, @sent, @recorded) }

test "a protected store refuses packets until the ground's report frees their slots" {
  var store = Store.new(:protected, 4)
  store.record(6)
  store.send(4, arrived: true)
  store.record(1)
  expect store.pointers() == (0, 4, 4)

  store.hear_report(now: 1)
  store.record(2)
  expect store.pointers() == (4, 4, 6)
  expect store.refused.runs == Deque.of([Span { start: 4, end: 7 }])
}

test "a missed packet holds the release pointer back, and is repeated before new data" {
  var store = Store.new(:protected, 10)
  store.record(8)
  store.send(2, arrived: true)
  store.send(1, arrived: false)
  store.send(3, arrived: true)
  expect store.waiting() == Span { start: 6, end: 8 }

  store.hear_report(now: 1)
  expect store.pointers() == (2, 6, 8)
  expect store.waiting() == Span { start: 2, end: 3 }

  store.send(1, arrived: true)
  store.hear_report(now: 2)
  expect store.pointers() == (6, 6, 8)
  expect (store.confirmed, store.stored()) == (6, 2)
}

test "overwriting loses the missed and the unsent packets, but not those that arrived" {
  var store = Store.new(:overwrite, 5)
  store.record(5)
  store.send(1, arrived: false)
  store.send(2, arrived: true)
  store.record(4)
  expect store.pointers() == (4, 4, 9)
  expect store.overwritten.runs == Deque.of([Span { start: 0, end: 1 }, Span { start: 3, end: 4 }])
  expect (store.confirmed, store.stored()) == (2, 5)
}

test "a burst that's larger than the store overwrites its own start" {
  var store = Store.new(:overwrite, 3)
  store.record(1_000_000)
  expect store.overwritten.runs == Deque.of([Span { start: 0, end: 999_997 }])
}

test "a report neither releases nor repeats a packet whose news isn't ready" {
  var store = Store.new(:protected, 10)
  store.record(3)
  store.send(2, arrived: true, late_until: 5)
  store.send(1, arrived: false, late_until: 5)
  store.hear_report(now: 4)
  expect store.pointers() == (0, 3, 3) and store.waiting().size() == 0
  expect (store.confirmed, store.stored()) == (2, 1)

  store.hear_report(now: 5)
  expect store.pointers() == (2, 3, 3) and store.waiting() == Span { start: 2, end: 3 }

  store.send(1, arrived: true, late_until: 9)
  store.hear_report(now: 8)
  expect store.pointers() == (2, 3, 3) and store.waiting().size() == 0
  store.hear_report(now: 9)
  expect store.pointers() == (3, 3, 3)
}

test "repeats go oldest first, in whatever order their news came" {
  var store = Store.new(:protected, 10)
  store.record(5)
  news_times: List<Int?> = [9, none, 5, none]
  for late_until in news_times { store.send(1, arrived: false, late_until) }
  store.hear_report(now: 1)
  expect store.waiting() == Span { start: 1, end: 2 }

  store.hear_report(now: 9)
  for position in 0..5 {
    expect store.waiting().start == position and store.has_requests() == (position < 4)
    store.send(1, arrived: true)
  }
}

test "a miss that's overwritten before its news comes is lost, and never repeated" {
  var store = Store.new(:overwrite, 5)
  store.record(5)
  store.send(1, arrived: false, late_until: 5)
  store.send(1, arrived: false)
  store.send(1, arrived: true, late_until: 5)
  store.send(2, arrived: false, late_until: 5)
  store.record(4)
  expect store.overwritten.runs == Deque.of([Span { start: 0, end: 2 }, Span { start: 3, end: 4 }])

  store.hear_report(now: 5)
  expect store.waiting() == Span { start: 4, end: 5 }
}
