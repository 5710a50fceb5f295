test "the oldest packet with no news is found, in whatever order they were sent" {
  var arrivals = LateArrivals.new()
  arrivals.add(Span { start: 4, end: 6 }, ready_at: 10)
  arrivals.add(Span { start: 6, end: 9 }, ready_at: 30)
  arrivals.add(Span { start: 1, end: 2 }, ready_at: 20)
  expect arrivals.skip_to_unheard(released: 0, now: 19) == 1
  expect arrivals.skip_to_unheard(released: 1, now: 20) == 6
  expect arrivals.skip_to_unheard(released: 6, now: 30) is none
}

test "packets that were overwritten don't count" {
  var arrivals = LateArrivals.new()
  arrivals.add(Span { start: 0, end: 5 }, ready_at: 10)
  expect arrivals.skip_to_unheard(released: 4, now: 0) == 4
  expect arrivals.skip_to_unheard(released: 5, now: 0) is none
}
