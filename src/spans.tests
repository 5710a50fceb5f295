fn spans_of(pairs: [(Int, Int)]) -> Spans {
  var spans = Spans.new()
  for (start, end) in pairs { spans.add(Span { start, end }) }
  spans
}

test "runs that touch are joined, and empty ones are left out" {
  spans = spans_of([(0, 2), (2, 5), (6, 6), (7, 8)])
  expect spans.runs == Deque.of([Span { start: 0, end: 5 }, Span { start: 7, end: 8 }])
  expect spans.total == 6
}

test "removing the lowest numbers shortens the first run, and then drops it" {
  var spans = spans_of([(0, 5), (7, 8)])
  spans.remove_lowest(2)
  expect spans == spans_of([(2, 5), (7, 8)])
  spans.remove_lowest(3)
  expect spans == spans_of([(7, 8)])
}

test "a lower set goes in front, and its last run joins the first if they touch" {
  var spans = spans_of([(5, 7), (9, 10)])
  spans.add_all_lower(spans_of([(0, 1), (3, 5)]))
  expect spans == spans_of([(0, 1), (3, 7), (9, 10)])
}

test "a move splits the run that crosses the limit" {
  var lower = spans_of([(0, 2)]), upper = spans_of([(2, 3), (5, 9), (11, 12)])
  upper.move_below(7, edit lower)
  expect lower == spans_of([(0, 3), (5, 7)])
  expect upper == spans_of([(7, 9), (11, 12)])
}
