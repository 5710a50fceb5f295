fn due(overflows_at: Int?, backlog: Int, slots: Int) -> Urgency {
  Urgency { overflows_at, backlog, slots }
}

fn order_of(urgencies: [Urgency]) -> List<Int> {
  var turns = List.filled_by(urgencies.size, index => Turn { index, urgency: urgencies[index] })
  put_in_order(edit turns)
  turns.map(turn => turn.index)
}

test "time counts before fill" {
  expect order_of([due(none, 10, 10), due(90, 9, 10), due(60, 1, 10)]) == [2, 1, 0]
}

test "a tie goes to the larger share of its slots, and then to the first" {
  time: Int? = if each(true, false) { 60 } else { none }
  expect order_of([due(time, 40, 100), due(time, 5, 10), due(time, 50, 100)]) == [1, 2, 0]
}

test "no store is chosen if none can send" { expect order_of([]).is_empty() }
