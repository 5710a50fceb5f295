fn due(overflows_at: Int?, backlog: Int, slots: Int) -> Urgency? {
  Urgency { overflows_at, backlog, slots }
}

test "time counts before fill" {
  expect most_urgent([due(none, 10, 10), due(90, 9, 10), none, due(60, 1, 10)]) == 3
}

test "a tie goes to the larger share of its slots, and then to the first" {
  time: Int? = if each(true, false) { 60 } else { none }
  expect most_urgent([due(time, 40, 100), due(time, 5, 10), due(time, 50, 100)]) == 1
}

test "no store is chosen if none can send" { expect most_urgent([none, none]) is none }
