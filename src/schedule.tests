fn observation(start: Int, end: Int, rate: Rate) -> Observation {
  Observation { time: Span { start, end }, rate }
}

fn Schedule.finished_by(self, time: Int) -> Int {
  var progress = Progress.new(self)
  progress.finished_by(time)
}

test "packets finish at the observation's rate, and its last one is padded" {
  // The first observation makes 2.5 packets, and the second makes 3 in each second.
  schedule = Schedule.new(100, [observation(10, 15, 400), observation(20, 22, 2400)])
  var progress = Progress.new(schedule)
  expect [0, 11, 12, 14, 15, 20, 21, 22, 99].map(time => progress.finished_by(time))
    == [0, 0, 1, 2, 3, 3, 6, 9, 9]
  expect schedule.time_of(2) == Span { start: 14, end: 15 }
  expect schedule.time_of(3) == Span { start: 20, end: 21 }
  expect schedule.time_of(9) is none
  expect schedule.end() == 22
}

test "an instrument that's never on produces nothing" {
  schedule = Schedule.new(100, [])
  expect schedule.finished_by(1000) == 0 and schedule.time_of(0) is none
}

type Seconds = Int where 0 <= it <= 9

test "a packet's time ends when it's first counted" (steps: List<(Seconds, Seconds, u8)>) {
  var observations = List<Observation>(), end = 0
  for (pause, length, rate) in steps {
    observations.push(observation(end + pause, end + pause + length + 1, Int(rate) * 3 + 1))
    end += pause + length + 1
  }

  schedule = Schedule.new(20, observations)
  expect schedule.finished_by(end) == schedule.packet_count
  for number in 0..schedule.packet_count {
    time = schedule.time_of(number) else panic("the packet is in the schedule")
    expect schedule.finished_by(time.end - 1) <= number < schedule.finished_by(time.end)
  }
}
