import sim
import tasks
import ./schedule { Observation, Schedule }

// Records five packets in a store that has room for them, and sends the first.
fn confirmed_with_ring_of(slots: Int) -> Int {
  schedule = Schedule.new(100, [Observation { time: Span { start: 0, end: 5 }, rate: 800 }])
  instrument = Instrument { name: "radar", mode: :protected, packet_size: 100, schedule }
  var recorder = Recorder.new(instrument, size: 500)
  recorder.add_ring(source: 0, slots)
  recorder.record_until(5)
  recorder.send(Burst { count: 1, is_faded: false })
  recorder.store.confirmed
}

test "a packet that the pointers hold, but the ring has lost, is never confirmed" {
  expect confirmed_with_ring_of(slots: 5) == 1
  sim.allow_panics(1)
  expect tasks.isolated(() => confirmed_with_ring_of(slots: 4)) fails tasks.StopReport {
    reason: :panic,
    ..,
  }
}
