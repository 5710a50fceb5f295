import sim
import tasks

test "a ring gives back its newest packets after it wraps" {
  var ring = Ring.new(5, 21, slots: 3)
  ring.record(Span { start: 0, end: 2 })
  ring.record(Span { start: 2, end: 7 })
  for position in 4..7 {
    expect ring.received(position, is_faded: false) == Identity { source: 5, position }
  }
}

test "a recording of several batches wraps in the middle of one" {
  var ring = Ring.new(5, each(30_001, packet.max_size), slots: 23)
  positions = Span { start: 13, end: 36 }
  ring.record(positions)
  for position in 13..36 {
    expect ring.received(position, is_faded: false) == Identity { source: 5, position }
  }

  ring.downlink(positions, is_faded: each(false, true))
}

test "a fade damages what's sent, and not what's stored" {
  var ring = Ring.new(0, 18, slots: 40)
  ring.record(Span { start: 0, end: 40 })
  for position in 0..40 {
    expect ring.received(position, is_faded: true) is none
    expect ring.received(position, is_faded: false) == Identity { source: 0, position }
  }
}

test "sending a packet that was overwritten stops the run, so it can't be confirmed" {
  var ring = Ring.new(0, 18, slots: 3)
  ring.record(Span { start: 0, end: 4 })
  sim.allow_panics(1)
  stale = Span { start: 0, end: 3 }
  expect tasks.isolated(() => ring.downlink(stale, is_faded: false)) fails tasks.StopReport { .. }
}
