import sim
import tasks

test "a ring gives back its newest packets after it wraps" {
  var ring = Ring.new(5, 21, slots: 3)
  ring.record(Span { start: 0, end: 2 })
  ring.record(Span { start: 2, end: 7 })
  for position in 4..7 { expect ring.downlink(position, is_faded: false) }
}

test "a fade damages what's sent, and not what's stored" {
  var ring = Ring.new(0, 18, slots: 40)
  ring.record(Span { start: 0, end: 40 })
  for position in 0..40 {
    expect not ring.downlink(position, is_faded: true)
    expect ring.downlink(position, is_faded: false)
  }
}

test "sending a packet that was overwritten stops the run, so it can't be confirmed" {
  var ring = Ring.new(0, 18, slots: 3)
  ring.record(Span { start: 0, end: 4 })
  sim.allow_panics(1)
  expect tasks.isolated(() => ring.downlink(0, is_faded: false)) fails tasks.StopReport { .. }
}
