// One instrument with its store, as time passes.
import ./link { Burst }
import ./packet { Source }
import ./plan { Instrument }
import ./ring { Ring }
import ./schedule { Progress }
import ./spans { Span }
import ./store { Store }
import ./urgency { Urgency }

pub type Recorder {
  pub readonly instrument: read Instrument,
  pub readonly store: Store,
  pub readonly peak_fill: Int = 0,
  ring: Ring?,  // Without one, only the pointers move.
  progress: Progress,

  // The last packet that was looked up in the schedule. It's the same until the store sends or
  // loses one.
  deadline: Deadline? = none,
}
  // The store has been offered every packet that's finished so far, and no other.
  claim @store.produced == @instrument.schedule.made_by(@progress.time)

  claim identical(@progress.schedule, @instrument.schedule)
  claim if @deadline is some(known) {
    @instrument.schedule.finishes_at(known.number, known.finished_at)
  }

data Deadline { number: Int, finished_at: Int? }

// Whether this is the instrument's recorder, with a store of its mode and of this size.
pub spec fn Recorder.is_for(self, instrument: Instrument, size: Int) -> Bool {
  identical(@instrument, instrument)
    and @store.mode == instrument.mode
    and @store.slots == size / instrument.packet_size
}

pub spec fn Recorder.has_ring(self) -> Bool { @ring is not none }

// Whether this is the same instrument and the same store as `earlier`, whatever it now holds.
pub spec fn Recorder.continues(self, earlier: Recorder) -> Bool {
  identical(@instrument, earlier.instrument)
    and @store.mode == earlier.store.mode
    and @store.slots == earlier.store.slots
    and @has_ring() == earlier.has_ring()
}

pub fn Recorder.new(instrument: Instrument, size: Int) -> Recorder {
  claim result.is_for(instrument, size)

  store = Store.new(instrument.mode, slots: size / instrument.packet_size)
  Recorder { instrument, store, ring: none, progress: Progress.new(instrument.schedule) }
}

// Gives the store real memory, before anything is recorded.
pub fn Recorder.add_ring(edit self, source: Source, slots: Int) {
  require @store.produced == 0

  if slots > 0 { @ring = Ring.new(source, @instrument.packet_size, slots) }
}

// Offers the store every packet that the instrument has finished by this time.
pub inline fn Recorder.record_until(edit self, now: Int) {
  claim @continues(old self) and @store.produced == @instrument.schedule.made_by(now)

  count = @progress.finished_by(now) - @store.produced
  if count == 0 { return }
  first = @store.recorded
  @store.record(count)
  @peak_fill = max(@peak_fill, @store.fill())

  // Packets that were overwritten within this call can never be read, so they aren't written.
  if edit @ring is some(ring) {
    ring.record(Span { start: max(first, @store.released), end: @store.recorded })
  }
}

// Whether the backlog would have outgrown the store by this time, if it sent nothing more.
pub spec fn Recorder.overflows_by(self, time: Int) -> Bool {
  @store.backlog() + (@instrument.schedule.made_by(time) - @store.produced) > @store.slots
}

// Whether this is the first second at which it would have. None stands for never.
pub spec fn Recorder.first_overflows_at(self, second: Int?) -> Bool {
  every time: Int {
    @overflows_by(time) == (second is some(first) and first <= time)
  }
}

// Returns none if no packet is waiting.
pub fn Recorder.urgency(edit self) -> Urgency? {
  claim @continues(old self) and identical(@store, old @store)
  claim (result is none) == (@store.waiting().size() == 0)
  claim if result is some(found) {
    @first_overflows_at(found.overflows_at)
      and found.backlog == @store.backlog()
      and found.slots == @store.slots
  }

  if not @store.has_waiting() { return none }

  // Only the backlog counts against the room, even with no uplink. The link can't free the slots
  // before it any sooner, since they're only waiting for the ground's report.
  backlog = @store.backlog()
  one_too_many = @store.produced + @store.slots - backlog
  overflows_at = @finish_time(one_too_many)
  prove every time: Int {
    @overflows_by(time) == (overflows_at is some(first) and first <= time)
  } by {
    schedule.made_once_finished(@instrument.schedule, one_too_many, overflows_at, time)
  }

  Urgency { overflows_at, backlog, slots: @store.slots }
}

fn Recorder.finish_time(edit self, number: Int) -> Int? {
  claim @instrument.schedule.finishes_at(number, result)

  if @deadline is some(known) and known.number == number { return known.finished_at }
  finished_at = @instrument.schedule.time_of(number)?.end
  @deadline = Deadline { number, finished_at }
  finished_at
}

// Sends the first waiting packets.
pub fn Recorder.send(edit self, burst: Burst) {
  proved require 1 <= burst.count <= @store.waiting().size()

  // With a ring, no packet is confirmed until the ground has checked its bytes.
  spec first = old @store.waiting().start
  claim before Store.send(_, count, arrived, _) {
    if arrived and (old self).has_ring() {
      Ring.downlink(
        positions: Span { start: first, end: first + count },
        is_faded: false,
      ) returned _
    }
  }

  claim before Store.send(_, _, _, late_until) { late_until == burst.late_until }

  if @ring is some(ring) {
    start = @store.waiting().start
    ring.downlink(Span { start, end: start + burst.count }, burst.is_faded)
  }

  @store.send(burst.count, arrived: not burst.is_faded, burst.late_until)
}

// Hears a report at the time that it has recorded until.
pub fn Recorder.hear_report(edit self) {
  claim @continues(old self)

  @store.hear_report(now: @progress.time)
}
