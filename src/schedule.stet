// When an instrument produces each of its packets. Times are whole seconds from the plan's start.
import ./packet { PacketSize }
import ./spans { Span }

pub type Rate = Int where it >= 1  // In bits per second.
pub data Observation { time: Span, rate: Rate } where time.start < time.end

type Entry { time: Span, rate: Rate, numbers: Span }
pub type Schedule { packet_bits: Int, entries: List<Entry>, pub readonly packet_count: Int }

// The observations have to be in order, and mustn't overlap.
pub fn Schedule.new(packet_size: PacketSize, observations: [Observation]) -> Schedule {
  require every i in 1..observations.size {
    observations[i - 1].time.end <= observations[i].time.start
  }

  packet_bits = packet_size * 8
  var entries = List<Entry>(), packet_count = 0
  for observation in observations {
    // What's left at the end of an observation is padded to a whole packet.
    count = (observation.time.size() * observation.rate).ceil_div(packet_bits)
    numbers = Span { start: packet_count, end: packet_count + count }
    entries.push(Entry { time: observation.time, rate: observation.rate, numbers })
    packet_count += count
  }

  Schedule { packet_bits, entries, packet_count }
}

// When the last observation ends.
pub fn Schedule.end(self) -> Int { @entries.last()?.time.end else 0 }

// A place in a schedule, which only moves forward, so that asking each second needs no search.
pub type Progress { schedule: read Schedule, time: Int = 0, entries_done: Int = 0 }

pub fn Progress.new(schedule: Schedule) -> Progress { Progress { schedule } }

// How many packets are finished at this time or before.
pub fn Progress.finished_by(edit self, time: Int) -> Int {
  require time >= @time

  @time = time
  while @schedule.entries.get(@entries_done) is some(entry) {
    if time <= entry.time.start { return entry.numbers.start }
    if time < entry.time.end {
      return entry.numbers.start + (time - entry.time.start) * entry.rate / @schedule.packet_bits
    }

    @entries_done += 1
  }

  @schedule.packet_count
}

// When the instrument takes a packet's data, rounded out to whole seconds. The packet reaches the
// store at the end of that time. Returns none if the schedule ends before this packet.
pub fn Schedule.time_of(self, number: Int) -> Span? {
  require number >= 0

  entry = try @entries.get(@entries.partition_point(each => each.numbers.end <= number))
  first_bit = (number - entry.numbers.start) * @packet_bits
  Span {
    start: entry.time.start + first_bit / entry.rate,
    end: min(entry.time.start + (first_bit + @packet_bits).ceil_div(entry.rate), entry.time.end),
  }
}
