// When an instrument produces each of its packets. Times are whole seconds from the plan's start.
import ./packet { PacketSize }
import ./spans { Span }

pub type Rate = Int where it >= 1  // In bits per second.
pub data Observation { time: Span, rate: Rate } where time.start < time.end

// How many packets the observation makes in all. What's left at its end is padded to a whole one.
pub spec fn Observation.packets(self, packet_size: PacketSize) -> Int {
  claim result >= 1

  ((@time.end - @time.start) * @rate).ceil_div(packet_size * 8)
}

// How many of them are finished at this time or before.
pub spec fn Observation.packets_by(self, time: Int, packet_size: PacketSize) -> Int {
  claim 0 <= result <= @packets(packet_size)

  if time <= @time.start { return 0 }
  if time >= @time.end { return @packets(packet_size) }
  (time - @time.start) * @rate / (packet_size * 8)
}

type Entry { observation: Observation, numbers: Span }

pub type Schedule { packet_size: PacketSize, entries: List<Entry>, pub readonly packet_count: Int }
  claim are_numbered(@entries, @packet_size, @packet_count)

// The observations are in order, and their packets are numbered from 0 up to `count` with no gaps.
spec fn are_numbered(entries: [Entry], packet_size: PacketSize, count: Int) -> Bool {
  count == (entries.last()?.numbers.end else 0)
    and every i in 0..entries.size {
      entries[i].numbers.start == (if i == 0 { 0 } else { entries[i - 1].numbers.end })
        and entries[i].numbers.end
          == entries[i].numbers.start + entries[i].observation.packets(packet_size)
    }
    and every i in 0..entries.size {
      every j in i + 1..entries.size {
        entries[i].observation.time.end <= entries[j].observation.time.start
          and entries[i].numbers.end <= entries[j].numbers.start
      }
    }
}

// How many packets the instrument has finished at this time or before. The claims about a run
// measure it against this.
pub spec fn Schedule.made_by(self, time: Int) -> Int {
  opaque
  @entries.sum(entry => entry.observation.packets_by(time, @packet_size))
}

// Whether this is the second in which the packet is finished. None stands for never.
pub spec fn Schedule.finishes_at(self, number: Int, time: Int?) -> Bool {
  second = time else return number >= @packet_count
  @made_by(second - 1) <= number < @made_by(second)
}

// The observations have to be in order, and mustn't overlap.
pub fn Schedule.new(packet_size: PacketSize, observations: [Observation]) -> Schedule {
  require every i in 1..observations.size {
    observations[i - 1].time.end <= observations[i].time.start
  }

  claim result.packet_count == observations.sum(each => each.packets(packet_size))
  claim every time: Int {
    result.made_by(time) == observations.sum(each => each.packets_by(time, packet_size))
  }

  var entries = List<Entry>(), packet_count = 0
  for at, observation in observations {
    invariant entries.map(entry => entry.observation) == observations[..at]
    invariant are_numbered(entries, packet_size, packet_count)
    invariant packet_count == observations[..at].sum(each => each.packets(packet_size))

    count = (observation.time.size() * observation.rate).ceil_div(packet_size * 8)
    numbers = Span { start: packet_count, end: packet_count + count }
    entries.push(Entry { observation, numbers })
    packet_count += count
  }

  Schedule { packet_size, entries, packet_count }
}

// When the last observation ends.
pub fn Schedule.end(self) -> Int { @entries.last()?.observation.time.end else 0 }

// A place in a schedule, which only moves forward, so that asking each second needs no search.
pub type Progress {
  pub readonly schedule: read Schedule,
  pub readonly time: Int = 0,
  entries_done: Int = 0,
}
  claim @time >= 0 and 0 <= @entries_done <= @schedule.entries.size
  claim @entries_done == 0 or @schedule.entries[@entries_done - 1].observation.time.end <= @time

pub fn Progress.new(schedule: Schedule) -> Progress { Progress { schedule } }

// How many packets are finished at this time or before.
pub fn Progress.finished_by(edit self, time: Int) -> Int {
  require time >= @time
  claim result == @schedule.made_by(time) and @time == time

  @time = time
  while @schedule.entries.get(@entries_done) is some(Entry { observation, numbers }) {
    if time < observation.time.end {
      proof made_by_in_entry(@schedule, @entries_done, time)
      if time <= observation.time.start { return numbers.start }
      bits = (time - observation.time.start) * observation.rate
      return numbers.start + bits / (@schedule.packet_size * 8)
    }

    @entries_done += 1
  }

  @schedule.packet_count
}

// When the instrument takes a packet's data, rounded out to whole seconds. The packet reaches the
// store at the end of that time. Returns none if the schedule ends before this packet.
pub inline fn Schedule.time_of(self, number: Int) -> Span? {
  require number >= 0
  claim @finishes_at(number, result?.end)

  at = @entries.partition_point(each => each.numbers.end <= number)
  Entry { observation, numbers } = try @entries.get(at)
  Observation { time, rate } = observation
  packet_bits = @packet_size * 8
  first_bit = (number - numbers.start) * packet_bits
  end = min(time.start + (first_bit + packet_bits).ceil_div(rate), time.end)
  proof made_by_in_entry(self, at, end - 1)
  proof made_by_in_entry(self, at, end)
  Span { start: time.start + first_bit / rate, end }
}

pub proof fn all_made_by_end(schedule: Schedule, time: Int) {
  require time >= schedule.end()
  claim schedule.made_by(time) == schedule.packet_count

  made_in_first(schedule, schedule.entries.size, time)
}

// A packet is among those that are made from the second in which it's finished, and not before.
pub proof fn made_once_finished(schedule: Schedule, number: Int, finished_at: Int?, time: Int) {
  require schedule.finishes_at(number, finished_at)
  claim (number < schedule.made_by(time)) == (finished_at is some(second) and second <= time)

  if finished_at is some(second) {
    if second <= time {
      made_by_grows(schedule, second, time)
    } else {
      made_by_grows(schedule, time, second - 1)
    }
  } else {
    made_by_grows(schedule, time, max(time, schedule.end()))
    all_made_by_end(schedule, max(time, schedule.end()))
  }
}

proof fn made_by_grows(schedule: Schedule, earlier: Int, later: Int) {
  require earlier <= later
  claim schedule.made_by(earlier) <= schedule.made_by(later)
}

// Only one observation is under way at a time.
proof fn made_by_in_entry(schedule: Schedule, at: Int, time: Int) {
  require 0 <= at < schedule.entries.size
  require at == 0 or schedule.entries[at - 1].observation.time.end <= time
  require time <= schedule.entries[at].observation.time.end
  claim schedule.made_by(time)
    == schedule.entries[at].numbers.start
      + schedule.entries[at].observation.packets_by(time, schedule.packet_size)

  made_in_first(schedule, at, time)
  prove schedule.entries[at + 1..].sum(
    entry => entry.observation.packets_by(time, schedule.packet_size)
  ) == 0
}

proof fn made_in_first(schedule: Schedule, count: Int, time: Int) {
  require 0 <= count <= schedule.entries.size
  require count == 0 or schedule.entries[count - 1].observation.time.end <= time
  claim schedule.entries[..count].sum(
    entry => entry.observation.packets_by(time, schedule.packet_size)
  ) == if count == 0 { 0 } else { schedule.entries[count - 1].numbers.end }

  if count > 0 { made_in_first(schedule, count - 1, time) }
}
