// The downlink during one contact. It sends packets back to back, and its clock counts bit times
// from the contact's start, so that no rounding can add to its capacity.
import ./packet { PacketSize }
import ./schedule { Rate }
import ./spans { Span }

pub type Period = Int where it >= 1  // In seconds.

pub data Contact {
  station: Text,
  time: Span,
  rate: Rate,
  has_uplink: Bool,
  delay: Int = 0,                 // The seconds from a packet's last bit until its news is ready.
  report_period: Period? = none,  // With none, it reports only at its start and end.
} where time.start < time.end and delay >= 0 and (has_uplink or report_period is none)

// In bytes.
pub fn Contact.capacity(self) -> Int {
  claim result * 8 <= (@time.end - @time.start) * @rate < result * 8 + 8

  @time.size() * @rate / 8
}

// Packets that go down one after another, and either all meet a fade or all miss it.
pub data Burst {
  count: Int,
  is_faded: Bool,

  // The first second at which their news is ready, or none if it's sure to be by the next report.
  late_until: Int? = none,
}

pub type Link {
  pub readonly time: Span,
  pub readonly rate: Rate,
  pub readonly delay: Int,
  pub readonly report_period: Period?,
  fades: List<Span>,  // Those that aren't over yet, in bit times, with the next one last.
  pub readonly free_at: Int = 0,
  pub readonly second_ends_at: Int = 0,
  pub readonly carried: Int = 0,  // In bytes.

  // The second of the next report within the contact, or else its end. No report comes before it.
  pub readonly next_report: Int,
}
  // No contact carries more bytes than its capacity.
  claim @carried * 8 <= (@time.end - @time.start) * @rate

  claim 0 <= @carried * 8 <= @free_at
  claim @second_ends_at % @rate == 0 and @second_ends_at - @rate <= @free_at

// The fades are in seconds, in order and apart. Those outside the contact don't matter.
pub fn Link.new(contact: Contact, fades: [Span]) -> Link {
  claim result.time == contact.time and result.rate == contact.rate and result.carried == 0
  claim result.free_at == 0 and result.second_ends_at == 0
  claim result.delay == contact.delay and result.report_period == contact.report_period

  Contact { time, rate, delay, report_period, .. } = contact
  first = fades.partition_point(fade => fade.end <= time.start)
  end = fades.partition_point(fade => fade.start < time.end)
  in_bit_times = fades[first..end].reversed().map(fade => Span {
    start: (max(fade.start, time.start) - time.start) * rate,
    end: (min(fade.end, time.end) - time.start) * rate,
  })

  next_report = report_after(time.start, report_period, time.end)
  Link { time, rate, delay, report_period, fades: in_bit_times, next_report }
}

fn report_after(last: Int, period: Period?, end: Int) -> Int {
  if period is some(seconds) { min(last + seconds, end) } else { end }
}

// Moves on from the report that's due, once the stores have heard it.
pub fn Link.finish_report(edit self) {
  @next_report = report_after(@next_report, @report_period, @time.end)
}

// The link's clock at the start of this second.
pub spec fn Link.clock_at(self, second: Int) -> Int { (second - @time.start) * @rate }

// Moves on to the second that starts at `now`. Time that the link spent idle is gone.
pub fn Link.begin_second(edit self, now: Int) {
  require @time.start <= now < @time.end
  claim @free_at == max(old @free_at, @clock_at(now)) and @second_ends_at == @clock_at(now + 1)

  @free_at = max(@free_at, (now - @time.start) * @rate)
  @second_ends_at = (now + 1 - @time.start) * @rate
}

// Whether another packet can start in this second.
pub fn Link.is_free(self) -> Bool { @free_at < @second_ends_at }

// Whether a packet that started now would end before the contact does.
pub fn Link.has_time_for(self, packet_size: PacketSize) -> Bool {
  claim result == (@free_at + packet_size * 8 <= @clock_at(@time.end))

  packet_size * 8 <= @bits_left()
}

fn Link.bits_left(self) -> Int { @time.size() * @rate - @free_at }

// Whether this gives the right news of a packet that ends at this bit time. A report, from the next
// one on, has to tell it just if the packet's last bit was down at least the delay before.
pub spec fn Link.is_news_time(self, late_until: Int?, ends_at: Int) -> Bool {
  every report: Int {
    if report >= @next_report {
      (report >= (late_until else report)) == (ends_at <= @clock_at(report - @delay))
    }
  }
}

// The first second at which there's news of a packet that ends at this bit time, or none if that's
// no later than `next_report`.
fn Link.late_until(self, ends_at: Int) -> Int? {
  claim @is_news_time(result, ends_at)

  seconds_covered = @next_report - @delay - @time.start
  if seconds_covered >= 0 and ends_at <= seconds_covered * @rate { return none }
  @time.start + ends_at.ceil_div(@rate) + @delay
}

// Sends as many of the waiting packets as can start in this second and share their news, up to the
// edge of a fade.
pub fn Link.transmit(edit self, packet_size: PacketSize, waiting: Int) -> Burst {
  require @is_free(), @has_time_for(packet_size), waiting >= 1
  claim 1 <= result.count <= waiting
  claim @carried == old @carried + result.count * packet_size

  // The link is busy for just as long as the packets take, and they all start in this second.
  claim @free_at - packet_size * 8 < @second_ends_at
  claim @free_at == old @free_at + result.count * packet_size * 8

  // Each packet's news is ready the delay after its own last bit.
  claim every nth in 1..=result.count {
    @is_news_time(result.late_until, old @free_at + nth * packet_size * 8)
  }

  bits = packet_size * 8
  var count = min(waiting, min((@second_ends_at - @free_at).ceil_div(bits), @bits_left() / bits))
  var is_faded = false
  while @fades.last() is some(fade) and fade.end <= @free_at { @fades.pop() }
  if @fades.last() is some(fade) {
    clear_count = (fade.start - @free_at) / bits
    is_faded = clear_count <= 0
    count = min(count, if is_faded { (fade.end - @free_at).ceil_div(bits) } else { clear_count })
  }

  var ends_at = @free_at + count * bits, late_until = @late_until(ends_at)

  // A packet that runs on into the next second has later news than those before it.
  if late_until is not none and count > 1 and ends_at > @second_ends_at {
    count -= 1
    ends_at -= bits
    late_until = @late_until(ends_at)
  }

  @free_at = ends_at
  @carried += count * packet_size
  Burst { count, is_faded, late_until }
}
