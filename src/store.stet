// The pointers of one circular store, and the account of every packet that was offered to it.
//
// A packet's number counts all that the instrument produced, and its position counts only those
// that the store accepted. Positions never wrap: the ring keeps one in slot `position % slots`.
//
//              released                  sent              recorded
//   erased ...    | sent, but maybe missed | never yet sent |    ... free
//
// A sent packet's news is *timely* if it's sure to be ready for the next report, and *late* if not.
// For speed, a missed packet is kept in one of two shapes:
// - A timely miss needs no time of its own, so it's part of a plain run in `timely_missed`. The
//   next report moves it to `timely_requested`.
// - A late miss needs its time, which takes a tree that's slower to change. It stays in
//   `late_misses`, and counts as requested once a report has come at or after that time.
// Either leaves when it's repeated or overwritten. A repeat that's missed can take the other shape.
import ./late_arrivals { LateArrivals }
import ./late_misses { LateMisses }
import ./spans { Span, Spans }

pub type Mode = protected | overwrite

pub type Store {
  pub readonly mode: Mode,
  pub readonly slots: Int,

  pub readonly released: Int = 0,
  pub readonly sent: Int = 0,
  pub readonly recorded: Int = 0,

  // Together, these three hold the positions on board that were sent and haven't arrived.
  timely_missed: Spans = Spans.new(),
  timely_requested: Spans = Spans.new(),
  late_misses: LateMisses = LateMisses.new(),

  // A packet that arrived is only noted if its news is late, since a report mustn't release it yet.
  late_arrivals: LateArrivals = LateArrivals.new(),
  pub readonly reported_at: Int = 0,

  pub readonly produced: Int = 0,
  pub readonly confirmed: Int = 0,
  pub readonly transmitted: Int = 0,  // This counts a packet each time that it's sent.

  // These hold numbers. A store that overwrites refuses nothing, so its positions are numbers too.
  pub readonly overwritten: Spans = Spans.new(),
  pub readonly refused: Spans = Spans.new(),
}
  claim 0 <= @released <= @sent <= @recorded <= @released + @slots and @slots >= 1

  // Every packet produced is confirmed, still stored, overwritten or refused.
  claim @produced == @confirmed + @stored() + @overwritten.total + @refused.total

  // The release pointer is never past a packet that the ground is still waiting for.
  claim @timely_missed.is_at_least(@released) and @timely_requested.is_at_least(@released)
  claim every position: Int {
    if @late_misses.has(position) { @released <= position < @sent }
  }

  // A packet has the news of only one sending. Repeats go oldest first, so the timely misses are
  // below the timely requests.
  claim @timely_missed.is_below(@first_timely_request_or_new())
    and @timely_requested.is_below(@sent)
  claim no_late_miss_is_timely(@timely_missed, @timely_requested, @late_misses)
  claim every position: Int {
    if position >= @released and @late_arrivals.lacks_news(position, @reported_at) {
      position < @sent and not @holds_unconfirmed(position)
    }
  }

  // A protected store has erased no more packets than the ground has confirmed.
  claim if @mode is :protected { @overwritten.total == 0 and @released <= @confirmed }
  claim if @mode is :overwrite { @refused.total == 0 }

  claim @produced == @recorded + @refused.total
  claim @overwritten.is_below(@released) and @refused.is_below(@produced)
  claim every position: Int {
    if @late_misses.is_ready(position, @reported_at) { @timely_missed.is_below(position) }
  }

spec fn no_late_miss_is_timely(missed: Spans, requested: Spans, late: LateMisses) -> Bool {
  every position: Int {
    if late.has(position) { not missed.has(position) and not requested.has(position) }
  }
}

pub fn Store.new(mode: Mode, slots: Int) -> Store {
  require slots >= 1

  Store { mode, slots }
}

// Whether the packet at this position is on board, and the ground doesn't have it.
pub spec fn Store.holds_unconfirmed(self, position: Int) -> Bool {
  @timely_missed.has(position)
    or @timely_requested.has(position)
    or @late_misses.has(position)
    or @sent <= position < @recorded
}

// Whether the packet at this position is on board, and the news of its sending isn't ready by this
// time.
pub spec fn Store.lacks_news(self, position: Int, time: Int) -> Bool {
  (@late_misses.has(position) and not @late_misses.is_ready(position, time))
    or (position >= @released and @late_arrivals.lacks_news(position, time))
}

// How many packets are on board that the ground doesn't have.
pub fn Store.stored(self) -> Int {
  @timely_missed.total + @timely_requested.total + @late_misses.total() + (@recorded - @sent)
}

// How many slots are in use. A confirmed packet keeps its slot until it's released.
pub fn Store.fill(self) -> Int { @recorded - @released }

// This rounds down, so that only a full store is at 100.
pub fn Store.percent_of(self, fill: Int) -> Int {
  claim if fill >= 0 { result * @slots <= fill * 100 < (result + 1) * @slots }

  Int(i128(fill) * 100 / @slots)
}

// Whether the packet at this position is new, or the ground has asked for it again.
pub spec fn Store.is_waiting(self, position: Int) -> Bool {
  @timely_requested.has(position)
    or @late_misses.is_ready(position, @reported_at)
    or @sent <= position < @recorded
}

// The positions that go down next. Requested repeats are older than new data, so they go first.
pub fn Store.waiting(self) -> Span {
  claim every position: Int {
    if result.has(position) { @is_waiting(position) }
  }

  claim every position: Int {
    if @is_waiting(position) { result.start < result.end and result.start <= position }
  }

  var next = Span { start: @sent, end: @recorded }
  if @timely_requested.runs.first() is some(run) { next = run }
  if @late_misses.first_ready(@reported_at) is some(late) and late.start < next.start {
    next = late
  }

  next
}

// The slots from the oldest waiting packet to the newest packet. It's less than the fill by the
// packets before those, which have been sent but not released.
pub fn Store.backlog(self) -> Int { @recorded - @waiting().start }

pub fn Store.has_requests(self) -> Bool {
  not @timely_requested.runs.is_empty() or @late_misses.has_ready(@reported_at)
}

pub fn Store.has_waiting(self) -> Bool {
  claim result == (@waiting().size() > 0)

  @sent < @recorded or @has_requests()
}

// The oldest timely request, or else the first new packet. A late miss may be waiting before it.
spec fn Store.first_timely_request_or_new(self) -> Int {
  if @timely_requested.runs.is_empty() { @sent } else { @timely_requested.runs[0].start }
}

// Offers the store the instrument's next packets.
pub inline fn Store.record(edit self, count: Int) {
  require count >= 0
  claim @produced == old @produced + count and @confirmed == old @confirmed
  claim @transmitted == old @transmitted

  // A protected store erases nothing here, and refuses just the packets that it has no slot for.
  claim if @mode is :protected {
    @released == old @released and @fill() == min(old @fill() + count, @slots)
  }

  claim every position: Int {
    if @mode is :protected and (old self).holds_unconfirmed(position) {
      @holds_unconfirmed(position)
    }
  }

  // Any other store takes them all, and erases no more than it must.
  claim if @mode is :overwrite {
    @recorded == old @recorded + count and @fill() == min(old @fill() + count, @slots)
  }

  // An unconfirmed packet that's erased is reported as overwritten, and no other packet is.
  claim every position: Int {
    @overwritten.has(position)
      == (old @overwritten.has(position)
        or (position < @released
          and ((old self).holds_unconfirmed(position) or position >= old @recorded)))
  }

  // The packets that weren't accepted are reported as refused, and no others are.
  claim every number: Int {
    @refused.has(number)
      == (old @refused.has(number)
        or old @produced + @recorded - old @recorded <= number < @produced)
  }

  // A store whose backlog outgrows it really does lose a packet. A protected one does so sooner by
  // as many packets as it has sent and not released.
  claim if @mode is :overwrite and old @waiting().size() > 0 {
    @overwritten.has(old @waiting().start) == (old @backlog() + count > @slots)
  }

  claim if @mode is :protected {
    (@refused.total > old @refused.total) == (old @fill() + count > @slots)
      and old @backlog() <= old @fill()
  }

  // Nothing changes for the packets that stay on board.
  claim every position: Int {
    if position < old @recorded {
      @holds_unconfirmed(position)
          == (position >= @released and (old self).holds_unconfirmed(position))
        and @is_waiting(position) == (position >= @released and (old self).is_waiting(position))
    }
  }

  claim every position: Int, time: Int {
    @lacks_news(position, time) == (position >= @released and (old self).lacks_news(position, time))
  }

  excess = count - (@slots - @fill())
  @produced += count
  if excess <= 0 {
    @recorded += count
    return
  }

  match @mode {
    :protected => {
      @recorded += count - excess
      @refused.add(Span { start: @produced - excess, end: @produced })
    }
    :overwrite => {
      @recorded += count
      @released += excess
      move_misses_below(
        @released,
        edit @timely_missed,
        edit @timely_requested,
        edit @late_misses,
        edit @overwritten,
      )
      proof spans.below_if_all_are(@overwritten, min(@sent, @released))
      if @sent < @released {
        @overwritten.add(Span { start: @sent, end: @released })
        @sent = @released
      }
    }
  }
}

// Moves the misses of both shapes that are below the limit to `lost`. Here and in the next two
// functions, `missed` and `requested` are the timely ones. Their runs can alternate with the late
// ones, and have to be added in order.
inline fn move_misses_below(
  limit: Int,
  edit missed: Spans,
  edit requested: Spans,
  edit late: LateMisses,
  edit lost: Spans,
) {
  proved require are_in_order(lost, missed, requested, late)
  claim lost.total + missed.total + requested.total + late.total()
    == old lost.total + old missed.total + old requested.total + old late.total()
  claim every position: Int {
    missed.has(position) == ((old missed).has(position) and position >= limit)
      and requested.has(position) == ((old requested).has(position) and position >= limit)
      and late.news_time(position)
        == if position >= limit { (old late).news_time(position) } else { none }
  }

  claim every position: Int {
    lost.has(position)
      == ((old lost).has(position)
        or (position < limit and is_miss(position, old missed, old requested, old late)))
  }

  claim missed.is_at_least(limit) and requested.is_at_least(limit)
  claim missed.is_within(old missed) and requested.is_within(old requested)

  while late.oldest() is some(run) and run.start < limit {
    invariant are_in_order(lost, missed, requested, late)
    invariant lost.total + missed.total + requested.total + late.total()
      == old lost.total + old missed.total + old requested.total + old late.total()
    invariant every position: Int {
      if position >= limit {
        missed.has(position) == (old missed).has(position)
          and requested.has(position) == (old requested).has(position)
          and late.news_time(position) == (old late).news_time(position)
          and lost.has(position) == (old lost).has(position)
      } else {
        (lost.has(position) or is_miss(position, missed, requested, late))
          == ((old lost).has(position) or is_miss(position, old missed, old requested, old late))
      }
    }

    moved = Span { start: run.start, end: min(run.end, limit) }
    proof spans.in_order_if_all_are(lost, missed)
    missed.move_below(moved.start, edit lost)
    proof spans.in_order_if_all_are(lost, requested)
    requested.move_below(moved.start, edit lost)
    proof spans.below_if_all_are(lost, moved.start)
    late.remove_oldest(moved.size())
    lost.add(moved)
  }

  proof spans.in_order_if_all_are(lost, missed)
  missed.move_below(limit, edit lost)
  proof spans.in_order_if_all_are(lost, requested)
  requested.move_below(limit, edit lost)
}

spec fn is_miss(position: Int, missed: Spans, requested: Spans, late: LateMisses) -> Bool {
  missed.has(position) or requested.has(position) or late.has(position)
}

// Whether the first three sets come one after another, and the late misses are after the first.
spec fn are_in_order(lost: Spans, missed: Spans, requested: Spans, late: LateMisses) -> Bool {
  no_late_miss_is_timely(missed, requested, late) and every low: Int, high: Int {
    if (lost.has(low) and is_miss(high, missed, requested, late))
        or (missed.has(low) and requested.has(high)) {
      low < high
    }
  }
}

// Sends the first of the waiting packets, which either all arrive intact or are all missed. Their
// news is ready at `late_until`, or in time for the next report if that's none.
pub fn Store.send(edit self, count: Int, arrived: Bool, late_until: Int? = none) {
  proved require 1 <= count <= @waiting().size()
  require if late_until is some(ready_at) { ready_at > @reported_at }
  spec first = old @waiting().start
  claim @released == old @released and @recorded == old @recorded
  claim @transmitted == old @transmitted + count

  // Only the packets that arrived are confirmed.
  claim @confirmed == old @confirmed + if arrived { count } else { 0 }
  claim every position: Int {
    @holds_unconfirmed(position)
      == ((old self).holds_unconfirmed(position)
        and not (arrived and first <= position < first + count))
  }

  // The ground has none of them yet, and none of them is left waiting to be sent again.
  claim every position in first..first + count {
    (old self).holds_unconfirmed(position) and not (old self).lacks_news(position, @reported_at)
  }

  claim every position: Int {
    @is_waiting(position) == ((old self).is_waiting(position) and position >= first + count)
  }

  // Their news is ready at the given time, and no other packet's changes.
  claim every position: Int, time: Int {
    if time >= @reported_at {
      @lacks_news(position, time)
        == if first <= position < first + count {
          late_until is some(ready_at) and time < ready_at
        } else {
          (old self).lacks_news(position, time)
        }
    }
  }

  start = @waiting().start
  prove if not @timely_requested.runs.is_empty() {
    @timely_requested.has(@first_timely_request_or_new())
  }

  if start == @sent {
    @sent += count
  } else if @timely_requested.runs.first()?.start == start {
    @timely_requested.remove_lowest(count)
  } else {
    @late_misses.remove_first_ready(@reported_at, count)
  }

  @transmitted += count
  if arrived { @confirmed += count }

  run = Span { start, end: start + count }
  match late_until {
    none => if not arrived { @timely_missed.add(run) }
    some(ready_at) if arrived => {
      // Without this, overwritten packets would pile up for as long as there's no uplink.
      _ = @late_arrivals.skip_to_unheard(@released, @reported_at)
      @late_arrivals.add(run, ready_at)
    }
    some(ready_at) => @late_misses.add(run, ready_at)
  }
}

// Acts on the ground's report of all the news that's ready by now. It queues a repeat of each
// packet that it hears was missed, and releases all those before the first that it hasn't heard
// arrived.
pub fn Store.hear_report(edit self, now: Int) {
  require now >= @reported_at
  claim every position: Int {
    @holds_unconfirmed(position) == (old self).holds_unconfirmed(position)
  }

  // Every packet that the ground lacks will be sent, once its news is ready.
  claim every position: Int {
    @is_waiting(position) == (@holds_unconfirmed(position) and not @lacks_news(position, now))
  }

  // News that isn't ready waits for a later report, and its packet isn't released.
  claim every position: Int, time: Int {
    if time >= now {
      @lacks_news(position, time) == (old self).lacks_news(position, time)
    }
  }

  claim every position in old @released..@released {
    not (old self).holds_unconfirmed(position) and not (old self).lacks_news(position, now)
  }

  // It releases all that it can.
  claim @released == @recorded or @holds_unconfirmed(@released) or @lacks_news(@released, now)

  @reported_at = now
  @timely_requested.add_all_lower(@timely_missed)
  @timely_missed = Spans.new()

  var oldest = @timely_requested.runs.first()?.start else @sent
  if @late_misses.oldest() is some(late) { oldest = min(oldest, late.start) }
  if @late_arrivals.skip_to_unheard(@released, now) is some(late) { oldest = min(oldest, late) }
  @released = oldest
  proof misses_fit_between(@timely_requested, @late_misses, @released, @sent)
}

proof fn misses_fit_between(requested: Spans, late: LateMisses, low: Int, high: Int) {
  require low <= high, requested.is_at_least(low), requested.is_below(high)
  require every position: Int {
    if late.has(position) { low <= position < high and not requested.has(position) }
  }

  claim requested.total + late.total() <= high - low

  counts_fit_between(requested, late, low, high)
  spans.counted_between(requested, low, high)
  late_misses.counted_between(late, low, high)
}

proof fn counts_fit_between(requested: Spans, late: LateMisses, low: Int, high: Int) {
  require low <= high
  require every position: Int { not (late.has(position) and requested.has(position)) }
  claim requested.count_below(high) + late.count_below(high)
    <= requested.count_below(low) + late.count_below(low) + high - low

  decreases high - low

  if low < high {
    counts_fit_between(requested, late, low, high - 1)
    spans.counted_once(requested, high - 1)
    late_misses.counted_once(late, high - 1)
  }
}
