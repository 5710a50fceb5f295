// The packets that the ground has and whose news is late, each with the time that it's ready.
//
// Only the oldest one that a store hasn't heard of matters, since that holds its release pointer
// back. So the others stay here, heard or not, until they come to the front.
import ./spans { Span }

data Arrival { run: Span, ready_at: Int } where run.start < run.end

fn is_older(a: Arrival, b: Arrival) -> Bool { a.run.start < b.run.start }

pub type LateArrivals { heap: Heap<Arrival> }
  claim is_heap(@heap.items(), is_older)

pub fn LateArrivals.new() -> LateArrivals { LateArrivals { heap: Heap() } }

// Whether the packet at this position is here, and its news isn't ready by this time.
pub spec fn LateArrivals.lacks_news(self, position: Int, time: Int) -> Bool {
  any each in @heap.items() { each.run.has(position) and time < each.ready_at }
}

pub fn LateArrivals.add(edit self, run: Span, ready_at: Int) {
  claim every position: Int, time: Int {
    @lacks_news(position, time)
      == ((old self).lacks_news(position, time) or (run.has(position) and time < ready_at))
  }

  @heap.push(Arrival { run, ready_at }, is_older)
}

// The oldest packet from `released` on whose news isn't ready by `now`. Neither of them may go back
// in a later call, since this forgets the runs before that packet.
pub fn LateArrivals.skip_to_unheard(edit self, released: Int, now: Int) -> Int? {
  claim every position: Int, time: Int {
    if position >= released and time >= now {
      @lacks_news(position, time) == (old self).lacks_news(position, time)
    }
  }

  claim if result is some(oldest) { oldest >= released and @lacks_news(oldest, now) }
  claim every position: Int {
    if position >= released and @lacks_news(position, now) {
      result is some(oldest) and oldest <= position
    }
  }

  while @heap.peek() is some(first) {
    if now < first.ready_at and released < first.run.end { return max(first.run.start, released) }
    @heap.pop(is_older)
  }

  none
}
