// Sets of packet numbers, kept as runs, so that a million packets cost no more than one.

// The numbers from start up to end, which is left out.
pub data Span { start: Int, end: Int } where 0 <= start <= end

pub fn Span.size(self) -> Int { @end - @start }

pub spec fn Span.has(self, number: Int) -> Bool { @start <= number < @end }

// The runs are in order, and neither overlap nor touch.
pub type Spans { pub readonly runs: Deque<Span>, pub readonly total: Int }
  claim every run in @runs.items() { run.start < run.end }
  claim are_apart(@runs.items())
  claim @total == @runs.items().sum(run => run.end - run.start)

spec fn are_apart(runs: [Span]) -> Bool {
  every i in 0..runs.size {
    every j in i + 1..runs.size { runs[i].end < runs[j].start }
  }
}

pub fn Spans.new() -> Spans { Spans { runs: Deque(), total: 0 } }

pub spec fn Spans.has(self, number: Int) -> Bool {
  any run in @runs.items() { run.has(number) }
}

pub spec fn Spans.is_at_least(self, low: Int) -> Bool {
  every run in @runs.items() { low <= run.start }
}

pub spec fn Spans.is_below(self, high: Int) -> Bool {
  every run in @runs.items() { run.end <= high }
}

// Whether any bound on the other set is one on this set too.
pub spec fn Spans.is_within(self, other: Spans) -> Bool {
  every low: Int {
    if other.is_at_least(low) { @is_at_least(low) }
  }
    and every high: Int {
      if other.is_below(high) { @is_below(high) }
    }
}

// Adds numbers that are above all those in the set.
pub fn Spans.add(edit self, span: Span) {
  proved require @is_below(span.start)
  claim @total == old @total + span.size()
  claim every number: Int { @has(number) == ((old self).has(number) or span.has(number)) }
  claim every low: Int {
    if (old self).is_at_least(low) and low <= span.start { @is_at_least(low) }
  }

  claim @is_below(span.end)

  if span.size() == 0 { return }
  @total += span.size()
  if edit @runs.last() is some(last) and last.end == span.start {
    last.end = span.end
  } else {
    @runs.push_back(span)
  }
}

// Adds numbers that are below all those in the set.
fn Spans.add_lower(edit self, span: Span) {
  proved require span.start < span.end and @is_at_least(span.end)
  claim @total == old @total + span.size()
  claim every number: Int { @has(number) == ((old self).has(number) or span.has(number)) }
  claim @is_at_least(span.start)
  claim every high: Int {
    if (old self).is_below(high) and span.end <= high { @is_below(high) }
  }

  @total += span.size()
  if edit @runs.first() is some(first) and first.start == span.end {
    first.start = span.start
  } else {
    @runs.push_front(span)
  }
}

// Adds a set whose numbers are all below this one's, in a time that depends only on that set.
pub fn Spans.add_all_lower(edit self, lower: Spans) {
  proved require every run in lower.runs.items() { @is_at_least(run.end) }
  claim @total == old @total + lower.total
  claim every number: Int {
    @has(number) == ((old self).has(number) or lower.has(number))
  }

  claim every low: Int {
    if (old self).is_at_least(low) and lower.is_at_least(low) { @is_at_least(low) }
  }

  claim every high: Int {
    if (old self).is_below(high) and lower.is_below(high) { @is_below(high) }
  }

  spec runs = lower.runs.items()
  for at in reverse 0..lower.runs.size {
    invariant @total == old @total + runs[at..].sum(run => run.end - run.start)
    invariant every number: Int {
      @has(number) == ((old self).has(number) or any i in at..runs.size { runs[i].has(number) })
    }

    invariant every i in 0..at { @is_at_least(runs[i].end) }

    @add_lower(lower.runs[at])
  }
}

// Removes the lowest numbers, which have to be in the first run.
pub fn Spans.remove_lowest(edit self, count: Int) {
  proved require @runs.size > 0 and 0 < count <= @runs[0].size()
  spec removed = Span { start: old @runs[0].start, end: old @runs[0].start + count }
  claim @total == old @total - count
  claim every number: Int {
    @has(number) == ((old self).has(number) and not removed.has(number))
  }

  claim @is_at_least(removed.end)
  claim every high: Int {
    if (old self).is_below(high) { @is_below(high) }
  }

  @total -= count
  if count == @runs[0].size() { @runs.pop_front() } else { @runs[0].start += count }
}

// Moves every number that's below the limit to a set whose numbers are all lower still.
pub inline fn Spans.move_below(edit self, limit: Int, edit lower: Spans) {
  proved require every run in @runs.items() { lower.is_below(run.start) }
  claim @total + lower.total == old @total + old lower.total
  claim every number: Int { @has(number) == ((old self).has(number) and number >= limit) }
  claim every number: Int {
    lower.has(number) == ((old lower).has(number) or ((old self).has(number) and number < limit))
  }

  // The same facts for the ends of the runs, which is how callers bound a set.
  claim @is_at_least(limit)
  claim every low: Int {
    if (old self).is_at_least(low) { @is_at_least(low) }
  }

  claim every high: Int {
    if (old self).is_below(high) { @is_below(high) }
  }

  claim every low: Int {
    if (old self).is_at_least(low) and (old lower).is_at_least(low) { lower.is_at_least(low) }
  }

  claim every high: Int {
    if (old lower).is_below(high) and (limit <= high or (old self).is_below(high)) {
      lower.is_below(high)
    }
  }

  while @runs.first() is some(first) and first.start < limit {
    invariant every number: Int {
      if number >= limit {
        @has(number) == (old self).has(number) and lower.has(number) == (old lower).has(number)
      } else {
        (@has(number) or lower.has(number)) == ((old self).has(number) or (old lower).has(number))
      }
    }

    moved = Span { start: first.start, end: min(first.end, limit) }
    lower.add(moved)
    @remove_lowest(moved.size())
  }
}

pub proof fn in_order_if_all_are(lower: Spans, upper: Spans) {
  require every low: Int, high: Int {
    if lower.has(low) and upper.has(high) { low < high }
  }

  claim every run in upper.runs.items() { lower.is_below(run.start) }

  prove every run in upper.runs.items() { upper.has(run.start) }
  prove every run in lower.runs.items() { lower.has(run.end - 1) }
}

pub proof fn below_if_all_are(spans: Spans, high: Int) {
  require every number: Int {
    if spans.has(number) { number < high }
  }

  claim spans.is_below(high)

  prove every run in spans.runs.items() { spans.has(run.end - 1) }
}

pub spec fn Span.count_below(self, limit: Int) -> Int { max(min(@end, limit) - @start, 0) }

pub spec fn Spans.count_below(self, limit: Int) -> Int {
  @runs.items().sum(run => run.count_below(limit))
}

pub proof fn counted_between(spans: Spans, low: Int, high: Int) {
  require spans.is_at_least(low), spans.is_below(high)
  claim spans.count_below(low) == 0 and spans.count_below(high) == spans.total
}

pub proof fn counted_once(spans: Spans, number: Int) {
  claim spans.count_below(number + 1) <= spans.count_below(number) + Int(spans.has(number))
}
