// The missed packets whose news is late, as store.stet explains, each with the time that it's
// ready.
//
// A store repeats the oldest one whose news it has heard, but overwrites the oldest of them all,
// and news can come in any order. So they're kept in a balanced (AVL) tree, in order of position,
// and each part of it knows when its first news is ready.
import ./spans { Span }

pub type LateMisses { root: Tree? }

// A time by which all news is ready.
const eventually = Int.max_value()

pub fn LateMisses.new() -> LateMisses { LateMisses { root: none } }

// When the news of the packet at this position is ready, or none if it isn't here.
pub spec fn LateMisses.news_time(self, position: Int) -> Int? { @root?.news_time(position) }

pub spec fn LateMisses.has(self, position: Int) -> Bool { @news_time(position) is not none }

pub spec fn LateMisses.is_ready(self, position: Int, time: Int) -> Bool {
  @news_time(position) is some(ready_at) and ready_at <= time
}

pub fn LateMisses.total(self) -> Int { @root?.total else 0 }

pub fn LateMisses.add(edit self, run: Span, ready_at: Int) {
  proved require run.start < run.end
  proved require every position: Int { not (run.has(position) and @has(position)) }
  claim @total() == old @total() + run.size()
  claim every position: Int {
    @news_time(position)
      == if run.has(position) { ready_at } else { (old self).news_time(position) }
  }

  @root = match @root.take() {
    some(root) => root.with_run(run, ready_at)
    none => leaf(run, ready_at)
  }
}

pub fn LateMisses.has_ready(self, time: Int) -> Bool {
  @root is some(root) and root.ready_at <= time
}

// The oldest run whose news is ready by this time.
pub fn LateMisses.first_ready(self, time: Int) -> Span? {
  claim (result is not none) == @has_ready(time)
  claim if result is some(run) { run.start < run.end and @is_ready(run.start, time) }
  claim every position: Int {
    match result {
      some(run) => position >= run.end or @is_ready(position, time) == run.has(position)
      none => not @is_ready(position, time)
    }
  }

  if not @has_ready(time) { return none }
  @root?.first_ready(time)
}

// Removes this many packets from the start of that run.
pub fn LateMisses.remove_first_ready(edit self, time: Int, count: Int) {
  proved require @first_ready(time) is some(run) and 0 < count <= run.size()
  claim @total() == old @total() - count
  claim (old self).first_ready(time) is some(run) and every position: Int {
    @news_time(position)
      == if run.start <= position < run.start + count {
        none
      } else {
        (old self).news_time(position)
      }
  }

  @root = @root.take()?.without_first_ready(time, count)
}

// The oldest run, whether or not its news is ready.
pub fn LateMisses.oldest(self) -> Span? { @first_ready(eventually) }

// Removes this many packets from the start of that run.
pub inline fn LateMisses.remove_oldest(edit self, count: Int) {
  proved require @oldest() is some(run) and 0 < count <= run.size()

  @remove_first_ready(eventually, count)
}

// One run of positions whose news is ready at the same time, or else two halves and their summary.
type Tree { span: Span, total: Int, ready_at: Int, height: Int, halves: Box<Halves>? }
  claim @span.start < @span.end
  claim if @halves is some(halves) {
    halves.low.span.end <= halves.high.span.start
      and @span.start == halves.low.span.start
      and @span.end == halves.high.span.end
      and @total == halves.low.total + halves.high.total
      and @ready_at == min(halves.low.ready_at, halves.high.ready_at)
  } else {
    @total == @span.end - @span.start
  }

data Halves { low: Tree, high: Tree }

spec fn Tree.news_time(self, position: Int) -> Int? {
  claim if result is some(time) { @span.has(position) and @ready_at <= time <= eventually }
  claim if position == @span.start or position == @span.end - 1 { result is not none }

  if @halves is some(halves) {
    return halves.low.news_time(position) else halves.high.news_time(position)
  }

  if @span.has(position) { @ready_at } else { none }
}

spec fn Tree.is_ready(self, position: Int, time: Int) -> Bool {
  @news_time(position) is some(ready_at) and ready_at <= time
}

fn leaf(span: Span, ready_at: Int) -> Tree {
  proved require span.start < span.end

  Tree { span, total: span.size(), ready_at, height: 0, halves: none }
}

fn fork(take low: Tree, take high: Tree) -> Tree {
  proved require low.span.end <= high.span.start
  claim result.joins(low, high)

  Tree {
    span: Span { start: low.span.start, end: high.span.end },
    total: low.total + high.total,
    ready_at: min(low.ready_at, high.ready_at),
    height: max(low.height, high.height) + 1,
    halves: Box.of(Halves { low, high }),
  }
}

spec fn Tree.joins(self, low: Tree, high: Tree) -> Bool {
  @span.start == low.span.start
    and @span.end == high.span.end
    and @total == low.total + high.total
    and every position: Int {
      @news_time(position) == (low.news_time(position) else high.news_time(position))
    }
}

fn Tree.into_halves(take self) -> Halves {
  halves = take @halves else panic("a tree that's higher than another has halves")
  take halves.value
}

// Joins two trees, and rotates them if one is too high for the other.
fn balanced(take low: Tree, take high: Tree) -> Tree {
  proved require low.span.end <= high.span.start
  claim result.joins(low, high)

  if low.height > high.height + 1 {
    Halves { low: outer, high: inner } = low.into_halves()
    if inner.height <= outer.height { return fork(outer, fork(inner, high)) }
    middle = inner.into_halves()
    fork(fork(outer, middle.low), fork(middle.high, high))
  } else if high.height > low.height + 1 {
    Halves { low: inner, high: outer } = high.into_halves()
    if inner.height <= outer.height { return fork(fork(low, inner), outer) }
    middle = inner.into_halves()
    fork(fork(low, middle.low), fork(middle.high, outer))
  } else {
    fork(low, high)
  }
}

fn Tree.with_run(take self, run: Span, ready_at: Int) -> Tree {
  proved require run.start < run.end
  proved require every position: Int {
    if run.has(position) { @news_time(position) is none }
  }

  claim result.span.start == min(@span.start, run.start)
  claim result.span.end == max(@span.end, run.end)
  claim result.total == @total + run.size()
  claim every position: Int {
    result.news_time(position) == if run.has(position) { ready_at } else { @news_time(position) }
  }

  if @halves is not none {
    Halves { low, high } = @into_halves()
    prove high.news_time(high.span.start) is not none
    if run.start < high.span.start { return balanced(low.with_run(run, ready_at), high) }
    return balanced(low, high.with_run(run, ready_at))
  }

  // Without this, a long fade would cut the runs smaller each time that they were repeated.
  if run.start == @span.end and ready_at == @ready_at {
    return leaf(Span { start: @span.start, end: run.end }, ready_at)
  }

  prove @news_time(@span.start) is not none and @news_time(run.start) is none
  added = leaf(run, ready_at)
  if run.start < @span.start { fork(added, self) } else { fork(self, added) }
}

fn Tree.first_ready(self, time: Int) -> Span {
  proved require @ready_at <= time
  claim @span.start <= result.start < result.end <= @span.end
  claim every position: Int {
    if position < result.end { @is_ready(position, time) == result.has(position) }
  }

  halves = @halves else return @span
  if halves.low.ready_at <= time {
    halves.low.first_ready(time)
  } else {
    halves.high.first_ready(time)
  }
}

fn Tree.without_first_ready(take self, time: Int, count: Int) -> Tree? {
  proved require @ready_at <= time and 0 < count <= @first_ready(time).size()
  spec first = old @first_ready(time).start
  claim (result?.total else 0) == @total - count
  claim if result is some(rest) {
    @span.start <= rest.span.start and rest.span.end <= @span.end
  }

  claim every position: Int {
    result?.news_time(position)
      == if first <= position < first + count { none } else { @news_time(position) }
  }

  if @halves is not none {
    Halves { low, high } = @into_halves()
    if low.ready_at <= time {
      return balanced(low.without_first_ready(time, count) else return high, high)
    }

    rest = high.without_first_ready(time, count) else return low
    return balanced(low, rest)
  }

  if count == @span.size() { return none }
  leaf(Span { start: @span.start + count, end: @span.end }, @ready_at)
}

pub spec fn LateMisses.count_below(self, limit: Int) -> Int { @root?.count_below(limit) else 0 }

spec fn Tree.count_below(self, limit: Int) -> Int {
  claim if limit <= @span.start { result == 0 }
  claim if limit >= @span.end { result == @total }

  halves = @halves else return @span.count_below(limit)
  halves.low.count_below(limit) + halves.high.count_below(limit)
}

pub proof fn counted_between(misses: LateMisses, low: Int, high: Int) {
  require every position: Int {
    if misses.has(position) { low <= position < high }
  }

  claim misses.count_below(low) == 0 and misses.count_below(high) == misses.total()

  if misses.root is some(root) {
    prove misses.has(root.span.start) and misses.has(root.span.end - 1)
  }
}

pub proof fn counted_once(misses: LateMisses, position: Int) {
  claim misses.count_below(position + 1) <= misses.count_below(position) + Int(misses.has(position))

  if misses.root is some(root) { counted_in_one_leaf(root, position) }
}

proof fn counted_in_one_leaf(tree: Tree, position: Int) {
  claim tree.count_below(position + 1)
    <= tree.count_below(position) + Int(tree.news_time(position) is not none)

  if tree.halves is some(halves) {
    counted_in_one_leaf(halves.low, position)
    counted_in_one_leaf(halves.high, position)
  }
}
