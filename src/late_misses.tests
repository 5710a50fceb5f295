import random

test "the oldest run whose news is ready comes first, even after an older one's isn't" {
  var misses = LateMisses.new()
  misses.add(Span { start: 2, end: 4 }, ready_at: 60)
  misses.add(Span { start: 7, end: 10 }, ready_at: 30)
  expect misses.first_ready(29) is none
  expect misses.first_ready(30) == Span { start: 7, end: 10 }
  expect misses.first_ready(60) == Span { start: 2, end: 4 }

  misses.remove_first_ready(30, count: 2)
  expect misses.first_ready(30) == Span { start: 9, end: 10 }
  expect misses.total() == 3
}

test "a run joins the one before it only if their news is ready together" {
  var misses = LateMisses.new()
  misses.add(Span { start: 0, end: 2 }, ready_at: 5)
  misses.add(Span { start: 8, end: 9 }, ready_at: 5)
  misses.add(Span { start: 2, end: 3 }, ready_at: 5)
  misses.add(Span { start: 3, end: 4 }, ready_at: 6)
  expect misses.oldest() == Span { start: 0, end: 3 }
}

fn Tree.is_balanced(self) -> Bool {
  halves = @halves else return @height == 0
  (halves.low.height - halves.high.height).abs() <= 1
    and @height == max(halves.low.height, halves.high.height) + 1
    and halves.low.is_balanced()
    and halves.high.is_balanced()
}

test "it agrees with a list of each packet's time, and stays balanced" (seed: u64) {
  var rng = random.new(seed), misses = LateMisses.new()
  var times = List<Int?>.filled(300, none)
  for _ in 0..300 {
    time = rng.below(9)
    first = misses.first_ready(time)
    expect first?.start == times.find_where(each => each is some(ready_at) and ready_at <= time)

    start = rng.below(297)
    end = start + 1 + rng.below(3)
    if rng.below(3) > 0 and times[start..end].all(each => each is none) {
      misses.add(Span { start, end }, time)
      for position in start..end { times[position] = time }
    } else if first is some(run) {
      count = 1 + rng.below(run.size())
      misses.remove_first_ready(time, count)
      for position in run.start..run.start + count { times[position] = none }
    }

    expect misses.total() == times.count(each => each is not none)
    expect misses.root?.is_balanced() != false
  }
}
