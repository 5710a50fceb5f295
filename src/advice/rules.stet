// The rules for a suggestion. The spec functions state them for the claims, and the code below them
// works them out apart from those, so that one slip can't change both.
part of advice

// Whether there's a size for each of these bounds, and none is below its own.
spec fn are_at_least(sizes: [Int], bounds: [Int]) -> Bool {
  every i, bound in bounds { i < sizes.size and sizes[i] >= bound }
}

// Whether no protected store loses more than it does now.
spec fn Trial.spares_protected(self, plan: Plan, current: Trial) -> Bool {
  every i, instrument in plan.instruments {
    if instrument.mode is :protected {
      i < @stores.size and i < current.stores.size and @stores[i].lost <= current.stores[i].lost
    }
  }
}

spec fn Trial.saving_over(self, other: Trial) -> Int {
  other.stores.sum(store => store.lost) - @stores.sum(store => store.lost)
}

// All that its stores lose beyond what each of them loses now.
spec fn Trial.moved_loss(self, current: Trial) -> Int {
  range_list(0, min(@stores.size, current.stores.size))
    .sum(i => max(@stores[i].lost - current.stores[i].lost, 0))
}

// Whether it loses less than the other, when moved loss counts a tenth extra, or as little with
// every peak below the other's highest.
spec fn Trial.beats(self, other: Trial, current: Trial) -> Bool {
  saved = @saving_over(other)
  moved = @moved_loss(current) - other.moved_loss(current)
  if saved * 10 != moved { return saved * 10 > moved }
  any fullest in other.stores {
    every store in @stores { store.peak_percent < fullest.peak_percent }
  }
}

// Whether the rules allow a division that turns out like this to be suggested.
spec fn Trial.could_be_suggested(self, plan: Plan, current: Trial) -> Bool {
  are_at_least(@sizes, plan.least_sizes())
    and @spares_protected(plan, current)
    and @beats(current, current)
}

fn keeps_least_sizes(plan: Plan, sizes: [Int]) -> Bool {
  claim result == are_at_least(sizes, plan.least_sizes())

  for index, instrument in plan.instruments {
    if sizes[index] < instrument.least_size() { return false }
  }

  true
}

// The loss that divisions are compared by, in tenths of a byte. Each byte that a store loses beyond
// what it loses now counts a tenth extra.
fn Trial.counted_loss(self, current: Trial) -> Int {
  claim result == @stores.sum(store => store.lost) * 10 + @moved_loss(current)

  var tenths = @lost() * 10
  for index, store in @stores { tenths += max(store.lost - current.stores[index].lost, 0) }
  tenths
}

// Lower is better, and each field only counts if those before it tie.
data Score {
  extra_protected_loss: Int,
  counted_loss: Int,
  peak_percent: Int,
  crowding: Int,  // This lets the search make progress while two stores tie for the highest peak.
}

Score is Ordered

fn score(plan: Plan, current: Trial, trial: Trial) -> Score {
  claim result.extra_protected_loss >= 0
  claim (result.extra_protected_loss == 0) == trial.spares_protected(plan, current)

  var extra_protected_loss = 0
  for index, instrument in plan.instruments {
    if instrument.mode is :protected {
      extra_protected_loss += max(trial.stores[index].lost - current.stores[index].lost, 0)
    }
  }

  crowding = trial.stores.sum(store => store.peak_percent * store.peak_percent)
  Score {
    extra_protected_loss,
    counted_loss: trial.counted_loss(current),
    peak_percent: trial.peak_percent(),
    crowding,
  }
}

// Whether the trial is better than the plan's own sizes, at no cost to a protected store.
fn is_improvement(plan: Plan, current: Trial, trial: Trial) -> Bool {
  claim result == (trial.spares_protected(plan, current) and trial.beats(current, current))

  then = score(plan, current, trial)
  if then.extra_protected_loss > 0 { return false }
  now = score(plan, current, current)
  (then.counted_loss, then.peak_percent) < (now.counted_loss, now.peak_percent)
}
