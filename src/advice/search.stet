// The best division so far, which each phase of the search tries to improve on.
part of advice

type Search { plan: read Plan, current: read Trial, best: Trial }
  claim @best == @current or @best.is_division_of(@plan)
  claim are_at_least(@best.sizes, @plan.least_sizes())
  claim @best.sizes.sum() == @plan.sizes.sum()
  claim @current.sizes == @plan.sizes

// The search starts from the plan's own sizes, with each store brought up to its least. If it can,
// it takes only room that's never filled, or else none that a protected store fills.
fn first_trial(plan: Plan, current: Trial) -> Trial {
  claim result == current or result.is_division_of(plan)
  claim are_at_least(result.sizes, plan.least_sizes())

  all_keep = room_for_peaks(plan, current)
  protected_keep = List.filled_by(all_keep.size, index => {
    if plan.instruments[index].mode is :protected {
      all_keep[index]
    } else {
      plan.instruments[index].least_size()
    }
  })

  grain = grain_of(plan.unreserved_memory())
  sizes = raised_to(all_keep, plan.sizes, grain)
    else raised_to(protected_keep, plan.sizes, grain)
    else raised_to(plan.least_sizes(), plan.sizes, grain)
    else panic("a plan's least sizes fit in its memory")
  if sizes == current.sizes { current } else { Trial.run(plan, sizes) }
}

fn Search.score(self, trial: Trial) -> Score { score(@plan, @current, trial) }

// Returns whether the trial is the best so far.
fn Search.consider(edit self, trial: Trial) -> Bool {
  proved require trial.is_division_of(@plan) and are_at_least(trial.sizes, @plan.least_sizes())

  // Once the best division spares the protected stores, so does every later one.
  claim if (old @best).spares_protected(@plan, @current) { @best.spares_protected(@plan, @current) }

  is_better = @score(trial) < @score(@best)
  if is_better { @best = trial }
  is_better
}

// Returns whether the division gives each store its least size, and is the best so far.
fn Search.try_division(edit self, sizes: [Int]) -> Bool {
  proved require sizes.sum() == @plan.sizes.sum()

  keeps_least_sizes(@plan, sizes) and @consider(Trial.run(@plan, sizes))
}

// What the operator would be left with if the search ended now.
spec fn Search.advised(self) -> Trial {
  if @best.could_be_suggested(@plan, @current) { @best } else { @current }
}

fn Search.suggestion(self) -> Trial? {
  claim (result is not none) == @best.could_be_suggested(@plan, @current)
  claim if result is some(better) { better == @best }

  // Bringing a store up to its least size may have cost more than the search could win back.
  if is_improvement(@plan, @current, @best) { @best } else { none }
}
