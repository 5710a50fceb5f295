// The two phases of the search that size all the stores at once, by their peaks.
part of advice

const proportional_rounds = 4

// Shows what each store needs, by giving each the whole memory. So it isn't a division.
fn roomy_trial(plan: Plan) -> Trial { Trial.run(plan, List.filled(plan.sizes.size, plan.memory())) }

// Scales the trial's peaks to fit. The peaks follow the sizes, so this goes round a few times.
fn Search.try_proportions(edit self, first: Trial) {
  var trial = first
  for _ in 0..proportional_rounds {
    trial = Trial.run(@plan, in_proportion_to_peaks(@plan, trial) else return)
    _ = @consider(trial)
  }
}

// Gives each store room for one packet, and shares the rest in proportion to the trial's peaks, as
// far as the least sizes allow.
fn in_proportion_to_peaks(plan: Plan, trial: Trial) -> List<Int>? {
  claim if result is some(division) { division.sum() == plan.sizes.sum() }
  claim if result is some(division) { are_at_least(division, plan.least_sizes()) }

  grain = grain_of(plan.unreserved_memory())
  var sizes = plan.instruments.map(each => Int(each.packet_size).round_up(grain))
  spare = plan.memory() - sizes.sum()
  all_peaks = trial.stores.sum(store => store.peak_size)
  if spare < 0 or all_peaks == 0 { return none }

  for index, store in trial.stores {
    sizes[index] += Int(i128(spare) * store.peak_size / all_peaks) / grain * grain
  }

  left_over = plan.memory() - sizes.sum()
  sizes[try sizes.find_max_by(size => size)] += left_over
  raised_to(plan.least_sizes(), sizes, grain)
}

// A very tight fit may need a little from many stores at once, which no one transfer takes.
fn Search.try_tight_fit(edit self, roomy: Trial) {
  if @best.lost() > 0 and fitted_to_peaks(@plan, roomy) is some(sizes) { _ = @try_division(sizes) }
}

// Gives each store just the room for its peak, and the rest to the largest.
fn fitted_to_peaks(plan: Plan, trial: Trial) -> List<Int>? {
  claim if result is some(division) { division.sum() == plan.sizes.sum() }
  claim if result is some(division) { are_at_least(division, plan.least_sizes()) }

  sizes = room_for_peaks(plan, trial)
  spare = plan.memory() - sizes.sum()
  if spare < 0 { return none }
  resized(sizes, try sizes.find_max_by(size => size), spare)
}
