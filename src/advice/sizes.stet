// Ways to build the stores' sizes, which the search's phases share.
part of advice

// A power of ten that's at most a thousandth of these bytes. Sizes change by multiples of a grain,
// so that the suggested sizes are round.
fn grain_of(bytes: Int) -> Int {
  var grain = 1
  while grain * 10 <= bytes / 1000 { grain *= 10 }
  grain
}

fn resized(sizes: [Int], index: Int, change: Int) -> List<Int> {
  claim result.sum() == sizes.sum() + change

  var changed = copy sizes
  changed[index] += change
  changed
}

// Brings each store up to the size that the caller says it needs, and takes that room from the
// others, roughly in proportion to what they can spare. Returns none if they don't have enough.
fn raised_to(needs: [Int], sizes: [Int], grain: Int) -> List<Int>? {
  require needs.size == sizes.size
  claim (result is none) == (needs.sum() > sizes.sum())
  claim if result is some(division) {
    division.sum() == sizes.sum() and are_at_least(division, needs)
  }

  if needs.sum() > sizes.sum() { return none }

  var raised = List.filled_by(sizes.size, index => max(sizes[index], needs[index]))
  var owed = raised.sum() - sizes.sum(), spare = raised.sum() - needs.sum()
  for index, need in needs {
    invariant raised.sum() == sizes.sum() + owed and are_at_least(raised, needs)
    invariant 0 <= owed <= spare and spare == raised[index..].sum() - needs[index..].sum()

    if owed == 0 { break }
    own = raised[index] - need
    share = Int(i128(owed) * own / spare).round_up(grain)
    spare -= own

    // This store has to give whatever the later ones can't.
    taken = share.clamp(owed - spare, min(own, owed))
    raised[index] -= taken
    owed -= taken
  }

  raised
}

// What each store held at the trial's peak, or its least size if that's more.
fn room_for_peaks(plan: Plan, trial: Trial) -> List<Int> {
  List.filled_by(
    plan.instruments.size,
    index => max(trial.stores[index].peak_size, plan.instruments[index].least_size()),
  )
}
