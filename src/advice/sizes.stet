// Ways to build the stores' sizes, which the search's phases share.
part of advice

// A power of ten that's at most a thousandth of these bytes. Sizes change by multiples of a grain,
// so that the suggested sizes are round.
fn grain_of(bytes: Int) -> Int {
  var grain = 1
  while grain * 10 <= bytes / 1000 { grain *= 10 }
  grain
}

fn resized(sizes: [Int], index: Int, change: Int) -> List<Int> {
  claim result.sum() == sizes.sum() + change

  var changed = copy sizes
  changed[index] += change
  changed
}

// Brings each size up to its floor, and takes that room from the others, roughly in proportion to
// what they have above theirs. Returns none if they don't have enough.
fn raised_to(floors: [Int], sizes: [Int], grain: Int) -> List<Int>? {
  require floors.size == sizes.size
  claim (result is none) == (floors.sum() > sizes.sum())
  claim if result is some(division) {
    division.sum() == sizes.sum() and are_at_least(division, floors)
  }

  if floors.sum() > sizes.sum() { return none }

  var raised = List.filled_by(sizes.size, index => max(sizes[index], floors[index]))
  var owed = raised.sum() - sizes.sum(), spare = raised.sum() - floors.sum()
  for index, floor in floors {
    invariant raised.sum() == sizes.sum() + owed and are_at_least(raised, floors)
    invariant 0 <= owed <= spare and spare == raised[index..].sum() - floors[index..].sum()

    if owed == 0 { break }
    own = raised[index] - floor
    share = Int(i128(owed) * own / spare).round_up(grain)
    spare -= own

    // This store has to give whatever the later ones can't.
    taken = share.clamp(owed - spare, min(own, owed))
    raised[index] -= taken
    owed -= taken
  }

  raised
}

// What each store held at the trial's peak, or its least size if that's more.
fn room_for_peaks(plan: Plan, trial: Trial) -> List<Int> {
  List.filled_by(
    plan.least_sizes.size,
    index => max(trial.stores[index].peak_size, plan.least_sizes[index]),
  )
}
