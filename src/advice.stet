// Searches for a better division of the same memory. A store's size changes when it gets the link,
// and so what the others lose, which is why each division is judged by simulating the whole plan.
import parallel
import ./plan { Plan }
import ./simulation { Outcome }

// What one store does under a division. Sizes are in bytes. It only loses data when it's full.
pub data StoreTrial { lost: Int, peak_size: Int, peak_percent: Int }
  where lost >= 0 and peak_percent <= 100 and (lost == 0 or peak_percent == 100)

pub data Trial { sizes: List<Int>, stores: List<StoreTrial> }

pub fn Trial.of(plan: Plan, sizes: [Int], outcome: Outcome) -> Trial {
  claim result.sizes == sizes and result.stores.size == sizes.size
  claim every i, each in result.stores {
    i < outcome.stores.size
      and each.lost == outcome.stores[i].lost_bytes
      and each.peak_percent == outcome.stores[i].store.percent_of(outcome.stores[i].peak_fill)
  }

  stores = List.filled_by(sizes.size, index => {
    each = outcome.stores[index]
    StoreTrial {
      lost: each.lost_bytes,
      peak_size: each.peak_fill * plan.instruments[index].packet_size,
      peak_percent: each.store.percent_of(each.peak_fill),
    }
  })

  Trial { sizes, stores }
}

fn Trial.run(plan: Plan, sizes: [Int]) -> Trial {
  Trial.of(plan, sizes, simulation.run(plan, sizes, :pointers))
}

pub fn Trial.lost(self) -> Int { @stores.sum(store => store.lost) }

// The loss that divisions are compared by, in tenths of a byte. Each byte that a store loses beyond
// what it loses now counts a tenth extra.
fn Trial.counted_loss(self, current: Trial) -> Int {
  claim result == @stores.sum(store => store.lost) * 10 + @moved_loss(current)

  var tenths = @lost() * 10
  for index, store in @stores { tenths += max(store.lost - current.stores[index].lost, 0) }
  tenths
}

pub fn Trial.peak_percent(self) -> Int {
  @stores.map(store => store.peak_percent).max() else panic("a plan has a store")
}

// Whether the trial is what a simulation gives for a division of just the plan's memory.
spec fn Trial.is_division_of(self, plan: Plan) -> Bool {
  @sizes.sum() == plan.sizes.sum()
    and Trial.run(plan, @sizes) returns _
    and Trial.run(plan, @sizes) == self
}

// Whether there's a size for each of these floors, and none is below its own.
spec fn are_at_least(sizes: [Int], floors: [Int]) -> Bool {
  every i, floor in floors { i < sizes.size and sizes[i] >= floor }
}

// Whether no protected store loses more than it does now.
spec fn Trial.spares_protected(self, plan: Plan, current: Trial) -> Bool {
  every i, instrument in plan.instruments {
    if instrument.mode is :protected {
      i < @stores.size and i < current.stores.size and @stores[i].lost <= current.stores[i].lost
    }
  }
}

spec fn Trial.saving_over(self, other: Trial) -> Int {
  other.stores.sum(store => store.lost) - @stores.sum(store => store.lost)
}

// All that its stores lose beyond what each of them loses now.
spec fn Trial.moved_loss(self, current: Trial) -> Int {
  range_list(0, min(@stores.size, current.stores.size))
    .sum(i => max(@stores[i].lost - current.stores[i].lost, 0))
}

// Whether it loses less than the other, when moved loss counts a tenth extra, or as little with
// every peak below the other's highest.
spec fn Trial.beats(self, other: Trial, current: Trial) -> Bool {
  saved = @saving_over(other)
  moved = @moved_loss(current) - other.moved_loss(current)
  if saved * 10 != moved { return saved * 10 > moved }
  any fullest in other.stores {
    every store in @stores { store.peak_percent < fullest.peak_percent }
  }
}

// Whether the rules allow a division that turns out like this to be suggested.
spec fn Trial.could_be_suggested(self, plan: Plan, current: Trial) -> Bool {
  are_at_least(@sizes, plan.least_sizes)
    and @spares_protected(plan, current)
    and @beats(current, current)
}

// Lower is better, and each field only counts if those before it tie.
data Score {
  extra_protected_loss: Int,
  counted_loss: Int,
  peak_percent: Int,
  crowding: Int,  // This lets the search make progress while two stores tie for the highest peak.
}

Score is Ordered

fn score(plan: Plan, current: Trial, trial: Trial) -> Score {
  claim result.extra_protected_loss >= 0
  claim (result.extra_protected_loss == 0) == trial.spares_protected(plan, current)

  var extra_protected_loss = 0
  for index, instrument in plan.instruments {
    if instrument.mode is :protected {
      extra_protected_loss += max(trial.stores[index].lost - current.stores[index].lost, 0)
    }
  }

  crowding = trial.stores.sum(store => store.peak_percent * store.peak_percent)
  Score {
    extra_protected_loss,
    counted_loss: trial.counted_loss(current),
    peak_percent: trial.peak_percent(),
    crowding,
  }
}

// A power of ten that's at most a thousandth of these bytes. Sizes change by multiples of a grain,
// so that the suggested sizes are round.
fn grain_of(bytes: Int) -> Int {
  var grain = 1
  while grain * 10 <= bytes / 1000 { grain *= 10 }
  grain
}

// Whether some store loses data, and its size or its loss is too small for this grain.
fn Trial.needs_finer_than(self, grain: Int) -> Bool {
  for index, store in @stores {
    if store.lost > 0 and grain_of(min(@sizes[index], store.lost)) < grain { return true }
  }

  false
}

// Brings each size up to its floor, and takes that room from the others, roughly in proportion to
// what they have above theirs. Returns none if they don't have enough.
fn raised_to(floors: [Int], sizes: [Int], grain: Int) -> List<Int>? {
  require floors.size == sizes.size
  claim (result is none) == (floors.sum() > sizes.sum())
  claim if result is some(division) {
    division.sum() == sizes.sum() and are_at_least(division, floors)
  }

  if floors.sum() > sizes.sum() { return none }

  var raised = List.filled_by(sizes.size, index => max(sizes[index], floors[index]))
  var owed = raised.sum() - sizes.sum(), spare = raised.sum() - floors.sum()
  for index, floor in floors {
    invariant raised.sum() == sizes.sum() + owed and are_at_least(raised, floors)
    invariant 0 <= owed <= spare and spare == raised[index..].sum() - floors[index..].sum()

    if owed == 0 { break }
    own = raised[index] - floor
    share = Int(i128(owed) * own / spare).round_up(grain)
    spare -= own

    // This store has to give whatever the later ones can't.
    taken = share.clamp(owed - spare, min(own, owed))
    raised[index] -= taken
    owed -= taken
  }

  raised
}

// Gives each store room for one packet, and shares the rest in proportion to the trial's peaks, as
// far as the least sizes allow.
fn in_proportion_to_peaks(plan: Plan, trial: Trial) -> List<Int>? {
  claim if result is some(division) { division.sum() == plan.sizes.sum() }
  claim if result is some(division) { are_at_least(division, plan.least_sizes) }

  grain = grain_of(plan.unpromised_memory())
  var sizes = plan.instruments.map(each => Int(each.packet_size).round_up(grain))
  spare = plan.memory() - sizes.sum()
  all_peaks = trial.stores.sum(store => store.peak_size)
  if spare < 0 or all_peaks == 0 { return none }

  for index, store in trial.stores {
    sizes[index] += Int(i128(spare) * store.peak_size / all_peaks) / grain * grain
  }

  left_over = plan.memory() - sizes.sum()
  sizes[try sizes.find_max_by(size => size)] += left_over
  raised_to(plan.least_sizes, sizes, grain)
}

// What each store held at the trial's peak, or its least size if that's more.
fn room_for_peaks(plan: Plan, trial: Trial) -> List<Int> {
  List.filled_by(
    plan.least_sizes.size,
    index => max(trial.stores[index].peak_size, plan.least_sizes[index]),
  )
}

// Gives each store just the room for its peak, and the rest to the largest.
fn fitted_to_peaks(plan: Plan, trial: Trial) -> List<Int>? {
  claim if result is some(division) { division.sum() == plan.sizes.sum() }
  claim if result is some(division) { are_at_least(division, plan.least_sizes) }

  sizes = room_for_peaks(plan, trial)
  spare = plan.memory() - sizes.sum()
  if spare < 0 { return none }
  resized(sizes, try sizes.find_max_by(size => size), spare)
}

fn resized(sizes: [Int], index: Int, change: Int) -> List<Int> {
  claim result.sum() == sizes.sum() + change

  var changed = copy sizes
  changed[index] += change
  changed
}

// Cuts every store that loses nothing to a multiple of its peak, and gives all that room to one
// store that loses data.
data PlainMove { times_peak: Int, receiver: Int }

// What a store has left once a plain move has cut it.
fn size_after_cut(size: Int, least: Int, store: StoreTrial, times_peak: Int) -> Int {
  if store.lost > 0 { size } else { min(size, max(store.peak_size * times_peak, least)) }
}

// Returns none if the receiver loses nothing, or the move frees no room.
fn after_plain_move(plan: Plan, start: Trial, move: PlainMove) -> List<Int>? {
  claim if result is some(sizes) { sizes.sum() == start.sizes.sum() }

  if start.stores[move.receiver].lost == 0 { return none }
  cut = List.filled_by(start.sizes.size, index => {
    size_after_cut(
      start.sizes[index],
      plan.least_sizes[index],
      start.stores[index],
      move.times_peak,
    )
  })

  freed = start.sizes.sum() - cut.sum()
  if freed == 0 { none } else { resized(cut, move.receiver, freed) }
}

// Whether the move leads to a division that could be suggested, and is better than the rival.
spec fn PlainMove.beats(self, plan: Plan, current: Trial, start: Trial, rival: Trial) -> Bool {
  after_plain_move(plan, start, self) returns _
    and after_plain_move(plan, start, self) is some(sizes)
    and Trial.run(plan, sizes) returns _
    and Trial.run(plan, sizes).could_be_suggested(plan, current)
    and Trial.run(plan, sizes).beats(rival, current)
}

// The search starts from the plan's own sizes, with each store brought up to its least. If it can,
// it takes only room that's never filled, or else none that a protected store fills.
fn first_trial(plan: Plan, current: Trial) -> Trial {
  claim result == current or result.is_division_of(plan)
  claim are_at_least(result.sizes, plan.least_sizes)

  all_keep = room_for_peaks(plan, current)
  protected_keep = List.filled_by(all_keep.size, index => {
    if plan.instruments[index].mode is :protected {
      all_keep[index]
    } else {
      plan.least_sizes[index]
    }
  })

  grain = grain_of(plan.unpromised_memory())
  sizes = raised_to(all_keep, plan.sizes, grain)
    else raised_to(protected_keep, plan.sizes, grain)
    else raised_to(plan.least_sizes, plan.sizes, grain)
    else panic("a plan's least sizes fit in its memory")
  if sizes == current.sizes { current } else { Trial.run(plan, sizes) }
}

const proportional_rounds = 4
const shortlist_size = 3
const max_transfers_of_a_size = 8

type Search { plan: read Plan, current: read Trial, best: Trial }
  claim @best == @current or @best.is_division_of(@plan)
  claim are_at_least(@best.sizes, @plan.least_sizes)
  claim @best.sizes.sum() == @plan.sizes.sum()

fn Search.score(self, trial: Trial) -> Score { score(@plan, @current, trial) }

// What the operator would be left with if the search ended now.
spec fn Search.advised(self) -> Trial {
  if @best.could_be_suggested(@plan, @current) { @best } else { @current }
}

spec fn Search.has_no_plain_move_from(self, start: Trial) -> Bool {
  every receiver in 0..start.sizes.size, times_peak in 1..=2 {
    not PlainMove { times_peak, receiver }.beats(@plan, @current, start, rival: @advised())
  }
}

// Returns whether the trial is the best so far.
fn Search.consider(edit self, trial: Trial) -> Bool {
  proved require trial.is_division_of(@plan) and are_at_least(trial.sizes, @plan.least_sizes)

  // Once the best division spares the protected stores, so does every later one.
  claim if (old @best).spares_protected(@plan, @current) { @best.spares_protected(@plan, @current) }

  is_better = @score(trial) < @score(@best)
  if is_better { @best = trial }
  is_better
}

// Scales the trial's peaks to fit. The peaks move with the sizes, so this goes round a few times.
fn Search.try_proportions(edit self, first: Trial) {
  var trial = first
  for _ in 0..proportional_rounds {
    trial = Trial.run(@plan, in_proportion_to_peaks(@plan, trial) else return)
    _ = @consider(trial)
  }
}

// The change of size, or none if the store can't spare that much. A `least` needn't be round, so a
// store that would go past one stops at it.
fn Search.allowed_change(self, index: Int, change: Int) -> Int? {
  least = @plan.least_sizes[index]
  spare = @best.sizes[index] - least
  if -change <= spare { return change }

  has_promise = least > @plan.instruments[index].packet_size
  if has_promise and spare > 0 { -spare } else { none }
}

// Given stores, each with a change of size, returns the few whose change on its own turns out best.
fn Search.best_few(self, able: [(Int, Int)]) -> List<Int> {
  if able.size <= shortlist_size { return able.map(((index, _)) => index) }

  var ranked = parallel.map(able, ((index, allowed)) => {
    (@score(Trial.run(@plan, resized(@best.sizes, index, allowed))), index)
  })

  ranked.sort()
  ranked.first_items(shortlist_size).map(((_, index)) => index)
}

// The stores that are worth trying for this change of size. Those that can only make part of it are
// ranked apart, since giving next to nothing does the least harm, and would crowd out the others.
fn Search.shortlist(self, change: Int) -> List<Int> {
  able = List
    .filled_by(@best.sizes.size, index => index)
    .filter_map(index => (index, try @allowed_change(index, change)))
  in_full = able.filter(((_, allowed)) => allowed == change)
  in_part = able.filter(((_, allowed)) => allowed != change)
  @best_few(in_full) + @best_few(in_part)
}

// Transfers about this many bytes, and enough to complete the receiver's last slot, since part of
// one holds nothing. If the donor can't spare that much, it transfers less or returns none.
fn Search.after_transfer(self, donor: Int, receiver: Int, bytes: Int, grain: Int) -> List<Int>? {
  require bytes > 0
  claim if result is some(sizes) { sizes.sum() == @plan.sizes.sum() }
  claim if result is some(sizes) { are_at_least(sizes, @plan.least_sizes) }

  size = @best.sizes[receiver]
  in_whole_slots = (size + bytes).round_up(@plan.instruments[receiver].packet_size)
  wanted = (in_whole_slots - size).round_up(grain)
  change = try @allowed_change(donor, -wanted)
  resized(resized(@best.sizes, donor, change), receiver, -change)
}

// Tries transfers of about this many bytes, and returns whether that helped.
fn Search.try_transfers_of(edit self, bytes: Int, grain: Int) -> Bool {
  donors = @shortlist(-bytes)
  if donors.is_empty() { return false }
  var divisions = List<List<Int>>()
  for receiver in @shortlist(bytes) {
    for donor in donors {
      if donor != receiver and @after_transfer(donor, receiver, bytes, grain) is some(sizes) {
        divisions.push(sizes)
      }
    }
  }

  var helped = false
  trials = parallel.map(divisions, sizes => Trial.run(@plan, sizes))
  for trial in trials {
    if @consider(trial) { helped = true }
  }

  helped
}

// Tries smaller and smaller transfers, from about `most` bytes down to one grain.
fn Search.try_halving_transfers(edit self, most: Int, grain: Int) {
  var bytes = grain
  while bytes * 2 <= most { bytes *= 2 }
  while bytes >= grain {
    for _ in 0..max_transfers_of_a_size {
      if not @try_transfers_of(bytes, grain) { break }
    }

    bytes /= 2
  }
}

fn keeps_least_sizes(plan: Plan, sizes: [Int]) -> Bool {
  claim result == are_at_least(sizes, plan.least_sizes)

  for index, least in plan.least_sizes {
    if sizes[index] < least { return false }
  }

  true
}

// Returns whether the division gives each store its least size, and is the best so far.
fn Search.try_division(edit self, sizes: [Int]) -> Bool {
  proved require sizes.sum() == @plan.sizes.sum()

  keeps_least_sizes(@plan, sizes) and @consider(Trial.run(@plan, sizes))
}

// The score that the move leads to, or none unless it would be the best so far.
fn Search.score_if_helpful(self, start: Trial, move: PlainMove) -> Score? {
  claim if result is none { not move.beats(@plan, @current, start, rival: @advised()) }

  sizes = try after_plain_move(@plan, start, move)
  if not keeps_least_sizes(@plan, sizes) { return none }
  after = @score(Trial.run(@plan, sizes))
  if after < @score(@best) { after } else { none }
}

// The plain moves from this start that do better than the best so far, with the best of them first.
fn Search.helpful_plain_moves(self, start: Trial) -> List<PlainMove> {
  claim if result.is_empty() { @has_no_plain_move_from(start) }

  var helpful = List<(Score, PlainMove)>()
  for times_peak in 1..3 {
    invariant if helpful.is_empty() {
      every receiver in 0..start.sizes.size, tried in 1..times_peak {
        not PlainMove { times_peak: tried, receiver }.beats(@plan, @current, start, @advised())
      }
    }

    spec was_empty = helpful.is_empty()
    scores = parallel.filled_by(start.sizes.size, receiver => {
      @score_if_helpful(start, PlainMove { times_peak, receiver })
    })

    for receiver, found in scores {
      invariant if helpful.is_empty() {
        was_empty and every i in 0..receiver { scores[i] is none }
      }

      if found is some(after) { helpful.push((after, PlainMove { times_peak, receiver })) }
    }
  }

  helpful.sort_by(((after, _)) => after)
  helpful.map(((_, move)) => move)
}

// Doubles the change that led from these sizes to the best ones, for as long as that helps. A store
// that's cut gets the link sooner, which lowers its peak again, so plain moves alone can take
// hundreds of small steps the same way.
fn Search.try_going_further(edit self, start: [Int]) {
  proved require start.sum() == @plan.sizes.sum()

  loop {
    if not @try_division(twice_as_far(start, @best.sizes)) { return }
  }
}

fn twice_as_far(from: [Int], to: [Int]) -> List<Int> {
  require from.size == to.size
  claim result.sum() == to.sum() * 2 - from.sum()

  List.filled_by(to.size, index => to[index] * 2 - from[index])
}

// Returns whether a plain move from this start helped. It goes on to try each helpful move from
// where the last one led, so that one round can pass spare room along many stores that lose data.
fn Search.try_plain_moves(edit self, start: Trial) -> Bool {
  proved require start.sizes.sum() == @plan.sizes.sum()
  claim if not result { identical(self, old self) and @has_no_plain_move_from(start) }

  moves = @helpful_plain_moves(start)
  if moves.is_empty() { return false }
  for at, move in moves {
    sizes = after_plain_move(@plan, if at == 0 { start } else { @best }, move) else continue
    _ = @try_division(sizes)
  }

  @try_going_further(start.sizes)
  true
}

fn Search.suggestion(self) -> Trial? {
  claim (result is not none) == @best.could_be_suggested(@plan, @current)
  claim if result is some(better) { better == @best }

  // Bringing a store up to its least size may have cost more than the search could win back.
  best = @score(@best)
  if best.extra_protected_loss > 0 { return none }
  now = @score(@current)
  if (best.counted_loss, best.peak_percent) < (now.counted_loss, now.peak_percent) {
    @best
  } else {
    none
  }
}

// Returns a division with less counted loss than the current one, or as little with a lower peak in
// its fullest store. The search is local, so it can miss the best one.
pub fn suggest(plan: Plan, current: Trial) -> Trial? {
  require current.sizes == plan.sizes
  claim if result is some(better) {
    better.is_division_of(plan) and better.could_be_suggested(plan, current)
  }

  // Following the advice never loses more in all. If it makes some stores lose more, it saves over
  // a tenth of that, whatever it does for the peaks.
  claim if result is some(better) { better.saving_over(current) >= 0 }
  claim if result is some(better) and better.moved_loss(current) > 0 {
    better.saving_over(current) * 10 > better.moved_loss(current)
  }

  // No instrument is left unable to record, whatever the others have been promised.
  claim if result is some(better) {
    every i, instrument in plan.instruments { better.sizes[i] >= instrument.packet_size }
  }

  // No plain move improves on the advice.
  spec advised = result else current
  claim every receiver in 0..advised.sizes.size, times_peak in 1..=2 {
    not PlainMove { times_peak, receiver }.beats(plan, current, start: advised, rival: advised)
  }

  if plan.sizes.size == 1 { return none }
  var search = Search { plan, current, best: first_trial(plan, current) }

  // What each store needs when it has the whole memory to itself.
  roomy = Trial.run(plan, List.filled(plan.sizes.size, plan.memory()))
  search.try_proportions(roomy)

  var grain = grain_of(plan.unpromised_memory())
  search.try_halving_transfers(plan.unpromised_memory() / 2, grain)
  while search.best.needs_finer_than(grain) {
    search.try_halving_transfers(grain - 1, grain / 10)
    grain /= 10
  }

  // A very tight fit may need a little from many stores at once, which no one transfer takes.
  if search.best.lost() > 0 and fitted_to_peaks(plan, roomy) is some(sizes) {
    _ = search.consider(Trial.run(plan, sizes))
  }

  // This comes last, since any other change could leave a plain move. The plan's own sizes need
  // trying too, because they stand if the best division can't be suggested.
  loop {
    if not search.try_plain_moves(copy search.best) and not search.try_plain_moves(current) {
      break
    }
  }

  search.suggestion()
}
