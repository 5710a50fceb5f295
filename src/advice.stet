// Searches for a better division of the same memory. A store's size changes when it gets the link,
// and so what the others lose, which is why each division is judged by simulating the whole plan.
import parallel
import ./plan { Plan }
import ./simulation { Outcome }

part advice/trial, advice/rules, advice/sizes, advice/search, advice/transfers, advice/plain_moves

// Returns a division with less counted loss than the current one, or as little with a lower peak in
// its fullest store. The search is local, so it can miss the best one.
pub fn suggest(plan: Plan, current: Trial) -> Trial? {
  require current.sizes == plan.sizes
  claim if result is some(better) {
    better.is_division_of(plan) and better.could_be_suggested(plan, current)
  }

  // Following the advice never loses more in all. If it makes some stores lose more, it saves over
  // a tenth of that, whatever it does for the peaks.
  claim if result is some(better) { better.saving_over(current) >= 0 }
  claim if result is some(better) and better.moved_loss(current) > 0 {
    better.saving_over(current) * 10 > better.moved_loss(current)
  }

  // No instrument is left unable to record, whatever the others have been promised.
  claim if result is some(better) {
    every i, instrument in plan.instruments { better.sizes[i] >= instrument.packet_size }
  }

  // No plain move improves on the advice.
  spec advised = result else current
  claim every receiver in 0..advised.sizes.size, times_peak in 1..=2 {
    not PlainMove { times_peak, receiver }.beats(plan, current, start: advised, rival: advised)
  }

  if plan.sizes.size == 1 { return none }
  var search = Search { plan, current, best: first_trial(plan, current) }

  // What each store needs when it has the whole memory to itself.
  roomy = Trial.run(plan, List.filled(plan.sizes.size, plan.memory()))
  search.try_proportions(roomy)

  var grain = grain_of(plan.unpromised_memory())
  search.try_halving_transfers(plan.unpromised_memory() / 2, grain)
  while search.best.needs_finer_than(grain) {
    search.try_halving_transfers(grain - 1, grain / 10)
    grain /= 10
  }

  // A very tight fit may need a little from many stores at once, which no one transfer takes.
  if search.best.lost() > 0 and fitted_to_peaks(plan, roomy) is some(sizes) {
    _ = search.consider(Trial.run(plan, sizes))
  }

  // This comes last, since any other change could leave a plain move. The plan's own sizes need
  // trying too, because they stand if the best division can't be suggested.
  loop {
    if not search.try_plain_moves(copy search.best) and not search.try_plain_moves(current) {
      break
    }
  }

  search.suggestion()
}

const proportional_rounds = 4

// Scales the trial's peaks to fit. The peaks move with the sizes, so this goes round a few times.
fn Search.try_proportions(edit self, first: Trial) {
  var trial = first
  for _ in 0..proportional_rounds {
    trial = Trial.run(@plan, in_proportion_to_peaks(@plan, trial) else return)
    _ = @consider(trial)
  }
}
