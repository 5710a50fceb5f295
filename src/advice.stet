// Searches for a better division of the same memory. A store's size changes when it gets the link,
// and so what the others lose, which is why each division is judged by simulating the whole plan.
import parallel
import ./plan { Plan }
import ./simulation { Outcome }

part advice/trial, advice/rules, advice/sizes, advice/search
part advice/peaks, advice/transfers, advice/plain_moves  // The search's phases.

// Returns a division with less counted loss than the current one, or as little with a lower peak in
// its fullest store. The search is local, so it can miss the best one.
pub fn suggest(plan: Plan, current: Trial) -> Trial? {
  require current.sizes == plan.sizes
  claim if result is some(better) {
    better.is_division_of(plan) and better.could_be_suggested(plan, current)
  }

  // Following the advice never loses more in all. If it makes some stores lose more, it saves over
  // a tenth of that, whatever it does for the peaks.
  claim if result is some(better) { better.saving_over(current) >= 0 }
  claim if result is some(better) and better.moved_loss(current) > 0 {
    better.saving_over(current) * 10 > better.moved_loss(current)
  }

  // Each `least` is kept as the operator wrote it. This doesn't rely on the code for least sizes.
  claim if result is some(better) {
    every i, instrument in plan.instruments {
      if instrument.least is some(least) { better.sizes[i] >= least }
    }
  }

  // No instrument is left unable to record, whatever the others have reserved.
  claim if result is some(better) {
    every i, instrument in plan.instruments { better.sizes[i] >= instrument.packet_size }
  }

  // No plain move improves on the advice.
  spec advised = result else current
  claim every receiver in 0..advised.sizes.size, cut in Cut.all {
    not PlainMove { cut, receiver }.beats(plan, current, start: advised, rival: advised)
  }

  if plan.sizes.size == 1 { return none }
  var search = Search { plan, current, best: first_trial(plan, current) }
  roomy = roomy_trial(plan)
  search.try_proportions(roomy)
  search.try_transfers()
  search.try_tight_fit(roomy)
  search.try_plain_moves()  // This comes last, since any other change could leave a plain move.
  search.suggestion()
}
