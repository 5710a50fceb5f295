// The search's plain moves, and the terms for claiming that none of them is left.
part of advice

table Cut       | times_peak: Int {
  to_peak       | 1
  to_twice_peak | 2
}

// Cuts every store that loses nothing, and gives all that room to one store that loses data.
data PlainMove { cut: Cut, receiver: Int }

fn all_plain_moves(store_count: Int) -> List<PlainMove> {
  claim every receiver in 0..store_count, cut in Cut.all { result.has(PlainMove { cut, receiver }) }

  Cut.all.flat_map(cut => List.filled_by(store_count, receiver => PlainMove { cut, receiver }))
}

// What a store has left once a plain move has cut it.
fn size_after_cut(size: Int, least_size: Int, store: StoreTrial, cut: Cut) -> Int {
  if store.lost > 0 { size } else { min(size, max(store.peak_size * cut.times_peak, least_size)) }
}

// Returns none if the receiver loses nothing, or the move frees no room.
fn after_plain_move(plan: Plan, start: Trial, move: PlainMove) -> List<Int>? {
  claim if result is some(sizes) { sizes.sum() == start.sizes.sum() }

  if start.stores[move.receiver].lost == 0 { return none }
  left = List.filled_by(start.sizes.size, index => {
    size_after_cut(
      start.sizes[index],
      plan.instruments[index].least_size(),
      start.stores[index],
      move.cut,
    )
  })

  freed = start.sizes.sum() - left.sum()
  if freed == 0 { none } else { resized(left, move.receiver, freed) }
}

// Whether the move leads to a division that could be suggested, and is better than the rival.
spec fn PlainMove.beats(self, plan: Plan, current: Trial, start: Trial, rival: Trial) -> Bool {
  after_plain_move(plan, start, self) returns _
    and after_plain_move(plan, start, self) is some(sizes)
    and Trial.run(plan, sizes) returns _
    and Trial.run(plan, sizes).could_be_suggested(plan, current)
    and Trial.run(plan, sizes).beats(rival, current)
}

spec fn Search.has_no_plain_move_from(self, start: Trial) -> Bool {
  every receiver in 0..start.sizes.size, cut in Cut.all {
    not PlainMove { cut, receiver }.beats(@plan, @current, start, rival: @advised())
  }
}

// Makes plain moves until none helps. It starts from the plan's own sizes too, because they stand
// if the best division can't be suggested.
fn Search.try_plain_moves(edit self) {
  claim @has_no_plain_move_from(@best) and @has_no_plain_move_from(@current)

  loop {
    if not @try_plain_moves_from(copy @best) and not @try_plain_moves_from(@current) { return }
  }
}

// Returns whether a plain move from this start helped. It goes on to try each helpful move from
// where the last one led, so that one round can pass spare room along many stores that lose data.
fn Search.try_plain_moves_from(edit self, start: Trial) -> Bool {
  proved require start.sizes.sum() == @plan.sizes.sum()
  claim if not result { identical(self, old self) and @has_no_plain_move_from(start) }

  moves = @helpful_plain_moves(start)
  if moves.is_empty() { return false }
  for at, move in moves {
    sizes = after_plain_move(@plan, if at == 0 { start } else { @best }, move) else continue
    _ = @try_division(sizes)
  }

  @try_going_further(start.sizes)
  true
}

// The plain moves from this start that do better than the best so far, with the best of them first.
fn Search.helpful_plain_moves(self, start: Trial) -> List<PlainMove> {
  claim if result.is_empty() { @has_no_plain_move_from(start) }

  moves = all_plain_moves(start.sizes.size)
  scores = parallel.map(moves, move => @score_if_helpful(start, move))
  var helpful = List<(Score, PlainMove)>()
  for at, found in scores {
    invariant if helpful.is_empty() {
      every i in 0..at { scores[i] is none }
    }

    if found is some(after) { helpful.push((after, moves[at])) }
  }

  helpful.sort_by(((after, _)) => after)
  helpful.map(((_, move)) => move)
}

// The score that the move leads to, or none unless it would be the best so far.
fn Search.score_if_helpful(self, start: Trial, move: PlainMove) -> Score? {
  claim if result is none { not move.beats(@plan, @current, start, rival: @advised()) }

  sizes = try after_plain_move(@plan, start, move)
  if not keeps_least_sizes(@plan, sizes) { return none }
  after = @score(Trial.run(@plan, sizes))
  if after < @score(@best) { after } else { none }
}

// Doubles the change that led from these sizes to the best ones, for as long as that helps. A store
// that's cut gets the link sooner, which lowers its peak again, so plain moves alone can take
// hundreds of small steps the same way.
fn Search.try_going_further(edit self, start: [Int]) {
  proved require start.sum() == @plan.sizes.sum()

  loop {
    if not @try_division(twice_as_far(start, @best.sizes)) { return }
  }
}

fn twice_as_far(from: [Int], to: [Int]) -> List<Int> {
  require from.size == to.size
  claim result.sum() == to.sum() * 2 - from.sum()

  List.filled_by(to.size, index => to[index] * 2 - from[index])
}
