// The search's transfers, each of which takes room from one store and gives it to another.
part of advice

const shortlist_size = 3
const max_transfers_of_a_size = 8

// Tries transfers from large to small, and goes on to finer grains while a store's loss needs them.
fn Search.try_transfers(edit self) {
  var grain = grain_of(@plan.unreserved_memory())
  @try_halving_transfers(@plan.unreserved_memory() / 2, grain)
  while @best.needs_finer_than(grain) {
    @try_halving_transfers(grain - 1, grain / 10)
    grain /= 10
  }
}

// Whether some store loses data, and its size or its loss is too small for this grain.
fn Trial.needs_finer_than(self, grain: Int) -> Bool {
  for index, store in @stores {
    if store.lost > 0 and grain_of(min(@sizes[index], store.lost)) < grain { return true }
  }

  false
}

// Tries smaller and smaller transfers, from about `most` bytes down to one grain.
fn Search.try_halving_transfers(edit self, most: Int, grain: Int) {
  var bytes = grain
  while bytes * 2 <= most { bytes *= 2 }
  while bytes >= grain {
    for _ in 0..max_transfers_of_a_size {
      if not @try_transfers_of(bytes, grain) { break }
    }

    bytes /= 2
  }
}

// Tries transfers of about this many bytes, and returns whether that helped.
fn Search.try_transfers_of(edit self, bytes: Int, grain: Int) -> Bool {
  donors = @shortlist(-bytes)
  if donors.is_empty() { return false }
  var divisions = List<List<Int>>()
  for receiver in @shortlist(bytes) {
    for donor in donors {
      if donor != receiver and @after_transfer(donor, receiver, bytes, grain) is some(sizes) {
        divisions.push(sizes)
      }
    }
  }

  var helped = false
  trials = parallel.map(divisions, sizes => Trial.run(@plan, sizes))
  for trial in trials {
    if @consider(trial) { helped = true }
  }

  helped
}

// Transfers about this many bytes, and enough to complete the receiver's last slot, since part of
// one holds nothing. If the donor can't spare that much, it transfers less or returns none.
fn Search.after_transfer(self, donor: Int, receiver: Int, bytes: Int, grain: Int) -> List<Int>? {
  require bytes > 0
  claim if result is some(sizes) { sizes.sum() == @plan.sizes.sum() }
  claim if result is some(sizes) { are_at_least(sizes, @plan.least_sizes()) }

  size = @best.sizes[receiver]
  in_whole_slots = (size + bytes).round_up(@plan.instruments[receiver].packet_size)
  wanted = (in_whole_slots - size).round_up(grain)
  change = try @allowed_change(donor, -wanted)
  resized(resized(@best.sizes, donor, change), receiver, -change)
}

// The stores that are worth trying for this change of size. Those that can only make part of it are
// ranked apart, since giving next to nothing does the least harm, and would crowd out the others.
fn Search.shortlist(self, change: Int) -> List<Int> {
  able = List
    .filled_by(@best.sizes.size, index => index)
    .filter_map(index => (index, try @allowed_change(index, change)))
  in_full = able.filter(((_, allowed)) => allowed == change)
  in_part = able.filter(((_, allowed)) => allowed != change)
  @best_few(in_full) + @best_few(in_part)
}

// Given stores, each with a change of size, returns the few whose change on its own turns out best.
fn Search.best_few(self, able: [(Int, Int)]) -> List<Int> {
  if able.size <= shortlist_size { return able.map(((index, _)) => index) }

  var ranked = parallel.map(able, ((index, allowed)) => {
    (@score(Trial.run(@plan, resized(@best.sizes, index, allowed))), index)
  })

  ranked.sort()
  ranked.first_items(shortlist_size).map(((_, index)) => index)
}

// The change of size, or none if the store can't spare that much. A `least` needn't be round, so
// round transfers might never reach it, and a store that would go past one stops at it. A store
// with no reserved room doesn't stop at its one packet, which is a size that nobody asked for. It's
// left to the smaller transfers that follow, so that it only gives round amounts.
fn Search.allowed_change(self, index: Int, change: Int) -> Int? {
  instrument = @plan.instruments[index]
  spare = @best.sizes[index] - instrument.least_size()
  if -change <= spare { return change }
  if instrument.reserved_room() > 0 and spare > 0 { -spare } else { none }
}
