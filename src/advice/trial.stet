// A trial is a division of the memory, with what a simulation of it gave.
part of advice

// What one store does under a division. Sizes are in bytes. It only loses data when it's full.
pub data StoreTrial { lost: Int, peak_size: Int, peak_percent: Int }
  where lost >= 0 and peak_percent <= 100 and (lost == 0 or peak_percent == 100)

pub data Trial { sizes: List<Int>, stores: List<StoreTrial> }

pub fn Trial.of(plan: Plan, sizes: [Int], outcome: Outcome) -> Trial {
  claim result.sizes == sizes and result.stores.size == sizes.size
  claim every i, each in result.stores {
    i < outcome.stores.size
      and each.lost == outcome.stores[i].lost_bytes
      and each.peak_percent == outcome.stores[i].store.percent_of(outcome.stores[i].peak_fill)
  }

  stores = List.filled_by(sizes.size, index => {
    each = outcome.stores[index]
    StoreTrial {
      lost: each.lost_bytes,
      peak_size: each.peak_fill * plan.instruments[index].packet_size,
      peak_percent: each.store.percent_of(each.peak_fill),
    }
  })

  Trial { sizes, stores }
}

fn Trial.run(plan: Plan, sizes: [Int]) -> Trial {
  Trial.of(plan, sizes, simulation.run(plan, sizes, :pointers))
}

pub fn Trial.lost(self) -> Int { @stores.sum(store => store.lost) }

pub fn Trial.peak_percent(self) -> Int {
  @stores.map(store => store.peak_percent).max() else panic("a plan has a store")
}

// Whether the trial is what a simulation gives for a division of just the plan's memory.
spec fn Trial.is_division_of(self, plan: Plan) -> Bool {
  @sizes.sum() == plan.sizes.sum()
    and Trial.run(plan, @sizes) returns _
    and Trial.run(plan, @sizes) == self
}
