// Runs a plan from start to end, and divides each second of each contact among the stores.
import ./link { Contact, Link }
import ./plan { Instrument, Plan }
import ./schedule
import ./recorder { Recorder }
import ./spans { Span }
import ./store { Store }
import ./urgency { Urgency }

// Both give the same outcome. The time that `pointers` takes doesn't depend on the data's size.
pub type Detail = packets | pointers

// One store's part in one contact, in packets. Those that were missed are among those sent.
pub data Share {
  fill_before: Int,
  fill_after: Int = 0,
  new: Int = 0,
  repeats: Int = 0,
  missed: Int = 0,
}

pub data ContactOutcome { carried: Int, shares: List<Share> }
pub data StoreOutcome { store: Store, peak_fill: Int, lost_bytes: Int }

// These are in the order of the plan's contacts and instruments.
pub data Outcome { contacts: List<ContactOutcome>, stores: List<StoreOutcome> }

pub fn Outcome.lost_bytes(self) -> Int { @stores.sum(each => each.lost_bytes) }

// Whether each packet in the instrument's schedule is counted once, by a store of its mode and of
// this size, and the lost ones make up `lost_bytes`.
pub spec fn StoreOutcome.accounts_for(self, instrument: Instrument, size: Int) -> Bool {
  lost = @store.overwritten.total + @store.refused.total
  @store.mode == instrument.mode
    and @store.slots == size / instrument.packet_size
    and @store.produced == instrument.schedule.packet_count
    and @store.confirmed + @store.stored() + lost == instrument.schedule.packet_count
    and @lost_bytes == lost * instrument.packet_size
}

// Runs the plan with stores of these sizes, in place of its own.
pub fn run(plan: Plan, sizes: [Int], detail: Detail) -> Outcome {
  require sizes.size == plan.instruments.size
  claim result.stores.size == plan.instruments.size
  claim every i, each in result.stores { each.accounts_for(plan.instruments[i], sizes[i]) }

  var recorders = List<Recorder>()
  for index, instrument in plan.instruments {
    invariant recorders.size == index
    invariant every i, each in recorders { each.is_for(plan.instruments[i], sizes[i]) }

    var recorder = Recorder.new(instrument, sizes[index])
    if detail is :packets {
      recorder.add_ring(source: index, slots: instrument.ring_slots(sizes[index]))
    }

    recorders.push(recorder)
  }

  var contacts = List<ContactOutcome>()
  for contact in plan.contacts {
    invariant recorders.size == sizes.size
    invariant every i, each in recorders { each.is_for(plan.instruments[i], sizes[i]) }

    contacts.push(run_contact(contact, plan.fades, edit recorders))
  }

  end = plan.end()
  for index, edit recorder in recorders {
    invariant every i, each in recorders { each.is_for(plan.instruments[i], sizes[i]) }
    invariant every i in 0..index {
      recorders[i].store.produced == plan.instruments[i].schedule.packet_count
    }

    recorder.record_until(end)
    proof schedule.all_made_by_end(recorder.instrument.schedule, end)
  }

  stores = recorders.map(each => StoreOutcome {
    store: each.store,
    peak_fill: each.peak_fill,
    lost_bytes: (each.store.overwritten.total + each.store.refused.total)
      * each.instrument.packet_size,
  })

  Outcome { contacts, stores }
}

fn run_contact(contact: Contact, fades: [Span], edit recorders: [Recorder]) -> ContactOutcome {
  claim every i, each in recorders { each.continues(old recorders[i]) }

  var shares = List<Share>()
  for edit recorder in recorders {
    recorder.record_until(contact.time.start)
    shares.push(Share { fill_before: recorder.store.fill() })
    if contact.has_uplink { recorder.hear_report() }
  }

  var link = Link.new(contact, fades)
  var urgencies = List<Urgency?>.filled(recorders.size, none)
  for now in contact.time.start..contact.time.end {
    link.begin_second(now)
    for index, edit recorder in recorders {
      recorder.record_until(now)
      urgencies[index] = recorder.urgency()
    }

    while link.is_free() and urgency.most_urgent(urgencies) is some(index) {
      send_waiting(edit recorders[index], edit link, edit shares[index])
      urgencies[index] = none
    }
  }

  for index, edit recorder in recorders {
    recorder.record_until(contact.time.end)
    if contact.has_uplink { recorder.hear_report() }
    shares[index].fill_after = recorder.store.fill()
  }

  ContactOutcome { carried: link.carried, shares }
}

// Gives one store the link, until this second is used up or it has nothing more that fits.
fn send_waiting(edit recorder: Recorder, edit link: Link, edit share: Share) {
  packet_size = recorder.instrument.packet_size
  while link.is_free() and link.has_time_for(packet_size) {
    waiting = recorder.store.waiting().size()
    if waiting == 0 { return }
    burst = link.transmit(packet_size, waiting)
    if recorder.store.has_requests() {
      share.repeats += burst.count
    } else {
      share.new += burst.count
    }

    if burst.is_faded { share.missed += burst.count }
    recorder.send(burst)
  }
}
