// Runs a plan from start to end, and divides each second of each contact among the stores.
import ./link { Contact, Link }
import ./plan { Instrument, Plan }
import ./schedule
import ./recorder { Recorder }
import ./store { Store }
import ./urgency { Turn }

// Both give the same outcome. The time that `pointers` takes doesn't depend on the data's size.
pub type Detail = packets | pointers

// One store's part in one contact, in packets. Those that were missed are among those sent.
pub data Share {
  fill_before: Int,
  fill_after: Int = 0,
  new: Int = 0,
  repeats: Int = 0,
  missed: Int = 0,
}

pub spec fn Share.sent(self) -> Int { @new + @repeats }

spec data Counts { new: Int, repeats: Int, missed: Int }

spec fn Share.counts(self) -> Counts { Counts { new: @new, repeats: @repeats, missed: @missed } }

spec fn Share.since(self, earlier: Share) -> Counts {
  Counts {
    new: @new - earlier.new,
    repeats: @repeats - earlier.repeats,
    missed: @missed - earlier.missed,
  }
}

// Whether these are just the packets that the store sent between two states, and it confirmed all
// of them but the missed ones.
spec fn Counts.lead_from(self, before: Store, after: Store) -> Bool {
  sent = @new + @repeats
  @new >= 0
    and @repeats >= 0
    and 0 <= @missed <= sent
    and after.transmitted == before.transmitted + sent
    and after.confirmed == before.confirmed + sent - @missed
}

pub data ContactOutcome { carried: Int, shares: List<Share> }

spec fn bytes_in(shares: [Share], instruments: [Instrument]) -> Int {
  opaque
  range_list(0, min(shares.size, instruments.size))
    .sum(i => shares[i].sent() * instruments[i].packet_size)
}

// Whether `carried` is all the bytes in the stores' shares, and is within the contact's capacity.
pub spec fn ContactOutcome.fits(self, contact: Contact, instruments: [Instrument]) -> Bool {
  @shares.size == instruments.size
    and @carried == bytes_in(@shares, instruments)
    and @carried * 8 <= (contact.time.end - contact.time.start) * contact.rate
}

pub data StoreOutcome { store: Store, peak_fill: Int, lost_bytes: Int }

// These are in the order of the plan's contacts and instruments.
pub data Outcome { contacts: List<ContactOutcome>, stores: List<StoreOutcome> }

pub fn Outcome.lost_bytes(self) -> Int { @stores.sum(each => each.lost_bytes) }

// Whether each packet in the instrument's schedule is counted once, by a store of its mode and of
// this size, and the lost ones make up `lost_bytes`.
pub spec fn StoreOutcome.accounts_for(self, instrument: Instrument, size: Int) -> Bool {
  lost = @store.overwritten.total + @store.refused.total
  @store.mode == instrument.mode
    and @store.slots == size / instrument.packet_size
    and @store.produced == instrument.schedule.packet_count
    and @store.confirmed + @store.stored() + lost == instrument.schedule.packet_count
    and @lost_bytes == lost * instrument.packet_size
}

pub spec fn Outcome.keeps_to_capacities(self, plan: Plan) -> Bool {
  @contacts.size == plan.contacts.size
    and every at, each in @contacts { each.fits(plan.contacts[at], plan.instruments) }
}

// Whether the shares of the store at this index add up to all that it has sent and confirmed.
spec fn add_up_to(contacts: [ContactOutcome], index: Int, store: Store) -> Bool {
  store.transmitted == contacts.sum(each => each.shares.get(index)?.sent() else 0)
    and store.confirmed
      == store.transmitted - contacts.sum(each => each.shares.get(index)?.missed else 0)
}

spec fn have_rings(recorders: [Recorder]) -> Bool {
  every each in recorders {
    each.has_ring() or each.instrument.schedule.packet_count <= 0
  }
}

// Runs the plan with stores of these sizes, in place of its own.
pub fn run(plan: Plan, sizes: [Int], detail: Detail) -> Outcome {
  require sizes.size == plan.instruments.size
  claim result.stores.size == plan.instruments.size
  claim every i, each in result.stores { each.accounts_for(plan.instruments[i], sizes[i]) }

  // No contact carries more than its capacity, and no store sends a packet that isn't counted in
  // one.
  claim result.keeps_to_capacities(plan)
  claim every i, each in result.stores { add_up_to(result.contacts, i, each.store) }

  var recorders = List<Recorder>()
  for index, instrument in plan.instruments {
    invariant recorders.size == index
    invariant if detail is :packets { have_rings(recorders) }

    invariant every each in recorders { each.store.transmitted == 0 and each.store.confirmed == 0 }
    invariant every i, each in recorders { each.is_for(plan.instruments[i], sizes[i]) }

    var recorder = Recorder.new(instrument, sizes[index])
    if detail is :packets {
      recorder.add_ring(source: index, slots: instrument.ring_slots(sizes[index]))
    }

    recorders.push(recorder)
  }

  var contacts = List<ContactOutcome>()
  for at, contact in plan.contacts {
    invariant contacts.size == at
    invariant if detail is :packets { have_rings(recorders) }

    invariant every c, each in contacts { each.fits(plan.contacts[c], plan.instruments) }
    invariant every i, each in recorders { add_up_to(contacts, i, each.store) }
    invariant recorders.size == sizes.size
    invariant every i, each in recorders { each.is_for(plan.instruments[i], sizes[i]) }

    // A run with real packets sends none without checking it.
    prove if detail is :packets { have_rings(recorders) }

    contacts.push(run_contact(plan, contact, edit recorders))
  }

  end = plan.end()
  for index, edit recorder in recorders {
    invariant every i, each in recorders { each.is_for(plan.instruments[i], sizes[i]) }
    invariant every i, each in recorders { add_up_to(contacts, i, each.store) }
    invariant every i in 0..index {
      recorders[i].store.produced == plan.instruments[i].schedule.packet_count
    }

    recorder.record_until(end)
    proof schedule.all_made_by_end(recorder.instrument.schedule, end)
  }

  stores = recorders.map(each => StoreOutcome {
    store: each.store,
    peak_fill: each.peak_fill,
    lost_bytes: (each.store.overwritten.total + each.store.refused.total)
      * each.instrument.packet_size,
  })

  Outcome { contacts, stores }
}

spec fn are_for(recorders: [Recorder], instruments: [Instrument]) -> Bool {
  recorders.size == instruments.size
    and every i, each in recorders { identical(each.instrument, instruments[i]) }
}

// Whether each share has grown by just what its recorder has sent, since an earlier state of both.
spec fn are_tallied(
  earlier: [Recorder],
  recorders: [Recorder],
  earlier_shares: [Share],
  shares: [Share],
) -> Bool {
  earlier.size == recorders.size
    and earlier_shares.size == recorders.size
    and shares.size == recorders.size
    and every i, each in recorders {
      each.continues(earlier[i])
        and shares[i].since(earlier_shares[i]).lead_from(earlier[i].store, each.store)
    }
}

// Whether the protected stores still hold every packet that they did earlier.
spec fn keep_all(earlier: [Recorder], recorders: [Recorder]) -> Bool {
  earlier.size == recorders.size and every i, each in recorders {
    if each.store.mode is :protected { each.store.released == earlier[i].store.released }
  }
}

fn run_contact(plan: Plan, contact: Contact, edit recorders: [Recorder]) -> ContactOutcome {
  proved require are_for(recorders, plan.instruments)
  claim result.fits(contact, plan.instruments)
  claim every i, each in recorders {
    each.continues(old recorders[i])
      and result.shares[i].counts().lead_from(old recorders[i].store, each.store)
  }

  // A station with no uplink can't confirm anything, so no protected store erases a packet for it.
  claim if not contact.has_uplink { keep_all(old recorders, recorders) }

  var shares = List.filled(recorders.size, Share { fill_before: 0 })
  for index, edit recorder in recorders {
    recorder.record_until(contact.time.start)
    shares[index].fill_before = recorder.store.fill()
    if contact.has_uplink { recorder.hear_report() }
  }

  var link = Link.new(contact, plan.fades)
  var turns = List<Turn>()
  for now in contact.time.start..contact.time.end {
    // The link's counter is the sum of the shares, so its limit is theirs too.
    invariant bytes_in(shares, plan.instruments) == link.carried
    invariant contact.has_uplink or keep_all(old recorders, recorders)
    invariant contact.has_uplink or link.next_report == contact.time.end

    // No report is skipped, and none comes sooner than the link took it to.
    invariant now <= link.next_report <= contact.time.end

    if now == link.next_report {
      report_during_contact(now, edit recorders)
      link.finish_report()
    }

    run_second(plan, now, edit recorders, edit link, edit shares, edit turns)
  }

  // No second of the contact was left out.
  prove link.second_ends_at == link.clock_at(contact.time.end)

  for index, edit recorder in recorders {
    invariant contact.has_uplink or keep_all(old recorders, recorders)

    recorder.record_until(contact.time.end)
    if contact.has_uplink { recorder.hear_report() }
    shares[index].fill_after = recorder.store.fill()
  }

  ContactOutcome { carried: link.carried, shares }
}

fn report_during_contact(now: Int, edit recorders: [Recorder]) {
  claim every i, each in recorders {
    each.continues(old recorders[i])
      and each.store.reported_at == now
      and each.store.transmitted == old recorders[i].store.transmitted
      and each.store.confirmed == old recorders[i].store.confirmed
  }

  for index, edit recorder in recorders {
    // Without these, the proof needs a long search.
    invariant every i in 0..index { recorders[i].store.reported_at == now }
    invariant every i, each in recorders { each.continues(old recorders[i]) }

    recorder.record_until(now)
    recorder.hear_report()
  }
}

// Whether the store has a packet waiting that would end within the contact.
spec fn can_send(recorder: Recorder, link: Link) -> Bool {
  recorder.store.waiting().size() > 0
    and link.free_at + recorder.instrument.packet_size * 8 <= link.clock_at(link.time.end)
}

// Whether no store that can send would overflow before the one at this index does.
spec fn is_closest_to_overflowing(recorders: [Recorder], index: Int, link: Link) -> Bool {
  0 <= index < recorders.size and every other in recorders {
    if can_send(other, link) {
      every time: Int {
        if other.overflows_by(time) { recorders[index].overflows_by(time) }
      }
    }
  }
}

// Whether each turn has its store's overflow time, no store has two, and those that have none can't
// send.
spec fn are_turns_of(turns: [Turn], recorders: [Recorder], link: Link) -> Bool {
  turns.all_distinct(turn => turn.index)
    and every turn in turns {
      0 <= turn.index < recorders.size
        and recorders[turn.index].first_overflows_at(turn.urgency.overflows_at)
    }
    and every i, each in recorders {
      if can_send(each, link) {
        any turn in turns { turn.index == i }
      }
    }
}

// Divides the link's next second among the stores. The turns are only a place to work, which
// saves allocating one in each second. A run is up to a fifth slower unless the functions that this
// calls for each store are inline too.
inline fn run_second(
  plan: Plan,
  now: Int,
  edit recorders: [Recorder],
  edit link: Link,
  edit shares: [Share],
  edit turns: List<Turn>,
) {
  proved require link.second_ends_at == link.clock_at(now)
  proved require are_for(recorders, plan.instruments) and shares.size == recorders.size
  claim link.second_ends_at == link.clock_at(now + 1)
  claim are_tallied(old recorders, recorders, old shares, shares)
  claim keep_all(old recorders, recorders)
  claim link.carried - old link.carried
    == bytes_in(shares, plan.instruments) - bytes_in(old shares, plan.instruments)

  // The link sends back to back from the start of the second, and is only left idle if no store can
  // send any of what its instrument has made by now.
  claim link.free_at
    == max(old link.free_at, link.clock_at(now)) + (link.carried - old link.carried) * 8
  claim every each in recorders { each.store.produced == each.instrument.schedule.made_by(now) }
  claim if link.is_free() {
    every each in recorders { not can_send(each, link) }
  }

  link.begin_second(now)
  turns.clear()
  for index, edit recorder in recorders {
    invariant keep_all(old recorders, recorders)
    invariant are_turns_of(turns, recorders[..index], link)
    invariant every i in 0..index {
      recorders[i].store.produced == recorders[i].instrument.schedule.made_by(now)
    }

    recorder.record_until(now)
    if recorder.urgency() is some(found) { turns.push(Turn { index, urgency: found }) }
  }

  urgency.put_in_order(edit turns)
  for at, turn in turns {
    invariant link.carried - old link.carried
      == bytes_in(shares, plan.instruments) - bytes_in(old shares, plan.instruments)
    invariant if link.is_free() { are_turns_of(turns[at..], recorders, link) }

    if not link.is_free() { break }
    spec before = shares
    give_link(turn.index, edit recorders, edit link, edit shares[turn.index])
    proof one_share_changes(before, shares, turn.index, plan.instruments)
  }
}

// Gives one store the link, until this second is used up or it has nothing more that fits.
inline fn give_link(index: Int, edit recorders: [Recorder], edit link: Link, edit share: Share) {
  proved require is_closest_to_overflowing(recorders, index, link)

  send_waiting(edit recorders[index], edit link, edit share)
}

inline fn send_waiting(edit recorder: Recorder, edit link: Link, edit share: Share) {
  claim not (link.is_free() and can_send(recorder, link))
  claim link.free_at - old link.free_at == (link.carried - old link.carried) * 8
    and link.free_at >= old link.free_at
  claim recorder.store.produced == old recorder.store.produced
  claim recorder.store.released == old recorder.store.released
  claim recorder.continues(old recorder)
  claim share.since(old share).lead_from(old recorder.store, recorder.store)
  claim link.carried - old link.carried
    == (share.sent() - (old share).sent()) * recorder.instrument.packet_size

  // The store is given just the fade and the news that the link worked out.
  claim before Recorder.send(_, sent) { last Link.transmit returned sent }

  packet_size = recorder.instrument.packet_size
  while recorder.store.has_waiting() and link.is_free() and link.has_time_for(packet_size) {
    burst = link.transmit(packet_size, recorder.store.waiting().size())
    if recorder.store.has_requests() {
      share.repeats += burst.count
    } else {
      share.new += burst.count
    }

    if burst.is_faded { share.missed += burst.count }
    recorder.send(burst)
  }
}

proof fn one_share_changes(before: [Share], after: [Share], index: Int, instruments: [Instrument]) {
  require 0 <= index < instruments.size and before.size == instruments.size
  require after.size == before.size and after == before.with_item_at(index, after[index])
  claim bytes_in(after, instruments) - bytes_in(before, instruments)
    == (after[index].sent() - before[index].sent()) * instruments[index].packet_size

  sum_differs_at(
    range_list(0, instruments.size),
    index,
    i => before[i].sent() * instruments[i].packet_size,
    i => after[i].sent() * instruments[i].packet_size,
  )
}
