// A slow version of the whole simulation, which follows each packet through every second. It has no
// pointers, runs or rings, and calls none of the program's code.
import ./plan_file
import ./simulation { ContactOutcome, Detail, Share }
import ./spans { Spans }
import ./worlds { Contact, Fade, Instrument, World }

type State = unsent | missed | requested | arrived | heard_arrived

// The news of a packet's latest sending is ready at `news_bits / rate` seconds.
data Held { number: Int, state: State, news_bits: Int = 0, rate: Int = 1 }

fn Held.is_on_ground(self) -> Bool { @state is :arrived | :heard_arrived }

data ModelStore {
  instrument: Instrument,
  finish_times: List<Int>,
  held: List<Held> = [],
  peak_fill: Int = 0,
  produced: Int = 0,
  confirmed: Int = 0,
  overwritten: List<Int> = [],
  refused: List<Int> = [],
}

fn finish_times(instrument: Instrument) -> List<Int> {
  var times = List<Int>()
  for observation in instrument.observations {
    var bits = 0
    for now in observation.start..observation.end {
      bits += observation.rate
      while bits >= instrument.packet_size * 8 {
        bits -= instrument.packet_size * 8
        times.push(now + 1)
      }
    }

    if bits > 0 { times.push(observation.end) }
  }

  times
}

fn ModelStore.slots(self) -> Int { @instrument.size / @instrument.packet_size }

fn ModelStore.record(edit self, now: Int) {
  while @finish_times.get(@produced) == now {
    if @held.size == @slots() and @instrument.is_protected {
      @refused.push(@produced)
    } else {
      if @held.size == @slots() {
        oldest = @held.remove(0)
        if not oldest.is_on_ground() { @overwritten.push(oldest.number) }
      }

      @held.push(Held { number: @produced, state: :unsent })
    }

    @produced += 1
    @peak_fill = max(@peak_fill, @held.size)
  }
}

fn ModelStore.hear_report(edit self, now: Int) {
  for edit packet in @held {
    if packet.news_bits > now * packet.rate { continue }
    if packet.state == :missed { packet.state = :requested }
    if packet.state == :arrived { packet.state = :heard_arrived }
  }

  while @held.first()?.state == :heard_arrived { _ = @held.remove(0) }
}

fn ModelStore.next_to_send(self) -> Int? {
  @held.find_where(packet => packet.state is :requested | :unsent)
}

// The smallest goes first.
fn ModelStore.rank(self) -> (Int, F64) {
  var backlog = @held.size - (@next_to_send() else @held.size)
  emptiness = -F64(backlog) / F64(@slots())
  for time in @finish_times[@produced..] {
    backlog += 1
    if backlog > @slots() { return (time, emptiness) }
  }

  (Int.max_value(), emptiness)
}

data Model { stores: List<ModelStore>, contacts: List<ContactOutcome> = [], bit_clock: Int = 0 }

fn Model.send_for_a_second(edit self, now: Int, contact: Contact, fades: [Fade]) {
  @bit_clock = max(@bit_clock, now * contact.rate)
  edit outcome = @contacts[@contacts.size - 1]
  for index in List.filled_by(@stores.size, i => i).sorted_by(i => @stores[i].rank()) {
    edit store = @stores[index]
    edit share = outcome.shares[index]
    while @bit_clock < (now + 1) * contact.rate and store.next_to_send() is some(at) {
      (start, end) = (@bit_clock, @bit_clock + store.instrument.packet_size * 8)
      if end > contact.end * contact.rate { break }
      @bit_clock = end
      outcome.carried += store.instrument.packet_size
      if store.held[at].state == :requested { share.repeats += 1 } else { share.new += 1 }
      store.held[at].news_bits = end + (contact.delay else 0) * contact.rate
      store.held[at].rate = contact.rate
      if fades.any(fade => start < fade.end * contact.rate and fade.start * contact.rate < end) {
        store.held[at].state = :missed
        share.missed += 1
      } else {
        store.held[at].state = :arrived
        store.confirmed += 1
      }
    }
  }
}

fn reports_at(contact: Contact, now: Int) -> Bool {
  if not contact.has_uplink or now < contact.start or now > contact.end { return false }
  now == contact.start
    or now == contact.end
    or (contact.reports is some(period) and (now - contact.start) % period == 0)
}

fn model_of(world: World) -> Model {
  stores = world.instruments.map(instrument => ModelStore {
    instrument,
    finish_times: finish_times(instrument),
  })

  var model = Model { stores }
  for now in 0..120 {
    for edit store in model.stores { store.record(now) }
    for contact in world.contacts {
      if now == contact.start {
        shares = model.stores.map(store => Share { fill_before: store.held.size })
        model.contacts.push(ContactOutcome { carried: 0, shares })
        model.bit_clock = 0
      }

      for index, edit store in model.stores {
        if reports_at(contact, now) { store.hear_report(now) }

        if now == contact.end {
          model.contacts[model.contacts.size - 1].shares[index].fill_after = store.held.size
        }
      }

      if contact.start <= now < contact.end { model.send_for_a_second(now, contact, world.fades) }
    }
  }

  model
}

fn numbers_in(spans: Spans) -> List<Int> {
  spans.runs.into_list().flat_map(run => List.filled_by(run.end - run.start, i => run.start + i))
}

fn expect_agreement(world: World, detail: Detail) {
  plan = plan_file.parse(world.plan_text())
  outcome = simulation.run(plan, plan.sizes, detail)
  model = model_of(world)
  expect outcome.contacts == model.contacts
  for index, contact in world.contacts {
    expect outcome.contacts[index].carried * 8 <= (contact.end - contact.start) * contact.rate
  }

  for index, expected in model.stores {
    store = outcome.stores[index].store
    expect store.produced == expected.finish_times.size
    expect store.confirmed == expected.confirmed
    expect store.stored() == expected.held.count(packet => not packet.is_on_ground())
    expect numbers_in(store.overwritten) == expected.overwritten
    expect numbers_in(store.refused) == expected.refused
    expect store.fill() == expected.held.size
    expect outcome.stores[index].peak_fill == expected.peak_fill
    lost_packets = expected.overwritten.size + expected.refused.size
    expect outcome.stores[index].lost_bytes == lost_packets * expected.instrument.packet_size
  }
}

test "the simulation agrees with the model" (seed: u64, detail: Detail) {
  expect_agreement(worlds.random_world(seed), detail)
}

test "they agree when news takes time" (seed: u64, detail: Detail) {
  expect_agreement(worlds.random_world_with_news(seed), detail)
}

test "they agree on fixed worlds, many of which lose packets in a store that repeats some" {
  var hard_cases = 0
  for seed in 0..500 {
    world = worlds.random_world(u64(seed))
    for detail in Detail.all { expect_agreement(world, detail) }
    model = model_of(world)
    for index, store in model.stores {
      repeats = model.contacts.any(contact => contact.shares[index].repeats > 0)
      if repeats and store.overwritten.size + store.refused.size > 0 { hard_cases += 1 }
    }
  }

  expect hard_cases >= 50
}

test "they agree on fixed worlds with news, in many of which it changes what's repeated" {
  var hard_cases = 0
  for seed in 0..500 {
    world = worlds.random_world_with_news(u64(seed))
    for detail in Detail.all { expect_agreement(world, detail) }
    if repeats_in(world) != repeats_in(worlds.random_world(u64(seed))) { hard_cases += 1 }
  }

  expect hard_cases >= 50
}

fn repeats_in(world: World) -> List<Int> {
  model_of(world).contacts.flat_map(contact => contact.shares.map(share => share.repeats))
}
