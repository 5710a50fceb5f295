// Small random plans for tests, in which stores often overflow and packets are often missed.
import random

// These are the lines of a plan's text. They aren't the program's types of the same names, so that
// a test's answer doesn't depend on how the program reads a plan.
pub data Observation { start: Int, end: Int, rate: Int }

pub data Instrument {
  size: Int,
  packet_size: Int,
  is_protected: Bool,
  observations: List<Observation>,
  least: Int? = none,
}

pub data Contact {
  start: Int,
  end: Int,
  rate: Int,
  has_uplink: Bool = true,
  delay: Int? = none,
  reports: Int? = none,
}

pub data Fade { start: Int, end: Int }

pub data World { instruments: List<Instrument>, contacts: List<Contact>, fades: List<Fade> }

// Starts and ends that are in order, and don't overlap.
fn random_times(edit rng: random.Rng) -> List<(Int, Int)> {
  var times = List<(Int, Int)>(), end = 0
  for _ in 0..rng.below(9) {
    start = end + rng.below(9)
    end = start + 1 + rng.below(6)
    times.push((start, end))
  }

  times
}

fn random_observations(edit rng: random.Rng, max_rate: Int) -> List<Observation> {
  times = random_times(edit rng)
  times.map(((start, end)) => Observation { start, end, rate: 1 + rng.below(max_rate) })
}

fn random_contacts(edit rng: random.Rng) -> List<Contact> {
  times = random_times(edit rng)
  times.map(((start, end)) => {
    Contact { start, end, rate: 1 + rng.below(2500), has_uplink: rng.below(4) > 0 }
  })
}

pub fn random_world(seed: u64) -> World {
  var rng = random.new(seed), instruments = List<Instrument>()
  for _ in 0..=rng.below(4) {
    packet_size = 18 + rng.below(40)
    size = packet_size + rng.below(900)
    is_protected = rng.below(2) == 0
    observations = random_observations(edit rng, 900)
    instruments.push(Instrument { size, packet_size, is_protected, observations })
  }

  contacts = random_contacts(edit rng)
  fades = List.filled_by(rng.below(9), _ => {
    start = rng.below(60)
    Fade { start, end: start + 1 + rng.below(3) }
  })

  World { instruments, contacts, fades }
}

// The same world, but most of its contacts report while they last, and most have a delay, which may
// outlast several others.
pub fn random_world_with_news(seed: u64) -> World {
  var world = random_world(seed), rng = random.new(~seed)
  for edit contact in world.contacts {
    if rng.below(4) > 0 {
      contact.delay = rng.below(if rng.below(3) == 0 { 40 } else { 4 })
    }

    if contact.has_uplink and rng.below(4) > 0 { contact.reports = 1 + rng.below(3) }
  }

  world
}

// A world with news, in which most stores have a `least`. It may be below a packet or above the
// store's size, and together they may take all of the memory.
pub fn random_world_with_least_sizes(seed: u64) -> World {
  var world = random_world_with_news(seed), rng = random.new(seed +% 1)
  var free = world.instruments.sum(instrument => instrument.size - instrument.packet_size)
  for edit instrument in world.instruments {
    if rng.below(4) == 0 { continue }
    wanted = if rng.below(4) == 0 {
      instrument.size
    } else {
      1 + rng.below(instrument.size * 3 / 2)
    }

    least = min(wanted, instrument.packet_size + free)
    instrument.least = least
    free -= max(least - instrument.packet_size, 0)
  }

  world
}

// A world with least sizes, whose instruments make far more than its stores hold, and up to 20 more
// stores, most with room to spare. Some of those have a `least` just under their size.
pub fn random_world_with_many_stores(seed: u64) -> World {
  var world = random_world_with_least_sizes(seed), rng = random.new(seed +% 2)
  for edit instrument in world.instruments {
    instrument.observations = random_observations(edit rng, 30_000)
  }

  for _ in 0..=rng.below(20) {
    packet_size = 18 + rng.below(40)
    size = 1000 + rng.below(300)
    world.instruments.push(Instrument {
      size,
      packet_size,
      is_protected: rng.below(2) == 0,
      observations: random_observations(edit rng, 300),
      least: if rng.below(4) == 0 { size - rng.below(packet_size) } else { none },
    })
  }

  world
}

fn time_fields(start: Int, end: Int) -> Text { "at {start}s for {end - start}s" }

pub fn World.plan_text(self) -> Text {
  var text = ""
  for index, instrument in @instruments {
    mode = if instrument.is_protected { "protected" } else { "overwrite" }
    text.add("store s{index} size {instrument.size}B packet {instrument.packet_size}B {mode}")
    if instrument.least is some(least) { text.add(" least {least}B") }
    text.add("\n")
    for each in instrument.observations {
      text.add("observe s{index} {time_fields(each.start, each.end)} rate {each.rate}bps\n")
    }
  }

  for contact in @contacts {
    flag = if contact.has_uplink { "" } else { "no-uplink" }
    times = time_fields(contact.start, contact.end)
    text.add("contact ground {times} rate {contact.rate}bps {flag}")
    if contact.delay is some(delay) { text.add(" delay {delay}s") }
    if contact.reports is some(period) { text.add(" reports {period}s") }
    text.add("\n")
  }

  for fade in @fades { text.add("fade {time_fields(fade.start, fade.end)}\n") }
  text
}
