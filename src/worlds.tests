// Small random plans for tests, in which stores often overflow and packets are often missed.
import random

pub data Window {
  start: Int,
  end: Int,
  rate: Int = 0,
  has_uplink: Bool = true,
  delay: Int? = none,
  reports: Int? = none,
}

pub data Device {
  size: Int,
  packet_size: Int,
  is_protected: Bool,
  windows: List<Window>,
  least: Int? = none,
}

pub data World { devices: List<Device>, contacts: List<Window>, fades: List<Window> }

fn random_windows(edit rng: random.Rng, max_rate: Int) -> List<Window> {
  var windows = List<Window>(), end = 0
  for _ in 0..rng.below(9) {
    start = end + rng.below(9)
    end = start + 1 + rng.below(6)
    rate = 1 + rng.below(max_rate)
    windows.push(Window { start, end, rate, has_uplink: rng.below(4) > 0 })
  }

  windows
}

pub fn random_world(seed: u64) -> World {
  var rng = random.new(seed), devices = List<Device>()
  for _ in 0..=rng.below(4) {
    packet_size = 18 + rng.below(40)
    size = packet_size + rng.below(900)
    is_protected = rng.below(2) == 0
    devices.push(Device { size, packet_size, is_protected, windows: random_windows(edit rng, 900) })
  }

  contacts = random_windows(edit rng, 2500)
  fades = List.filled_by(rng.below(9), _ => {
    start = rng.below(60)
    Window { start, end: start + 1 + rng.below(3) }
  })

  World { devices, contacts, fades }
}

// The same world, but most of its contacts report while they last, and most have a delay, which may
// outlast several others.
pub fn random_world_with_news(seed: u64) -> World {
  var world = random_world(seed), rng = random.new(~seed)
  for edit contact in world.contacts {
    if rng.below(4) > 0 {
      contact.delay = rng.below(if rng.below(3) == 0 { 40 } else { 4 })
    }

    if contact.has_uplink and rng.below(4) > 0 { contact.reports = 1 + rng.below(3) }
  }

  world
}

// A world with news, in which most stores have a `least`. It may be below a packet or above the
// store's size, and together they may take all of the memory.
pub fn random_world_with_least_sizes(seed: u64) -> World {
  var world = random_world_with_news(seed), rng = random.new(seed +% 1)
  var free = world.devices.sum(device => device.size - device.packet_size)
  for edit device in world.devices {
    if rng.below(4) == 0 { continue }
    wanted = if rng.below(4) == 0 { device.size } else { 1 + rng.below(device.size * 3 / 2) }
    least = min(wanted, device.packet_size + free)
    device.least = least
    free -= max(least - device.packet_size, 0)
  }

  world
}

// A world with least sizes, whose instruments make far more than its stores hold, and up to 20 more
// stores, most with room to spare. Some of those have a `least` just under their size.
pub fn random_world_with_many_stores(seed: u64) -> World {
  var world = random_world_with_least_sizes(seed), rng = random.new(seed +% 2)
  for edit device in world.devices { device.windows = random_windows(edit rng, 30_000) }
  for _ in 0..=rng.below(20) {
    packet_size = 18 + rng.below(40)
    size = 1000 + rng.below(300)
    world.devices.push(Device {
      size,
      packet_size,
      is_protected: rng.below(2) == 0,
      windows: random_windows(edit rng, 300),
      least: if rng.below(4) == 0 { size - rng.below(packet_size) } else { none },
    })
  }

  world
}

fn Window.times(self) -> Text { "at {@start}s for {@end - @start}s" }

pub fn World.plan_text(self) -> Text {
  var text = ""
  for index, device in @devices {
    mode = if device.is_protected { "protected" } else { "overwrite" }
    text.add("store s{index} size {device.size}B packet {device.packet_size}B {mode}")
    if device.least is some(least) { text.add(" least {least}B") }
    text.add("\n")
    for window in device.windows {
      text.add("observe s{index} {window.times()} rate {window.rate}bps\n")
    }
  }

  for contact in @contacts {
    flag = if contact.has_uplink { "" } else { "no-uplink" }
    text.add("contact ground {contact.times()} rate {contact.rate}bps {flag}")
    if contact.delay is some(delay) { text.add(" delay {delay}s") }
    if contact.reports is some(period) { text.add(" reports {period}s") }
    text.add("\n")
  }

  for fade in @fades { text.add("fade {fade.times()}\n") }
  text
}
