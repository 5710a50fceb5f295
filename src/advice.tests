import random
import ./baseline { Baseline }
import ./worlds { Contact, Instrument, Observation, World }

fn Baseline.suggestion(self) -> Trial? { suggest(@plan, @current) }

fn suggestion_for(text: Str) -> Trial? { Baseline.of(text).suggestion() }

// ## The rules, worked out again
// These follow README.md, and share no code with the search.

fn least_size(instrument: Instrument) -> Int {
  max(instrument.least else 0, instrument.packet_size)
}

fn newly_lost(before: Outcome, after: Outcome) -> Int {
  var bytes = 0
  for index, each in before.stores {
    bytes += max(after.stores[index].lost_bytes, each.lost_bytes) - each.lost_bytes
  }

  bytes
}

fn fullest(outcome: Outcome) -> Int {
  outcome.stores.map(each => each.peak_fill * 100 / each.store.slots).max() else 0
}

// Lower is better. `own` is the outcome with the plan's own sizes.
fn rank(own: Outcome, outcome: Outcome) -> (Int, Int) {
  moved = newly_lost(own, outcome)
  ((outcome.lost_bytes() - moved) * 10 + moved * 11, fullest(outcome))
}

fn is_allowed(world: World, own: Outcome, sizes: [Int], outcome: Outcome) -> Bool {
  for index, instrument in world.instruments {
    loses_more = outcome.stores[index].lost_bytes > own.stores[index].lost_bytes
    if sizes[index] < least_size(instrument) or (instrument.is_protected and loses_more) {
      return false
    }
  }

  true
}

// The divisions that plain moves lead to.
fn plain_divisions(world: World, sizes: [Int], outcome: Outcome) -> List<List<Int>> {
  var divisions = List<List<Int>>()
  for receiver, losing in outcome.stores {
    if losing.lost_bytes == 0 { continue }
    for multiple in [1, 2] {
      var division = copy sizes
      for index, instrument in world.instruments {
        held = outcome.stores[index].peak_fill * instrument.packet_size
        freed = sizes[index] - max(held * multiple, least_size(instrument))
        if outcome.stores[index].lost_bytes == 0 and freed > 0 {
          division[index] -= freed
          division[receiver] += freed
        }
      }

      divisions.push(division)
    }
  }

  divisions
}

// ## What every suggestion keeps to

test "a suggestion that's copied into the plan does what it says, and does no harm" (seed: u64) {
  var world = each(
    worlds.random_world(seed),
    worlds.random_world_with_news(seed),
    worlds.random_world_with_least_sizes(seed),
  )
  own = Baseline.of(world.plan_text(), :packets)
  suggestion = own.suggestion() else return

  for index, edit instrument in world.instruments { instrument.size = suggestion.sizes[index] }
  copied = Baseline.of(world.plan_text(), :packets)
  expect copied.plan.memory() == own.plan.memory()
  expect copied.current == suggestion

  (before, after) = (own.outcome, copied.outcome)
  expect (after.lost_bytes(), fullest(after)) < (before.lost_bytes(), fullest(before))
  for index, instrument in world.instruments {
    if instrument.least is some(least) { expect instrument.size >= least }
    if instrument.is_protected {
      expect after.stores[index].store.refused.total <= before.stores[index].store.refused.total
    }
  }

  moved = newly_lost(before, after)
  if moved > 0 {
    expect (before.lost_bytes() - after.lost_bytes()) * 10 > moved
  }
}

test "memory goes where it's used again and again, unless a protected store would pay" {
  mode = each("overwrite", "protected")
  suggestion = suggestion_for("""
    store once size 50kB packet 1kB {mode}
    store often size 50kB packet 1kB overwrite
    observe once at 0s for 50s rate 8kbps
    observe often at 0s for 80s rate 8kbps every 5m times 4
    contact Kiruna at 2m for 10s rate 1Mbps every 5m times 4
    """)
  expect suggestion.map(trial => trial.lost()) == if mode == "overwrite" { 30_000 } else { none }
}

test "there's nothing to suggest for one store, or for stores with no data" {
  expect suggestion_for("store a size 1kB packet 1kB protected") is none
  expect suggestion_for(
    "store a size 1kB packet 1kB protected\nstore b size 9kB packet 1kB protected"
  ) is none
}

// ## Moved loss

// Giving the camera's room to ais would save 384B, and cost the camera 426MB.
test "loss isn't moved to another store for next to nothing" {
  expect suggestion_for("""
    store camera size 1.2GB packet 4kB overwrite
    store ais size 150MB packet 256B overwrite
    observe camera at 5m for 20m rate 8Mbps every 95m times 3
    observe ais at 15m for 20m rate 2Mbps every 95m times 3
    contact A at 80m for 8m rate 15Mbps every 95m times 3
    contact B at 40m for 5m rate 15Mbps every 95m times 3 no-uplink
    """)
    is none
}

// Every store is full, so room that saves one store's data costs another about as much.
test "a suggestion that moves loss saves over a tenth of it" (seed: u64) {
  var rng = random.new(seed), instruments = List<Instrument>()
  for _ in 0..2 + rng.below(3) {
    packet_size = 18 + rng.below(200)
    size = packet_size + rng.below(30 * packet_size)
    observations: List<Observation> = [
      Observation { start: 0, end: 1 + rng.below(2), rate: size * 8 },
    ]
    instruments.push(Instrument { size, packet_size, is_protected: false, observations })
  }

  own = Baseline.of(World { instruments, contacts: [], fades: [] }.plan_text())
  suggestion = own.suggestion() else return
  after = simulation.run(own.plan, suggestion.sizes, :pointers)
  expect (own.outcome.lost_bytes() - after.lost_bytes()) * 10 > newly_lost(own.outcome, after)
}

// The 50B that `idle` can spare give ais a third slot, which saves 105B. Every slot after that
// takes 100B from the camera to save 105B, so it loses fewer true bytes, but counts as more.
test "moved loss also counts extra in choosing among divisions that are better" {
  suggestion = suggestion_for("""
    store camera size 1kB packet 100B overwrite
    store ais size 300B packet 105B overwrite
    store idle size 150B packet 100B overwrite
    observe camera at 0s for 10s rate 800bps
    observe ais at 0s for 6s rate 840bps
    """)
  expect suggestion.map(trial => trial.stores.map(store => store.lost)) == [0, 315, 0]
}

// ## Least sizes

// The radar can't shrink, since it would refuse more, so only the tracker has room to give.
test "a store goes down to just its least, however little that frees" {
  suggestion = suggestion_for("""
    store camera size 900MB packet 4kB overwrite
    store radar size 400MB packet 2kB protected
    store tracker size 269MB packet 256B overwrite least 256MiB
    observe camera at 0s for 3h rate 8Mbps
    observe radar at 0s for 400s rate 8Mbps
    """)
  expect suggestion?.sizes == [900_564_544, 400_000_000, 256 << 20]
}

test "a store isn't brought up to its least if that does no better" {
  // With half its room, b would lose data, have a higher peak, or have the peak that a has now.
  packets = each(8, 5, 2)
  expect suggestion_for("""
    store a size 10kB packet 1kB overwrite least 15kB
    store b size 10kB packet 1kB overwrite
    observe a at 0s for 4s rate 8kbps
    observe b at 0s for {packets}s rate 8kbps
    """)
    is none
}

test "a store isn't brought up to its least at a protected store's cost" {
  mode = each("overwrite", "protected")
  suggestion = suggestion_for("""
    store a size 10kB packet 1kB overwrite least 15kB
    store b size 10kB packet 1kB {mode}
    observe a at 0s for 15s rate 8kbps
    observe b at 0s for 6s rate 8kbps
    """)
  expect suggestion.map(trial => trial.lost()) == if mode == "overwrite" { 1000 } else { none }
}

// The radar already refuses packets, so it can't give up a single slot.
test "a `least` is kept from the one store that can pay for it" {
  (mode, seconds) = each(("protected", 100), ("overwrite", 300))
  suggestion = suggestion_for("""
    store camera size 100MB packet 4kB overwrite least 300MB
    store radar size 400MB packet 2kB protected
    store health size 2230B packet 1115B protected
    store sounder size 300MB packet 1kB {mode} least 100MB
    observe camera at 0s for 300s rate 8Mbps every 2h times 2
    observe radar at 0s for 1h rate 8Mbps
    observe health at 0s for 2s rate 8920bps
    observe sounder at 0s for {seconds}s rate 8Mbps
    contact Kiruna at 1h for 1m rate 1Gbps
    """)
  expect suggestion?.sizes == [300_000_000, 400_000_000, 2230, 100_000_000]
}

// Every store is protected, and some refuse packets, but the second has just the room to spare that
// the first one's `least` asks for.
test "it finds a better division that's known to keep a `least`" (seed: u64) {
  var rng = random.new(seed), instruments = List<Instrument>()
  for index in 0..3 + rng.below(4) {
    packet_size = 18 + rng.below(4000)
    size = (2 + rng.below(10.pow(rng.below(8)))) * packet_size
    made = if index == 0 or (index > 1 and rng.below(2) == 0) { size * 2 } else { size }
    observations: List<Observation> = [Observation { start: 0, end: 1, rate: made * 8 }]
    instruments.push(Instrument { size, packet_size, is_protected: true, observations })
  }

  extra = instruments[0].packet_size + rng.below(instruments[0].size)
  instruments[0].least = instruments[0].size + extra
  instruments[1].size += extra
  expect suggestion_for(World { instruments, contacts: [], fades: [] }.plan_text()) is not none
}

test "a `least` of a packet or less doesn't change the suggestion" (seed: u64) {
  var world = worlds.random_world_with_news(seed), rng = random.new(seed)
  without = suggestion_for(world.plan_text())
  for edit instrument in world.instruments {
    instrument.least = 1 + rng.below(instrument.packet_size)
  }

  expect suggestion_for(world.plan_text()) == without
}

// ## Evening out the peaks

test "when nothing is lost, it evens out the peaks" {
  suggestion = suggestion_for("""
    store a size 500kB packet 1kB overwrite
    store b size 500kB packet 1kB overwrite
    observe a at 0s for 100s rate 8kbps
    observe b at 0s for 400s rate 8kbps
    """)
  expect suggestion.map(trial => trial.peak_percent()) == 50
}

test "it evens out the peaks of small stores, beside a huge one that can't shrink" {
  suggestion = suggestion_for("""
    store camera size 256GB packet 4kB overwrite least 256GB
    store a size 500kB packet 1kB overwrite
    store b size 500kB packet 1kB overwrite
    observe a at 0s for 100s rate 8kbps
    observe b at 0s for 400s rate 8kbps
    """)
  expect suggestion.map(trial => trial.peak_percent()) == 50
}

// ## Finding a division that loses nothing

// A packet is 1kB, so 8kbps is one packet a second.
test "it finds the only division that loses nothing" {
  suggestion = suggestion_for("""
    store a size 50kB packet 1kB overwrite
    store b size 50kB packet 1kB protected
    observe a at 0s for 17s rate 8kbps
    observe b at 0s for 83s rate 8kbps
    """)
  expect suggestion?.sizes == [17_000, 83_000]
}

// The camera needs all that it has. The health store needs 20MB, and the gps has 40MB to spare.
test "it divides memory between small stores, even beside a huge one" {
  suggestion = suggestion_for("""
    store camera size 256GB packet 4kB overwrite
    store health size 10MB packet 250B protected
    store gps size 60MB packet 250B protected
    observe camera at 0s for 2560s rate 800Mbps
    observe health at 0s for 10000s rate 16kbps
    observe gps at 0s for 10000s rate 16kbps
    """)
  expect suggestion.map(trial => trial.lost()) == 0
}

test "it makes up a store's last slot from the odd bytes of several others" {
  suggestion = suggestion_for("""
    store a size 1000B packet 1kB protected
    store b size 1400B packet 1kB protected
    store c size 1300B packet 1kB protected
    store d size 1303B packet 1003B protected
    store e size 1000B packet 1kB protected
    observe a at 0s for 2s rate 8kbps
    """)
  expect suggestion?.sizes == [2000, 1000, 1000, 1003, 1000]
}

// Each store starts with room for what it makes in an orbit, from a packet to a billion, and at
// most one packet more. Then some of one store's room is given to another.
test "it finds a division that's known to lose nothing, whatever the stores' sizes" (seed: u64) {
  var rng = random.new(seed), instruments = List<Instrument>()
  orbits = 1 + rng.below(3)
  for _ in 0..2 + rng.below(4) {
    packet_size = 18 + rng.below(4000)
    packets = 2 + rng.below(10.pow(rng.below(10)))
    instruments.push(Instrument {
      size: (packets + rng.below(2)) * packet_size,
      packet_size,
      is_protected: rng.below(2) == 0,
      observations: List.filled_by(orbits, i => {
        Observation { start: i * 9, end: i * 9 + 1, rate: packets * packet_size * 8 }
      }),
    })
  }

  misplaced = 1 + rng.below(instruments[0].size - instruments[0].packet_size)
  instruments[0].size -= misplaced
  instruments[1].size += misplaced
  contacts =
    List.filled_by(orbits, i => Contact { start: i * 9 + 4, end: i * 9 + 5, rate: 1 << 50 })
  own = Baseline.of(World { instruments, contacts, fades: [] }.plan_text())
  expect (own.suggestion() else own.current).lost() == 0
}

// ## Transfers

// Moving 30kB from `once` to `often` saves 90kB. That isn't a plain move, since both lose data, and
// sharing the memory in proportion would make the radar refuse packets.
const uneven_use = """
  store once size 50kB packet 1kB overwrite
  store often size 50kB packet 1kB overwrite
  store radar size 40kB packet 1kB protected
  observe once at 0s for 60s rate 8kbps
  observe often at 0s for 80s rate 8kbps every 5m times 4
  observe radar at 0s for 40s rate 8kbps
  contact Kiruna at 2m for 2s rate 1Mbps every 5m times 4
  """

test "stores with next to nothing to give don't hide a transfer between two that lose data" {
  idle = [1, 2, 3].map(number => "store s{number} size 1KiB packet 100B protected least 1kB\n")
  expect suggestion_for(idle.join("") + uneven_use)?.lost() == 40_000
}

test "idle stores don't hide a saving, however many there are and whatever they can spare" (
  seed: u64,
) {
  var rng = random.new(seed), text = ""
  for number in 0..rng.below(12) {
    least = 100 + rng.below(2000)
    size = least + rng.below(10.pow(rng.below(5)))
    text.add("store s{number} size {size}B packet 100B protected least {least}B\n")
  }

  expect suggestion_for(text + uneven_use) is some(better) and better.lost() <= 40_000
}

// ## Plain moves

test "the room that many small stores never fill goes to the one that loses data" {
  var text = """
    store cam size 100kB packet 100B overwrite
    observe cam at 0s for 500s rate 8kbps
    contact G at 10m for 10m rate 8kbps
    """
  for number in 1..=16 {
    text.add("\nstore s{number} size 20kB packet 100B protected")
    text.add("\nobserve s{number} at 0s for 20s rate 800bps")
  }

  suggestion = suggestion_for(text)
  expect suggestion?.sizes == [388_000] + List.filled(16, 2000)
  expect suggestion?.lost() == 112_000
}

// With 77.6MB for gps, the camera would lose 2.5MB, and no small transfer from there helps.
test "a store that loses nothing now isn't cut for room that the other doesn't need" {
  suggestion = suggestion_for("""
    store camera size 150MB packet 4kB overwrite
    store gps size 4MB packet 1kB protected
    observe camera at 60m for 10m rate 1Mbps every 95m times 6
    observe gps at 80m for 5m rate 200kbps every 95m times 6
    contact A at 80m for 8m rate 1Mbps every 95m times 6 delay 10m
    contact B at 40m for 5m rate 1Mbps every 95m times 6 no-uplink
    fade at 82m for 20s
    """)
  expect suggestion?.lost() == 0
}

test "no plain move improves on the advice" (seed: u64) {
  world = each(
    worlds.random_world_with_news(seed),
    worlds.random_world_with_least_sizes(seed),
    worlds.random_world_with_many_stores(seed),
  )
  Baseline { plan, outcome: own, current } = Baseline.of(world.plan_text())
  sizes = suggest(plan, current)?.sizes else plan.sizes
  advised = simulation.run(plan, sizes, :pointers)
  for division in plain_divisions(world, sizes, advised) {
    moved = simulation.run(plan, division, :pointers)
    if is_allowed(world, own, division, moved) { expect rank(own, moved) >= rank(own, advised) }
  }
}
