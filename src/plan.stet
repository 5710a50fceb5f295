// What the operator asks to have simulated. Sizes are in bytes, and times in seconds.
import ./link { Contact }
import ./packet { PacketSize }
import ./schedule { Schedule }
import ./spans { Span }
import ./store { Mode }

pub data Instrument {
  name: Text,
  mode: Mode,
  packet_size: PacketSize,
  schedule: Schedule,
  least: Int? = none,  // Its store's `least`, as the operator wrote it.
}

// A store's least size is the smallest that a suggestion may give it. Every store has one, since it
// needs room for a packet, with or without a `least`.
pub fn least_size_of(least: Int?, packet_size: PacketSize) -> Int { max(least else 0, packet_size) }

pub fn Instrument.least_size(self) -> Int { least_size_of(@least, @packet_size) }

// What the store's `least` asks for beyond the packet that every store gets. So a `least` of a
// packet or less reserves nothing, and is the same as none.
pub fn Instrument.reserved_room(self) -> Int {
  least = @least else return 0
  max(least - @packet_size, 0)
}

// How many of a store's slots need real memory, which is only those that the schedule could reach.
pub fn Instrument.ring_slots(self, size: Int) -> Int {
  min(size / @packet_size, @schedule.packet_count)
}

pub data Plan {
  instruments: List<Instrument>,
  sizes: List<Int>,  // The size of each instrument's store.

  // These are in order, and neither list has any overlaps.
  contacts: List<Contact>,
  fades: List<Span>,
}

pub fn Plan.memory(self) -> Int { @sizes.sum() }

pub fn Plan.least_sizes(self) -> List<Int> { @instruments.map(each => each.least_size()) }

// The search sizes its steps by this. Reserved room is left out, or beside a huge store that can't
// shrink, every step would be too large for the rest. Each store's first packet is left in, so that
// with no `least`, a round memory has steps that are as round.
pub fn Plan.unreserved_memory(self) -> Int {
  @memory() - @instruments.sum(each => each.reserved_room())
}

// How much of the computer's memory the stores take in a run with real packets.
pub fn Plan.ring_bytes(self) -> Int {
  var total = 0
  for index, each in @instruments { total += each.ring_slots(@sizes[index]) * each.packet_size }
  total
}

pub fn Plan.produced_bytes(self) -> Int {
  @instruments.sum(each => each.schedule.packet_count * each.packet_size)
}

pub fn Plan.end(self) -> Int {
  claim every each in @instruments { each.schedule.end() <= result }

  var end = @contacts.last()?.time.end else 0
  for instrument in @instruments { end = max(end, instrument.schedule.end()) }
  end
}
