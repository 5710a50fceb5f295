// What the operator asks to have simulated. Sizes are in bytes, and times in seconds.
import ./link { Contact }
import ./packet { PacketSize }
import ./schedule { Schedule }
import ./spans { Span }
import ./store { Mode }

pub data Instrument { name: Text, mode: Mode, packet_size: PacketSize, schedule: Schedule }

// How many of a store's slots need real memory, which is only those that the schedule could reach.
pub fn Instrument.ring_slots(self, size: Int) -> Int {
  min(size / @packet_size, @schedule.packet_count)
}

pub data Plan {
  instruments: List<Instrument>,
  sizes: List<Int>,        // The size of each instrument's store.
  least_sizes: List<Int>,  // The least that a suggestion may give each, which is a packet or more.

  // These are in order, and neither list has any overlaps.
  contacts: List<Contact>,
  fades: List<Span>,
}

pub fn Plan.memory(self) -> Int { @sizes.sum() }

// The memory, less the room that each store has been promised beyond its first packet.
pub fn Plan.unpromised_memory(self) -> Int {
  @memory() - @least_sizes.sum() + @instruments.sum(each => Int(each.packet_size))
}

// How much of the computer's memory the stores take in a run with real packets.
pub fn Plan.ring_bytes(self) -> Int {
  var total = 0
  for index, each in @instruments { total += each.ring_slots(@sizes[index]) * each.packet_size }
  total
}

pub fn Plan.produced_bytes(self) -> Int {
  @instruments.sum(each => each.schedule.packet_count * each.packet_size)
}

pub fn Plan.end(self) -> Int {
  claim every each in @instruments { each.schedule.end() <= result }

  var end = @contacts.last()?.time.end else 0
  for instrument in @instruments { end = max(end, instrument.schedule.end()) }
  end
}
