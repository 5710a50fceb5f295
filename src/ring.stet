// The memory of one store, in slots that each hold a packet. Its pointers are in store.stet.
import ./packet { Identity, PacketSize, Source }
import ./spans { Span }

pub type Ring { source: Source, packet_size: PacketSize, slots: Int, memory: List<u8> }
  where slots >= 1

pub fn Ring.new(source: Source, packet_size: PacketSize, slots: Int) -> Ring {
  require slots >= 1

  Ring { source, packet_size, slots, memory: List.filled(slots * packet_size, u8(0)) }
}

fn Ring.offset(self, position: Int) -> Int { position % @slots * @packet_size }

// Writes a packet for each position, over whatever was in its slot.
pub fn Ring.record(edit self, positions: Span) {
  for position in positions.start..positions.end {
    at = @offset(position)
    packet.write(Identity { source: @source, position }, edit @memory[at..at + @packet_size])
  }
}

// Reads a packet out and passes it to the ground, with one bit flipped if the signal has faded.
// Returns whether the ground accepts it.
pub fn Ring.downlink(self, position: Int, is_faded: Bool) -> Bool {
  require position >= 0

  at = @offset(position)
  stored = @memory[at..at + @packet_size]
  if is_faded {
    var damaged = copy stored
    damaged[position % damaged.size] ^= 1
    return packet.identify(damaged) is not none
  }

  if packet.identify(stored) != Identity { source: @source, position } {
    panic("a slot doesn't hold the packet that the store's pointers say it does")
  }

  true
}
