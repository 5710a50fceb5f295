// The memory of one store, in slots that each hold a packet. Its pointers are in store.stet.
import parallel
import ./packet { Identity, PacketSize, Source }
import ./spans { Span }

pub type Ring { source: Source, packet_size: PacketSize, slots: Int, memory: List<u8> }
  where slots >= 1

pub fn Ring.new(source: Source, packet_size: PacketSize, slots: Int) -> Ring {
  require slots >= 1

  Ring { source, packet_size, slots, memory: List.filled(slots * packet_size, u8(0)) }
}

fn Ring.offset(self, position: Int) -> Int { position % @slots * @packet_size }

// The work is mostly waiting for memory, so each core takes about this many bytes at a time.
const batch_bytes = 1 << 17

fn Ring.batch_packets(self) -> Int { batch_bytes / @packet_size }

// Writes a packet for each position, over whatever was in its slot.
pub fn Ring.record(edit self, positions: Span) {
  (source, size, batch_packets) = (@source, @packet_size, @batch_packets())
  var first = positions.start
  while first < positions.end {
    count = min(positions.end - first, @slots - first % @slots)  // This stops where the ring wraps.
    at = @offset(first)
    @memory[at..at + count * size].parallel_chunks(batch_packets * size, (start, edit batch) => {
      for i in 0..batch.size / size {
        identity = Identity { source, position: first + start / size + i }
        packet.write(identity, edit batch[i * size..(i + 1) * size])
      }
    })

    first += count
  }
}

// Reads packets out and passes them to the ground, which has to accept each as the packet that was
// recorded at its position. If the signal has faded, it has to reject each one.
pub fn Ring.downlink(self, positions: Span, is_faded: Bool) {
  batch_packets = @batch_packets()
  parallel.each_index(positions.size().ceil_div(batch_packets), batch => {
    first = positions.start + batch * batch_packets
    for position in first..min(first + batch_packets, positions.end) {
      expected: Identity? = if is_faded { none } else { Identity { source: @source, position } }
      if @received(position, is_faded) != expected {
        panic("the ground didn't get the packet that the store's pointers say it did")
      }
    }
  })
}

// What the ground makes of one slot's bytes. A fade flips one of their bits on the way.
fn Ring.received(self, position: Int, is_faded: Bool) -> Identity? {
  at = @offset(position)
  stored = @memory[at..at + @packet_size]
  if not is_faded { return packet.identify(stored) }

  var damaged = copy stored
  damaged[position % damaged.size] ^= 1
  packet.identify(damaged)
}
