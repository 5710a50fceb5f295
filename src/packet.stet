// The bytes of a packet, which is a CCSDS space packet. Numbers are big-endian.
//
//   2 bytes   version 0, telemetry, a flag for the secondary header, and the 11-bit source (APID)
//   2 bytes   flags that say it's unsegmented, and the low 14 bits of its position
//   2 bytes   its size, less 7
//   8 bytes   the secondary header: its whole position in the store
//   the rest  made-up instrument data, which differs from packet to packet
//   4 bytes   a CRC-32C of all that comes before
import crc
import splitmix

const header_size = 14
const checksum_size = 4

pub const min_size = header_size + checksum_size
pub const max_size = 65_542    // This is the most that the size field can hold.
pub const source_count = 2047  // CCSDS keeps the last APID for idle packets.

pub type PacketSize = Int where min_size <= it <= max_size
pub type Source = Int where 0 <= it < source_count
pub data Identity { source: Source, position: Int } where position >= 0

const has_secondary_header = 0x0800
const unsegmented = 0xc000

// Fills all of `bytes` with a packet.
pub fn write(identity: Identity, edit bytes: [u8]) {
  require min_size <= bytes.size <= max_size

  bytes.store_be16(0, u16(has_secondary_header + identity.source))
  bytes.store_be16(2, u16(unsegmented + identity.position % (1 << 14)))
  bytes.store_be16(4, u16(bytes.size - 7))
  bytes.store_be64(6, u64(identity.position))

  end = bytes.size - checksum_size
  seed = splitmix.mix(u64(identity.position) ^ (u64(identity.source) << 52))
  make_up_data(seed, edit bytes[header_size..end])
  bytes.store_be32(end, crc.crc32c(0, bytes[..end]))
}

simd fn make_up_data(seed: u64, edit data: [u8]) {
  var word = seed
  for i in 0..data.size / 8 {
    data.store_le64(i * 8, word)
    word = word +% splitmix.increment
  }

  for i in data.size / 8 * 8..data.size {
    data[i] = u8.wrap(word)
    word >>= 8
  }
}

// The ground's check. Returns none if the packet is damaged.
pub fn identify(bytes: [u8]) -> Identity? {
  if bytes.size < min_size or Int(bytes.load_be16(4)) != bytes.size - 7 { return none }
  end = bytes.size - checksum_size
  if bytes.load_be32(end) != crc.crc32c(0, bytes[..end]) { return none }

  source = try Source.of(Int(bytes.load_be16(0)) - has_secondary_header)
  Identity { source, position: try Int.of(bytes.load_be64(6)) }
}
