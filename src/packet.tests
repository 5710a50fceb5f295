fn packet_of(identity: Identity, size: Int) -> List<u8> {
  var bytes = List.filled(size, u8(0))
  write(identity, edit bytes)
  bytes
}

test "the headers, worked by hand" {
  bytes = packet_of(Identity { source: 0x123, position: 0x1_4005 }, 300)
  expect bytes[..14] == [0x09, 0x23, 0xc0, 0x05, 0x01, 0x25, 0, 0, 0, 0, 0, 0x01, 0x40, 0x05]
}

test "the ground reads back a packet's identity" (identity: Identity) {
  expect identify(packet_of(identity, each(min_size, 19, 26, 1115, max_size))) == identity
}

test "the ground rejects a packet with any bit flipped, or that's cut short" {
  intact = packet_of(Identity { source: 7, position: 99 }, 45)
  for bit in 0..intact.size * 8 {
    var damaged = copy intact
    damaged[bit / 8] ^= u8(1) << (bit % 8)
    expect identify(damaged) is none
  }

  for size in 0..intact.size { expect identify(intact[..size]) is none }
}
