fn bits_of(text: Str) -> List<Bool> {
  text.bytes.flat_map(byte => List.filled_by(8, i => ((byte >> (7 - i)) & 1) == 1))
}

test "the checksums match the published check values" {
  bits = bits_of("123456789")
  expect Checksum.crc16.of(bits) == 0x29b1

  // CRC-8/AUTOSAR and CRC-4/INTERLAKEN are these two, inverted at the end.
  expect Checksum.crc8.of(bits) == 0xdf ^ 0xff
  expect Checksum.crc4.of(bits) == 0xb ^ 0xf
}

test "flipping bits changes the checksum by their effects" (kind: Checksum, pairs: [(Bool, Bool)]) {
  var effects = List.filled(pairs.size, u16(0))
  kind.fill_effects(edit effects)

  var expected = kind.of(pairs.map(pair => pair.0))
  for position, (before, after) in pairs {
    if before != after { expected ^= effects[position] }
  }

  expect kind.of(pairs.map(pair => pair.1)) == expected
}

test "one flipped bit never passes" {
  var effects = List.filled(1000, u16(0))
  each(Checksum.all).fill_effects(edit effects)
  expect not effects.has(0)
}
