// Short CRCs over a string of bits, which needn't fill whole bytes.
//
// The register starts as all ones, takes the bits in order, and isn't reflected or inverted at the
// end. On whole bytes, highest bit first, crc16 is the one known as CRC-16/IBM-3740.
part proofs/checksum

// A wrong reading passes by chance about once in 2^width tries.
pub table Checksum | width: Int | polynomial: u16 {
  crc4             | 4          | 0x3
  crc8             | 8          | 0x2f
  crc16            | 16         | 0x1021
}

// The checksum of any bits, for claims.
pub spec fn Checksum.value_for(self, bits: [Bool]) -> u16 {
  claim result <= @largest()

  bit = bits.last() else return @largest()
  @step(@value_for(bits[..bits.size - 1]), bit)
}

// Returns the checksum of the bits.
pub fn Checksum.of(self, bits: [Bool]) -> u16 {
  claim result == @value_for(bits)

  @of_items(bits, bit => bit)
}

// Returns the checksum of the items' bits, without making a list of those.
internal fn Checksum.of_items<T>(self, items: [T], bit_of: pure fn(T) -> Bool) -> u16 {
  claim result == @value_for(items.map(item => bit_of(item)))

  var register = @largest()
  for item in items { register = @step(register, bit_of(item)) }
  register
}

// Returns the checksum of that many 0s.
internal fn Checksum.of_zeros(self, count: Size) -> u16 {
  claim result == @after_zeros(@largest(), count)

  var register = @largest()
  for done in 0..count {
    invariant register == @after_zeros(@largest(), done)

    register = @step(register, false)
  }

  register
}

// Returns the largest value that this checksum can have.
internal fn Checksum.largest(self) -> u16 { u16((1 << @width) - 1) }

// Sets each effect to what flipping that bit does to the checksum, in a message of effects.size
// bits. A CRC is linear, so flipping several bits changes it by the XOR of their effects.
internal fn Checksum.fill_effects(self, edit effects: [u16]) {
  claim every position, effect in effects { effect == @effect(effects.size - 1 - position) }

  var effect = @polynomial
  for position in reverse 0..effects.size {
    invariant effect == @effect(effects.size - position)

    effects[position] = effect
    effect = @step(effect, false)
  }
}

internal fn Checksum.step(self, register: u16, bit: Bool) -> u16 {
  is_top_set = (register >> (@width - 1)) == 1
  shifted = (register <<% 1) & @largest()
  if is_top_set != bit { shifted ^ @polynomial } else { shifted }
}
