// Why a checksum can be put together from the effects of its 1s.
part of checksum

// What a register becomes after that many 0s.
internal spec fn Checksum.after_zeros(self, register: u16, count: Int) -> u16 {
  claim if register <= @largest() { result <= @largest() }

  if count <= 0 { register } else { @step(@after_zeros(register, count - 1), false) }
}

// What a 1 does to the checksum, if that many bits come after it.
internal spec fn Checksum.effect(self, bits_after: Int) -> u16 {
  @after_zeros(@polynomial, bits_after)
}

// What some bits do to the checksum, if they start `room` bits before the message's end.
internal spec fn Checksum.effect_of(self, bits: [Bool], room: Int) -> u16 {
  bit = bits.last() else return 0
  @effect_of(bits[..bits.size - 1], room) ^ if bit { @effect(room - bits.size) } else { 0 }
}

internal proof fn effects_join(kind: Checksum, a: [Bool], b: [Bool], room: Int) {
  claim kind.effect_of(a + b, room) == kind.effect_of(a, room) ^ kind.effect_of(b, room - a.size)

  if b.size > 0 {
    effects_join(kind, a, b[..b.size - 1], room)
    prove (a + b)[..a.size + b.size - 1] == a + b[..b.size - 1]
  }
}

// Some bits, with 0s after them to fill the room, differ from all 0s by the bits' effects.
internal proof fn is_sum_of_effects(kind: Checksum, bits: [Bool], room: Int) {
  require bits.size <= room
  claim kind.after_zeros(kind.value_for(bits), room - bits.size)
    == kind.after_zeros(kind.largest(), room) ^ kind.effect_of(bits, room)

  if bits.last() is some(bit) {
    is_sum_of_effects(kind, bits[..bits.size - 1], room)
    bit_adds_effect(kind, kind.value_for(bits[..bits.size - 1]), bit, room - bits.size)
  }
}

proof fn bit_adds_effect(kind: Checksum, register: u16, bit: Bool, zeros: Int) {
  require register <= kind.largest(), zeros >= 0
  claim kind.after_zeros(kind.step(register, bit), zeros)
    == kind.after_zeros(register, zeros + 1) ^ if bit { kind.effect(zeros) } else { 0 }

  if zeros > 0 {
    bit_adds_effect(kind, register, bit, zeros - 1)
    step_is_linear(kind, kind.after_zeros(register, zeros), kind.effect(zeros - 1))
  }
}

proof fn step_is_linear(kind: Checksum, a: u16, b: u16) {
  require a <= kind.largest(), b <= kind.largest()
  claim kind.step(a ^ b, false) == kind.step(a, false) ^ kind.step(b, false)
}
