// A message as it arrived, and what it costs to read its bits another way.
import ./codebook { Move }

// A received bit, and what it costs to say that it was flipped, in eighths of a bit. If the chance
// that it's wrong is p, that's 8 log2((1 - p) / p): 25 for one in ten, and 53 for one in a hundred.
// A bit that was lost altogether has a confidence of 0, and either value.
pub data Bit { value: Bool, confidence: u8 }

// Positions are stored as u16s, which also keeps the cost of any path far below `impossible`.
pub type BitCount = Int where 0 <= it <= 0xffff

// Whether the received bits from `start` on begin with just these.
pub spec fn arrived_as(received: [Bit], start: Int, bits: [Bool]) -> Bool {
  0 <= start <= received.size - bits.size
    and every i, value in bits { received[start + i].value == value }
}

// The confidences of the received bits that differ from `bits`, which begin at `start`.
pub spec fn cost_of_flips(received: [Bit], start: Int, bits: [Bool]) -> Int {
  claim 0 <= result <= 255 * bits.size

  value = bits.last() else return 0
  before = cost_of_flips(received, start, bits[..bits.size - 1])
  bit = received.get(start + bits.size - 1) else return before
  if bit.value == value { before } else { before + bit.confidence }
}

internal proof fn flips_join(received: [Bit], start: Int, a: [Bool], b: [Bool]) {
  claim cost_of_flips(received, start, a + b)
    == cost_of_flips(received, start, a) + cost_of_flips(received, start + a.size, b)

  if b.size > 0 { flips_join(received, start, a, b[..b.size - 1]) }
}

// Only the received bits in their own places matter.
internal proof fn flips_shift(received: [Bit], from: Int, to: Int, bits: [Bool]) {
  require 0 <= from, from + bits.size <= to <= received.size
  claim cost_of_flips(received, from, bits) == cost_of_flips(received[from..to], 0, bits)

  if bits.size > 0 { flips_shift(received, from, to, bits[..bits.size - 1]) }
}

// Returns the cost of the flips that make the bits spell a move, starting at `position`.
internal fn flip_cost(bits: [Bit], position: Size, move: Move) -> Int {
  require position + move.size <= bits.size
  claim result == cost_of_flips(bits, position, move.bits())

  var cost = 0
  for i in 0..move.size {
    bit = bits[position + i]
    if bit.value != move.bit(i) { cost += bit.confidence }
  }

  cost
}
