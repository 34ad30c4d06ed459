// A message as it arrived, and what it costs to read its bits another way.
import ./codebook { Move }

// A received bit, and what it costs to say that it was flipped, in eighths of a bit. If the chance
// that it's wrong is p, that's 8 log2((1 - p) / p): 25 for one in ten, and 53 for one in a hundred.
// A bit that was lost altogether has a confidence of 0, and either value.
pub data Bit { value: Bool, confidence: u8 }

// Positions are stored as u16s, which also keeps the cost of any path far below `impossible`.
pub type BitCount = Int where 0 <= it <= 0xffff

// Returns the cost of the flips that make the bits spell a move, starting at `position`.
internal fn flip_cost(bits: [Bit], position: Size, move: Move) -> Int {
  require position + move.size <= bits.size

  var cost = 0
  for i in 0..move.size {
    bit = bits[position + i]
    if bit.value != move.bit(i) { cost += bit.confidence }
  }

  cost
}
