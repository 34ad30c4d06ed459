// Prices the flips for all of an alphabet's moves at once, with vector instructions. It gives the
// same answers as `flip_cost`, which prices one move.
import ./codebook { Move, max_letters }
import ./received { Bit, cost_of_flips }

// How many letters are priced side by side.
internal const lanes = 16

// A cost for each letter. A move has 64 bits at most, so its flips' confidences fit in a u16.
internal type FlipCosts = [u16; max_letters + 1]

// For each bit of a group of moves, and each value that may have been received there, a lane is all
// ones if its move would flip that bit.
type Masks = [[u16; lanes]; 2]
type Group = List<Masks>

internal type FlipTable { groups: List<Group>, internal readonly moves: ProofOnly<List<Move>> }
  claim @moves.size <= max_letters and @groups.size == (@moves.size + lanes - 1) / lanes
  claim every letter, move in @moves { has_move(@groups[letter / lanes], letter % lanes, move) }

spec fn has_move(group: [Masks], lane: Int, move: Move) -> Bool {
  0 <= lane < lanes and move.size <= group.size and every i, masks in group {
    masks[0][lane] == (if i < move.size and move.bit(i) { 0xffff } else { 0 })
      and masks[1][lane] == (if i < move.size and not move.bit(i) { 0xffff } else { 0 })
  }
}

internal fn FlipTable.new(moves: [Move]) -> FlipTable {
  require moves.size <= max_letters
  claim result.moves == moves

  groups = List.filled_by(moves.size.ceil_div(lanes), number => {
    group_of(moves[number * lanes..].first_items(lanes))
  })

  FlipTable { groups, moves: proof_only(moves) }
}

fn group_of(moves: [Move]) -> Group {
  require moves.size <= lanes
  claim never panics
  claim every lane, move in moves { has_move(result, lane, move) }

  var longest = 0
  for move in moves { longest = max(longest, move.size) }
  List.filled_by(longest, i => [masks_of(moves, i, false), masks_of(moves, i, true)])
}

fn masks_of(moves: [Move], i: Size, received: Bool) -> [u16; lanes] {
  require moves.size <= lanes
  claim every lane, move in moves {
    result[lane] == if i < move.size and move.bit(i) != received { 0xffff } else { 0 }
  }

  var masks = [u16(0); lanes]
  for lane, move in moves {
    masks[lane] = if i < move.size and move.bit(i) != received { 0xffff } else { 0 }
  }

  masks
}

// Sets the cost of the flips that make the bits at `start` spell each move. A move that runs past
// their end is only charged for those that there are.
internal simd fn FlipTable.price(self, bits: [Bit], start: Size, edit costs: FlipCosts) {
  require start <= bits.size
  claim never panics
  claim every letter, move in @moves {
    if start + move.size <= bits.size { costs[letter] == cost_of_flips(bits, start, move.bits()) }
  }

  for number, group in @groups {
    var sums = [u16(0); lanes]
    for i, bit in bits[start..].first_items(group.size) {
      invariant every letter in number * lanes..min((number + 1) * lanes, @moves.size) {
        sums[letter - number * lanes] == charge(bits, start, @moves[letter], i)
      }

      sums = with_flips(sums, group[i][Int(bit.value)], bit.confidence)
      prove every letter in number * lanes..min((number + 1) * lanes, @moves.size) {
        sums[letter - number * lanes] == charge(bits, start, @moves[letter], i + 1)
      } by {
        charges_one_more(bits, start, @moves[letter], i)
        prove has_move(group, letter - number * lanes, @moves[letter])
      }
    }

    costs[number * lanes..(number + 1) * lanes].copy_from(sums)
  }
}

inline fn with_flips(take sums: [u16; lanes], masks: [u16; lanes], confidence: u8) -> [u16; lanes] {
  claim every lane in 0..lanes {
    result[lane] == sums[lane] +% (masks[lane] & u16(confidence))
  }

  for lane in 0..lanes { sums[lane] = sums[lane] +% (masks[lane] & u16(confidence)) }
  sums
}

// The cost of the flips in a move's first `count` bits.
spec fn charge(bits: [Bit], start: Int, move: Move, count: Int) -> Int {
  claim 0 <= result <= 255 * 64

  cost_of_flips(bits, start, move.bits()[..max(0, min(count, move.size))])
}

proof fn charges_one_more(bits: [Bit], start: Int, move: Move, i: Int) {
  require start >= 0, i >= 0, start + i < bits.size

  bit = bits[start + i]
  claim charge(bits, start, move, i + 1)
    == charge(bits, start, move, i)
      + if i < move.size and move.bit(i) != bit.value { Int(bit.confidence) } else { 0 }
}
