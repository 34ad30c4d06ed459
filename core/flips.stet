// Prices the flips for all of an alphabet's moves at once, with vector instructions. It gives the
// same answers as `flip_cost`, which prices one move.
import ./codebook { Move, max_letters }
import ./received { Bit }

// How many letters are priced side by side.
internal const lanes = 16

// A cost for each letter. A move has 64 bits at most, so its flips' confidences fit in a u16.
internal type FlipCosts = [u16; max_letters + 1]

// For each bit of a group of moves, and each value that may have been received there, a lane is all
// ones if its move would flip that bit.
type Group = List<[[u16; lanes]; 2]>

internal type FlipTable { groups: List<Group> }

internal fn FlipTable.new(moves: [Move]) -> FlipTable {
  FlipTable { groups: moves.chunks(lanes).map(group_of) }
}

fn group_of(moves: [Move]) -> Group {
  var group = Group()
  for lane, move in moves {
    group.grow_to(move.size, [[0; lanes]; 2])
    for i in 0..move.size { group[i][Int(not move.bit(i))][lane] = 0xffff }
  }

  group
}

// Sets the cost of the flips that make `bits` begin with each move. A move that's longer than
// `bits` is only charged for those that there are.
internal simd fn FlipTable.price(self, bits: [Bit], edit costs: FlipCosts) {
  for number, group in @groups {
    var sums = [u16(0); lanes]
    for i, bit in bits.first_items(group.size) {
      masks = group[i][Int(bit.value)]
      for lane in 0..lanes {
        sums[lane] = sums[lane] +% (masks[lane] & u16(bit.confidence))
      }
    }

    costs[number * lanes..(number + 1) * lanes].copy_from(sums)
  }
}
