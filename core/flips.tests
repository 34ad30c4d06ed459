import ./received { flip_cost }

type MoveSize = u8 where 1 <= it <= 64

test "each move costs what it does alone" (codes: [(u64, MoveSize)], bits: [Bit; 64]) {
  moves =
    codes.first_items(max_letters).map(((pattern, size)) => Move { pattern, size, next: :hebrew })
  var costs: FlipCosts = [1; max_letters + 1]
  FlipTable.new(moves).price(bits, 0, edit costs)
  for letter, move in moves { expect costs[letter] == flip_cost(bits, 0, move) }
}

test "the most letters and the dearest flips fit" {
  moves = List.filled(max_letters, Move { pattern: 0, size: 64, next: :hebrew })
  var costs: FlipCosts = [0; max_letters + 1]
  FlipTable.new(moves).price([Bit { value: true, confidence: 255 }; 64], 0, edit costs)
  expect costs[..max_letters].all(cost => cost == 64 * 255)
}
