test "only the bits that differ from the move are paid for" {
  bits = [
    Bit { value: true, confidence: 1 },
    Bit { value: true, confidence: 20 },
    Bit { value: false, confidence: 255 },
    Bit { value: false, confidence: 40 },
  ]

  expect flip_cost(bits, 1, Move { pattern: 0b001, size: 3, next: :hebrew }) == 0
  expect flip_cost(bits, 1, Move { pattern: 0b010, size: 3, next: :hebrew }) == 275
}
