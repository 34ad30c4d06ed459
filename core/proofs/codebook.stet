// Why it's enough to sort a table's codes and compare each with the one before, and why the moves
// are then a prefix code too.
part of codebook

proof fn order_is_ignored(a: [Text], b: [Text]) {
  require is_permutation(a, b)
  claim is_prefix_free(a) == is_prefix_free(b)
}

proof fn neighbors_suffice(codes: [Text]) {
  require every j in 0..codes.size {
    every i in 0..j { not codes[j].bytes.less(codes[i]) }
  }

  require every i in 1..codes.size { not codes[i].starts_with(codes[i - 1]) }
  claim is_prefix_free(codes)

  prove every j in 0..codes.size {
    every i in 0..j {
      not codes[j].starts_with(codes[i]) and not codes[i].starts_with(codes[j])
    }
  } by {
    // If a code started any later one, it would start the very next.
    start_is_shared(codes[i], codes[i + 1], codes[j])
  }
}

// What's sorted between a code and one that it starts, starts with it too.
proof fn start_is_shared(a: [u8], b: [u8], c: [u8]) {
  require not b.less(a), not c.less(b)
  claim if c.starts_with(a) or a.starts_with(c) { b.starts_with(a) }

  if a.size > 0 and b.size > 0 and c.size > 0 {
    less_past(b, a, 0)
    less_past(c, b, 0)
    if a[0] == b[0] and b[0] == c[0] {
      less_past(b, a, 1)
      less_past(c, b, 1)
      start_is_shared(a[1..], b[1..], c[1..])
    }
  }
}

proof fn moves_are_prefix_free(
  side: Side,
  alphabet: Alphabet,
  own: Table,
  other: Table,
  letters: [Char],
) {
  require own.is_valid(), other.is_valid(), letters.all_distinct(letter => letter)
  require side.follows(alphabet, own, other, letters)
  claim side.is_prefix_free()

  prove every i, long in side.moves {
    every j, short in side.moves {
      if long.starts_with(short) { i == j }
    }
  } by {
    moves_differ(own, other, letters[i], long, letters[j], short)
  }
}

spec fn Move.sends(self, letter: Char, own: Table, other: Table) -> Bool {
  (any code in own.codes { code.letter == letter and @spells(code.bits) })
    or any code in other.codes { code.letter == letter and @spells(own.switch + code.bits) }
}

proof fn moves_differ(own: Table, other: Table, a: Char, long: Move, b: Char, short: Move) {
  require own.is_valid(), other.is_valid(), long.starts_with(short)
  require long.sends(a, own, other), short.sends(b, own, other)
  claim a == b
}
