// Why it's enough to sort a table's codes, and compare each with the one before.
part of codebook

proof fn order_is_ignored(a: [Text], b: [Text]) {
  require is_permutation(a, b)
  claim is_prefix_free(a) == is_prefix_free(b)
}

proof fn neighbors_suffice(codes: [Text]) {
  require every j in 0..codes.size {
    every i in 0..j { not codes[j].bytes.less(codes[i]) }
  }

  require every i in 1..codes.size { not codes[i].starts_with(codes[i - 1]) }
  claim is_prefix_free(codes)

  prove every j in 0..codes.size {
    every i in 0..j {
      not codes[j].starts_with(codes[i]) and not codes[i].starts_with(codes[j])
    }
  } by {
    // If a code started any later one, it would start the very next.
    start_is_shared(codes[i], codes[i + 1], codes[j])
  }
}

// What's sorted between a code and one that it starts, starts with it too.
proof fn start_is_shared(a: [u8], b: [u8], c: [u8]) {
  require not b.less(a), not c.less(b)
  claim if c.starts_with(a) or a.starts_with(c) { b.starts_with(a) }

  if a.size > 0 and b.size > 0 and c.size > 0 {
    less_past(b, a, 0)
    less_past(c, b, 0)
    if a[0] == b[0] and b[0] == c[0] {
      less_past(b, a, 1)
      less_past(c, b, 1)
      start_is_shared(a[1..], b[1..], c[1..])
    }
  }
}
