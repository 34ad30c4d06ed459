test "a frame's length tells how many packed bits it has" {
  kind = each(Checksum.all)
  var sizes = Map<Int, Int>()
  sizes[2 * kind.width] = 0
  for packed in 1..=0xffff {
    sizes[packed + 2 * (packed.to_radix(2, 0).size + kind.width)] = packed
  }

  for size in 0..=frame_size(kind, 0xffff) {
    expect (packed_size(kind, size, 0xffff) else -1) == (sizes.get(size) else -1)
  }
}
