// Why a header's cost is that of the flips in its two copies.
part of header

// What `extra` returns.
internal spec fn Field.extra_for(self, value: Int) -> Int {
  opaque

  claim if @lowest <= value <= @highest {
    0 <= result and result + @least <= dearest_field
  } else {
    result == impossible
  }

  claim if @lowest == value == @highest { result == 0 }

  if @lowest <= value <= @highest { cost_in(@digits[..@size], value) - @least } else { impossible }
}

internal spec fn HeaderCosts.allows(self, count: Int, checksum: Int) -> Bool {
  @count.extra_for(count) < impossible and @checksum.extra_for(checksum) < impossible
}

internal spec fn HeaderCosts.cost_for(self, count: Int, checksum: Int) -> Int {
  @least() + @count.extra_for(count) + @checksum.extra_for(checksum)
}

// Whether this header is free, and any other is impossible.
internal spec fn HeaderCosts.are_just(self, header: Header) -> Bool {
  @least() == 0
    and @count.lowest == header.letter_count == @count.highest
    and @checksum.lowest == header.checksum == @checksum.highest
}

// Whether they're the costs of a frame's headers.
internal spec fn HeaderCosts.are_for(
  self,
  kind: Checksum,
  frame: [Bit],
  packed: Int,
  fewest: Int,
  most: Int,
) -> Bool {
  size = digit_count(packed)
  second = size + kind.width + packed
  frame.size == second + size + kind.width
    and @count.lowest == fewest
    and @count.highest == most
    and @count.is_for(frame, 0, second, size)
    and @checksum.lowest == 0
    and @checksum.highest == 0xffff
    and @checksum.is_for(frame, size, second + size, kind.width)
}

// A text's flips in a whole frame are those in its packed bits, and its header's cost.
internal proof fn frame_adds_header(
  header: HeaderCosts,
  kind: Checksum,
  frame: [Bit],
  count: Int,
  packed: [Bool],
) {
  require header.are_for(kind, frame, packed.size, header.count.lowest, header.count.highest)
  require header.count.lowest <= count <= header.count.highest

  spec start = digit_count(packed.size) + kind.width
  claim cost_of_flips(frame, 0, frame_of(kind, count, packed))
    == cost_of_flips(frame[start..start + packed.size], 0, packed)
      + header.cost_for(count, kind.value_for(packed))

  spec a = digits(count, digit_count(packed.size))
  spec b = digits(kind.value_for(packed), kind.width)
  flips_join(frame, 0, a + b + packed, a + b)
  flips_join(frame, 0, a + b, packed)
  flips_join(frame, 0, a, b)
  flips_join(frame, start + packed.size, a, b)
  flips_shift(frame, start, start + packed.size, packed)
}

spec fn cost_in(costs: [Digit], value: Int) -> Int {
  claim 0 <= result <= 2 * 255 * costs.size

  digit = costs.last() else return 0
  cost_in(costs[..costs.size - 1], value / 2) + digit[Int(value % 2 == 1)]
}

spec fn least_of(costs: [Digit]) -> Int {
  digit = costs.last() else return 0
  least_of(costs[..costs.size - 1]) + min(digit[0], digit[1])
}

spec fn has_least(costs: [Digit], lowest: Int, highest: Int, least: Int) -> Bool {
  opaque

  (lowest != highest or least == cost_in(costs, lowest))
    and every value in lowest..=highest { least <= cost_in(costs, value) }
}

spec fn is_digit(digit: Digit, first: Bit, second: Bit) -> Bool {
  digit[0] == flip_to(false, first) + flip_to(false, second)
    and digit[1] == flip_to(true, first) + flip_to(true, second)
}

spec fn flip_to(value: Bool, bit: Bit) -> Int {
  if bit.value == value { 0 } else { bit.confidence }
}

spec fn Field.is_for(self, frame: [Bit], first: Int, second: Int, size: Int) -> Bool {
  @size == size and are_flips(@digits[..@size], frame, first, second)
}

spec fn are_flips(costs: [Digit], frame: [Bit], first: Int, second: Int) -> Bool {
  every value: Int {
    cost_in(costs, value)
      == cost_of_flips(frame, first, digits(value, costs.size))
        + cost_of_flips(frame, second, digits(value, costs.size))
  }
}

proof fn digits_are_flips(costs: [Digit], frame: [Bit], first: Int, second: Int) {
  require 0 <= first, first + costs.size <= frame.size
  require 0 <= second, second + costs.size <= frame.size
  require every at, digit in costs { is_digit(digit, frame[first + at], frame[second + at]) }
  claim are_flips(costs, frame, first, second)

  if costs.size > 0 {
    digits_are_flips(costs[..costs.size - 1], frame, first, second)
  }
}
