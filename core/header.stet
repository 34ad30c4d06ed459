// What each header adds to a text's cost. One that's given separately is certain, so it's free and
// any other is impossible. A frame's may be damaged, so any header will do, at the cost of the
// flips that make both copies say so.
part proofs/header

import ./bounds { Letters }
import ./checksum { Checksum }
import ./codebook { Header }
import ./frame { digit_count, digits, frame_of }
import ./model { Cost, impossible }
import ./received { Bit, BitCount, cost_of_flips, flips_join, flips_shift }

// A checksum has 16 digits at most, and so has a BitCount.
const max_digits = 16

// No field costs more, since that's every digit flipped in both copies.
internal const dearest_field = 2 * 255 * max_digits

type DigitCount = Int where 0 <= it <= max_digits
type FieldCost = u32 where it <= dearest_field

// What a digit costs as a 0, and as a 1.
type DigitCost = u16 where it <= 2 * 255
type Digit = [DigitCost; 2]

// One of a header's two numbers. It's from `lowest` to `highest`, and none of those costs less than
// `least`. The first `size` digits are in use, highest first.
internal type Field {
  internal readonly lowest: BitCount,
  internal readonly highest: BitCount,
  internal readonly least: FieldCost = 0,
  digits: [Digit; max_digits] = [[0; 2]; max_digits],
  size: DigitCount = 0,
}
  claim @lowest <= @highest and has_least(@digits[..@size], @lowest, @highest, @least)

internal data HeaderCosts { count: Field, checksum: Field }

internal fn HeaderCosts.given(header: Header) -> HeaderCosts {
  proved require header.letter_count <= 0xffff
  claim never panics
  claim result.count.highest == header.letter_count and result.are_just(header)

  HeaderCosts {
    count: Field { lowest: header.letter_count, highest: header.letter_count },
    checksum: Field { lowest: header.checksum, highest: header.checksum },
  }
}

// Reads both headers of a frame whose `packed` bits can hold from `fewest` to `most` letters.
internal fn HeaderCosts.received(
  kind: Checksum,
  frame: [Bit],
  packed: BitCount,
  fewest: BitCount,
  most: BitCount,
) -> HeaderCosts {
  proved require frame.size == packed + 2 * (digit_count(packed) + kind.width) and fewest <= most
  claim never panics
  claim terminates
  claim result.count.highest == most and result.are_for(kind, frame, packed, fewest, most)

  size = packed.bit_width()
  second = size + kind.width + packed
  HeaderCosts {
    count: Field.received(frame, 0, second, size).within(fewest, most),
    checksum: Field.received(frame, size, second + size, kind.width),
  }
}

// Returns a cost that no header is below. Each adds its two fields' extras to that.
internal fn HeaderCosts.least(self) -> Cost { @count.least + @checksum.least }

internal fn HeaderCosts.letters(self) -> Letters {
  Letters { fewest: @count.lowest, most: @count.highest }
}

// Whether a text may have this header.
internal fn HeaderCosts.permits(self, header: Header) -> Bool {
  claim result == @allows(header.letter_count, header.checksum)

  max(@count.extra(header.letter_count), @checksum.extra(header.checksum)) < impossible
}

// Returns what the value costs beyond `least`, or `impossible` if the field can't have it.
internal inline fn Field.extra(self, value: Size) -> Cost {
  claim never panics
  claim terminates
  claim result == @extra_for(value)

  if not @lowest <= value <= @highest { return impossible }
  price(@digits[..@size], value) - @least
}

internal fn Field.is_certain(self) -> Bool { @lowest == @highest }

// Returns what it would cost to change every digit of a checksum. That's 0 if they were all lost,
// and at least `impossible` if it was given.
internal fn Field.certainty(self) -> Int { Int(@extra(0)) + @extra(0xffff) }

// Reads a number that was sent twice, from the bits `first` and `second` on.
fn Field.received(frame: [Bit], first: Size, second: Size, size: DigitCount) -> Field {
  proved require first + size <= frame.size and second + size <= frame.size
  claim never panics
  claim terminates
  claim result.lowest == 0 and result.highest == 0xffff
  claim result.is_for(frame, first, second, size)

  var costs: [Digit; max_digits] = [[0; 2]; max_digits], least = 0
  for at in 0..size {
    invariant 0 <= least <= 2 * 255 * at and least == least_of(costs[..at])

    costs[at] = digit_of(frame[first + at], frame[second + at])
    least += min(costs[at][0], costs[at][1])
  }

  proof digits_are_flips(costs[..size], frame, first, second)
  Field { lowest: 0, highest: 0xffff, least: u32(least), digits: costs, size }
}

fn digit_of(first: Bit, second: Bit) -> Digit {
  claim is_digit(result, first, second)

  var digit: Digit = [0; 2]
  digit[Int(not first.value)] += first.confidence
  digit[Int(not second.value)] += second.confidence
  digit
}

// Rules out all other values. If the received one is among those, every text pays for that, and
// raising `least` saves the search from looking for one that doesn't.
fn Field.within(self, lowest: BitCount, highest: BitCount) -> Field {
  proved require lowest <= highest
  claim never panics
  claim terminates
  claim result == Field { ..self, lowest, highest, least: result.least }

  var least = price(@digits[..@size], highest)
  for value in lowest..highest {
    invariant least <= cost_in(@digits[..@size], highest)
    invariant value > lowest or least == cost_in(@digits[..@size], highest)
    invariant every done in lowest..value { least <= cost_in(@digits[..@size], done) }

    least = min(least, price(@digits[..@size], value))
  }

  Field { ..self, lowest, highest, least }
}

inline fn price(costs: [Digit], value: Size) -> FieldCost {
  proved require costs.size <= max_digits
  claim never panics
  claim terminates
  claim result == cost_in(costs, value)

  var cost = u32(0), rest = value
  for digit in reverse costs {
    cost += digit[rest % 2]
    rest /= 2
  }

  cost
}
