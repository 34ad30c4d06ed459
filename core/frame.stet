// A frame: the header, the packed bits, and the header again, so that one short fade can't take
// both copies. The header's size depends only on the number of packed bits, so a frame's length
// tells where its parts lie.
import ./checksum { Checksum }
import ./codebook { Header }
import ./received { BitCount }

// The layout, for claims. The count takes as many bits as the number of packed bits has digits.
pub spec fn frame_of(kind: Checksum, letter_count: Int, packed: [Bool]) -> [Bool] {
  header =
    digits(letter_count, digit_count(packed.size)) + digits(kind.value_for(packed), kind.width)
  header + packed + header
}

// The size of a frame that has that many packed bits.
pub spec fn frame_size_for(kind: Checksum, packed: Int) -> Int {
  packed + 2 * (digit_count(packed) + kind.width)
}

// A number's lowest `width` binary digits, highest first.
internal spec fn digits(number: Int, width: Int) -> [Bool] {
  decreases max(width, 0)
  claim result.size == max(width, 0)

  if width <= 0 { [] } else { digits(number / 2, width - 1) + [number % 2 == 1] }
}

internal spec fn digit_count(number: Int) -> Int {
  if 0 <= number <= Int.max_value() { number.bit_width() } else { 64 }
}

// Puts a copy of the header on each side of the packed bits.
internal fn framed(kind: Checksum, header: Header, packed: [Bool]) -> List<Bool> {
  proved require header.checksum == kind.value_for(packed)
  claim never panics
  claim terminates
  claim result == frame_of(kind, header.letter_count, packed)

  around =
    digits_of(header.letter_count, packed.size.bit_width()) + digits_of(header.checksum, kind.width)
  var frame = List<Bool>()
  frame.reserve(packed.size + 2 * around.size)
  frame.extend(around)
  frame.extend(packed)
  frame.extend(around)
  frame
}

// Returns the size of one copy of the header, in a frame that has that many packed bits.
internal fn header_size(kind: Checksum, packed: Size) -> Size { packed.bit_width() + kind.width }

internal fn frame_size(kind: Checksum, packed: BitCount) -> Size {
  claim result == frame_size_for(kind, packed)

  packed + 2 * header_size(kind, packed)
}

// Returns how many packed bits a frame of this size has, if any frame with up to `most` has it.
internal fn packed_size(kind: Checksum, size: Size, most: BitCount) -> BitCount? {
  proved require size <= frame_size_for(kind, most)
  claim never panics
  claim terminates
  claim if result is some(packed) { packed <= most and frame_size_for(kind, packed) == size }
  claim every packed: Int {
    if packed >= 0 and frame_size_for(kind, packed) == size {
      result is some(own) and own == packed
    }
  }

  for count_size in 0..most.bit_width() + 1 {
    invariant every other: Int {
      if other >= 0 and frame_size_for(kind, other) == size { digit_count(other) >= count_size }
    }

    packed = size - 2 * (count_size + kind.width)
    if packed >= 0 and packed.bit_width() == count_size { return packed }
  }

  none
}

fn digits_of(number: Size, width: Size) -> List<Bool> {
  claim result == digits(number, width)

  var bits = List.filled(width, false), rest = number
  for at in reverse 0..width {
    invariant bits.size == width and digits(number, width) == digits(rest, at) + bits[at..]

    bits[at] = rest % 2 == 1
    rest /= 2
  }

  bits
}
