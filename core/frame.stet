// A frame: the header, the packed bits, and the header again, so that one short fade can't take
// both copies. The header's size depends only on the number of packed bits, so a frame's length
// tells where its parts lie.
import ./checksum { Checksum }
import ./codebook { Header }

// The layout, for claims. The count takes as many bits as the number of packed bits has digits.
pub spec fn frame_of(kind: Checksum, letter_count: Int, packed: [Bool]) -> [Bool] {
  header =
    digits(letter_count, digit_count(packed.size)) + digits(kind.value_for(packed), kind.width)
  header + packed + header
}

// A number's lowest `width` binary digits, highest first.
internal spec fn digits(number: Int, width: Int) -> [Bool] {
  decreases max(width, 0)
  claim result.size == max(width, 0)

  if width <= 0 { [] } else { digits(number / 2, width - 1) + [number % 2 == 1] }
}

internal spec fn digit_count(number: Int) -> Int {
  if 0 <= number <= Int.max_value() { number.bit_width() } else { 64 }
}

// Puts a copy of the header on each side of the packed bits.
internal fn framed(kind: Checksum, header: Header, packed: [Bool]) -> List<Bool> {
  proved require header.checksum == kind.value_for(packed)
  claim never panics
  claim terminates
  claim result == frame_of(kind, header.letter_count, packed)

  around =
    digits_of(header.letter_count, packed.size.bit_width()) + digits_of(header.checksum, kind.width)
  var frame = List<Bool>()
  frame.reserve(packed.size + 2 * around.size)
  frame.extend(around)
  frame.extend(packed)
  frame.extend(around)
  frame
}

fn digits_of(number: Size, width: Size) -> List<Bool> {
  claim result == digits(number, width)

  var bits = List.filled(width, false), rest = number
  for at in reverse 0..width {
    invariant bits.size == width and digits(number, width) == digits(rest, at) + bits[at..]

    bits[at] = rest % 2 == 1
    rest /= 2
  }

  bits
}
