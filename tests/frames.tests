// Frames and margins, with the tables and samples of README.md's example, through the public
// interface.
import mender { Bit, BitCount, Decoder, Margin, Model, Reading, TooLong }
import ../core/toys { bits_of }
import ../support/calls { cheapest_lost, costs_of, least_memory, ranked, readings_of }
import ../support/link { lost_bit, undamaged, with_flips, with_lost }
import ../support/tables { example_codebook, example_model }

// The frame of "אבא abba".
fn frame() -> List<Bool> { bits_of("01000 10000010 0100110111010100 01000 10000010") }

test "a frame is the header, the packed bits and the header again" {
  expect example_codebook().pack_frame("אבא abba") == frame()
  expect example_codebook().pack_frame("אב") == bits_of("10 01101011 010 10 01101011")
  expect example_codebook().pack_frame("") == List.filled(16, true)
  expect example_codebook(:crc4).pack_frame("א") == bits_of("1 1101 0 1 1101")
  expect example_codebook(:crc16).pack_frame("a")
    == bits_of("001 1110111111010001 1110 001 1110111111010001")
}

test "the count takes as many bits as the number of packed bits has digits" {
  (count, digits) = each((15, "1111"), (16, "10000"), (65_536, "10000000000000000"))
  bits = example_codebook().pack_frame("א".repeat(count))
  expect bits.size == count + 2 * (digits.size + 8) and bits[..digits.size] == bits_of(digits)
}

test "a text that can't be packed can't be framed" {
  expect example_codebook().pack_frame("abc") fails :unknown_letter(2)
}

fn decoder(max_bits: BitCount = 2048, memory: Size = 1 << 20) -> Decoder {
  Decoder.new(example_model(), memory, max_bits)
}

fn frame_with_lost_headers() -> List<Bit> {
  with_lost(with_lost(undamaged(frame(), 40), 0, 13), 29, 42)
}

fn mended(bits: [Bit], wanted: Size, max_bits: BitCount = 2048) -> List<Reading> {
  var own = decoder(max_bits)
  :complete(readings) = own.mend_frame(bits, wanted) else panic("1 MB is plenty")
  readings
}

fn within(margin: Margin, bits: [Bit], wanted: Size) -> List<Reading> {
  var own = decoder()
  :complete(readings) = own.mend_frame(bits, wanted, margin) else panic("1 MB is plenty")
  readings
}

test "a reading has its whole frame, and its letters' positions count from the frame's start" {
  readings = mended(undamaged(frame(), 40), 2, max_bits: each(16, 2048))
  expect ranked(readings) == "112: אבא abba, 275: a bbaaba"
  expect readings[0].bits == frame()
    and readings[1].bits == example_codebook().pack_frame("a bbaaba")
  expect readings[0].letters.map(letter => letter.start) == [13, 14, 16, 17, 20, 24, 26, 28]
  expect readings[1].marked() == "[a] [bbaa]ba"
}

test "a count that's wrong in both headers is mended" {
  bits = with_flips(undamaged(frame(), 40), [4, 33], confidence: 10)
  readings = mended(bits, 2)
  expect ranked(readings) == "132: אבא abba, 295: a bbaaba" and readings[0].bits == frame()
}

test "one header is lost, and the other and the text are damaged" {
  bits = with_flips(undamaged(frame(), 40), [24, 41], confidence: 10)
  expect ranked(mended(with_lost(bits, 0, 13), 2)) == "132: אבא abba, 245: a bbaaba"
}

test "with both headers lost, readings differ in their number of characters" {
  readings = mended(frame_with_lost_headers(), 3)
  expect readings.map(reading => (reading.cost, reading.letters.size, reading.marked()))
    == [(112, 8, "א[בא] ab[ba]"), (150, 7, "א[ ] ab[ba]"), (151, 7, "א[בא] ab[ ]")]
}

test "every text whose frame has the received length is a candidate" {
  expect ranked(mended(undamaged(bits_of("10 01101011 010 10 01101011"), 40), 10))
    == "28: אב, 432: בא, 578: אאא, 622:  "
}

test "a length that no frame has gives no readings, and so does wanting none" {
  expect mended(undamaged(List.filled(each(0, 15, 17, 41), each(false, true)), 40), 3).is_empty()
  expect mended(undamaged(frame(), 40), 0).is_empty()
}

test "the shortest frame can only be the empty text" {
  expect ranked(mended(undamaged(List.filled(16, true), 40), 3, max_bits: each(0, 2048))) == "0: "
  expect ranked(mended(undamaged(List.filled(16, false), 40), 3)) == "640: "
}

test "the limit on bits counts packed bits" {
  (max_bits, too_many) = each((16, 43), (15, 40), (0, 17))
  var small = decoder(max_bits)
  bits = undamaged(List.filled(too_many, true), 40)
  expect small.mend_frame(bits, each(0, 2)) fails e
    and e == TooLong { bit_count: too_many, max_bits }
  expect small.mend_frame(bits[1..], 2) succeeds
}

test "the least memory has the text that was sent, or warns of it" {
  var small = decoder(16, least_memory(example_model(), 16))
  bits = with_flips(undamaged(frame(), 40), [4, 33], confidence: 10)
  outcome = small.mend_frame(bits, 2)
  expect cheapest_lost(outcome) <= 132 or ranked(readings_of(outcome)[..1]) == "132: אבא abba"
}

test "a margin keeps a reading that costs exactly that much more than the first" {
  (margin, expected) = each((112, "122: אבא abba"), (113, "122: אבא abba, 235: a bbaaba"))
  packed = example_codebook().pack("אבא abba")
  var own = decoder()
  bits = with_flips(undamaged(packed.bits, 40), [11], confidence: 10)
  outcome = own.mend(packed.header, bits, wanted: 2, margin: margin)
  expect outcome is :complete(readings) and ranked(readings) == expected
}

test "a frame's margin covers texts of every count, and only those that it keeps are compared" {
  bits = frame_with_lost_headers()
  (margin, expected) = each(
    (37, "112: אבא abba"),
    (38, "112: א[בא] abba, 150: א[ ] abba"),
    (39, "112: א[בא] ab[ba], 150: א[ ] ab[ba], 151: א[בא] ab[ ]"),
  )
  expect within(margin, bits, 10).map(reading => "{reading.cost}: {reading.marked()}").join(", ")
    == expected
}

test "the number that's wanted still caps the list" {
  bits = frame_with_lost_headers()
  wanted = each(0..=2)
  expect costs_of(within(1000, bits, wanted)) == [112, 150][..wanted]
}

test "no margin is too large" {
  bits = undamaged(example_codebook().pack_frame("אב"), 40)
  expect ranked(within(404, bits, 10)) == "28: אב, 432: בא"
  expect ranked(within(550, bits, 10)) == "28: אב, 432: בא, 578: אאא"
  huge = each(1 << 30, 1 << 32, Int.max_value() - 28, Int.max_value())
  expect ranked(within(huge, bits, 10)) == "28: אב, 432: בא, 578: אאא, 622:  "
}

test "a margin of 0 gives the readings that tie for best" {
  var flat = Decoder.new(Model.new(example_codebook(), []), 1 << 20)
  (wanted, count) = each((10, 5), (3, 3))
  bits = List.filled(28, lost_bit)
  :complete(readings) = flat.mend_frame(bits, wanted, margin: 0) else panic("1 MB is plenty")
  expect readings.size == count and Set.of(readings.map(reading => reading.text)).size == count
  for reading in readings {
    expect reading.cost == 36 and ["  ", "ab", "ba", "אb", "בa"].has(reading.text)
  }
}

test "a margin counts from the first reading, however dear, and there may be none" {
  expect ranked(within(0, undamaged(List.filled(16, false), 40), 3)) == "640: "
  expect within(0, undamaged(List.filled(41, each(false, true)), 40), 3).is_empty()
}
