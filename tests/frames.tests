// Frames, with the tables and samples of README.md's examples, through the public interface.
import mender { Codebook, Decoder, Header, Model, TooLong }
import ../core/toys { bits_of }
import ../support/calls { cheapest_lost, least_memory, ranked, readings_of }
import ../support/link { undamaged, with_flips, with_lost }
import ../support/tables { example_codebook, example_counts, example_model, example_table }
import ./example { example_decoder, frame, frame_with_lost_headers, mended }

test "a frame is the header, the packed bits and the header again" {
  expect example_codebook().pack_frame("אבא abba") == frame()
  expect example_codebook().pack_frame("אב") == bits_of("10 01101011 010 10 01101011")
  expect example_codebook().pack_frame("") == List.filled(16, true)
  expect example_codebook(:crc4).pack_frame("א") == bits_of("1 1101 0 1 1101")
  expect example_codebook(:crc16).pack_frame("a")
    == bits_of("001 1110111111010001 1110 001 1110111111010001")
}

test "the count takes as many bits as the number of packed bits has digits" {
  (count, digits) = each((15, "1111"), (16, "10000"), (65_536, "10000000000000000"))
  bits = example_codebook().pack_frame("א".repeat(count))
  expect bits.size == count + 2 * (digits.size + 8) and bits[..digits.size] == bits_of(digits)
}

test "a text that can't be packed can't be framed" {
  expect example_codebook().pack_frame("abc") fails :unknown_letter(2)
}

test "a reading has its whole frame, and its letters' positions count from the frame's start" {
  readings = mended(undamaged(frame(), 40), 2, max_bits: each(16, 2048))
  expect ranked(readings) == "112: אבא abba, 275: a bbaaba"
  expect readings[0].bits == frame()
    and readings[1].bits == example_codebook().pack_frame("a bbaaba")
  expect readings[0].letters.map(letter => letter.start) == [13, 14, 16, 17, 20, 24, 26, 28]
  expect readings[1].marked() == "[a] [bbaa]ba"
}

test "a count that's wrong in both headers is mended" {
  bits = with_flips(undamaged(frame(), 40), [4, 33], confidence: 10)
  readings = mended(bits, 2)
  expect ranked(readings) == "132: אבא abba, 295: a bbaaba" and readings[0].bits == frame()
}

test "one header is lost, and the other and the text are damaged" {
  bits = with_flips(undamaged(frame(), 40), [24, 41], confidence: 10)
  expect ranked(mended(with_lost(bits, 0, 13), 2)) == "132: אבא abba, 245: a bbaaba"
}

test "with both headers lost, readings differ in their number of characters" {
  readings = mended(frame_with_lost_headers(), 3)
  expect readings.map(reading => (reading.cost, reading.letters.size, reading.marked()))
    == [(112, 8, "א[בא] ab[ba]"), (150, 7, "א[ ] ab[ba]"), (151, 7, "א[בא] ab[ ]")]
}

test "every text whose frame has the received length is a candidate" {
  expect ranked(mended(undamaged(bits_of("10 01101011 010 10 01101011"), 40), 10))
    == "28: אב, 432: בא, 578: אאא, 622:  "
}

test "a frame's text may begin in English" {
  codebook = Codebook.new(example_table('א', 'ב'), example_table('a', 'b'), first: :english)
  sent = codebook.pack_frame("abba אבא")
  expect sent == bits_of("01000 10011010 0101001101110100 01000 10011010")

  var decoder = Decoder.new(Model.new(codebook, example_counts()), 1 << 20)
  bits = with_flips(undamaged(sent, 40), [14], confidence: 10)
  expect decoder.mend_frame(bits, 2) is :complete(readings)
    and ranked(readings) == "124: abba אבא, 303: abaaא א "
}

test "bits with a needless switch spell no text, though they have their checksum" {
  var decoder = example_decoder()
  header = Header { letter_count: 4, checksum: 30 }
  expect decoder.mend(header, undamaged(bits_of("0101111100"), 40), 5) == :complete([])

  bits = undamaged(bits_of("0100 00011110 0101111100 0100 00011110"), 40)
  expect ranked(mended(bits, 2)) == "291: א ba, 306: אבa "
}

test "bits that stop in the middle of a code spell no text, though they have their checksum" {
  bits = undamaged(bits_of("010 11110010 01011 010 11110010"), 40)
  expect ranked(mended(bits, 2)) == "276:  ב, 436: אa"
}

test "a length that no frame has gives no readings, and so does wanting none" {
  expect mended(undamaged(List.filled(each(0, 15, 17, 41), each(false, true)), 40), 3).is_empty()
  expect mended(undamaged(frame(), 40), 0).is_empty()
}

test "the shortest frame can only be the empty text" {
  expect ranked(mended(undamaged(List.filled(16, true), 40), 3, max_bits: each(0, 2048))) == "0: "
  expect ranked(mended(undamaged(List.filled(16, false), 40), 3)) == "640: "
}

test "the limit on bits counts packed bits" {
  (max_bits, too_many) = each((16, 43), (15, 40), (0, 17))
  var small = example_decoder(max_bits)
  bits = undamaged(List.filled(too_many, true), 40)
  expect small.mend_frame(bits, each(0, 2)) fails e
    and e == TooLong { bit_count: too_many, max_bits }
  expect small.mend_frame(bits[1..], 2) succeeds
}

test "the least memory has the text that was sent, or warns of it" {
  var small = example_decoder(16, least_memory(example_model(), 16))
  bits = with_flips(undamaged(frame(), 40), [4, 33], confidence: 10)
  outcome = small.mend_frame(bits, 2)
  expect cheapest_lost(outcome) <= 132 or ranked(readings_of(outcome)[..1]) == "132: אבא abba"
}
