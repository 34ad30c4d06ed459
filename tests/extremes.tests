// Tables at the edges of what's allowed, through the public interface.
import mender { Bit, Codebook, Decoder, Header, Model, PairCount }
import ../core/toys { bits_of }
import ../support/link { lost_bit, undamaged, with_flips }
import ../support/tables {
  empty_table, even_parity_codebook, example_counts, example_table, fixed_width_table, letter,
}

test "255 letters, with moves of up to 64 bits and the largest counts" {
  size = each(8, 32)
  english = fixed_width_table(127, size, first: 128)
  codebook = Codebook.new(fixed_width_table(128, size), english, checksum: :crc16)
  counts = List.filled(3, PairCount { before: letter(0), letter: letter(254), count: 0xffff_ffff })
  var decoder = Decoder.new(Model.new(codebook, counts), 2 << 20, max_bits: 300)

  text = [0, 254, 128, 127, 254].map(number => "{letter(number)}").join("")
  packed = codebook.pack(text)
  flips = [0, 3 * size - 1, packed.bits.size - 1]
  bits = with_flips(undamaged(packed.bits, 255), flips, confidence: 20)

  :complete([reading]) = decoder.mend(packed.header, bits, 1) else panic("one reading")
  expect reading.text == text

  // The same bits in a frame, whose first header is lost.
  sent = codebook.pack_frame(text)
  header = sent[..(sent.size - bits.size) / 2]
  lost = header.map(_ => lost_bit)
  frame = lost + bits + undamaged(header, 255)
  expect decoder.mend_frame(frame, 1) is :complete([framed]) and framed.bits == sent
}

test "a letter may take four bytes, and be missing from the samples" {
  codebook = Codebook.new(example_table('א', 'ב'), example_table('a', '🙂'))
  packed = codebook.pack("אב 🙂a")
  expect packed.bits == bits_of("010110111100")
  expect packed.header == Header { letter_count: 5, checksum: 117 }

  var decoder = Decoder.new(Model.new(codebook, example_counts()), 1 << 20)
  outcome = decoder.mend(packed.header, undamaged(packed.bits, 40), 1)
  :complete([reading]) = outcome else panic("one reading")
  expect reading.text == "אב 🙂a" and reading.cost == 88
  expect reading.letters.map(letter => letter.start) == [0, 1, 3, 6, 11]
}

test "tables with no letters can only send an empty text" {
  codebook = Codebook.new(empty_table(), empty_table())
  var decoder = Decoder.new(Model.new(codebook, []), 10_000, max_bits: 8)
  header = codebook.pack("").header

  :complete([reading]) = decoder.mend(header, [], 5) else panic("one reading")
  expect reading.text == "" and reading.cost == 0

  bits = [Bit { value: true, confidence: 1 }]
  expect decoder.mend(header, bits, 5) == :complete([])
  expect decoder.mend(Header { ..header, letter_count: 1 }, bits, 5) == :complete([])

  for size in 0..=32 {
    outcome = decoder.mend_frame(List.filled(size, bits[0]), 5)
    expect outcome is :complete(readings) and readings.size == Int(size == 16)
  }
}

test "a checksum that no text can have ends the search when the memory does" {
  codebook = even_parity_codebook()
  var decoder = Decoder.new(Model.new(codebook, []), 200_000, max_bits: 200)
  header = codebook.pack("א".repeat(100)).header

  bits = List.filled(200, lost_bit)
  outcome = decoder.mend(Header { ..header, checksum: header.checksum ^ 1 }, bits, 1)
  expect outcome == :dropped_paths([], 800)
}
