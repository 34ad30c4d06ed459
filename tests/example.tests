// The frame and the decoder of README.md's examples, for the tests of frames and margins.
import mender { Bit, BitCount, Decoder, Margin, Reading }
import ../core/toys { bits_of }
import ../support/link { undamaged, with_lost }
import ../support/tables { example_model }

// The frame of "אבא abba".
pub fn frame() -> List<Bool> { bits_of("01000 10000010 0100110111010100 01000 10000010") }

pub fn frame_with_lost_headers() -> List<Bit> {
  with_lost(with_lost(undamaged(frame(), 40), 0, 13), 29, 42)
}

pub fn example_decoder(max_bits: BitCount = 2048, memory: Size = 1 << 20) -> Decoder {
  Decoder.new(example_model(), memory, max_bits)
}

// Returns a frame's readings, which have to come with no warning.
pub fn mended(
  bits: [Bit],
  wanted: Size,
  margin: Margin? = none,
  max_bits: BitCount = 2048,
) -> List<Reading> {
  var own = example_decoder(max_bits)
  :complete(readings) = own.mend_frame(bits, wanted, margin) else panic("1 MB is plenty")
  readings
}
