// Checks that a long message is mended in good time. It exits with 1 if it isn't.
import mender { Bit, Decoder }
import ../demo/language

// This is some ten times what the slowest search needs.
const time_limit = 5s

fn main() -> u8 {
  model = language.model(:crc16)
  text = "see you at the station אני מגיע בעוד עשר דקות ".repeat(300)
  packed = model.codebook.pack(text)
  bits = packed.bits.map(value => Bit { value, confidence: 53 })

  var decoder = Decoder.new(model, 32 << 20, max_bits: 65_535)
  start = Clock.monotonic()
  _ = decoder.mend(packed.header, bits, 2)
  time = Clock.monotonic() - start
  Console.print("{bits.size} bits in {time}")
  if time > time_limit { 1 } else { 0 }
}
