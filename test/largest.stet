// Mends the longest message that the package allows, from nearly clean to entirely lost. It exits
// with 1 if an answer is wrong.
import mender { Bit, Decoder, Model }
import random
import ../demo/language
import ../demo/radio

const max_bits = 65_535

fn main() -> u8 {
  model = language.model(:crc16)
  text = longest_text(model)
  packed = model.codebook.pack(text)
  if packed.bits.size != max_bits { return 1 }

  var rng = random.new(1)
  lost = packed.bits.map(_ => Bit { value: false, confidence: 0 })
  flat = Model.new(model.codebook, [])

  for (name, each_model, bits) in [
    ("quiet", model, radio.transmit(packed.bits, 0.25, edit rng)),
    ("noisy", model, radio.transmit(packed.bits, 0.6, edit rng)),
    ("lost", model, lost),
    ("lost, with no statistics", flat, lost),
  ] {
    var decoder = Decoder.new(each_model, 4 << 20, max_bits)
    start = Clock.monotonic()
    outcome = decoder.mend(packed.header, bits, 2)
    time = Clock.monotonic() - start
    readings = match outcome {
      :complete(readings) | :dropped_paths(readings, _) => readings
    }

    Console.print("{name}: {bits.size} bits, {readings.size} readings in {time}")
    if name == "quiet" and readings.first()?.text != text { return 1 }
    if name != "quiet" and outcome is :complete(_) { return 1 }
  }

  0
}

// Repeats a sentence, and then fills up with spaces of 3 bits and letters of 4.
fn longest_text(model: Model) -> Text {
  text = "see you at the station אני מגיע בעוד עשר דקות ".repeat(319)
  left = max_bits - model.codebook.pack(text).bits.size
  text + "א".repeat(left % 3) + " ".repeat(left / 3 - left % 3)
}
