// Mends the longest message and frame that the package allows, from nearly clean to entirely lost.
// It exits with 1 if an answer is wrong.
import mender { Decoder, Model }
import random
import ../demo/language
import ../demo/radio
import ../support/calls { least_memory, readings_of }
import ../support/link { add_headers, lost_bit, undamaged }
import ../support/stopwatch { timed }
import ../support/tables { text_of_size }

const max_bits = 65_535
const sentence = "see you at the station אני מגיע בעוד עשר דקות "

fn main() -> u8 {
  model = language.model(:crc16)
  text = text_of_size(model, sentence.repeat(319), max_bits)
  packed = model.codebook.pack(text)
  if packed.bits.size != max_bits { return 1 }

  var rng = random.new(1)
  lost = packed.bits.map(_ => lost_bit)
  flat = Model.new(model.codebook, [])

  for (name, each_model, bits) in [
    ("quiet", model, radio.transmit(packed.bits, 0.25, edit rng)),
    ("noisy", model, radio.transmit(packed.bits, 0.6, edit rng)),
    ("lost", model, lost),
    ("lost, with no statistics", flat, lost),
  ] {
    var decoder = Decoder.new(each_model, 4 << 20, max_bits)
    run = timed(() => decoder.mend(packed.header, bits, 2))
    readings = readings_of(run.outcome)
    Console.print("{name}: {bits.size} bits, {readings.size} readings in {run.time}")
    if name == "quiet" and readings.first()?.text != text { return 1 }
    if name != "quiet" and run.outcome is :complete(_) { return 1 }

    frame = add_headers(model.codebook.pack_frame(text), bits, :dead, edit rng)
    framed = readings_of(decoder.mend_frame(frame, 2))
    Console.print("{name}, framed: {frame.size} bits, {framed.size} readings")
    if framed.size != 2 or framed.any(reading => reading.bits.size != frame.size) { return 1 }
    if name == "quiet" and framed[0].cost > readings[0].cost { return 1 }

    // A margin of 0 leaves the best reading, and any that ties with it.
    ties = readings_of(decoder.mend_frame(frame, 2, margin: 0))
    if ties.is_empty() or ties.any(reading => reading.cost != framed[0].cost) { return 1 }
  }

  if undamaged_text_is_returned(model, text) { 0 } else { 1 }
}

// With the least memory and unsure bits, the search has no hope of finding it.
fn undamaged_text_is_returned(model: Model, text: Str) -> Bool {
  var decoder = Decoder.new(model, least_memory(model, max_bits), max_bits)
  packed = model.codebook.pack(text)
  bits = undamaged(packed.bits, 20)
  frame = undamaged(model.codebook.pack_frame(text), 20)
  [decoder.mend(packed.header, bits, 3), decoder.mend_frame(frame, 3)].all(outcome => {
    outcome is :dropped_paths(readings, _) and readings.any(reading => reading.text == text)
  })
}
