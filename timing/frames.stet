// Times frames with the demo's tables and 4 MB, and exits with 1 if they're slower than NOTES.md
// allows.
import mender { Bit, Checksum, Decoder, Model }
import random
import ../demo/language
import ../demo/radio
import ../support/calls { readings_of }
import ../support/link { add_headers, lost_bit, undamaged }
import ../support/stopwatch { timed }
import ../support/tables { text_of_size }

const sentence = "see you at the station אני מגיע בעוד עשר דקות "

type Damage = undamaged | noisy_bits | lost_headers | wrong_headers | lost_text | lost_bits | junk

fn main() -> u8 {
  for checksum in Checksum.all {
    model = language.model(checksum)
    if not everyday_frames_keep_up(model, checksum) { return 1 }
    if not long_frames_are_in_time(model, "{checksum}") { return 1 }
    if not long_frames_are_in_time(Model.new(model.codebook, []), "{checksum}, no statistics") {
      return 1
    }
  }

  if margin_saves_time() { 0 } else { 1 }
}

// A frame and its message take turns, so that a busy machine slows both alike.
fn everyday_frames_keep_up(model: Model, checksum: Checksum) -> Bool {
  var decoder = Decoder.new(model, 4 << 20), rng = random.new(1)
  packed = model.codebook.pack(sentence)
  sent = model.codebook.pack_frame(sentence)
  wanted = if checksum == :crc16 { 1 } else { 3 }

  var separate = 0s, framed = 0s
  for _ in 0..1000 {
    bits = radio.transmit(packed.bits, 0.5, edit rng)
    frame = add_headers(sent, bits, :noisy(0.5), edit rng)
    separate += timed(() => decoder.mend(packed.header, bits, wanted)).time
    framed += timed(() => decoder.mend_frame(frame, wanted)).time
  }

  Console.print("{checksum}: 1,000 messages in {separate}, and their frames in {framed}")
  framed <= separate * 3
}

// About 0.6% of the bits are flipped.
fn margin_saves_time() -> Bool {
  var decoder = Decoder.new(language.model(:crc16), 4 << 20), rng = random.new(1)
  sent = decoder.model.codebook.pack_frame(sentence)

  var without = 0s, within = 0s
  for _ in 0..300 {
    frame = radio.transmit(sent, 0.4, edit rng)
    without += timed(() => decoder.mend_frame(frame, 3)).time
    within += timed(() => decoder.mend_frame(frame, 3, margin: 40)).time
  }

  Console.print("300 frames with no margin in {without}, and with one of 40 in {within}")
  within * 5 <= without
}

fn long_frames_are_in_time(model: Model, name: Str) -> Bool {
  var decoder = Decoder.new(model, 4 << 20), rng = random.new(1)
  text = text_of_size(model, sentence.repeat(9), 2048)
  sent = model.codebook.pack_frame(text)
  for damage in Damage.all {
    bits = damage.apply(sent, (sent.size - 2048) / 2, edit rng)
    run = timed(() => decoder.mend_frame(bits, 3))
    is_right = run.report("{name}, {damage}", 2s) and readings_of(run.outcome).size == 3
    if not is_right { return false }
  }

  true
}

fn Damage.apply(self, sent: [Bool], header_size: Size, edit rng: random.Rng) -> List<Bit> {
  if self == :noisy_bits { return radio.transmit(sent, 0.6, edit rng) }
  List.filled_by(sent.size, at => {
    is_header = at < header_size or at >= sent.size - header_size
    match (self, is_header) {
      (:lost_bits, _) | (:lost_headers, true) | (:lost_text, false) => lost_bit
      (:wrong_headers, true) => Bit { value: not sent[at], confidence: 255 }
      (:junk, _) => Bit { value: rng.chance(0.5), confidence: 255 }
      else => Bit { value: sent[at], confidence: 40 }
    }
  })
}
