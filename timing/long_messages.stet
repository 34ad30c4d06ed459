// Mends messages and frames of about 60,000 bits, for each kind of table and of channel, with
// memory for a million paths. A search whose time grew with the length times the memory would take
// minutes, so it exits with 1 as soon as one is slow.
import mender { Bit, Codebook, Decoder, Model }
import random
import ../demo/language
import ../demo/radio
import ../support/link { undamaged }
import ../support/stopwatch { timed }
import ../support/tables { empty_table, fixed_width_table, letter }

// This is some ten times what the slowest search needs.
const time_limit = 5s

type Channel = soft_quiet | soft_noisy | hard_clean | hard_certain | hard_noisy | bursts | junk

fn main() -> u8 {
  var rng = random.new(1), frame_rng = random.new(2)
  demo = language.model(:crc16)
  sentences = "see you at the station אני מגיע בעוד עשר דקות ".repeat(300)

  for (name, model, text) in [
    ("the demo's tables", demo, sentences),
    ("no statistics", Model.new(demo.codebook, []), sentences),
    ("2 letters", even_model(2, 2), random_text(2, 30_000, edit rng)),
    ("255 letters", even_model(255, 8), random_text(255, 7500, edit rng)),
  ] {
    var decoder = Decoder.new(model, 32 << 20, max_bits: 65_535)
    packed = model.codebook.pack(text)
    for channel in Channel.all {
      bits = channel.transmit(packed.bits, edit rng)
      run = timed(() => decoder.mend(packed.header, bits, 3))
      if not run.report("{name}, {channel}", time_limit) { return 1 }
    }

    for channel in Channel.all {
      bits = channel.transmit(model.codebook.pack_frame(text), edit frame_rng)
      run = timed(() => decoder.mend_frame(bits, 3))
      if not run.report("{name}, {channel}, framed", time_limit) { return 1 }
    }
  }

  0
}

fn Channel.transmit(self, bits: [Bool], edit rng: random.Rng) -> List<Bit> {
  match self {
    :soft_quiet => radio.transmit(bits, 0.3, edit rng)
    :soft_noisy => radio.transmit(bits, 0.7, edit rng)
    :hard_clean => undamaged(bits, 53)
    :hard_certain => undamaged(bits, 255)
    :hard_noisy => bits.map(value => Bit { value: value != rng.chance(0.01), confidence: 53 })
    :bursts => List.filled_by(bits.size, i => {
      Bit { value: bits[i], confidence: if i % 500 < 20 { 0 } else { 53 } }
    })
    :junk => bits.map(_ => Bit { value: rng.chance(0.5), confidence: 255 })
  }
}

// Every letter is as likely as the rest, and has a code of `size` bits, so ties are everywhere.
fn even_model(count: Size, size: Int) -> Model {
  Model.new(Codebook.new(fixed_width_table(count, size), empty_table(), checksum: :crc16), [])
}

fn random_text(count: Size, size: Size, edit rng: random.Rng) -> Text {
  List.filled_by(size, _ => "{letter(rng.below(count))}").join("")
}
