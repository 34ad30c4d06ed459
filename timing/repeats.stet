// Mends the longest frames that repeat a short pattern, with generous memory, and exits with 1 as
// soon as one takes longer than NOTES.md allows. Their paths run side by side from end to end, so a
// search that followed each path back would take minutes.
import mender { Bit, Codebook, Decoder, Model }
import random
import ../demo/language
import ../support/calls { readings_of }
import ../support/link { undamaged }
import ../support/stopwatch { timed }
import ../support/tables { example_model }

const max_bits = 65_535
const time_limit = 10s

fn main() -> u8 {
  zeros = List.filled(65_583, false)
  model = language.model(:crc16)
  spaces = model.codebook.pack_frame(" ".repeat(21_838))
  for megabytes in [32, 128] {
    is_quick = is_in_time("zeros", language.model(), megabytes, undamaged(zeros, 53), 1)
      and is_in_time("zeros, the example's", example_model(), megabytes, undamaged(zeros, 40), 1)
      and is_in_time("spaces", model, megabytes, undamaged(spaces, 53), 3)
    if not is_quick { return 1 }
  }

  var rng = random.new(1)
  for (tables, letters) in [
    (model, "אבהויל "),
    (model, "etao "),
    (example_model(:crc16), "אב "),
    (example_model(:crc16), "ab "),
  ] {
    for _ in 0..16 {
      (name, bits) = random_repeats(tables.codebook, letters.char_list(), edit rng)
      if not is_in_time(name, tables, 64, bits, 3) { return 1 }
    }
  }

  0
}

// Each copy of the header has a count of 16 bits and a crc16.
const header_size = 32

type Kind = sound_headers | wrong_headers | raw_bits

// Draws a frame that repeats a word, or a few bits that needn't spell anything.
fn random_repeats(codebook: Codebook, letters: [Char], edit rng: random.Rng) -> (Text, List<Bit>) {
  kind = Kind.all[rng.below(3)]
  confidence = u8([3, 53, 255, 255][rng.below(4)])
  if kind == :raw_bits {
    pattern = List.filled_by(rng.between(1, 6), _ => rng.chance(0.5))
    size = max_bits + 2 * header_size
    bits = List.filled_by(size, at => pattern[at % pattern.size])
    return ("{pattern}, confidence {confidence}", undamaged(bits, confidence))
  }

  word = List.filled_by(rng.between(1, 3), _ => "{letters[rng.below(letters.size)]}").join("")

  // Only the first copy needs a switch, and that has 32 bits at most.
  word_size = codebook.pack(word.repeat(2)).bits.size - codebook.pack(word).bits.size
  var bits = undamaged(codebook.pack_frame(word.repeat((max_bits - 32) / word_size)), confidence)
  if kind == :wrong_headers {
    for i in 0..header_size {
      for at in [i, bits.size - 1 - i] {
        bits[at] = Bit { value: not bits[at].value, confidence: 255 }
      }
    }
  }

  ("\"{word}\", {kind}, confidence {confidence}", bits)
}

// Whether a frame gives as many readings as were wanted, in time.
fn is_in_time(name: Str, model: Model, megabytes: Size, bits: [Bit], wanted: Size) -> Bool {
  var decoder = Decoder.new(model, megabytes << 20, max_bits)
  run = timed(() => decoder.mend_frame(bits, wanted))
  run.report("{name}, {megabytes} MB", time_limit) and readings_of(run.outcome).size == wanted
}
