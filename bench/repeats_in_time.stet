// Mends the longest frames that repeat a short pattern, with generous memory, and exits with 1 as
// soon as one takes longer than NOTES.md allows. Their paths run side by side from end to end, so a
// search that followed each path back would take minutes.
import mender { Bit, Checksum, Code, Codebook, Decoder, Model, Table }
import ../demo/language

const max_bits = 65_535
const time_limit = 10s

fn main() -> u8 {
  zeros = List.filled(65_583, false)
  model = language.model(:crc16)
  spaces = model.codebook.pack_frame(" ".repeat(21_838))
  for megabytes in [32, 128] {
    is_quick = is_in_time("zeros", language.model(), megabytes, received(zeros, 53), 1)
      and is_in_time("zeros, the example's", example(:crc8), megabytes, received(zeros, 40), 1)
      and is_in_time("spaces", model, megabytes, received(spaces, 53), 3)
    if not is_quick { return 1 }
  }

  0
}

// Whether a frame gives as many readings as were wanted, in time.
fn is_in_time(name: Str, model: Model, megabytes: Size, bits: [Bit], wanted: Size) -> Bool {
  var decoder = Decoder.new(model, megabytes << 20, max_bits)
  start = Clock.monotonic()
  outcome = decoder.mend_frame(bits, wanted)
  time = Clock.monotonic() - start
  Console.print("{name}, {megabytes} MB: {time}")
  match outcome {
    :complete(readings) | :dropped_paths(readings, _) =>
      time < time_limit and readings.size == wanted
  }
}

fn received(bits: [Bool], confidence: u8) -> List<Bit> {
  bits.map(value => Bit { value, confidence })
}

fn code(letter: Char, bits: Str) -> Code { Code { letter, bits } }

// The tables and samples of README.md's examples.
fn example(checksum: Checksum) -> Model {
  hebrew = Table { codes: [code('א', "0"), code('ב', "10"), code(' ', "110")], switch: "111" }
  english = Table { codes: [code('a', "0"), code('b', "10"), code(' ', "110")], switch: "111" }
  codebook = Codebook.new(hebrew, english, checksum: checksum)
  Model.new(codebook, mender.count_pairs(["אבא בא", "abba baba"]))
}
