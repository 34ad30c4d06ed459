// The allowance against what's really asked of the heap, through the public interface.
import mender { Bit, BitCount, Checksum, Codebook, Decoder, Model, Outcome, TooLittleMemory }
import random
import sim
import ../demo/language
import ../demo/radio
import ../support/calls { least_memory, readings_of }
import ../support/link { Link }
import ../support/tables { even_parity_codebook, fixed_width_table }

// The queue's buckets are inside the Decoder itself, so they're in the allowance but not the heap.
const inline_bytes = 1024

// Some is kept back for short lists, and each share of the rest is rounded down to whole items.
const most_unused = 140

// The model is moved in, so that no copy of it is counted.
fn bytes_for_decoder(model: Model, memory: Size, max_bits: BitCount) -> Int {
  var own: Model? = copy model, decoder: Decoder? = none
  allocated = sim.bytes_allocated(() => {
    decoder = Decoder.new(own.take() else panic("it's taken once"), memory, max_bits)
  })

  expect decoder is not none
  allocated + inline_bytes
}

// Both tables have `count` letters, with codes of `size` bits.
fn model_of(count: Size, size: Int, checksum: Checksum) -> Model {
  english = fixed_width_table(count, size, first: count)
  Model.new(Codebook.new(fixed_width_table(count, size), english, checksum: checksum), [])
}

test "a decoder takes its allowance and no more" {
  (count, size) = each((0, 1), (3, 2), (127, 32))
  model = model_of(count, size, each(Checksum.all))
  max_bits = each(0, 1, 300, 65_535)
  least = least_memory(model, max_bits)
  for spare in [0, 1, 191, 10_007, 1 << 20] {
    used = bytes_for_decoder(model, least + spare, max_bits)
    expect least + spare - most_unused < used <= least + spare
  }
}

test "the least memory for the demo's tables is accepted, and one byte less is refused" {
  model = language.model(:crc16)
  (max_bits, needed) = each((2048, 117_958), (65_535, 2_974_873))
  expect Decoder.new(model, needed, max_bits) succeeds
  expect Decoder.new(model, needed - 1, max_bits) fails e and e == TooLittleMemory { needed }
}

test "a search that finds no reading allocates nothing, however many paths it tries" {
  codebook = even_parity_codebook()
  var decoder = Decoder.new(Model.new(codebook, []), each(20_000, 400_000), max_bits: 200)
  var header = codebook.pack("א".repeat(100)).header
  header.checksum ^= 1

  bits = List.filled(200, Bit { value: false, confidence: each(0, 30) })
  var outcome: Outcome? = none
  expect sim.bytes_allocated(() => outcome = decoder.mend(header, bits, 5)) == 0
  expect outcome is some(:dropped_paths([], _))
}

// README.md's figure for the readings, and the scratch space for making them. It counts all that's
// asked for, including what's freed again as they're marked. A search that runs short may also make
// readings that lose their places, so it isn't a bound for every message.
fn usual_bytes(outcome: Outcome?, bit_count: Size) -> Int {
  readings = readings_of(outcome else panic("it has run"))
  readings.sum(reading => 300 * reading.letters.size + 4 * bit_count)
}

test "an everyday message allocates no more than the usual figure for its readings" {
  var decoder = Decoder.new(language.model(), each(150_000, 2 << 20), max_bits: 400)
  packed = decoder.model.codebook.pack("We are at the hotel in ירושלים and will call you")
  var rng = random.new(1)
  bits = radio.transmit(packed.bits, each(0.3, 0.6, 2.0), edit rng)

  var outcome: Outcome? = none
  wanted = each(1, 5)
  allocated = sim.bytes_allocated(() => outcome = decoder.mend(packed.header, bits, wanted))
  expect allocated <= usual_bytes(outcome, bits.size)
}

test "an everyday frame allocates no more than the usual figure for its readings" {
  var decoder =
    Decoder.new(language.model(each(:crc8, :crc16)), each(150_000, 2 << 20), max_bits: 400)
  sent = decoder.model.codebook.pack_frame("We are at the hotel in ירושלים and will call you")
  var rng = random.new(1)
  bits = each(Link.noisy(0.3), :noisy(0.6), :noisy(2.0), :dead).transmit(sent, edit rng)

  var outcome: Outcome? = none
  wanted = each(0, 1, 5)
  margin = each(none, some(10))
  allocated = sim.bytes_allocated(() => outcome = decoder.mend_frame(bits, wanted, margin))
  expect allocated <= usual_bytes(outcome, bits.size)
}
