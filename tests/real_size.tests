// Messages of a real size, through the public interface. They're too long for the plain decoder, so
// these compare with the message that was sent, and with a search that has more memory.
import mender { Checksum, Decoder, Outcome }
import random
import ../demo/language
import ../demo/radio
import ../support/calls { cheapest_lost, readings_of }
import ../support/link { lost_bit, undamaged, with_flips, with_lost }
import ../support/tables { everyday_text }

const text = everyday_text

test "any one flipped bit is mended, though it's as confident as the rest" {
  var decoder = Decoder.new(language.model(:crc16), 1 << 20, max_bits: 200)
  packed = decoder.model.codebook.pack(text)
  for position in 0..packed.bits.size {
    bits = with_flips(undamaged(packed.bits, 60), [position], confidence: 60)
    :complete([reading]) = decoder.mend(packed.header, bits, 1) else panic("one reading")
    expect reading.text == text and reading.bits == packed.bits
  }
}

test "a burst of lost bits is filled in" {
  var decoder = Decoder.new(language.model(:crc16), 1 << 20, max_bits: 200)
  packed = decoder.model.codebook.pack(text)
  bits = with_lost(undamaged(packed.bits, 60), 40, 52)
  expect readings_of(decoder.mend(packed.header, bits, 1))[0].text == text
}

test "less memory gives the same readings, up to the cost that it warns of" (seed: Int) {
  set_time_limit(120s)
  model = language.model()
  packed = model.codebook.pack(text)
  var rng = random.new(seed)
  bits = radio.transmit(packed.bits, 0.4 + 0.3 * rng.float(), edit rng)

  var large = Decoder.new(model, 8 << 20, max_bits: 200)
  :complete(best) = large.mend(packed.header, bits, 3) else panic("8 MB is plenty")
  expect best.size == 3

  var small = Decoder.new(model, 40_000 + rng.below(60_000), max_bits: 200)
  outcome = small.mend(packed.header, bits, 3)
  readings = readings_of(outcome)
  for i, reading in best {
    if reading.cost < cheapest_lost(outcome) { expect readings[i].cost == reading.cost }
    if readings.get(i) is some(found) { expect found.cost >= reading.cost }
  }

  // The message itself is missing only if the list is full of ones as good. With no noise it's the
  // best reading of its own bits, which gives the cost of its letters.
  sure = undamaged(packed.bits, 255)
  var sent_cost = readings_of(large.mend(packed.header, sure, 1))[0].cost
  for i, bit in bits {
    if bit.value != packed.bits[i] { sent_cost += bit.confidence }
  }

  expect best.any(reading => reading.text == text) or best[2].cost <= sent_cost
}

test "a message of nothing but lost bits ends, with a warning" {
  var decoder = Decoder.new(language.model(:crc16), 100_000, max_bits: 200)
  packed = decoder.model.codebook.pack(text)
  bits = List.filled(packed.bits.size, lost_bit)
  expect decoder.mend(packed.header, bits, 1000) is :dropped_paths(_, _)
}

test "a reading that's known to be among the best isn't doubted when more are wanted" {
  var decoder = Decoder.new(language.model(), 300_000, max_bits: 200)
  packed = decoder.model.codebook.pack(text)
  var rng = random.new(47)
  bits = radio.transmit(packed.bits, 0.6, edit rng)

  :complete(best) = decoder.mend(packed.header, bits, 4) else panic("there's room for four")
  :dropped_paths(_, lost) = decoder.mend(packed.header, bits, 1000) else panic("but not for 1,000")
  expect lost >= best[3].cost
}

test "a warning vouches for every reading that a shorter search would" (seed: Int) {
  set_time_limit(120s)
  var rng = random.new(seed)
  model = language.model(if rng.chance(0.5) { :crc4 } else { :crc8 })
  packed = model.codebook.pack(text)
  bits = radio.transmit(packed.bits, 0.4 + 0.3 * rng.float(), edit rng)
  var decoder = Decoder.new(model, 40_000 + rng.below(400_000), max_bits: 200)

  // A search for just one more reading than the warning vouches for can't vouch for that one.
  vouched = vouched_count(decoder.mend(packed.header, bits, 10_000))
  expect vouched_count(decoder.mend(packed.header, bits, vouched + 1)) <= vouched
}

// Returns how many of the readings are certain to be the best.
fn vouched_count(outcome: Outcome) -> Size {
  readings_of(outcome).count(reading => reading.cost <= cheapest_lost(outcome))
}

test "an odd text is still found and vouched for when its trellis doesn't fit" {
  // So many likelier texts are near it that only the last round, which drops paths, gets to it.
  odd = "Flight LY 027, gate B9, seat 41C, code XK7Q2Z, call 054 8812 7730"
  var decoder = Decoder.new(language.model(:crc16), each(80_000, 150_000), max_bits: 500)
  packed = decoder.model.codebook.pack(odd)
  bits = undamaged(packed.bits, 25)

  :dropped_paths([reading], lost) = decoder.mend(packed.header, bits, 1) else panic("one reading")
  expect reading.text == odd and reading.cost <= lost
}

test "an everyday frame needs no warning though all its bits are lost" {
  var decoder = Decoder.new(language.model(each(Checksum.all)), 4 << 20)
  sent = decoder.model.codebook.pack_frame("{text} and then we will all go out for lunch")
  bits = sent.map(_ => lost_bit)
  expect decoder.mend_frame(bits, 3) is :complete([_, _, _])
}

test "a frame is mended though any one header bit is wrong in both copies" {
  var decoder = Decoder.new(language.model(:crc16), 4 << 20, max_bits: 200)
  sent = decoder.model.codebook.pack_frame(text)
  header_size = (sent.size - decoder.model.codebook.pack(text).bits.size) / 2
  for position in 0..header_size {
    copies = [position, sent.size - header_size + position]
    bits = with_flips(undamaged(sent, 60), copies, confidence: 25)
    :complete([reading]) = decoder.mend_frame(bits, 1) else panic("one reading")
    expect reading.text == text and reading.bits == sent
  }
}

test "a count that no text could have costs no search, however sure both headers are of it" {
  var decoder = Decoder.new(language.model(), 200_000, max_bits: 200)
  sent = decoder.model.codebook.pack_frame(text)
  header_size = (sent.size - decoder.model.codebook.pack(text).bits.size) / 2
  bits = with_flips(undamaged(sent, 255), [0, sent.size - header_size], confidence: 255)

  :complete([reading]) = decoder.mend_frame(bits, 1) else panic("one reading")
  expect reading.text == text
}

test "a frame's best text is still returned when its checksum is too dear for the memory" {
  var decoder = Decoder.new(language.model(:crc16), 400_000, max_bits: 200)
  sent = decoder.model.codebook.pack_frame(text)
  var bits = undamaged(sent, 60)
  header_size = (sent.size - decoder.model.codebook.pack(text).bits.size) / 2
  for end in [header_size, sent.size] {
    for edit bit in bits[end - 2..end] { bit.value = not bit.value }
  }

  :dropped_paths(readings, _) = decoder.mend_frame(bits, 3) else panic("it runs short")
  expect readings.any(reading => reading.text == text)
}

test "a frame's warning comes with the best text that an earlier round saw" {
  var decoder = Decoder.new(language.model(:crc16), each(188, 196) << 10)
  sent = decoder.model.codebook.pack_frame("I will be there in ten minutes")
  bits = with_flips(undamaged(sent, 53), [46, 65, 79, 87, 91, 138, 152], confidence: 53)
  expect decoder.mend_frame(bits, 1) is :dropped_paths([reading], _) and reading.cost <= 1418

  var large = Decoder.new(decoder.model, 16 << 20)
  expect large.mend_frame(bits, 1) is :complete([best]) and best.cost == 1281
}
