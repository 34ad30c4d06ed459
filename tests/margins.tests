// Margins, through the public interface. core/decoder.tests and best_readings.tests also give them
// when they compare whole answers with the slow decoders.
import mender { Bit, Checksum, Decoder, Header, Margin, Model, Outcome }
import random
import ../demo/language
import ../demo/radio
import ../support/calls { cheapest_lost, costs_of, ranked, readings_of }
import ../support/link { lost_bit, undamaged, with_flips }
import ../support/tables { everyday_text, example_codebook, example_counts, example_model }
import ./example { example_decoder, frame_with_lost_headers, mended }

test "a margin keeps a reading that costs exactly that much more than the first" {
  (margin, expected) = each((112, "122: אבא abba"), (113, "122: אבא abba, 235: a bbaaba"))
  packed = example_codebook().pack("אבא abba")
  var own = example_decoder()
  bits = with_flips(undamaged(packed.bits, 40), [11], confidence: 10)
  outcome = own.mend(packed.header, bits, wanted: 2, margin: margin)
  expect outcome is :complete(readings) and ranked(readings) == expected
}

test "a frame's margin covers texts of every count, and only those that it keeps are compared" {
  bits = frame_with_lost_headers()
  (margin, expected) = each(
    (37, "112: אבא abba"),
    (38, "112: א[בא] abba, 150: א[ ] abba"),
    (39, "112: א[בא] ab[ba], 150: א[ ] ab[ba], 151: א[בא] ab[ ]"),
  )
  readings = mended(bits, 10, margin: margin)
  expect readings.map(reading => "{reading.cost}: {reading.marked()}").join(", ") == expected
}

test "the number that's wanted still caps the list" {
  bits = frame_with_lost_headers()
  wanted = each(0..=2)
  expect costs_of(mended(bits, wanted, margin: 1000)) == [112, 150][..wanted]
}

test "no margin is too large" {
  bits = undamaged(example_codebook().pack_frame("אב"), 40)
  expect ranked(mended(bits, 10, margin: 404)) == "28: אב, 432: בא"
  expect ranked(mended(bits, 10, margin: 550)) == "28: אב, 432: בא, 578: אאא"
  huge = each(1 << 30, 1 << 32, Int.max_value() - 28, Int.max_value())
  expect ranked(mended(bits, 10, margin: huge)) == "28: אב, 432: בא, 578: אאא, 622:  "
}

test "a margin of 0 gives the readings that tie for best" {
  var flat = Decoder.new(Model.new(example_codebook(), []), 1 << 20)
  (wanted, count) = each((10, 5), (3, 3))
  bits = List.filled(28, lost_bit)
  :complete(readings) = flat.mend_frame(bits, wanted, margin: 0) else panic("1 MB is plenty")
  expect readings.size == count and Set.of(readings.map(reading => reading.text)).size == count
  for reading in readings {
    expect reading.cost == 36 and ["  ", "ab", "ba", "אb", "בa"].has(reading.text)
  }
}

test "a margin counts from the first reading, however dear, and there may be none" {
  expect ranked(mended(undamaged(List.filled(16, false), 40), 3, margin: 0)) == "640: "
  expect mended(undamaged(List.filled(41, each(false, true)), 40), 3, margin: 0).is_empty()
}

test "memory that's too little for three readings is no reason to warn of a margin" {
  var decoder = Decoder.new(language.model(:crc16), 200_000, max_bits: 200)
  packed = decoder.model.codebook.pack(everyday_text)
  frame = undamaged(decoder.model.codebook.pack_frame(everyday_text), 60)
  expect decoder.mend(packed.header, undamaged(packed.bits, 60), 3) is :dropped_paths(_, _)
  expect decoder.mend_frame(frame, 3) is :dropped_paths(_, _)
  expect decoder.mend(packed.header, undamaged(packed.bits, 60), 3, margin: 40) is :complete([one])
    and one.text == everyday_text
  expect decoder.mend_frame(frame, 3, margin: 40) is :complete([framed])
    and framed.text == everyday_text
}

test "a margin never causes a warning, and lifts one that's only about texts beyond it" (
  seed: Int,
) {
  set_time_limit(120s)
  var rng = random.new(seed)
  model = language.model(Checksum.all[rng.below(3)])
  bits = radio.transmit(model.codebook.pack_frame(everyday_text), 0.3 + 0.4 * rng.float(), edit rng)
  var decoder = Decoder.new(model, 40_000 + rng.below(200_000), max_bits: 200)
  margin = rng.below(60)

  outcome = decoder.mend_frame(bits, 3)
  readings = readings_of(outcome)
  best = readings.first() else return
  if cheapest_lost(outcome) <= best.cost + margin { return }
  expect decoder.mend_frame(bits, 3, margin) is :complete(kept)
    and costs_of(kept) == costs_of(readings).filter(cost => cost <= best.cost + margin)
}

test "once the first reading is known, paths beyond the margin don't crowd out those within it" {
  // They would here, if the round went on queueing paths up to the limit that it began with.
  var decoder = Decoder.new(language.model(:crc16), 200_000, max_bits: 200), rng = random.new(56)
  bits = radio.transmit(decoder.model.codebook.pack_frame(everyday_text), 0.5, edit rng)
  expect decoder.mend_frame(bits, 3, margin: 40) is :complete(_)
}

// A margin is most at risk of causing a warning where the memory is only just enough without one,
// so the rest of these tests look there.
test "a message that's complete with no margin keeps a reading that's just within one" {
  set_time_limit(120s)
  text = "סליחה על האיחור, אני כבר מגיעה"
  model = Model.new(language.model().codebook, [])
  packed = model.codebook.pack(text)
  bits = undamaged(packed.bits, 40)
  var complete_count = 0
  for memory in 700_000..=850_000 by 1000 {
    var decoder = Decoder.new(model, memory)
    if decoder.mend(packed.header, bits, 2) is not :complete(_) { continue }
    complete_count += 1
    expect decoder.mend(packed.header, bits, 2, margin: 80) is :complete(readings)
      and costs_of(readings) == [1560, 1640]
      and readings[0].text == text
  }

  // The range has to cross the least memory that's enough.
  expect 0 < complete_count <= 150
}

test "a frame that's complete with no margin has the same costs with a wide one" {
  set_time_limit(120s)
  model = example_model()
  sent = model.codebook.pack_frame("abba אבא בא")
  bits = with_flips(undamaged(sent, 40), [5], confidence: 10)
  var complete_count = 0
  for memory in 200_000..=260_000 by 500 {
    var decoder = Decoder.new(model, memory)
    if decoder.mend_frame(bits, 5) is not :complete(_) { continue }
    complete_count += 1
    expect decoder.mend_frame(bits, 5, margin: 200) is :complete(readings)
      and costs_of(readings) == [162, 334, 339, 344, 346]
  }

  expect 0 < complete_count <= 120
}

// A message, or a frame if it has no separate header.
data Call { model: Model, header: Header?, bits: List<Bit>, wanted: Size }

fn Call.outcome(self, memory: Size, margin: Margin? = none) -> Outcome {
  var decoder = Decoder.new(@model, memory, max_bits: 100)
  if @header is some(header) {
    decoder.mend(header, @bits, @wanted, margin)
  } else {
    decoder.mend_frame(@bits, @wanted, margin)
  }
}

// Returns an allowance that's complete with no margin, though one byte less isn't.
fn Call.least_for_no_warning(self) -> Size {
  var low = 0, high = 1 << 20
  while high - low > 1 {
    middle = (low + high) / 2
    is_enough = (@outcome(middle) is :complete(_)) catch _ { false }
    if is_enough { high = middle } else { low = middle }
  }

  high
}

// Few different confidences make many ties, and it's those that decide how much room is needed.
fn random_call(seed: Int) -> Call {
  var rng = random.new(seed)
  counts = if rng.chance(0.5) { example_counts() } else { [] }
  model = Model.new(example_codebook(Checksum.all[rng.below(2)]), counts)
  letters = "אב ab".char_list()
  text = List.filled_by(rng.between(4, 14), _ => "{letters[rng.below(letters.size)]}").join("")
  packed = model.codebook.pack(text)
  is_framed = rng.chance(0.5)
  sent = if is_framed { model.codebook.pack_frame(text) } else { packed.bits }
  bits = sent.map(value => {
    if rng.chance(0.03) {
      Bit { value: not value, confidence: 10 }
    } else {
      Bit { value, confidence: 40 }
    }
  })

  Call {
    model,
    header: if is_framed { none } else { packed.header },
    bits,
    wanted: rng.between(2, 6),
  }
}

test "the least memory that's complete with no margin is complete with any" (seed: Int) {
  set_time_limit(120s)
  call = random_call(seed)
  memory = call.least_for_no_warning()
  :complete(all) = call.outcome(memory) else panic("1 MB is plenty")
  first = all.first() else return
  for reading in all {
    for more in [0, 1, 20] {
      margin = reading.cost - first.cost + more
      expect call.outcome(memory, margin) is :complete(kept)
        and costs_of(kept) == costs_of(all).filter(cost => cost <= first.cost + margin)
    }
  }
}
