// A margin never turns a complete outcome into a warning, through the public interface. That's only
// at risk where the memory is just enough with no margin.
import mender { Bit, Checksum, Decoder, Header, Margin, Model, Outcome }
import random
import ../demo/language
import ../support/calls { costs_of }
import ../support/link { undamaged, with_flips }
import ../support/tables { example_codebook, example_counts, example_model }

test "a message that's complete with no margin keeps a reading that's just within one" {
  set_time_limit(120s)
  text = "סליחה על האיחור, אני כבר מגיעה"
  model = Model.new(language.model().codebook, [])
  packed = model.codebook.pack(text)
  bits = undamaged(packed.bits, 40)
  var complete_count = 0
  for memory in 700_000..=850_000 by 1000 {
    var decoder = Decoder.new(model, memory)
    if decoder.mend(packed.header, bits, 2) is not :complete(_) { continue }
    complete_count += 1
    expect decoder.mend(packed.header, bits, 2, margin: 80) is :complete(readings)
      and costs_of(readings) == [1560, 1640]
      and readings[0].text == text
  }

  // The range has to cross the least memory that's enough.
  expect 0 < complete_count <= 150
}

test "a frame that's complete with no margin has the same costs with a wide one" {
  set_time_limit(120s)
  model = example_model()
  sent = model.codebook.pack_frame("abba אבא בא")
  bits = with_flips(undamaged(sent, 40), [5], confidence: 10)
  var complete_count = 0
  for memory in 200_000..=260_000 by 500 {
    var decoder = Decoder.new(model, memory)
    if decoder.mend_frame(bits, 5) is not :complete(_) { continue }
    complete_count += 1
    expect decoder.mend_frame(bits, 5, margin: 200) is :complete(readings)
      and costs_of(readings) == [162, 334, 339, 344, 346]
  }

  expect 0 < complete_count <= 120
}

// A message, or a frame if it has no separate header.
data Call { model: Model, header: Header?, bits: List<Bit>, wanted: Size }

fn Call.outcome(self, memory: Size, margin: Margin? = none) -> Outcome {
  var decoder = Decoder.new(@model, memory, max_bits: 100)
  if @header is some(header) {
    decoder.mend(header, @bits, @wanted, margin)
  } else {
    decoder.mend_frame(@bits, @wanted, margin)
  }
}

// Returns an allowance that's complete with no margin, though one byte less isn't.
fn Call.least_for_no_warning(self) -> Size {
  var low = 0, high = 1 << 20
  while high - low > 1 {
    middle = (low + high) / 2
    is_enough = (@outcome(middle) is :complete(_)) catch _ { false }
    if is_enough { high = middle } else { low = middle }
  }

  high
}

// Few different confidences make many ties, and it's those that decide how much room is needed.
fn random_call(seed: Int) -> Call {
  var rng = random.new(seed)
  counts = if rng.chance(0.5) { example_counts() } else { [] }
  model = Model.new(example_codebook(Checksum.all[rng.below(2)]), counts)
  letters = "אב ab".char_list()
  text = List.filled_by(rng.between(4, 14), _ => "{letters[rng.below(letters.size)]}").join("")
  packed = model.codebook.pack(text)
  is_framed = rng.chance(0.5)
  sent = if is_framed { model.codebook.pack_frame(text) } else { packed.bits }
  bits = sent.map(value => {
    if rng.chance(0.03) {
      Bit { value: not value, confidence: 10 }
    } else {
      Bit { value, confidence: 40 }
    }
  })

  Call {
    model,
    header: if is_framed { none } else { packed.header },
    bits,
    wanted: rng.between(2, 6),
  }
}

test "the least memory that's complete with no margin is complete with any" (seed: Int) {
  set_time_limit(120s)
  call = random_call(seed)
  memory = call.least_for_no_warning()
  :complete(all) = call.outcome(memory) else panic("1 MB is plenty")
  first = all.first() else return
  for reading in all {
    for more in [0, 1, 20] {
      margin = reading.cost - first.cost + more
      expect call.outcome(memory, margin) is :complete(kept)
        and costs_of(kept) == costs_of(all).filter(cost => cost <= first.cost + margin)
    }
  }
}
