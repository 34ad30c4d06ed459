// A margin never turns a complete outcome into a warning, through the public interface. That's only
// at risk where the memory is just enough with no margin.
import mender { Bit, Codebook, Decoder, Model, Reading }
import ../core/toys { table_of }
import ../demo/language

fn costs(readings: [Reading]) -> List<Int> { readings.map(reading => reading.cost) }

fn clean(bits: [Bool]) -> List<Bit> { bits.map(value => Bit { value, confidence: 40 }) }

// The tables of README.md's examples.
fn example_codebook() -> Codebook {
  Codebook.new(table_of("א0 ב10 _110", "111"), table_of("a0 b10 _110", "111"))
}

test "a message that's complete with no margin keeps a reading that's just within one" {
  set_time_limit(120s)
  text = "סליחה על האיחור, אני כבר מגיעה"
  model = Model.new(language.model().codebook, [])
  packed = model.codebook.pack(text)
  var complete_count = 0
  for memory in 700_000..=850_000 by 1000 {
    var decoder = Decoder.new(model, memory)
    if decoder.mend(packed.header, clean(packed.bits), 2) is not :complete(_) { continue }
    complete_count += 1
    expect decoder.mend(packed.header, clean(packed.bits), 2, margin: 80) is :complete(readings)
      and costs(readings) == [1560, 1640]
      and readings[0].text == text
  }

  // The range has to cross the least memory that's enough.
  expect 0 < complete_count <= 150
}

test "a frame that's complete with no margin has the same costs with a wide one" {
  set_time_limit(120s)
  model = Model.new(example_codebook(), mender.count_pairs(["אבא בא", "abba baba"]))
  var bits = clean(model.codebook.pack_frame("abba אבא בא"))
  bits[5] = Bit { value: not bits[5].value, confidence: 10 }
  var complete_count = 0
  for memory in 200_000..=260_000 by 500 {
    var decoder = Decoder.new(model, memory)
    if decoder.mend_frame(bits, 5) is not :complete(_) { continue }
    complete_count += 1
    expect decoder.mend_frame(bits, 5, margin: 200) is :complete(readings)
      and costs(readings) == [162, 334, 339, 344, 346]
  }

  expect 0 < complete_count <= 120
}
