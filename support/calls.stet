// What the tests and the timing checks ask of a decoder and its outcomes.
import mender { BitCount, Decoder, Model, Outcome, Reading }

pub fn least_memory(model: Model, max_bits: BitCount) -> Size {
  _ = Decoder.new(model, 0, max_bits) catch e { return e.needed }
  panic("no decoder fits in no memory")
}

pub fn readings_of(outcome: Outcome) -> List<Reading> {
  match outcome {
    :complete(readings) | :dropped_paths(readings, _) => readings
  }
}

// Returns the least that a lost reading could cost. With no warning, that's more than any text
// does.
pub fn cheapest_lost(outcome: Outcome) -> Int {
  if outcome is :dropped_paths(_, lost) { lost } else { Int.max_value() }
}

pub fn costs_of(readings: [Reading]) -> List<Int> { readings.map(reading => reading.cost) }

// Returns a line such as "28: אב, 432: בא".
pub fn ranked(readings: [Reading]) -> Text {
  readings.map(reading => "{reading.cost}: {reading.text}").join(", ")
}
