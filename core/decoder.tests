import ./plain { Candidate, Problem, random_problem }

// Checks an outcome against the plain decoder, which may break ties another way.
fn expect_right(problem: Problem, wanted: Size, outcome: Outcome) {
  expect_among(problem.readings(), wanted, outcome)
}

fn expect_among(all: [Candidate], wanted: Size, outcome: Outcome) {
  (readings, lost) = match outcome {
    :complete(readings) => (readings, Int.max_value())
    :dropped_paths(readings, lost) => (readings, lost)
  }

  expect readings.size <= wanted and readings.is_sorted_by(reading => reading.cost)
  expect Set.of(readings.map(reading => reading.text)).size == readings.size
  for reading in readings {
    real = all.first_where(real => real.text == reading.text) else panic("a real text")
    expect reading.cost == real.cost and reading.bits == real.bits
    expect reading.letters.map(letter => Int(letter.start)) == real.starts
    for letter in reading.letters {
      is_agreed = readings.all(other => {
        other.letters.any(own => own.start == letter.start and own.character == letter.character)
      })

      expect letter.is_disputed == not is_agreed
    }
  }

  // A reading is only missing if the list is full of ones as good, or the caller was warned.
  for real in all {
    is_outranked = readings.count(reading => reading.cost <= real.cost) == wanted
    expect readings.any(reading => reading.text == real.text) or is_outranked or real.cost >= lost
  }
}

fn least_memory(model: Model, max_bits: BitCount) -> Size {
  _ = Decoder.new(model, 0, max_bits) catch e { return e.needed }
  panic("no decoder fits in no memory")
}

test "with enough memory, the readings are the best that there are" (seed: Int, wanted: u8) {
  problem = random_problem(seed)
  var decoder = Decoder.new(problem.model(), 400_000, max_bits: 12)
  outcome = decoder.mend(problem.header, problem.bits, wanted % 20)
  expect outcome is :complete(_)
  expect_right(problem, wanted % 20, outcome)
}

test "with little memory, no reading is lost without a warning" (seed: Int) {
  problem = random_problem(seed)
  model = problem.model()
  for spare in [0, 200, 500, 1000, 2000] {
    var decoder = Decoder.new(model, least_memory(model, 12) + spare, max_bits: 12)

    // The second call also shows that the first leaves nothing behind.
    for wanted in [30, 2] {
      expect_right(problem, wanted, decoder.mend(problem.header, problem.bits, wanted))
    }
  }
}

test "too little memory is refused, with how much would do" {
  model = random_problem(1).model()
  needed = least_memory(model, 100)
  expect Decoder.new(model, needed - 1, 100) fails TooLittleMemory { .. }
  expect Decoder.new(model, needed, 100) succeeds
}

test "a message that's longer than max_bits is refused" {
  var decoder = Decoder.new(random_problem(1).model(), 100_000, max_bits: 3)
  bits = List.filled(4, Bit { value: true, confidence: 9 })
  header = Header { letter_count: 1, checksum: 0 }
  expect decoder.mend(header, bits, 1) fails TooLong { bit_count: 4, max_bits: 3 }
  expect decoder.mend(header, bits[..3], 1) succeeds
}

test "any header gets the right answer" (seed: Int, header: Header) {
  problem = Problem { ..random_problem(seed), header }
  var decoder = Decoder.new(problem.model(), 400_000, max_bits: 12)
  expect_right(problem, 3, decoder.mend(header, problem.bits, 3))
}

test "with enough memory, a frame's readings are the best that there are" (seed: Int, wanted: u8) {
  problem = random_problem(seed)
  frame = problem.random_frame(seed)
  var decoder = Decoder.new(problem.model(), 400_000, max_bits: 12)
  outcome = decoder.mend_frame(frame, wanted)
  expect outcome is :complete(_)
  expect_among(problem.frame_readings(frame), wanted, outcome)
}

test "with little memory, no reading of a frame is lost without a warning" (seed: Int) {
  problem = random_problem(seed)
  frame = problem.random_frame(seed)
  all = problem.frame_readings(frame)
  model = problem.model()
  for spare in [0, 200, 500, 1000, 2000] {
    var decoder =
      Decoder.new(model, least_memory(model, problem.bits.size) + spare, problem.bits.size)

    // One decoder takes turns at frames and messages, and neither leaves anything behind.
    for wanted in [30, 2] {
      expect_among(all, wanted, decoder.mend_frame(frame, wanted))
      expect_right(problem, wanted, decoder.mend(problem.header, problem.bits, wanted))
    }
  }
}
