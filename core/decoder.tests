import random
import ../support/calls { least_memory }
import ../support/checks { expect_among, expect_despite_warning }
import ./plain { Candidate, Problem, random_problem }

// Checks the outcome for a separate header against the plain decoder.
fn expect_right(problem: Problem, wanted: Size, outcome: Outcome) {
  expect_among(problem.readings(), wanted, outcome)
}

// Returns margins that just keep one of the texts and just leave it out, and the extremes.
fn margins_for(all: [Candidate], pick: u8) -> List<Int> {
  gap = if all.is_empty() { 0 } else { all[Int(pick) % all.size].cost - all[0].cost }
  [0, max(gap - 1, 0), gap, Int.max_value()]
}

test "with enough memory, the readings are the best that there are" (seed: Int, wanted: u8) {
  problem = random_problem(seed)
  var decoder = Decoder.new(problem.model(), 400_000, max_bits: 12)
  outcome = decoder.mend(problem.header, problem.bits, wanted % 20)
  expect outcome is :complete(_)
  expect_right(problem, wanted % 20, outcome)
}

test "with little memory, no reading is lost without a warning" (seed: Int) {
  problem = random_problem(seed)
  model = problem.model()
  for spare in [0, 200, 500, 1000, 2000] {
    var decoder = Decoder.new(model, least_memory(model, 12) + spare, max_bits: 12)

    // The second call also shows that the first leaves nothing behind.
    for wanted in [30, 2] {
      expect_right(problem, wanted, decoder.mend(problem.header, problem.bits, wanted))
    }
  }
}

test "too little memory is refused, with how much would do" {
  model = random_problem(1).model()
  needed = least_memory(model, 100)
  expect Decoder.new(model, needed - 1, 100) fails TooLittleMemory { .. }
  expect Decoder.new(model, needed, 100) succeeds
}

test "a message that's longer than max_bits is refused" {
  var decoder = Decoder.new(random_problem(1).model(), 100_000, max_bits: 3)
  bits = List.filled(4, Bit { value: true, confidence: 9 })
  header = Header { letter_count: 1, checksum: 0 }
  expect decoder.mend(header, bits, 1) fails TooLong { bit_count: 4, max_bits: 3 }
  expect decoder.mend(header, bits[..3], 1) succeeds
}

test "any header gets the right answer" (seed: Int, header: Header) {
  problem = Problem { ..random_problem(seed), header }
  var decoder = Decoder.new(problem.model(), 400_000, max_bits: 12)
  expect_right(problem, 3, decoder.mend(header, problem.bits, 3))
}

test "with enough memory, a frame's readings are the best that there are" (seed: Int, wanted: u8) {
  problem = random_problem(seed)
  frame = problem.random_frame(seed)
  var decoder = Decoder.new(problem.model(), 400_000, max_bits: 12)
  outcome = decoder.mend_frame(frame, wanted)
  expect outcome is :complete(_)
  expect_among(problem.frame_readings(frame), wanted, outcome)
}

test "with little memory, no reading of a frame is lost without a warning" (seed: Int) {
  problem = random_problem(seed)
  frame = problem.random_frame(seed)
  all = problem.frame_readings(frame)
  model = problem.model()
  for spare in [0, 200, 500, 1000, 2000] {
    var decoder =
      Decoder.new(model, least_memory(model, problem.bits.size) + spare, problem.bits.size)

    // One decoder takes turns at frames and messages, and neither leaves anything behind.
    for wanted in [30, 2] {
      expect_among(all, wanted, decoder.mend_frame(frame, wanted))
      expect_right(problem, wanted, decoder.mend(problem.header, problem.bits, wanted))
    }
  }
}

test "a margin leaves out just the texts that are beyond it" (seed: Int, pick: u8, wanted: u8) {
  problem = random_problem(seed)
  frame = problem.random_frame(seed)
  texts = problem.readings()
  framed = problem.frame_readings(frame)
  model = problem.model()
  for spare in [0, 200, 500, 1000, 2000, 400_000] {
    var decoder = Decoder.new(model, least_memory(model, 12) + spare, max_bits: 12)
    for margin in margins_for(texts, pick) {
      outcome = decoder.mend(problem.header, problem.bits, wanted % 20, margin)
      expect outcome is :complete(_) or spare < 400_000
      expect_among(texts, wanted % 20, outcome, margin)
    }

    for margin in margins_for(framed, pick % 24) {
      outcome = decoder.mend_frame(frame, wanted % 20, margin)
      expect outcome is :complete(_) or spare < 400_000
      expect_among(framed, wanted % 20, outcome, margin)
    }
  }
}

test "the largest margin changes nothing, however little memory there is" (seed: Int, spare: u16) {
  problem = random_problem(seed)
  frame = problem.random_frame(seed)
  model = problem.model()
  var decoder = Decoder.new(model, least_memory(model, 12) + spare % 3000, max_bits: 12)
  expect decoder.mend(problem.header, problem.bits, 30, Int.max_value())
    == decoder.mend(problem.header, problem.bits, 30)
  expect decoder.mend_frame(frame, 30, Int.max_value()) == decoder.mend_frame(frame, 30)
}

test "a text that arrived undamaged takes its place, however little memory there is" (
  seed: Int,
  pick: u8,
) {
  var problem = random_problem(seed), rng = random.new(seed)
  sent = rng.choice(problem.texts_of_any_length()) else return
  problem.header = Header { letter_count: sent.starts.size, checksum: sent.checksum }
  for i, value in sent.bits { problem.bits[i].value = value }

  // The frame's headers may be damaged.
  frame = problem.random_frame(seed)
  texts = problem.readings()
  framed = problem.frame_readings(frame)
  model = problem.model()
  for spare in [0, 200, 500, 2000] {
    var decoder = Decoder.new(model, least_memory(model, 12) + spare, max_bits: 12)
    for (wanted, margin) in [(1, none), (3, none), (30, none), (3, some(Int(pick)))] {
      for (all, outcome) in [
        (texts, decoder.mend(problem.header, problem.bits, wanted, margin)),
        (framed, decoder.mend_frame(frame, wanted, margin)),
      ] {
        expect_among(all, wanted, outcome, margin)
        real = all.first_where(real => real.text == sent.text) else panic("a real text")
        expect_despite_warning(real, wanted, outcome, margin)
      }
    }
  }
}

// Paths are listed before they pay extra for their checksums, so one that costs less than the
// warning's number without that has been seen, whatever it costs in all.
test "a frame's warning comes with the best of the texts that were seen" (seed: Int, pick: u8) {
  problem = random_problem(seed)
  frame = problem.random_frame(seed)
  all = problem.frame_readings(frame)
  checksum = problem.header_costs(frame).checksum
  model = problem.model()
  for spare in 0..4000 by 100 {
    var decoder = Decoder.new(model, least_memory(model, 12) + spare, max_bits: 12)
    for (wanted, margin) in [(1, none), (4, none), (30, some(Int(pick)))] {
      outcome = decoder.mend_frame(frame, wanted, margin)
      expect_among(all, wanted, outcome, margin)
      :dropped_paths(_, lost) = outcome else continue
      for real in all.filter(real => real.cost - checksum.extra(real.checksum) < lost) {
        expect_despite_warning(real, wanted, outcome, margin)
      }
    }
  }
}
