// Whole outcomes at a real size, against an exact answer. The messages have hundreds of bits,
// and the tables have enough letters for several groups of lanes.
import mender { Alphabet, Bit, Checksum, Code, Decoder, Header, Margin, PairCount, Table }
import random
import ../core/exact { Exact }
import ../core/plain { Problem }
import ../demo/language
import ../demo/radio
import ../support/calls { least_memory, readings_of }
import ../support/checks { expect_among, least_excused }
import ../support/link { Link, lost_bit }
import ../support/tables { letter }

// Mends a message or a frame, expects the exact answer up to any warning, and returns whether there
// was none.
fn is_mended_fully(
  problem: Problem,
  exact: Exact,
  edit decoder: Decoder,
  wanted: Size,
  margin: Margin? = none,
) -> Bool {
  outcome = if exact.frame is some(frame) {
    decoder.mend_frame(frame, wanted, margin)
  } else {
    decoder.mend(problem.header, problem.bits, wanted, margin)
  }

  // There are too many texts to list. If any is wrongly missing, one of `owed` is.
  returned = readings_of(outcome).map(reading => {
    exact.reading(reading.bits) else panic("a reading's bits spell a text that could be sent")
  })

  owed = exact.readings_below(least_excused(wanted, outcome, margin), returned.size + 1)
  expect_among(returned + owed, wanted, outcome, margin)
  outcome is :complete(_)
}

// Tries each allowance. The last has to be enough, so a decoder that always warned would fail.
fn expect_exact(problem: Problem, wanted: Size, take frame: List<Bit>? = none) {
  model = problem.model()
  exact = Exact.new(problem, frame)
  least = least_memory(model, problem.bits.size)
  for spare in [0, 3000, 20_000, 100_000, 16 << 20] {
    var decoder = Decoder.new(model, least + spare, problem.bits.size)
    expect is_mended_fully(problem, exact, edit decoder, wanted) or spare < 16 << 20

    // The second call also shows that the first leaves nothing behind.
    _ = is_mended_fully(problem, exact, edit decoder, 1)

    for margin in [0, 20] {
      expect is_mended_fully(problem, exact, edit decoder, wanted, margin) or spare < 16 << 20
    }
  }
}

fn Problem.sending(self, text: Str, noise: F64, edit rng: random.Rng) -> Problem {
  packed = @model().codebook.pack(text)
  Problem { ..self, header: packed.header, bits: radio.transmit(packed.bits, noise, edit rng) }
}

const no_header = Header { letter_count: 0, checksum: 0 }

fn demo_tables(checksum: Checksum) -> Problem {
  Problem {
    hebrew: language.hebrew(),
    english: language.english(),
    first: :hebrew,
    checksum,
    counts: language.counts(),
    header: no_header,
    bits: [],
  }
}

test "the demo's tables give the best readings of a message of 217 bits" {
  set_time_limit(120s)
  (checksum, wanted, noise) = each((Checksum.crc4, 40, 0.7), (:crc8, 3, 0.55), (:crc16, 1, 0.45))
  var rng = random.new(1)
  text = "We are at the hotel in ירושלים and will call you"
  expect_exact(demo_tables(checksum).sending(text, noise, edit rng), wanted)
}

test "the demo's tables give the best readings of a frame, with noisy or lost headers" {
  set_time_limit(120s)
  (checksum, wanted, noise, header_link) = each(
    (Checksum.crc4, 40, 0.7, Link.noisy(0.7)),
    (:crc8, 3, 0.55, :noisy(1.0)),
    (:crc8, 9, 0.5, :dead),
    (:crc16, 1, 0.45, :noisy(0.8)),
  )
  var rng = random.new(1)
  problem = demo_tables(checksum).sending("The hotel in ירושלים will call you", noise, edit rng)
  header =
    problem.header_bits(problem.bits.size, problem.header.letter_count, problem.header.checksum)
  copies = List.filled_by(2, _ => header_link.transmit(header, edit rng))
  expect_exact(problem, wanted, copies[0] + problem.bits + copies[1])
}

// Grows a prefix code for some letters by splitting codes at random, and may leave a few unused.
fn random_table(numbers: [Int], edit rng: random.Rng) -> Table {
  var codes: List<Text> = ["0", "1"]
  for _ in 1..numbers.size + rng.below(3) {
    stem = codes.remove(rng.below(codes.size))
    codes.append(["{stem}0", "{stem}1"])
  }

  rng.shuffle(edit codes)
  allowed = numbers.filter(_ => rng.chance(0.5)).map(number => "{letter(number)}").join("")
  Table {
    codes: List.filled_by(numbers.size, i => Code { letter: letter(numbers[i]), bits: codes[i] }),
    switch: codes[numbers.size],
    may_switch: if rng.chance(0.3) { :anywhere } else { :only_after(allowed) },
  }
}

// The tables share a few of their `letter_count` letters, and the rest are dealt out at random.
fn random_problem(letter_count: Size, least_bits: Size, edit rng: random.Rng) -> Problem {
  var numbers = List.filled_by(letter_count, i => i)
  rng.shuffle(edit numbers)
  split = rng.between(letter_count / 3, 2 * letter_count / 3)
  tables = Problem {
    hebrew: random_table(numbers[..split + 3], edit rng),
    english: random_table(numbers[split..], edit rng),
    first: Alphabet.all[rng.below(2)],
    checksum: if rng.chance(0.7) { :crc4 } else { :crc8 },
    counts: List.filled_by(rng.below(3) * 4 * letter_count, _ => PairCount {
      before: if rng.chance(0.05) { none } else { letter(rng.below(letter_count)) },
      letter: letter(rng.below(letter_count)),
      count: u32(rng.below(200)),
    }),
    header: no_header,
    bits: [],
  }

  codebook = tables.model().codebook
  var text = ""
  loop {
    longer = "{text}{letter(rng.below(letter_count))}"
    packed = codebook.pack(longer) catch _ { continue }
    text = longer
    if packed.bits.size >= least_bits { break }
  }

  // A burst of lost bits makes ties.
  var problem = tables.sending(text, 0.35 + 0.3 * rng.float(), edit rng)
  from = rng.below(least_bits - 12)
  problem.bits[from..from + rng.below(12)].fill(lost_bit)
  problem
}

test "random tables of 15 to 50 letters give the best readings of 200 bits" (seed: Int) {
  set_time_limit(120s)
  var rng = random.new(seed)
  problem = random_problem(rng.between(15, 50), 200, edit rng)
  expect_exact(problem, rng.between(1, 6))
}

test "random tables give the best readings of a frame, whatever its headers say" (seed: Int) {
  set_time_limit(120s)
  var rng = random.new(seed)
  problem = random_problem(rng.between(15, 30), 100, edit rng)
  expect_exact(problem, rng.between(1, 6), problem.random_frame(seed))
}

test "tables that just fill their last group of lanes, or just start one, give the best readings" {
  set_time_limit(120s)
  letter_count = each(15, 16, 17, 32, 33, 240, 255)
  var rng = random.new(letter_count)
  expect_exact(random_problem(letter_count, if letter_count > 33 { 60 } else { 200 }, edit rng), 4)
}
