// A slow and obvious decoder, which tries every string of bits, and small random problems for it.
// It works from the tables and counts as they were given, and shares no code with the package.
import random
import ./checksum { Checksum }
import ./codebook { Alphabet, Code, Codebook, Header, Table }
import ./header { HeaderCosts }
import ./model { Model, PairCount }
import ./received { Bit }

pub data Problem {
  hebrew: Table,
  english: Table,
  first: Alphabet,
  checksum: Checksum,
  counts: List<PairCount>,
  header: Header,
  bits: List<Bit>,
}

// `starts` has the first bit of each letter, or of the switch before it.
pub data Candidate { text: Text, cost: Int, bits: List<Bool>, starts: List<Int>, checksum: u16 }

// Returns every legal text with the right numbers of bits and letters, cheapest first.
pub fn Problem.candidates(self) -> List<Candidate> {
  @texts_of_any_length().filter(candidate => candidate.starts.size == @header.letter_count)
}

// Returns the candidates that pass the checksum.
pub fn Problem.readings(self) -> List<Candidate> {
  @candidates().filter(candidate => candidate.checksum == @header.checksum)
}

pub fn Problem.texts_of_any_length(self) -> List<Candidate> {
  var found = List<Candidate>()
  for n in 0..1 << @bits.size {
    var digits = ""
    for i in 0..@bits.size {
      digits.push(if ((n >> i) & 1) == 1 { '1' } else { '0' })
    }

    if @parse(digits) is some(candidate) { found.push(candidate) }
  }

  found.sorted_by(candidate => candidate.cost)
}

// Returns the text that these 0s and 1s spell, if they spell a legal one.
pub fn Problem.parse(self, digits: Str) -> Candidate? {
  var letters = List<Char>(), starts = List<Int>(), is_hebrew = @first == :hebrew, at = 0
  while at < digits.size {
    starts.push(at)
    current = if is_hebrew { @hebrew } else { @english }
    is_switch = digits[at..].starts_with(current.switch)
    if is_switch {
      if current.may_switch is :only_after(allowed) and letters.last() is some(last) {
        if not allowed.contains("{last}") { return none }
      }

      at += current.switch.size
      is_hebrew = not is_hebrew
    }

    next = if is_hebrew { @hebrew } else { @english }
    code = try next.codes.first_where(code => digits[at..].starts_with(code.bits))
    if is_switch and current.codes.any(own => own.letter == code.letter) { return none }
    letters.push(code.letter)
    at += code.bits.size
  }

  bits = digits.bytes.map(digit => digit == '1')
  text = letters.map(letter => "{letter}").join("")
  Candidate { text, cost: @cost(letters, bits), bits, starts, checksum: crc(@checksum, bits) }
}

pub fn Problem.cost(self, letters: [Char], bits: [Bool]) -> Int {
  known = @letters()
  var cost = 0, before: Char? = none
  for letter in letters {
    cost += @costs_after(before, known)[known.find(letter) else panic("a letter of the tables")]
    before = letter
  }

  for i, bit in @bits {
    if bit.value != bits[i] { cost += bit.confidence }
  }

  cost
}

pub fn Problem.letters(self) -> List<Char> {
  Set.of((@hebrew.codes + @english.codes).map(code => code.letter)).keys()
}

// Returns what each of the tables' letters costs after `before`.
pub fn Problem.costs_after(self, before: Char?, letters: [Char]) -> List<Int> {
  var tallies = List.filled(letters.size, 1)
  for pair in @counts {
    if pair.before == before and letters.find(pair.letter) is some(i) { tallies[i] += pair.count }
  }

  total = tallies.sum()
  tallies.map(tally => eighths(total) - eighths(tally))
}

fn eighths(n: Int) -> Int {
  (8.0 * F64(n).log2() + 1e-9).floor().to_int() else panic("a count")
}

// Long division, as on paper.
pub fn crc(kind: Checksum, bits: [Bool]) -> u16 {
  divisor = match kind {
    :crc4 => "10011"
    :crc8 => "100101111"
    :crc16 => "10001000000100001"
  }

  width = divisor.size - 1
  var rest = bits + List.filled(width, false)
  for i in 0..width { rest[i] = not rest[i] }
  for at in 0..bits.size {
    if not rest[at] { continue }
    for i, digit in divisor.bytes { rest[at + i] = rest[at + i] != (digit == '1') }
  }

  var remainder = u16(0)
  for bit in rest[bits.size..] { remainder = remainder * 2 + u16(Int(bit)) }
  remainder
}

// Returns the bits of a header, in a frame with that many packed bits.
pub fn Problem.header_bits(self, packed: Size, letter_count: Size, checksum: u16) -> List<Bool> {
  count = if packed == 0 { "" } else { letter_count.to_radix(2, packed.to_radix(2, 0).size) }
  "{count}{Int(checksum).to_radix(2, @checksum.width)}".bytes.map(digit => digit == '1')
}

// Returns the frame that sends a text.
pub fn Problem.frame_of(self, text: Candidate) -> List<Bool> {
  header = @header_bits(text.bits.size, text.starts.size, text.checksum)
  header + text.bits + header
}

// Returns a text as a reading of a frame, whose packed bits are the problem's.
pub fn Problem.in_frame(self, frame: [Bit], text: Candidate) -> Candidate {
  bits = @frame_of(text)
  start = (bits.size - text.bits.size) / 2
  cost = Problem { ..self, bits: frame }.cost(text.text.char_list(), bits)
  Candidate { ..text, cost, bits, starts: text.starts.map(at => start + at) }
}

// Returns every legal text whose frame has the received length, cheapest first.
pub fn Problem.frame_readings(self, frame: [Bit]) -> List<Candidate> {
  @texts_of_any_length().map(text => @in_frame(frame, text)).sorted_by(text => text.cost)
}

// Puts the bits between two copies of the header, each of which may be sound, damaged, lost or
// junk.
pub fn Problem.random_frame(self, seed: Int) -> List<Bit> {
  var rng = random.new(seed)
  header = @header_bits(@bits.size, min(@header.letter_count, @bits.size), @header.checksum)
  copies = List.filled_by(2, _ => {
    flip_chance = [0.0, 0.1, 0.5][rng.below(3)]
    confidence_limit = [1, 4, 60, 256][rng.below(4)]
    header.map(bit => Bit {
      value: bit != rng.chance(flip_chance),
      confidence: u8(rng.below(confidence_limit)),
    })
  })

  copies[0] + @bits + copies[1]
}

// For tests of the search's parts: what the package makes of a frame's headers.
pub fn Problem.header_costs(self, frame: [Bit]) -> HeaderCosts {
  HeaderCosts.received(@checksum, frame, @bits.size, min(1, @bits.size), @bits.size)
}

pub fn Problem.model(self) -> Model {
  Model.new(Codebook.new(@hebrew, @english, @first, @checksum), @counts)
}

// Makes a problem of up to 12 bits. Some have flat counts or lost bits, and so are full of ties.
pub fn random_problem(seed: Int) -> Problem {
  var rng = random.new(seed)
  hebrew = random_table(edit rng, "אבג .")
  english = random_table(edit rng, "abc .")

  letters = "אבגabc .".char_list()
  counts = List.filled_by(rng.below(3) * 20, _ => PairCount {
    before: if rng.chance(0.1) { none } else { letters[rng.below(letters.size)] },
    letter: letters[rng.below(letters.size)],
    count: u32(rng.below(60)),
  })

  confidence_limit = [1, 4, 60, 256][rng.below(4)]
  bits = List.filled_by(max(rng.below(13), rng.below(13)), _ => {
    Bit { value: rng.chance(0.5), confidence: u8(rng.below(confidence_limit)) }
  })

  var problem = Problem {
    hebrew,
    english,
    first: Alphabet.all[rng.below(2)],
    checksum: if rng.chance(0.8) { :crc4 } else { Checksum.all[rng.below(3)] },
    counts,
    header: Header { letter_count: rng.below(bits.size + 2), checksum: u16(rng.below(16)) },
    bits,
  }

  // Most headers are those of a real text, so that there's something to find.
  if rng.choice(problem.texts_of_any_length()) is some(sent) and rng.chance(0.9) {
    problem.header = Header { letter_count: sent.starts.size, checksum: sent.checksum }
  }

  problem
}

// Grows a prefix code by splitting codes at random. It may have one to spare.
fn random_table(edit rng: random.Rng, choices: Str) -> Table {
  letters = rng.sample(choices.char_list(), rng.between(1, 5))
  var codes: List<Text> = ["0", "1"]
  for _ in 1..letters.size + rng.below(2) {
    stem = codes.remove(rng.below(codes.size))
    codes.append(["{stem}0", "{stem}1"])
  }

  rng.shuffle(edit codes)
  Table {
    codes: List.filled_by(letters.size, i => Code { letter: letters[i], bits: codes[i] }),
    switch: codes[letters.size],
    may_switch: if rng.chance(0.5) { :anywhere } else { :only_after(" אa") },
  }
}

test "packing a text gives back the bits that it was parsed from" (seed: Int) {
  problem = random_problem(seed)
  codebook = problem.model().codebook
  for candidate in problem.texts_of_any_length() {
    packed = codebook.pack(candidate.text)
    expect packed.bits == candidate.bits
    expect packed.header.letter_count == candidate.starts.size
    expect packed.header.checksum == candidate.checksum
    expect codebook.pack_frame(candidate.text) == problem.frame_of(candidate)
  }
}
