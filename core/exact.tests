// An exact answer for messages that are too long for the plain decoder. It works out the true cost
// of the cheapest ending from every state, with no limit on memory, and then tries every text that
// could cost less than a given number. Like the plain decoder, it shares no code with the package.
import ./codebook { Header, Table }
import ./plain { Candidate, Problem, crc }
import ./received { Bit }

const no_ending = 1 << 40

// One way to go on. `table` is the one that's in use afterward, where 0 is Hebrew.
data Choice { letter: Size, digits: Text, is_switch: Bool, table: Size }

// `before` is the number of letters in the tables if this is the start.
data State { left: Size, position: Size, table: Size, before: Size }

// A choice that fits at some place, with the cost of its flips and of the best ending after it.
data Option { choice: Size, flips: Int, ending: Int }

pub type Exact {
  problem: Problem,
  pub readonly frame: List<Bit>?,  // If there is one, the problem's header isn't used.
  choices: List<List<Choice>>,     // By table.
  may_switch: List<List<Bool>>,    // By table, and then by the letter before.
  pair_costs: List<List<Int>>,     // By the letter before.
  options: Map<(Size, Size, Size), List<Option>> = Map(),
}

pub fn Exact.new(problem: Problem, take frame: List<Bit>? = none) -> Exact {
  letters = problem.letters()
  befores = letters.map(letter => some(letter)) + [none]
  tables = [problem.hebrew, problem.english]
  var exact = Exact {
    problem,
    frame,
    choices: [0, 1].map(table => choices_from(tables, table, letters)),
    may_switch: tables.map(table => befores.map(before => allows_switch(table, before))),
    pair_costs: befores.map(before => problem.costs_after(before, letters)),
  }

  for count in exact.counts() { _ = exact.cheapest_ending(exact.start(count)) }
  exact
}

fn Exact.counts(self) -> List<Size> {
  if @frame is none { return [@problem.header.letter_count] }
  List.filled_by(@problem.bits.size + 1, count => count)
}

// Returns the cost of each bit of a header, in its two copies.
fn Exact.header_flips(self, frame: [Bit], count: Size, checksum: u16) -> List<Int> {
  header = @problem.header_bits(@problem.bits.size, count, checksum)
  List.filled_by(header.size, at => {
    copies = [frame[at], frame[frame.size - header.size + at]]
    copies.sum(bit => if bit.value == header[at] { 0 } else { Int(bit.confidence) })
  })
}

fn Exact.header_cost(self, count: Size, checksum: u16) -> Int {
  if @frame is some(frame) { return @header_flips(frame, count, checksum).sum() }
  if checksum == @problem.header.checksum { 0 } else { no_ending }
}

// The cheapest checksum has a 0 or a 1 in each place, whichever costs less.
fn Exact.least_header_cost(self, count: Size) -> Int {
  frame = @frame else return 0
  zeros = @header_flips(frame, count, 0)
  ones = @header_flips(frame, count, u16((1 << @problem.checksum.width) - 1))
  List.filled_by(zeros.size, at => min(zeros[at], ones[at])).sum()
}

// Returns the reading that has these bits, if there is one.
pub fn Exact.reading(self, bits: [Bool]) -> Candidate? {
  start = (bits.size - @problem.bits.size) / 2
  packed = bits[start..start + @problem.bits.size]
  text = try @problem.parse(packed.map(bit => if bit { "1" } else { "0" }).join(""))
  if @frame is some(frame) { return @problem.in_frame(frame, text) }

  header = Header { letter_count: text.starts.size, checksum: text.checksum }
  if header == @problem.header { text } else { none }
}

fn choices_from(tables: [Table], table: Size, letters: [Char]) -> List<Choice> {
  List.filled_by(letters.size, letter => {
    if tables[table].codes.first_where(code => code.letter == letters[letter]) is some(code) {
      return Choice { letter, digits: code.bits, is_switch: false, table }
    }

    code = tables[1 - table].codes.first_where(code => code.letter == letters[letter])
    digits = tables[table].switch + (code else panic("it's in one of the tables")).bits
    Choice { letter, digits, is_switch: true, table: 1 - table }
  })
}

fn allows_switch(table: Table, before: Char?) -> Bool {
  :only_after(allowed) = table.may_switch else return true
  allowed.contains("{before else return true}")
}

fn Exact.start(self, count: Size) -> State {
  table = if @problem.first == :hebrew { 0 } else { 1 }
  State { left: count, position: 0, table, before: @pair_costs.size - 1 }
}

fn State.after(self, choice: Choice) -> State {
  position = @position + choice.digits.size
  State { left: @left - 1, position, table: choice.table, before: choice.letter }
}

fn Exact.pair_cost(self, state: State, choice: Size) -> Int {
  is_legal = @may_switch[state.table][state.before] or not @choices[state.table][choice].is_switch
  if is_legal { @pair_costs[state.before][choice] } else { no_ending }
}

fn Exact.cheapest_ending(edit self, state: State) -> Int {
  if state.left == 0 {
    return if state.position == @problem.bits.size { 0 } else { no_ending }
  }

  key = (state.left, state.position, state.table)
  if not @options.has(key) { @options[key] = @options_at(state) }

  var least = no_ending
  for option in @options[key] {
    least = min(least, @pair_cost(state, option.choice) + option.flips + option.ending)
  }

  least
}

fn Exact.options_at(edit self, state: State) -> List<Option> {
  var options = List<Option>()
  for number in 0..@choices[state.table].size {
    next = state.after(@choices[state.table][number])
    if next.position > @problem.bits.size { continue }
    ending = @cheapest_ending(next)
    if ending == no_ending { continue }

    var flips = 0
    for i, digit in @choices[state.table][number].digits.bytes {
      bit = @problem.bits[state.position + i]
      if bit.value != (digit == '1') { flips += bit.confidence }
    }

    options.push(Option { choice: number, flips, ending })
  }

  options
}

// Returns up to `most` of the readings that cost less than `limit`, in no particular order.
pub fn Exact.readings_below(self, limit: Int, most: Size) -> List<Candidate> {
  var found = List<Candidate>()
  for count in @counts() {
    budget = min(limit, no_ending / 2) - @least_header_cost(count)
    @try_endings(count, @start(count), "", budget, most, edit found)
  }

  found
}

fn Exact.try_endings(
  self,
  count: Size,
  state: State,
  digits: Str,
  budget: Int,
  most: Size,
  edit found: List<Candidate>,
) {
  if state.left == 0 {
    if digits.size != @problem.bits.size or budget <= 0 { return }
    bits = digits.bytes.map(digit => digit == '1')
    if @header_cost(count, crc(@problem.checksum, bits)) - @least_header_cost(count) < budget {
      found.push(@reading(bits) else panic("the plain decoder reads it too"))
    }

    return
  }

  for option in @options[(state.left, state.position, state.table)] {
    cost = @pair_cost(state, option.choice) + option.flips
    if cost + option.ending >= budget or found.size == most { continue }
    choice = @choices[state.table][option.choice]
    @try_endings(
      count,
      state.after(choice),
      digits + choice.digits,
      budget - cost,
      most,
      edit found,
    )
  }
}

test "it agrees with the plain decoder" (seed: Int, limit: u8) {
  problem = plain.random_problem(seed)
  expected = problem.readings().filter(reading => reading.cost < 4 * Int(limit))
  found = Exact.new(problem).readings_below(4 * Int(limit), 5000)
  expect found.sorted_by(reading => reading.text) == expected.sorted_by(reading => reading.text)
}

test "it agrees with the plain decoder on frames" (seed: Int, limit: u8) {
  problem = plain.random_problem(seed)
  frame = problem.random_frame(seed)
  expected = problem.frame_readings(frame).filter(reading => reading.cost < 8 * Int(limit))
  found = Exact.new(problem, frame).readings_below(8 * Int(limit), 5000)
  expect found.sorted_by(reading => reading.text) == expected.sorted_by(reading => reading.text)
}
