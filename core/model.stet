// What a text costs, going by how often each letter follows each other one.
//
// Costs are in eighths of a bit, so a reading that costs 8 more than another is half as likely.
// They're worked out with integers alone, and so are the same on every machine.
import ./codebook { Alphabet, Codebook, max_letters, place }
import ./flips { FlipTable, lanes }

// The cost of what can't happen. No real path comes near it.
internal const impossible: u32 = 1 << 30

// No legal pair costs more, since that's the log of the largest Int.
internal const dearest_pair = 503

internal type Cost = u32 where it <= impossible

// How often `letter` came straight after `before`, or began a message if `before` is none.
pub data PairCount { before: Char?, letter: Char, count: u32 }

// A codebook, and the cost of each pair of its letters.
pub type Model {
  pub readonly codebook: Codebook,

  // The number that stands for the message's start before a letter, and for its end after one.
  internal readonly boundary: u8,

  // Rows of costs are padded to this size, so that a loop over one is whole vectors.
  internal readonly row_size: Size,

  // For each letter and alphabet, a row with the cost of each letter that could come next.
  pair_costs: List<Cost>,

  // One for each alphabet.
  internal readonly flips: [FlipTable; 2],
}
  claim @boundary == @codebook.letters.size and @boundary < @row_size <= max_letters + 1
  claim every alphabet: Alphabet {
    @flips[Int(alphabet)].moves == @codebook.side(alphabet).moves
  }
  claim has_rows(@codebook, @pair_costs, @row_size, place(@boundary + 1, :hebrew))

spec fn has_rows(codebook: Codebook, costs: [Cost], row_size: Int, count: Int) -> Bool {
  row_size >= 0 and costs.size == count * row_size and every number in 0..count {
    alphabet = if number % 2 == 0 { Alphabet.hebrew } else { :english }
    is_row(codebook, alphabet, number / 2, costs[number * row_size..(number + 1) * row_size])
  }
}

// Just the illegal switches are impossible, and a message may end after any letter.
spec fn is_row(codebook: Codebook, alphabet: Alphabet, before: Int, row: [Cost]) -> Bool {
  boundary = codebook.letters.size
  boundary < row.size and row[boundary] == 0 and every letter in 0..boundary {
    if codebook.allows(alphabet, before, letter) {
      row[letter] <= dearest_pair
    } else {
      row[letter] == impossible
    }
  }
}

// What a text's pairs of letters cost.
pub spec fn Model.cost_of(self, spelling: [u8]) -> Int {
  letter = spelling.last() else return 0
  start = spelling[..spelling.size - 1]
  before = start.last() else @boundary
  @cost_of(start) + @pair_cost(@codebook.alphabet_after(start), before, letter)
}

internal spec fn Model.pair_cost(self, alphabet: Alphabet, before: Int, letter: Int) -> Int {
  opaque

  claim 0 <= result <= impossible
  claim if 0 <= before <= @boundary and letter == @boundary { result == 0 }
  claim if 0 <= before <= @boundary and 0 <= letter < @boundary {
    if @codebook.allows(alphabet, before, letter) {
      result <= dearest_pair
    } else {
      result == impossible
    }
  }

  if not (0 <= before <= @boundary and 0 <= letter < @row_size) { return impossible }
  number = place(before, alphabet)
  row = @pair_costs[number * @row_size..(number + 1) * @row_size]
  prove number / 2 == before and (number % 2 == 0) == (alphabet == :hebrew)
  prove is_row(@codebook, alphabet, before, row)
  row[letter]
}

// A letter costs log(the total of the counts after the letter before) - log(its own count there),
// where log is 8 log2, rounded down. One is added to every count first, so that a pair that was
// never seen is still possible. Counts of the same pair add up, and those with a letter that's in
// neither table are left out, since it can't be sent.
pub fn Model.new(take codebook: Codebook, counts: [PairCount]) -> Model {
  claim never panics except [total_is_too_large]
  claim terminates
  claim identical(result.codebook, codebook)
  claim every alphabet: Alphabet {
    every before in 0..=codebook.letters.size {
      every letter in 0..codebook.letters.size {
        if codebook.allows(alphabet, before, letter) {
          result.pair_cost(alphabet, before, letter)
            == price(tallies_after(codebook, counts, before), letter)
        }
      }
    }
  }

  letter_count = codebook.letters.size
  boundary = u8(letter_count)
  var tallies = List.filled(letter_count + 1, List.filled(letter_count, 1))
  for done, pair in counts {
    invariant every row in tallies { row.size == letter_count and row.all(tally => tally >= 1) }
    invariant every row in 0..=letter_count {
      every column in 0..letter_count {
        tallies[row][column] == tally_of(codebook, counts[..done], row, column)
      }
    }

    before = if pair.before is some(c) { codebook.number_of(c) else continue } else { boundary }
    letter = codebook.number_of(pair.letter) else continue
    edit tally = tallies[before][letter]
    tally = tally.checked_add(pair.count) else total_is_too_large()
  }

  prove every before, row in tallies { row == tallies_after(codebook, counts, before) }
  row_size = (letter_count + 1).round_up(lanes)
  var pair_costs = List<Cost>()
  for number in 0..2 * (letter_count + 1) {
    invariant has_rows(codebook, pair_costs, row_size, number)
    invariant every k in 0..number {
      is_priced(tallies[k / 2], pair_costs[k * row_size..(k + 1) * row_size])
    }

    alphabet = if number % 2 == 0 { Alphabet.hebrew } else { :english }
    pair_costs.append(row_of(codebook, alphabet, number / 2, tallies[number / 2], row_size))
  }

  flips = [
    FlipTable.new(codebook.side(:hebrew).moves),
    FlipTable.new(codebook.side(:english).moves),
  ]
  model = Model { codebook, boundary, row_size, pair_costs, flips }
  prove every alphabet: Alphabet {
    every before in 0..=letter_count {
      every letter in 0..letter_count {
        cost = model.pair_cost(alphabet, before, letter)
        cost == impossible or cost == price(tallies[before], letter)
      }
    }
  } by {
    spec k = place(before, alphabet)
    prove k / 2 == before
      and is_priced(tallies[before], model.pair_costs[k * row_size..(k + 1) * row_size])
    unfold model.pair_cost(alphabet, before, letter)
  }

  model
}

// One more than the count of each letter after `before`.
spec fn tallies_after(codebook: Codebook, counts: [PairCount], before: Int) -> [Int] {
  range_list(0, codebook.letters.size).map(letter => tally_of(codebook, counts, before, letter))
}

spec fn tally_of(codebook: Codebook, counts: [PairCount], before: Int, letter: Int) -> Int {
  1 + counts.sum(pair => {
    is_same =
      pair.before == codebook.letters.get(before) and pair.letter == codebook.letters.get(letter)
    if is_same { Int(pair.count) } else { 0 }
  })
}

spec fn price(tallies: [Int], letter: Int) -> Int {
  tally = tallies.get(letter) else return impossible
  total = tallies.sum()
  if 1 <= tally <= total <= Int.max_value() { log(total) - log(tally) } else { impossible }
}

spec fn is_priced(tallies: [Int], row: [Cost]) -> Bool {
  opaque

  tallies.size <= row.size and every letter in 0..tallies.size {
    row[letter] == impossible or row[letter] == price(tallies, letter)
  }
}

// This takes over two billion PairCounts with the same letter before, and the largest counts.
fn total_is_too_large() -> never {
  panic("the counts after one letter add up to more than an Int")
}

fn row_of(
  codebook: Codebook,
  alphabet: Alphabet,
  before: Size,
  tallies: [Int],
  row_size: Size,
) -> List<Cost> {
  require tallies.size == codebook.letters.size, before <= tallies.size < row_size
  proved require tallies.all(tally => tally >= 1)
  claim never panics except [total_is_too_large]
  claim result.size == row_size and is_row(codebook, alphabet, before, result)
  claim is_priced(tallies, result)

  side = codebook.side(alphabet)
  may_switch = before == tallies.size or side.may_switch_after[before]
  var total = 0
  for done, tally in tallies {
    invariant total == tallies[..done].sum()

    total = total.checked_add(tally) else total_is_too_large()
  }

  var row = List<Cost>.filled(row_size, impossible)
  for letter, tally in tallies {
    is_legal = may_switch or side.moves[letter].next == alphabet
    proof log_grows(tally, total)
    if is_legal { row[letter] = u32(log(total) - log(tally)) }
  }

  row[tallies.size] = 0  // A message may end after any letter.
  row
}

// Counts the pairs of letters in some typical messages.
pub fn count_pairs(messages: [Str]) -> List<PairCount> {
  var counts = Map<(Char?, Char), Int>()
  for message in messages {
    var before: Char? = none
    for letter in message.chars {
      counts.get_or_insert((before, letter), 0) += 1
      before = letter
    }
  }

  var pairs = List<PairCount>()
  for (before, letter), count in counts { pairs.append(pair_counts(before, letter, count)) }
  pairs
}

// A count that's too large for one PairCount is split among several, which add up again.
fn pair_counts(before: Char?, letter: Char, count: Int) -> List<PairCount> {
  var pairs = List<PairCount>(), left = count
  while left > 0 {
    part = u32(min(left, u32.max_value()))
    pairs.push(PairCount { before, letter, count: part })
    left -= part
  }

  pairs
}

// Returns the cost of each letter after `before`. It's `impossible` if the letter needs a switch
// that isn't allowed there.
internal fn Model.costs_after(self, alphabet: Alphabet, before: u8) -> [Cost] {
  require before <= @boundary
  claim never panics
  claim result.size == @row_size
  claim every letter, cost in result { cost == @pair_cost(alphabet, before, letter) }

  @pair_costs.chunk(place(before, alphabet), @row_size)
}

// 2^(k/8) for k from 1 to 7, times 2^63 and rounded up.
const eighth_roots: [u64; 7] = [
  0x8b95_c1e3_ea8b_d6e7,
  0x9837_f051_8db8_a970,
  0xa5fe_d6a9_b151_38eb,
  0xb504_f333_f9de_6485,
  0xc567_2a11_5506_dade,
  0xd744_fcca_d69d_6af5,
  0xeac0_c6e7_dd24_392f,
]

// Returns 8 log2(n), rounded down.
fn log(n: Int) -> Int {
  require n >= 1
  claim 0 <= result <= dearest_pair

  whole_bits = n.bit_width() - 1
  fraction = u64(n) << (63 - whole_bits)
  8 * whole_bits + eighth_roots.count(root => root <= fraction)
}

proof fn log_grows(small: Int, large: Int) {
  require 1 <= small <= large <= Int.max_value()
  claim log(small) <= log(large) by { cases small.bit_width() == large.bit_width() }
}
