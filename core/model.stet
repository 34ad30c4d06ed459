// What a text costs, going by how often each letter follows each other one.
//
// Costs are in eighths of a bit, so a reading that costs 8 more than another is half as likely.
// They're worked out with integers alone, and so are the same on every machine.
import ./codebook { Alphabet, Codebook }
import ./flips { FlipTable, lanes }

// The cost of what can't happen. No real path comes near it.
internal const impossible: u32 = 1 << 30

internal type Cost = u32 where it <= impossible

// How often `letter` came straight after `before`, or began a message if `before` is none.
pub data PairCount { before: Char?, letter: Char, count: u32 }

// A codebook, and the cost of each pair of its letters.
pub type Model {
  pub readonly codebook: Codebook,

  // The number that stands for the message's start before a letter, and for its end after one.
  internal readonly boundary: u8,

  // Rows of costs are padded to this size, so that a loop over one is whole vectors.
  internal readonly row_size: Size,

  // One row for each alphabet and letter, with the cost of each letter that could come next.
  pair_costs: List<Cost>,

  // One for each alphabet.
  internal readonly flips: List<FlipTable>,
}

// A letter costs log(the total of the counts after the letter before) - log(its own count there),
// where log is 8 log2, rounded down. One is added to every count first, so that a pair that was
// never seen is still possible. Counts of the same pair add up, and those with a letter that's in
// neither table are left out, since it can't be sent.
pub fn Model.new(take codebook: Codebook, counts: [PairCount]) -> Model {
  letter_count = codebook.letters.size
  boundary = u8(letter_count)
  var tallies = List.filled(letter_count + 1, List.filled(letter_count, 1))
  for pair in counts {
    before = if pair.before is some(c) { codebook.number_of(c) else continue } else { boundary }
    letter = codebook.number_of(pair.letter) else continue
    tallies[before][letter] += pair.count
  }

  row_size = (letter_count + 1).round_up(lanes)
  var pair_costs = List<Cost>()
  for alphabet in Alphabet.all {
    side = codebook.side(alphabet)
    for before, row in tallies {
      may_switch = before == boundary or side.may_switch_after[before]
      total = row.sum()
      for letter, tally in row {
        is_legal = may_switch or side.moves[letter].next == alphabet
        pair_costs.push(if is_legal { u32(log(total) - log(tally)) } else { impossible })
      }

      pair_costs.push(0)  // A message may end after any letter.
      pair_costs.grow_by(row_size - letter_count - 1, impossible)
    }
  }

  flips = Alphabet.all.map(alphabet => FlipTable.new(codebook.side(alphabet).moves))
  Model { codebook, boundary, row_size, pair_costs, flips }
}

// Counts the pairs of letters in some typical messages.
pub fn count_pairs(messages: [Str]) -> List<PairCount> {
  var counts = Map<(Char?, Char), u32>()
  for message in messages {
    var before: Char? = none
    for letter in message.chars {
      counts.get_or_insert((before, letter), 0) += 1
      before = letter
    }
  }

  counts.map(((before, letter), count) => PairCount { before, letter, count })
}

// Returns the cost of each letter after `before`. It's `impossible` if the letter needs a switch
// that isn't allowed there.
internal fn Model.costs_after(self, alphabet: Alphabet, before: u8) -> [Cost] {
  @pair_costs.chunk(Int(alphabet) * (Int(@boundary) + 1) + before, @row_size)
}

// 2^(k/8) for k from 1 to 7, times 2^63 and rounded up.
const eighth_roots: [u64; 7] = [
  0x8b95_c1e3_ea8b_d6e7,
  0x9837_f051_8db8_a970,
  0xa5fe_d6a9_b151_38eb,
  0xb504_f333_f9de_6485,
  0xc567_2a11_5506_dade,
  0xd744_fcca_d69d_6af5,
  0xeac0_c6e7_dd24_392f,
]

// Returns 8 log2(n), rounded down.
fn log(n: Int) -> Int {
  require n >= 1

  whole_bits = n.bit_width() - 1
  fraction = u64(n) << (63 - whole_bits)
  8 * whole_bits + eighth_roots.count(root => root <= fraction)
}
