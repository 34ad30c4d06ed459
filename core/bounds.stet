// Lower bounds on what it costs to finish a reading, which tell the search what it can leave out.
//
// They come from solving an easier problem exactly, from the last bit backward: the cheapest way to
// read the rest of the bits as any number of letters. Without the letter count, that takes one pass
// and little memory.
import ./codebook { Alphabet, max_letters, place }
import ./flips { FlipCosts }
import ./model { Cost, Model, impossible }
import ./received { Bit, BitCount }

internal type Bounds {
  // For each place, the cost of the cheapest ending after whichever letter suits it best.
  least: List<Cost>,

  // The same, in a row with an item for each letter. A move is short, so only the rows of the last
  // `window` positions are kept.
  endings: List<Cost>,
  window: Size,

  shortest_move: Int,
  longest_move: Int,
  bit_count: Size = 0,
}

// Returns how many bytes `Bounds.new` allocates.
internal fn bounds_memory(model: Model, max_bits: BitCount) -> Int {
  4 * 2 * (max_bits + 1 + window_for(model) * model.row_size)
}

internal fn Bounds.new(model: Model, max_bits: BitCount) -> Bounds {
  (shortest_move, longest_move) = model.codebook.move_sizes()
  window = window_for(model)
  Bounds {
    least: List.filled(2 * (max_bits + 1), impossible),
    endings: List.filled(2 * window * model.row_size, impossible),
    window,
    shortest_move,
    longest_move,
  }
}

// Returns a power of two that's more than the longest move.
fn window_for(model: Model) -> Size { 1 << model.codebook.move_sizes().1.bit_width() }

// Works out the bounds for a message.
internal fn Bounds.fill(edit self, model: Model, bits: [Bit]) {
  claim never allocates

  @bit_count = bits.size
  for alphabet in Alphabet.all {
    @least[place(bits.size, alphabet)] = 0
    @endings.chunk(@row_at(bits.size, alphabet), model.row_size).fill(0)
  }

  for position in reverse 0..bits.size {
    for alphabet in Alphabet.all { @fill_place(model, bits, position, alphabet) }
  }
}

simd fn Bounds.fill_place(
  edit self,
  model: Model,
  bits: [Bit],
  position: Size,
  alphabet: Alphabet,
) {
  moves = model.codebook.side(alphabet).moves

  var flips: FlipCosts = [0; max_letters + 1]
  model.flips[Int(alphabet)].price(bits, position, edit flips)

  // The cost of each move's flips, and of the cheapest ending after it.
  var through: [Cost; max_letters + 1] = [impossible; max_letters + 1]
  for letter, move in moves {
    end = position + move.size
    if end > bits.size { continue }
    ending = @endings[@row_at(end, move.next) * model.row_size + letter]
    through[letter] = min(ending + flips[letter], impossible)
  }

  if position == 0 {
    @least[place(0, alphabet)] = least_sum(model.costs_after(alphabet, model.boundary), through)
    return
  }

  row_start = @row_at(position, alphabet) * model.row_size
  var least: Cost = impossible
  for before, move in moves {
    if move.next != alphabet { continue }  // That letter isn't in this alphabet.
    ending = least_sum(model.costs_after(alphabet, u8(before)), through)
    @endings[row_start + before] = ending
    least = min(least, ending)
  }

  @least[place(position, alphabet)] = least
}

fn Bounds.row_at(self, position: Size, alphabet: Alphabet) -> Int {
  place(position & (@window - 1), alphabet)
}

inline fn least_sum(a: [Cost], b: [Cost]) -> Cost {
  require a.size <= b.size

  var least: Cost = impossible
  for i, cost in a { least = min(least, cost + b[i]) }
  least
}

// Returns a cost that no ending can beat, if it starts at this place and has this many letters. If
// it's `impossible`, there's no such ending.
internal fn Bounds.to_finish(self, position: Size, alphabet: Alphabet, letters: BitCount) -> Cost {
  bits_left = @bit_count - position
  if not letters * @shortest_move <= bits_left <= letters * @longest_move { return impossible }
  @least[place(position, alphabet)]
}
