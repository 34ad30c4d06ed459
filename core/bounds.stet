// Lower bounds on what it costs to finish a reading, which tell the search what it can leave out.
//
// They come from solving an easier problem exactly, from the last bit backward: the cheapest way to
// read the rest of the bits as any number of letters. Without the letter count, that takes one pass
// and little memory.
part proofs/bounds

import ./codebook { Alphabet, max_letters, place }
import ./flips { FlipCosts }
import ./model { Cost, Model, impossible }
import ./received { Bit, BitCount, cost_of_flips }
import ./walk { flips_for, walk }

// How many letters an ending may have.
internal data Letters { fewest: BitCount, most: BitCount }

internal type Bounds {
  // For each place, the cost of the cheapest ending after whichever letter suits it best.
  least: List<Cost>,

  // The same, in a row with an item for each letter. A move is short, so only the rows of the last
  // `window` positions are kept.
  endings: List<Cost>,
  window: Size,

  shortest_move: u8,
  longest_move: u8,
  internal readonly bit_count: BitCount = 0,
}
  claim 2 * @bit_count + 1 < @least.size and @shortest_move >= 1

// Returns how many bytes `Bounds.new` allocates.
internal fn bounds_memory(model: Model, max_bits: BitCount) -> Size {
  claim never panics
  claim result < 1 << 20

  4 * 2 * (max_bits + 1 + window_for(model) * model.row_size)
}

internal fn Bounds.new(model: Model, max_bits: BitCount) -> Bounds {
  claim never panics
  claim result.suits(model) and result.max_bits() == max_bits

  (shortest_move, longest_move) = model.codebook.move_sizes()
  window = window_for(model)
  Bounds {
    least: List.filled(2 * (max_bits + 1), impossible),
    endings: List.filled(2 * window * model.row_size, impossible),
    window,
    shortest_move: u8(max(shortest_move, 1)),
    longest_move: u8(longest_move),
  }
}

// Returns a power of two that's more than the longest move.
fn window_for(model: Model) -> Size {
  claim never panics
  claim result.is_power_of_two() and model.codebook.move_sizes().1 < result <= 128

  1 << model.codebook.move_sizes().1.bit_width()
}

// Works out the bounds for a message.
internal fn Bounds.fill(edit self, model: Model, bits: [Bit]) {
  proved require @suits(model) and bits.size <= min(@max_bits(), 0xffff)
  claim never allocates
  claim never panics
  claim terminates
  claim @suits(model) and @max_bits() == (old self).max_bits() and @are_for(model, bits)

  @bit_count = bits.size
  for position in reverse 0..bits.size + 1 {
    // The later places have their bounds, and those within a move's reach still have their rows.
    invariant every later in position..=bits.size {
      every alphabet: Alphabet { @is_done(model, bits, later, alphabet, position - 1) }
    }

    @fill_place(model, bits, position, :hebrew)
    @fill_place(model, bits, position, :english)
  }
}

simd fn Bounds.fill_place(
  edit self,
  model: Model,
  bits: [Bit],
  position: Size,
  alphabet: Alphabet,
) {
  proved require @suits(model) and position <= bits.size <= @max_bits()
  proved require every later in position + 1..=bits.size {
    every other: Alphabet { @is_done(model, bits, later, other, position) }
  }

  claim never panics
  claim @suits(model) and @least.size == old @least.size and @window == old @window
  claim @is_done(model, bits, position, alphabet, position)
  claim every later in position..=bits.size {
    every other: Alphabet {
      if (old self).is_done(model, bits, later, other, position)
          and (later > position or other != alphabet) {
        @is_done(model, bits, later, other, position)
      }
    }
  }

  through = @costs_through(model, bits, position, alphabet)
  edit row = @endings.chunk(@row_at(position, alphabet), model.row_size)
  least = fill_row(model, bits, position, alphabet, through, edit row)
  @least[place(position, alphabet)] = least

  prove every later in position..position + @window {
    every other: Alphabet {
      if later > position or other != alphabet {
        @row(model, later, other) == (old self).row(model, later, other)
      }
    }
  } by {
    rows_are_apart(old self, self, model, position, alphabet, later, other)
  }
}

// Returns the cost of each move's flips, and of the cheapest ending after it.
inline fn Bounds.costs_through(
  self,
  model: Model,
  bits: [Bit],
  position: Size,
  alphabet: Alphabet,
) -> [Cost; max_letters + 1] {
  proved require @suits(model) and position <= bits.size
  proved require every later in position + 1..=bits.size {
    every other: Alphabet { @is_done(model, bits, later, other, position) }
  }

  claim never panics
  claim every letter in 0..model.boundary {
    result[letter] <= best_through(model, bits, position, alphabet, letter)
  }

  var flips: FlipCosts = [0; max_letters + 1]
  model.flips[Int(alphabet)].price(bits, position, edit flips)

  var through: [Cost; max_letters + 1] = [impossible; max_letters + 1]
  for letter, move in model.codebook.side(alphabet).moves {
    invariant every done in 0..letter {
      through[done] <= best_through(model, bits, position, alphabet, done)
    }

    prove move == model.codebook.move(alphabet, letter)
    end = position + move.size
    if end > bits.size { continue }

    prove flips[letter] == flips_for(model, bits, position, alphabet, letter)
    prove is_row(model, bits, end, move.next, @row(model, end, move.next))
    prove model.codebook.move(move.next, letter).next == move.next
    ending = @endings[@row_at(end, move.next) * model.row_size + letter]
    prove ending == @row(model, end, move.next)[letter]
    through[letter] = min(ending + flips[letter], impossible)
  }

  through
}

// Sets the cost of the cheapest ending after each letter, and returns the least of them.
inline fn fill_row(
  model: Model,
  bits: [Bit],
  position: Size,
  alphabet: Alphabet,
  through: [Cost; max_letters + 1],
  edit row: [Cost],
) -> Cost {
  proved require position <= bits.size and row.size == model.row_size
  proved require every letter in 0..model.boundary {
    through[letter] <= best_through(model, bits, position, alphabet, letter)
  }

  claim never panics
  claim is_least(model, bits, position, alphabet, result)
  claim position == 0 or is_row(model, bits, position, alphabet, row)

  if position == bits.size {
    row.fill(0)
    return 0
  }

  if position == 0 {
    start = least_sum(model.costs_after(alphabet, model.boundary), through)
    proof least_choice(model, bits, 0, alphabet, model.boundary, model.boundary, start)
    return start
  }

  var least: Cost = impossible
  for before, move in model.codebook.side(alphabet).moves {
    invariant every done in 0..before {
      if model.codebook.move(alphabet, done).next == alphabet {
        least <= row[done] <= best_ending(model, bits, position, alphabet, done, model.boundary)
      }
    }

    if move.next != alphabet { continue }  // That letter isn't in this alphabet.
    ending = least_sum(model.costs_after(alphabet, u8(before)), through)
    proof least_choice(model, bits, position, alphabet, before, model.boundary, ending)
    row[before] = ending
    least = min(least, ending)
  }

  least
}

fn Bounds.row_at(self, position: Size, alphabet: Alphabet) -> Int {
  proved require @window.is_power_of_two()
  claim result == 2 * position.floor_mod(@window) + Int(alphabet)

  place(position & (@window - 1), alphabet)
}

inline fn least_sum(a: [Cost], b: [Cost]) -> Cost {
  require a.size <= b.size
  claim every i, cost in a { result <= cost + b[i] }

  var least: Cost = impossible
  for i, cost in a { least = min(least, cost + b[i]) }
  least
}

// Returns how many letters could fill that many bits, going by the shortest and longest moves.
internal fn Bounds.letters_in(self, bit_count: BitCount) -> Letters {
  claim never panics
  claim result.fewest <= result.most <= bit_count and @are_letters_in(bit_count, result)

  most = bit_count / @shortest_move
  Letters { fewest: min(bit_count.ceil_div(max(@longest_move, 1)), most), most }
}

// Returns a cost that no ending can beat, if it starts at this place and has this many letters. If
// it's `impossible`, there's no such ending.
internal fn Bounds.to_finish(self, position: Size, alphabet: Alphabet, letters: Letters) -> Cost {
  claim never panics
  claim result == @bound(position, alphabet, letters.fewest, letters.most)

  bits_left = @bit_count - position
  if not letters.fewest * @shortest_move <= bits_left <= letters.most * @longest_move {
    return impossible
  }

  @least[place(position, alphabet)]
}
