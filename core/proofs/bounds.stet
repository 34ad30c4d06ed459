// Why no ending costs less than its bound.
part of bounds

// Whether the tables were made for this model.
internal spec fn Bounds.suits(self, model: Model) -> Bool {
  1 <= @window <= 128
    and @window.is_power_of_two()
    and @endings.size == 2 * @window * model.row_size
    and @longest_move < @window
    and every alphabet: Alphabet {
      every letter in 0..model.boundary {
        @shortest_move <= model.codebook.move(alphabet, letter).size <= @longest_move
      }
    }
}

// The longest message that there's room for.
internal spec fn Bounds.max_bits(self) -> Int { @least.size / 2 - 1 }

// Whether they've been worked out for this message.
internal spec fn Bounds.are_for(self, model: Model, bits: [Bit]) -> Bool {
  opaque

  claim if result { @bit_count == bits.size and bits.size <= @max_bits() }

  @suits(model)
    and @bit_count == bits.size
    and bits.size <= @max_bits()
    and every position in 0..=bits.size {
      every alphabet: Alphabet {
        is_least(model, bits, position, alphabet, @least[2 * position + Int(alphabet)])
      }
    }
}

spec fn Bounds.could_fill(self, count: Int, bit_count: Int) -> Bool {
  opaque

  count >= 0 and count * @shortest_move <= bit_count <= count * @longest_move
}

// Whether no other number of moves adds up to that many bits.
internal spec fn Bounds.are_letters_in(self, bit_count: Int, letters: Letters) -> Bool {
  every count: Int {
    if @could_fill(count, bit_count) { letters.fewest <= count <= letters.most }
  }
}

internal proof fn letters_hold(
  bounds: Bounds,
  model: Model,
  bits: [Bit],
  letters: Letters,
  spelling: [u8],
) {
  require bounds.suits(model), bounds.are_letters_in(bits.size, letters)
  require spelling.all(letter => letter < model.boundary)
  require walk(model, bits, spelling).position == bits.size
  claim letters.fewest <= spelling.size <= letters.most

  ending_holds(bounds, model, bits, spelling, 0)
  prove bounds.could_fill(spelling.size, bits.size)
}

// What `to_finish` returns.
internal spec fn Bounds.bound(
  self,
  position: Int,
  alphabet: Alphabet,
  fewest: Int,
  most: Int,
) -> Int {
  opaque

  claim 0 <= result <= impossible
  claim if result < impossible and fewest >= 0 { position <= @bit_count }
  claim if result < impossible and fewest >= 1 { position < @bit_count }
  claim if result < impossible and most <= 0 { position >= @bit_count }

  bits_left = @bit_count - position
  if not fewest * @shortest_move <= bits_left <= most * @longest_move { return impossible }
  @least.get(2 * position + Int(alphabet)) else impossible
}

// The cost of the cheapest ending of any length, whose first letter's number is below `choices`.
spec fn best_ending(
  model: Model,
  bits: [Bit],
  position: Int,
  alphabet: Alphabet,
  before: Int,
  choices: Int,
) -> Int {
  decreases (bits.size - position, choices)
  claim 0 <= result <= impossible

  if position >= bits.size { return 0 }
  if choices <= 0 { return impossible }

  letter = choices - 1
  move = model.codebook.move(alphabet, letter)
  others = best_ending(model, bits, position, alphabet, before, letter)
  if position + move.size > bits.size { return others }

  rest = best_ending(model, bits, position + move.size, move.next, letter, model.boundary)
  own = model.pair_cost(alphabet, before, letter)
    + flips_for(model, bits, position, alphabet, letter)
  min(others, own + rest)
}

// The cost of a letter's flips and of the cheapest ending after it.
spec fn best_through(
  model: Model,
  bits: [Bit],
  position: Int,
  alphabet: Alphabet,
  letter: Int,
) -> Int {
  move = model.codebook.move(alphabet, letter)
  if position + move.size > bits.size { return impossible }
  flips_for(model, bits, position, alphabet, letter)
    + best_ending(model, bits, position + move.size, move.next, letter, model.boundary)
}

// Whether no ending at this place costs less, whichever letter led there.
spec fn is_least(model: Model, bits: [Bit], position: Int, alphabet: Alphabet, cost: Int) -> Bool {
  opaque

  if position == 0 {
    return cost <= best_ending(model, bits, 0, alphabet, model.boundary, model.boundary)
  }

  every before in 0..model.boundary {
    if model.codebook.move(alphabet, before).next == alphabet {
      cost <= best_ending(model, bits, position, alphabet, before, model.boundary)
    }
  }
}

// Whether a row has a bound for each letter that can lead to this place.
spec fn is_row(model: Model, bits: [Bit], position: Int, alphabet: Alphabet, row: [Cost]) -> Bool {
  opaque

  row.size >= model.boundary and every before in 0..model.boundary {
    if model.codebook.move(alphabet, before).next == alphabet {
      row[before] <= best_ending(model, bits, position, alphabet, before, model.boundary)
    }
  }
}

spec fn Bounds.row(self, model: Model, position: Int, alphabet: Alphabet) -> [Cost] {
  number = 2 * position.floor_mod(max(@window, 1)) + Int(alphabet)
  if (number + 1) * model.row_size > @endings.size { return [] }
  @endings[number * model.row_size..(number + 1) * model.row_size]
}

// Whether this place's bound is known, and its row too if it's less than a window from `reached`.
spec fn Bounds.is_done(
  self,
  model: Model,
  bits: [Bit],
  position: Int,
  alphabet: Alphabet,
  reached: Int,
) -> Bool {
  least = @least.get(2 * position + Int(alphabet)) else return false
  is_least(model, bits, position, alphabet, least)
    and if 0 < position < reached + @window {
      is_row(model, bits, position, alphabet, @row(model, position, alphabet))
    }
}

proof fn least_choice(
  model: Model,
  bits: [Bit],
  position: Int,
  alphabet: Alphabet,
  before: Int,
  choices: Int,
  cost: Int,
) {
  require position < bits.size, cost <= impossible
  claim (cost <= best_ending(model, bits, position, alphabet, before, choices))
    == every letter in 0..choices {
      cost
        <= model.pair_cost(alphabet, before, letter)
          + best_through(model, bits, position, alphabet, letter)
    }

  if choices > 0 {
    least_choice(model, bits, position, alphabet, before, choices - 1, cost)
  }
}

// Writing one row leaves the others in the window alone.
proof fn rows_are_apart(
  before: Bounds,
  after: Bounds,
  model: Model,
  position: Int,
  alphabet: Alphabet,
  other: Int,
  other_alphabet: Alphabet,
) {
  require before.window >= 1,
    after.window == before.window,
    after.endings.size == before.endings.size
  require 0 <= position <= other < position + before.window,
    position != other or alphabet != other_alphabet

  spec start = (2 * position.floor_mod(before.window) + Int(alphabet)) * model.row_size

  require every i in 0..before.endings.size {
    start <= i < start + model.row_size or after.endings[i] == before.endings[i]
  }

  claim after.row(model, other, other_alphabet) == before.row(model, other, other_alphabet)

  prove position == other or position.floor_mod(before.window) != other.floor_mod(before.window)
}

// A text that uses all the bits costs at least what any start of it does, plus the bound there.
internal proof fn bound_holds(
  bounds: Bounds,
  model: Model,
  bits: [Bit],
  spelling: [u8],
  done: Int,
  fewest: Int,
  most: Int,
) {
  require bounds.are_for(model, bits), 0 <= done <= spelling.size
  require fewest <= spelling.size - done <= most
  require spelling.all(letter => letter < model.boundary)
  require walk(model, bits, spelling).position == bits.size

  spec at = walk(model, bits, spelling[..done])
  claim at.cost + bounds.bound(at.position, at.alphabet, fewest, most)
    <= walk(model, bits, spelling).cost

  ending_holds(bounds, model, bits, spelling, done)
  prove is_least(
    model,
    bits,
    at.position,
    at.alphabet,
    bounds.least[2 * at.position + Int(at.alphabet)],
  )
  prove if done > 0 {
    model.codebook.move(at.alphabet, at.before).next == at.alphabet
  }
}

proof fn ending_holds(bounds: Bounds, model: Model, bits: [Bit], spelling: [u8], done: Int) {
  require bounds.suits(model), 0 <= done <= spelling.size
  require spelling.all(letter => letter < model.boundary)
  require walk(model, bits, spelling).position == bits.size
  decreases spelling.size - done

  spec at = walk(model, bits, spelling[..done])
  spec left = spelling.size - done
  claim left * bounds.shortest_move <= bits.size - at.position <= left * bounds.longest_move
  claim at.cost + best_ending(model, bits, at.position, at.alphabet, at.before, model.boundary)
    <= walk(model, bits, spelling).cost

  if done < spelling.size {
    ending_holds(bounds, model, bits, spelling, done + 1)
    spec best = best_ending(model, bits, at.position, at.alphabet, at.before, model.boundary)
    least_choice(model, bits, at.position, at.alphabet, at.before, model.boundary, best)
  }
}
