// For proofs only: a text as the search sees it, one letter at a time.
import ./codebook { Alphabet }
import ./header { HeaderCosts }
import ./model { Model, dearest_pair, impossible }
import ./received { Bit, cost_of_flips, flips_join }

// What the search is asked, of a message or a frame: the packed bits, and what each header costs.
internal spec data Question { header: HeaderCosts, bits: List<Bit> }

internal spec fn Question.could_be(self, model: Model, spelling: [u8]) -> Bool {
  packed = model.codebook.bits_of(spelling)
  model.codebook.is_legal(spelling)
    and packed.size == @bits.size
    and @header.allows(spelling.size, model.codebook.checksum.value_for(packed))
}

internal spec fn Question.cost_as(self, model: Model, spelling: [u8]) -> Int {
  packed = model.codebook.bits_of(spelling)
  model.cost_of(spelling)
    + cost_of_flips(@bits, 0, packed)
    + @header.cost_for(spelling.size, model.codebook.checksum.value_for(packed))
}

// Where some letters lead, and what they cost.
internal spec data Walk { position: Int, alphabet: Alphabet, before: Int, cost: Int }

internal spec fn walk(model: Model, bits: [Bit], spelling: [u8]) -> Walk {
  claim result.position >= spelling.size
  claim 0 <= result.cost <= (impossible + 255 * 64) * spelling.size

  letter = spelling.last() else return Walk {
    position: 0,
    alphabet: model.codebook.first,
    before: model.boundary,
    cost: 0,
  }

  walk(model, bits, spelling[..spelling.size - 1]).then(model, bits, letter)
}

internal spec fn Walk.then(self, model: Model, bits: [Bit], letter: Int) -> Walk {
  move = model.codebook.move(@alphabet, letter)
  cost = @cost
    + model.pair_cost(@alphabet, @before, letter)
    + flips_for(model, bits, @position, @alphabet, letter)
  Walk { position: @position + move.size, alphabet: move.next, before: letter, cost }
}

internal spec fn flips_for(
  model: Model,
  bits: [Bit],
  position: Int,
  alphabet: Alphabet,
  letter: Int,
) -> Int {
  opaque

  claim 0 <= result <= 255 * 64

  cost_of_flips(bits, position, model.codebook.move(alphabet, letter).bits())
}

// A walk agrees with the rules of packing and pricing.
internal proof fn walk_is_right(model: Model, bits: [Bit], spelling: [u8]) {
  spec codebook = model.codebook
  spec end = walk(model, bits, spelling)
  claim end.position == codebook.bits_of(spelling).size
  claim end.alphabet == codebook.alphabet_after(spelling)
  claim end.before == (spelling.last() else model.boundary)
  claim end.cost == model.cost_of(spelling) + cost_of_flips(bits, 0, codebook.bits_of(spelling))

  if spelling.last() is some(letter) {
    spec start = spelling[..spelling.size - 1]
    walk_is_right(model, bits, start)
    flips_join(
      bits,
      0,
      codebook.bits_of(start),
      codebook.move(codebook.alphabet_after(start), letter).bits(),
    )
  }
}

// The search has no test for a legal text, apart from its cost.
internal proof fn cost_shows_legality(model: Model, spelling: [u8]) {
  require spelling.all(letter => letter < model.boundary)
  claim model.cost_of(spelling) >= 0
  claim if model.codebook.is_legal(spelling) {
    model.cost_of(spelling) <= dearest_pair * spelling.size
  } else {
    model.cost_of(spelling) >= impossible
  }

  if spelling.size > 0 { cost_shows_legality(model, spelling[..spelling.size - 1]) }
}

// The start of a text is no longer and no dearer than all of it.
internal proof fn walk_grows(model: Model, bits: [Bit], spelling: [u8], size: Int) {
  require 0 <= size <= spelling.size

  spec start = walk(model, bits, spelling[..size])
  claim start.position <= walk(model, bits, spelling).position
  claim start.cost <= walk(model, bits, spelling).cost

  if size < spelling.size { walk_grows(model, bits, spelling[..spelling.size - 1], size) }
}
