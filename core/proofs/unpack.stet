// Why the bits spell one text at most, and taking each move as it's met finds that.
part of unpack

// Whether a text is legal, and its packed bits are just those that arrived.
internal spec fn packs_to(codebook: Codebook, spelling: [u8], bits: [Bit]) -> Bool {
  codebook.is_legal(spelling)
    and codebook.bits_of(spelling).size == bits.size
    and arrived_as(bits, 0, codebook.bits_of(spelling))
}

// Whether the bits begin with these letters, and so does any text that packs to them.
spec fn is_only_start(codebook: Codebook, start: [u8], bits: [Bit]) -> Bool {
  codebook.is_legal(start)
    and arrived_as(bits, 0, codebook.bits_of(start))
    and every spelling: List<u8> {
      if packs_to(codebook, spelling, bits) {
        start.size <= spelling.size and spelling[..start.size] == start
      }
    }
}

// Whether a letter may follow these, and its move arrived straight after theirs.
spec fn comes_next(codebook: Codebook, start: [u8], letter: u8, bits: [Bit]) -> Bool {
  alphabet = codebook.alphabet_after(start)
  before = if start.last() is some(last) { Int(last) } else { codebook.letters.size }
  codebook.allows(alphabet, before, letter)
    and arrived_as(bits, codebook.bits_of(start).size, codebook.move(alphabet, letter).bits())
}

proof fn start_arrives(codebook: Codebook, spelling: [u8], size: Int, bits: [Bit]) {
  require 0 <= size < spelling.size
  require codebook.is_legal(spelling), arrived_as(bits, 0, codebook.bits_of(spelling))
  claim comes_next(codebook, spelling[..size], spelling[size], bits)

  if size + 1 < spelling.size {
    start_arrives(codebook, spelling[..spelling.size - 1], size, bits)
  }
}

proof fn next_letter_arrives(codebook: Codebook, start: [u8], bits: [Bit]) {
  require is_only_start(codebook, start, bits), codebook.bits_of(start).size < bits.size
  claim every spelling: List<u8> {
    if packs_to(codebook, spelling, bits) {
      start.size < spelling.size and comes_next(codebook, start, spelling[start.size], bits)
    }
  } by {
    start_arrives(codebook, spelling, start.size, bits)
  }
}

proof fn only_one_arrives(
  codebook: Codebook,
  alphabet: Alphabet,
  letter: Int,
  bits: [Bit],
  position: Int,
) {
  require 0 <= letter < codebook.letters.size
  require arrived_as(bits, position, codebook.move(alphabet, letter).bits())
  claim every other in 0..codebook.letters.size {
    if arrived_as(bits, position, codebook.move(alphabet, other).bits()) { other == letter }
  } by {
    prove codebook.side(alphabet).is_prefix_free()
  }
}

proof fn start_grows(codebook: Codebook, start: [u8], letter: u8, bits: [Bit]) {
  require is_only_start(codebook, start, bits), comes_next(codebook, start, letter, bits)
  claim is_only_start(codebook, start + [letter], bits)

  next_letter_arrives(codebook, start, bits)
  only_one_arrives(
    codebook,
    codebook.alphabet_after(start),
    letter,
    bits,
    codebook.bits_of(start).size,
  )
}

proof fn start_is_whole(codebook: Codebook, start: [u8], bits: [Bit]) {
  require is_only_start(codebook, start, bits), codebook.bits_of(start).size == bits.size
  claim bits.map(bit => bit.value) == codebook.bits_of(start)
  claim every spelling: List<u8> {
    if packs_to(codebook, spelling, bits) { spelling == start }
  } by {
    if start.size < spelling.size { start_arrives(codebook, spelling, start.size, bits) }
  }
}
