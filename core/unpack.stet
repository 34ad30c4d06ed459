// Reads the bits just as they arrived, with no search.
part proofs/unpack

import ./codebook { Alphabet, Codebook, Header, Move }
import ./received { Bit, BitCount, arrived_as }

// Returns the room that `unpack` needs for its letters: a byte each, and every bit may be a letter.
internal fn unpack_memory(max_bits: BitCount) -> Size { max_bits }

// If the bits are what some text packs to, puts its spelling at the start of `letters`, and returns
// its header.
internal fn unpack(codebook: Codebook, bits: [Bit], edit letters: [u8]) -> Header? {
  proved require bits.size <= letters.size
  claim never allocates
  claim never panics
  claim terminates
  claim if result is some(header) {
    header.letter_count <= bits.size
      and packs_to(codebook, letters[..header.letter_count], bits)
      and header.checksum
        == codebook.checksum.value_for(codebook.bits_of(letters[..header.letter_count]))
  }

  claim every spelling: List<u8> {
    if packs_to(codebook, spelling, bits) {
      result is some(header) and letters[..header.letter_count] == spelling
    }
  }

  var count: Size = 0, position: Size = 0, alphabet = codebook.first, may_switch = true
  while position < bits.size {
    spec so_far = letters[..count]

    invariant count <= position <= bits.size and is_only_start(codebook, so_far, bits)
    invariant position == codebook.bits_of(so_far).size
      and alphabet == codebook.alphabet_after(so_far)
    invariant may_switch
      == (count == 0 or codebook.side(alphabet).may_switch_after.get(letters[count - 1]) == true)
    decreases bits.size - position

    proof next_letter_arrives(codebook, so_far, bits)
    moves = codebook.side(alphabet).moves
    letter = try moves.find_where(move => has_arrived(move, bits, position))
    move = moves[letter]
    proof only_one_arrives(codebook, alphabet, letter, bits, position)
    if move.next != alphabet and not may_switch { return none }

    proof start_grows(codebook, so_far, u8(letter), bits)
    letters[count] = u8(letter)
    count += 1
    position += move.size
    alphabet = move.next
    may_switch = codebook.side(alphabet).may_switch_after[letter]
  }

  proof start_is_whole(codebook, letters[..count], bits)
  Header { letter_count: count, checksum: codebook.checksum.of_items(bits, bit => bit.value) }
}

fn has_arrived(move: Move, bits: [Bit], position: Size) -> Bool {
  claim never panics
  claim result == arrived_as(bits, position, move.bits())

  if move.size > bits.size - position { return false }
  for i in 0..move.size {
    if bits[position + i].value != move.bit(i) { return false }
  }

  true
}
