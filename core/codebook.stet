// The two code tables and the rules for switching between them, which together say how a text is
// packed into bits.
//
// A switch comes only directly before a letter that the current table lacks. So from either
// alphabet there's exactly one way to send each letter, which is called a move, and two different
// strings of bits never spell the same text.
import ./checksum { Checksum }

// A move is a switch and a letter at most, so it fits in 64 bits.
const max_code_size = 32

// Letters are numbered by a u8, and one more number stands for the edge of the message.
internal const max_letters = 255

pub type Alphabet = hebrew | english

// Numbers each pair of a bit position and an alphabet, for the tables that have an entry for each.
internal fn place(position: Int, alphabet: Alphabet) -> Int { 2 * position + Int(alphabet) }

// A letter and its code, which is written as a text of 0s and 1s. "Letter" means any character.
pub data Code { letter: Char, bits: Text }

// The letters that a switch may follow. A message may always begin with one.
pub type SwitchRule = anywhere | only_after(Text)

// One alphabet's prefix code. A letter such as the space may be in both tables. `switch` is the
// code that changes to the other alphabet.
pub data Table { codes: List<Code>, switch: Text, may_switch: SwitchRule = :anywhere }

// What a receiver has to be told beside the bits. Switches aren't counted as letters.
pub data Header { letter_count: Size, checksum: u16 }

pub data Packed { header: Header, bits: List<Bool> }

pub type BadTable =
  | bad_code(Alphabet, Text)
  | not_prefix_free(Alphabet, Text, Text)
  | repeated_letter(Alphabet, Char)
  | too_many_letters(Size)

BadTable is Shown {
  fn text(self) -> Text {
    match self {
      :bad_code(alphabet, bits) => {
        "the {alphabet} code \"{bits}\" should be 1 to {max_code_size} 0s and 1s"
      }
      :not_prefix_free(alphabet, short, long) => "the {alphabet} code {long} starts with {short}"
      :repeated_letter(alphabet, letter) => "the {alphabet} table has \"{letter}\" twice"
      :too_many_letters(count) => "the tables have {count} letters, and the most is {max_letters}"
    }
  }
}

// Each case has the position of the character that can't be sent, counted in characters from 0.
pub type Unsendable = unknown_letter(Size) | illegal_switch(Size)

Unsendable is Shown {
  fn text(self) -> Text {
    match self {
      :unknown_letter(at) => "character {at} is in neither table"
      :illegal_switch(at) => "character {at} needs a switch that isn't allowed there"
    }
  }
}

// The bits that send one letter, with the switch before it if it needs one. The first to be sent is
// the lowest bit of `pattern`. `next` is the alphabet afterward.
internal data Move { pattern: u64, size: u8, next: Alphabet }

internal fn Move.bit(self, i: Int) -> Bool { ((@pattern >> i) & 1) == 1 }

// An alphabet's moves and its rule for switching, both by the letter's number.
internal data Side { moves: List<Move>, may_switch_after: List<Bool> }

pub type Codebook {
  internal readonly letters: List<Char>,
  numbers: Map<Char, u8>,
  sides: [Side; 2],
  internal readonly first: Alphabet,
  internal readonly checksum: Checksum,
}

// Checks the tables and joins them. Every message begins in the alphabet `first`. A table needn't
// use every possible code.
pub fn Codebook.new(
  hebrew: Table,
  english: Table,
  first: Alphabet = :hebrew,
  checksum: Checksum = :crc8,
) -> Codebook fails BadTable {
  check_table(:hebrew, hebrew)
  check_table(:english, english)

  var letters = (hebrew.codes + english.codes).map(code => code.letter).sorted()
  letters.dedup()
  if letters.size > max_letters { fail :too_many_letters(letters.size) }

  var numbers = Map<Char, u8>()
  for number, letter in letters { numbers[letter] = u8(number) }

  sides = [side_of(:hebrew, hebrew, english, letters), side_of(:english, english, hebrew, letters)]
  Codebook { letters, numbers, sides, first, checksum }
}

// Returns the bits that send a text, and the header that goes with them.
pub fn Codebook.pack(self, text: Str) -> Packed fails Unsendable {
  characters = text.char_list()
  var bits = List<Bool>(), alphabet = @first, may_switch = true
  for at, character in characters {
    letter = @number_of(character) else fail :unknown_letter(at)
    move = @side(alphabet).moves[letter]
    if move.next != alphabet and not may_switch { fail :illegal_switch(at) }

    for i in 0..move.size { bits.push(move.bit(i)) }
    alphabet = move.next
    may_switch = @side(alphabet).may_switch_after[letter]
  }

  Packed { header: Header { letter_count: characters.size, checksum: @checksum.of(bits) }, bits }
}

internal fn Codebook.number_of(self, letter: Char) -> u8? { try @numbers.get(letter) }

internal fn Codebook.side(self, alphabet: Alphabet) -> read Side { @sides[Int(alphabet)] }

// Returns the sizes in bits of the shortest and longest moves. With no letters, both are 0.
internal fn Codebook.move_sizes(self) -> (Int, Int) {
  claim never allocates  // A decoder calls this, and has to stay within its allowance.

  var shortest = 2 * max_code_size, longest = 0
  for side in @sides {
    for move in side.moves {
      shortest = min(shortest, move.size)
      longest = max(longest, move.size)
    }
  }

  (min(shortest, longest), longest)
}

fn check_table(alphabet: Alphabet, table: Table) fails BadTable {
  var seen = Set<Char>()
  for code in table.codes {
    if seen.has(code.letter) { fail :repeated_letter(alphabet, code.letter) }
    seen.add(code.letter)
  }

  // Once they're sorted, a code that starts any other starts the next one.
  codes = (table.codes.map(code => code.bits) + [table.switch]).sorted()
  for i, bits in codes {
    is_binary = bits.bytes.all(digit => digit is '0' | '1')
    if not is_binary or not 1 <= bits.size <= max_code_size { fail :bad_code(alphabet, bits) }
    if i > 0 and bits.starts_with(codes[i - 1]) {
      fail :not_prefix_free(alphabet, codes[i - 1], bits)
    }
  }
}

fn side_of(alphabet: Alphabet, own: Table, other: Table, letters: [Char]) -> Side {
  moves = letters.map(letter => {
    if own.code_for(letter) is some(bits) { return move_of(bits, alphabet) }
    bits = other.code_for(letter) else panic("every letter comes from one of the tables")
    move_of("{own.switch}{bits}", if alphabet == :hebrew { :english } else { :hebrew })
  })

  may_switch_after = letters.map(letter => match own.may_switch {
    :anywhere => true
    :only_after(allowed) => allowed.char_list().has(letter)
  })

  Side { moves, may_switch_after }
}

fn Table.code_for(self, letter: Char) -> Str? {
  (try @codes.first_where(code => code.letter == letter)).bits
}

fn move_of(bits: Str, next: Alphabet) -> Move {
  var pattern = u64(0)
  for i, digit in bits.bytes { pattern |= u64(digit - '0') << i }
  Move { pattern, size: u8(bits.size), next }
}
