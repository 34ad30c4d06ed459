// The two code tables and the rules for switching between them, which together say how a text is
// packed into bits.
//
// A switch comes only directly before a letter that the current table lacks. So from either
// alphabet there's exactly one way to send each letter, which is called a move, and two different
// strings of bits never spell the same text.
part proofs/codebook

import ./checksum { Checksum }
import ./frame { frame_of, framed }

// A move is a switch and a letter at most, so it fits in 64 bits.
const max_code_size = 32
internal const max_move_size = 2 * max_code_size

// Letters are numbered by a u8, and one more number stands for the edge of the message.
internal const max_letters = 255

pub type Alphabet = hebrew | english

// Numbers each pair of a bit position and an alphabet, for the tables that have an entry for each.
internal fn place(position: Size, alphabet: Alphabet) -> Int { 2 * position + Int(alphabet) }

// A letter and its code, which is written as a text of 0s and 1s. "Letter" means any character.
pub data Code { letter: Char, bits: Text }

// The letters that a switch may follow. A message may always begin with one.
pub type SwitchRule = anywhere | only_after(Text)

// One alphabet's prefix code. A letter such as the space may be in both tables. `switch` is the
// code that changes to the other alphabet.
pub data Table { codes: List<Code>, switch: Text, may_switch: SwitchRule = :anywhere }

// What a receiver has to be told beside the bits. Switches aren't counted as letters.
pub data Header { letter_count: Size, checksum: u16 }

pub data Packed { header: Header, bits: List<Bool> }

pub type BadTable =
  | bad_code(Alphabet, Text)
  | not_prefix_free(Alphabet, Text, Text)
  | repeated_letter(Alphabet, Char)
  | too_many_letters(Size)

BadTable is Shown {
  fn text(self) -> Text {
    match self {
      :bad_code(alphabet, bits) => {
        "the {alphabet} code \"{bits}\" should be 1 to {max_code_size} 0s and 1s"
      }
      :not_prefix_free(alphabet, short, long) => "the {alphabet} code {long} starts with {short}"
      :repeated_letter(alphabet, letter) => "the {alphabet} table has \"{letter}\" twice"
      :too_many_letters(count) => "the tables have {count} letters, and the most is {max_letters}"
    }
  }
}

// Each case has the position of the character that can't be sent, counted in characters from 0.
pub type Unsendable = unknown_letter(Size) | illegal_switch(Size)

Unsendable is Shown {
  fn text(self) -> Text {
    match self {
      :unknown_letter(at) => "character {at} is in neither table"
      :illegal_switch(at) => "character {at} needs a switch that isn't allowed there"
    }
  }
}

// The bits that send one letter, with the switch before it if it needs one. The first to be sent is
// the lowest bit of `pattern`. `next` is the alphabet afterward.
internal data Move { pattern: u64, size: u8, next: Alphabet } where 1 <= size <= 64

internal fn Move.bit(self, i: Int) -> Bool {
  require 0 <= i < 64

  ((@pattern >> i) & 1) == 1
}

internal spec fn Move.bits(self) -> [Bool] {
  claim result.size == @size
  claim every i in 0..@size { result[i] == @bit(i) }

  range_list(0, @size).map(i => 0 <= i < 64 and @bit(i))
}

// Whether the pattern has no 1s beyond the move's end.
internal spec fn Move.is_trim(self) -> Bool {
  every i in @size..64 { not @bit(i) }
}

// An alphabet's moves and its rule for switching, both by the letter's number.
internal data Side { moves: List<Move>, may_switch_after: List<Bool> }

// Whether no move starts with another, so that bits can be read in just one way.
internal spec fn Side.is_prefix_free(self) -> Bool {
  opaque

  every i, long in @moves {
    every j, short in @moves { i == j or not long.starts_with(short) }
  }
}

spec fn Move.starts_with(self, other: Move) -> Bool {
  other.size <= @size and every i in 0..other.size { @bit(i) == other.bit(i) }
}

pub type Codebook {
  internal readonly letters: List<Char>,
  numbers: Map<Char, u8>,
  sides: [Side; 2],
  internal readonly first: Alphabet,
  internal readonly checksum: Checksum,
}
  claim @letters.size <= max_letters
  claim every number, letter in @letters { @numbers.get(letter) is some(n) and n == number }
  claim every letter, number in @numbers { @letters.get(number) == letter }
  claim every side in @sides {
    side.moves.size == @letters.size and side.may_switch_after.size == @letters.size
  }
  claim every side in @sides { side.is_prefix_free() }
  // A move ends in an alphabet that has its letter.
  claim every side in @sides {
    every letter, move in side.moves {
      move.is_trim() and @sides[Int(move.next)].moves.get(letter)?.next == move.next
    }
  }

// The rules of packing, for claims. They work on a text's *spelling*, which is the number of each
// of its characters. One that's in neither table gets a number that no letter has.
pub spec fn Codebook.spelling(self, text: Str) -> [u8] {
  text.char_list().map(character => @numbers.get(character) else u8(max_letters))
}

// Whether every letter is in a table, and every switch is allowed where it comes.
pub spec fn Codebook.is_legal(self, spelling: [u8]) -> Bool {
  claim if result { spelling.all(letter => letter < @letters.size) }

  letter = spelling.last() else return true
  start = spelling[..spelling.size - 1]
  before = if start.last() is some(last) { Int(last) } else { @letters.size }
  @is_legal(start) and @allows(@alphabet_after(start), before, letter)
}

pub spec fn Codebook.bits_of(self, spelling: [u8]) -> [Bool] {
  letter = spelling.last() else return []
  start = spelling[..spelling.size - 1]
  @bits_of(start) + @move(@alphabet_after(start), letter).bits()
}

pub spec fn Codebook.frame_for(self, spelling: [u8]) -> [Bool] {
  frame_of(@checksum, spelling.size, @bits_of(spelling))
}

internal spec fn Codebook.alphabet_after(self, spelling: [u8]) -> Alphabet {
  letter = spelling.last() else return @first
  @move(@alphabet_after(spelling[..spelling.size - 1]), letter).next
}

// Whether a letter may follow `before`. At the start of a message, that's the number of letters.
internal spec fn Codebook.allows(self, alphabet: Alphabet, before: Int, letter: Int) -> Bool {
  may_switch = before == @letters.size or @side(alphabet).may_switch_after.get(before) == true

  0 <= letter < @letters.size and (may_switch or @move(alphabet, letter).next == alphabet)
}

internal spec fn Codebook.move(self, alphabet: Alphabet, letter: Int) -> Move {
  @side(alphabet).moves.get(letter) else Move { pattern: 0, size: 1, next: alphabet }
}

// Checks the tables and joins them. Every message begins in the alphabet `first`. A table needn't
// use every possible code.
pub fn Codebook.new(
  hebrew: Table,
  english: Table,
  first: Alphabet = :hebrew,
  checksum: Checksum = :crc8,
) -> Codebook fails BadTable {
  claim never panics
  claim terminates

  // A table is refused just if its bits could be misread, or it passes a limit.
  claim (succeeds or fails :too_many_letters(_)) == (hebrew.is_valid() and english.is_valid())
  claim if fails :too_many_letters(count) {
    count > max_letters and have_letters(hebrew, english, count)
  }

  claim if succeeds {
    result.first == first
      and result.checksum == checksum
      and (every letter: Char {
        result.letters.has(letter) == (hebrew.has(letter) or english.has(letter))
      })
      and result.side(:hebrew).follows(:hebrew, hebrew, english, result.letters)
      and result.side(:english).follows(:english, english, hebrew, result.letters)
  }

  check_table(:hebrew, hebrew)
  check_table(:english, english)

  var letters = (hebrew.codes + english.codes).map(code => code.letter).sorted()
  letters.dedup()
  prove are_letters_of(hebrew, english, letters)
  if letters.size > max_letters { fail :too_many_letters(letters.size) }

  var numbers = Map<Char, u8>()
  for number, letter in letters { numbers[letter] = u8(number) }

  sides = [side_of(:hebrew, hebrew, english, letters), side_of(:english, english, hebrew, letters)]

  // A switch starts no code of its own table, so each side's moves are a prefix code too.
  proof moves_are_prefix_free(sides[0], :hebrew, hebrew, english, letters)
  proof moves_are_prefix_free(sides[1], :english, english, hebrew, letters)
  Codebook { letters, numbers, sides, first, checksum }
}

// Returns the bits that send a text, and the header that goes with them.
pub fn Codebook.pack(self, text: Str) -> Packed fails Unsendable {
  spec spelling = @spelling(text)

  claim never panics
  claim terminates
  claim succeeds == @is_legal(spelling)
  claim if succeeds {
    result.bits == @bits_of(spelling)
      and result.header.letter_count == spelling.size
      and result.header.checksum == @checksum.value_for(result.bits)
  }

  characters = text.char_list()
  var bits = List<Bool>(), alphabet = @first, may_switch = true
  for at, character in characters {
    invariant @is_legal(spelling[..at])
    invariant bits == @bits_of(spelling[..at]) and alphabet == @alphabet_after(spelling[..at])
    invariant may_switch
      == (at == 0 or @side(alphabet).may_switch_after.get(spelling[at - 1]) == true)

    proof starts_legally(self, spelling, at + 1)
    prove spelling[..at + 1][..at] == spelling[..at]
    letter = @number_of(character) else fail :unknown_letter(at)
    move = @side(alphabet).moves[letter]
    if move.next != alphabet and not may_switch { fail :illegal_switch(at) }

    for i in 0..move.size {
      invariant bits == @bits_of(spelling[..at]) + move.bits()[..i]

      bits.push(move.bit(i))
    }

    alphabet = move.next
    may_switch = @side(alphabet).may_switch_after[letter]
  }

  Packed { header: Header { letter_count: characters.size, checksum: @checksum.of(bits) }, bits }
}

// Returns one string of bits that sends a text and its header: the header, the packed bits, and the
// header again.
pub fn Codebook.pack_frame(self, text: Str) -> List<Bool> fails Unsendable {
  spec spelling = @spelling(text)

  claim never panics
  claim terminates
  claim succeeds == @is_legal(spelling)
  claim if succeeds { result == @frame_for(spelling) }

  packed = @pack(text)
  framed(@checksum, packed.header, packed.bits)
}

proof fn starts_legally(codebook: Codebook, spelling: [u8], size: Int) {
  require 0 <= size <= spelling.size
  claim if codebook.is_legal(spelling) { codebook.is_legal(spelling[..size]) }

  if size < spelling.size {
    starts_legally(codebook, spelling[..spelling.size - 1], size)
  }
}

internal fn Codebook.number_of(self, letter: Char) -> u8? { try @numbers.get(letter) }

internal fn Codebook.side(self, alphabet: Alphabet) -> read Side { @sides[Int(alphabet)] }

// Returns the sizes in bits of the shortest and longest moves. With no letters, both are 0.
internal fn Codebook.move_sizes(self) -> (Int, Int) {
  claim never allocates  // A decoder calls this, and has to stay within its allowance.
  claim 0 <= result.0 <= result.1 <= 2 * max_code_size
  claim every side in @sides {
    every move in side.moves { result.0 <= move.size <= result.1 }
  }

  var shortest = 2 * max_code_size, longest = 0
  for done, side in @sides {
    for move in side.moves {
      invariant every k in 0..done { @sides[k].moves.all(m => shortest <= m.size <= longest) }

      shortest = min(shortest, move.size)
      longest = max(longest, move.size)
    }
  }

  (min(shortest, longest), longest)
}

spec fn Table.has_short_codes(self) -> Bool {
  1 <= @switch.size <= max_code_size
    and every code in @codes { 1 <= code.bits.size <= max_code_size }
}

// Whether no letter comes twice, and the codes and the switch are a prefix code of 0s and 1s.
spec fn Table.is_valid(self) -> Bool {
  codes = @codes.map(code => code.bits) + [@switch]
  @codes.all_distinct(code => code.letter)
    and codes.all(bits => is_code(bits))
    and is_prefix_free(codes)
}

spec fn is_code(bits: [u8]) -> Bool {
  1 <= bits.size <= max_code_size and every digit in bits { digit is '0' | '1' }
}

spec fn is_prefix_free(codes: [Text]) -> Bool {
  every i in 0..codes.size {
    every j in 0..codes.size { i == j or not codes[i].starts_with(codes[j]) }
  }
}

// Whether the tables have that many different letters between them.
spec fn have_letters(hebrew: Table, english: Table, count: Int) -> Bool {
  any letters: List<Char> {
    letters.size == count and are_letters_of(hebrew, english, letters)
  }
}

spec fn are_letters_of(hebrew: Table, english: Table, letters: [Char]) -> Bool {
  letters.all_distinct(letter => letter) and every letter: Char {
    letters.has(letter) == (hebrew.has(letter) or english.has(letter))
  }
}

fn check_table(alphabet: Alphabet, table: Table) fails BadTable {
  claim succeeds == table.is_valid()
  claim if succeeds { table.has_short_codes() }
  claim never fails :too_many_letters(_)

  var seen = Set<Char>()
  for done, code in table.codes {
    invariant table.codes[..done].all_distinct(own => own.letter)
    invariant every letter: Char {
      seen.has(letter) == any i in 0..done { table.codes[i].letter == letter }
    }

    if seen.has(code.letter) { fail :repeated_letter(alphabet, code.letter) }
    seen.add(code.letter)
  }

  // Once they're sorted, a code that starts any other starts the next one.
  codes = (table.codes.map(code => code.bits) + [table.switch]).sorted()
  proof order_is_ignored(table.codes.map(code => code.bits) + [table.switch], codes)
  for i, bits in codes {
    invariant every k in 0..i {
      is_code(codes[k]) and (k == 0 or not codes[k].starts_with(codes[k - 1]))
    }

    is_binary = bits.bytes.all(digit => digit is '0' | '1')
    if not is_binary or not 1 <= bits.size <= max_code_size { fail :bad_code(alphabet, bits) }
    if i > 0 and bits.starts_with(codes[i - 1]) {
      fail :not_prefix_free(alphabet, codes[i - 1], bits)
    }
  }

  proof neighbors_suffice(codes)
}

fn side_of(alphabet: Alphabet, own: Table, other: Table, letters: [Char]) -> Side {
  proved require own.has_short_codes() and other.has_short_codes()
  proved require every letter in letters { own.has(letter) or other.has(letter) }
  claim never panics
  claim result.moves.size == letters.size and result.may_switch_after.size == letters.size
  claim every i, move in result.moves {
    move.is_trim() and (move.next == alphabet) == own.has(letters[i])
  }

  claim result.follows(alphabet, own, other, letters)

  moves = letters.map(letter => {
    if own.code_for(letter) is some(bits) { return move_of(bits, alphabet) }
    bits = other.code_for(letter) else panic("every letter comes from one of the tables")
    move_of("{own.switch}{bits}", if alphabet == :hebrew { :english } else { :hebrew })
  })

  may_switch_after = letters.map(letter => match own.may_switch {
    :anywhere => true
    :only_after(allowed) => allowed.char_list().has(letter)
  })

  Side { moves, may_switch_after }
}

// Whether each letter is sent by its own table's code, or else by a switch and the other table's,
// and a switch may follow just the letters that the table says.
spec fn Side.follows(self, alphabet: Alphabet, own: Table, other: Table, letters: [Char]) -> Bool {
  @moves.size == letters.size
    and @may_switch_after.size == letters.size
    and every i, letter in letters {
      move = @moves[i]
      is_coded = if own.has(letter) {
        move.next == alphabet
          and any code in own.codes { code.letter == letter and move.spells(code.bits) }
      } else {
        move.next != alphabet and any code in other.codes {
          code.letter == letter and move.spells(own.switch + code.bits)
        }
      }

      is_coded
        and @may_switch_after[i]
          == (own.may_switch is :anywhere
            or (own.may_switch is :only_after(allowed) and allowed.char_list().has(letter)))
    }
}

spec fn Move.spells(self, digits: [u8]) -> Bool {
  @size == digits.size and every i, digit in digits { @bit(i) == (digit == '1') }
}

spec fn Table.has(self, letter: Char) -> Bool {
  any code in @codes { code.letter == letter }
}

fn Table.code_for(self, letter: Char) -> Str? {
  claim (result is not none) == @has(letter)
  claim if result is some(bits) {
    any code in @codes { code.letter == letter and code.bits == bits }
  }

  (try @codes.first_where(code => code.letter == letter)).bits
}

fn move_of(bits: Str, next: Alphabet) -> Move {
  require 1 <= bits.size <= 2 * max_code_size
  claim result.next == next and result.is_trim() and result.spells(bits)

  var pattern = u64(0)
  for i, digit in bits.bytes {
    invariant every k in i..64 { ((pattern >> k) & 1) == 0 }

    if digit == '1' { pattern |= u64(1) << i }
  }

  Move { pattern, size: u8(bits.size), next }
}

// A legal spelling stands for just one string of characters.
pub proof fn spelling_is_faithful(codebook: Codebook, a: Str, b: Str) {
  require codebook.is_legal(codebook.spelling(a)), codebook.spelling(a) == codebook.spelling(b)
  claim a.char_list() == b.char_list()
}
