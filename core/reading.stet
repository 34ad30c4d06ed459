// What the caller gets back: readings, and the letters that they disagree about.
import ./codebook { Header }
import ./model { Model }
import ./received { Bit, flip_cost }

// `start` is the position of the letter's first bit, or that of the switch before it.
//
// A letter is disputed unless every reading has the same character at the same bit. It's bits that
// are compared because a misreading often splits one letter and joins two others. That moves the
// letters between by a place in the text, though nobody doubts them.
pub data Letter { character: Char, start: Size, is_disputed: Bool = false }

// One way to read a message. `bits` are the repaired bits, which are what `text` is packed as.
// `cost` is that of its pairs of letters, plus the confidence of each bit that it flips.
pub data Reading { text: Text, cost: Int, bits: List<Bool>, letters: List<Letter> }

// Whether it has exactly the received number of bits and the declared number of characters.
pub spec fn Reading.fits(self, header: Header, bit_count: Int) -> Bool {
  @bits.size == bit_count and @text.char_list().size == header.letter_count
}

// Whether it has the same character at the same bit.
pub spec fn Reading.has(self, letter: Letter) -> Bool {
  any own in @letters {
    own.start == letter.start and own.character == letter.character
  }
}

// Returns the text with each run of disputed letters between `open` and `close`.
pub fn Reading.marked(self, open: Str = "[", close: Str = "]") -> Text {
  var text = ""
  for run in @letters.chunks_by(letter => letter.is_disputed) {
    if run[0].is_disputed { text.add(open) }
    for letter in run { text.push_char(letter.character) }
    if run[0].is_disputed { text.add(close) }
  }

  text
}

// Makes a reading from the letters that the search proposes. The text is packed and priced afresh,
// so that a fault in the search would be a panic, and not a reading that breaks the rules.
internal fn reading_of(model: Model, header: Header, received: [Bit], numbers: [u8]) -> Reading {
  claim result.fits(header, received.size)

  codebook = model.codebook
  var text = ""
  for number in numbers { text.push_char(codebook.letters[number]) }

  packed = codebook.pack(text) catch _ { panic("the search only takes legal moves") }
  if packed.header != header or packed.bits.size != received.size {
    panic("the search only proposes texts that fit the header and the bits")
  }

  var letters = List<Letter>(), cost = 0
  var position: Size = 0, alphabet = codebook.first, before = model.boundary
  for number in numbers {
    move = codebook.side(alphabet).moves[number]
    letters.push(Letter { character: codebook.letters[number], start: position })
    cost += model.costs_after(alphabet, before)[number] + flip_cost(received, position, move)
    position += move.size
    alphabet = move.next
    before = number
  }

  Reading { text, cost, bits: packed.bits, letters }
}

// Marks the letters that aren't in every one of the readings.
internal fn mark_disputes(edit readings: [Reading]) {
  claim every i, reading in readings {
    reading.text == (old readings)[i].text
      and reading.bits == (old readings)[i].bits
      and reading.cost == (old readings)[i].cost
  }

  var votes = Map<(Size, Char), Int>()
  for reading in readings {
    for letter in reading.letters { votes.increment((letter.start, letter.character)) }
  }

  count = readings.size
  for edit reading in readings {
    for edit letter in reading.letters {
      letter.is_disputed = votes.get((letter.start, letter.character)) != count
    }
  }
}
