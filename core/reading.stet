// What the caller gets back: readings, and the letters that they disagree about.
import ./checksum { Checksum }
import ./codebook { Codebook, Header }
import ./frame { digit_count, frame_of, framed, header_size }
import ./header { HeaderCosts }
import ./model { Model, impossible }
import ./received { Bit, flip_cost }
import ./rules { Frame, Message }
import ./walk { Question, walk, walk_grows, walk_is_right }

// `start` is the position of the letter's first bit, or that of the switch before it.
//
// A letter is disputed unless every reading has the same character at the same bit. It's bits that
// are compared because a misreading often splits one letter and joins two others. That moves the
// letters between by a place in the text, though nobody doubts them.
pub data Letter { character: Char, start: Size, is_disputed: Bool = false }

// One way to read a message. `bits` are the repaired bits, which are what `text` is packed as, or
// for a frame its whole frame. `cost` is that of its pairs of letters, plus the confidence of each
// bit that it flips.
pub data Reading { text: Text, cost: Int, bits: List<Bool>, letters: List<Letter> }

// Whether it has exactly the received number of bits and the declared number of characters.
pub spec fn Reading.fits(self, header: Header, bit_count: Int) -> Bool {
  @bits.size == bit_count and @text.char_list().size == header.letter_count
}

// Whether its text could have been sent as the message, and its other fields are that text's.
pub spec fn Reading.is_true(self, model: Model, message: Message) -> Bool {
  claim if result { @fits(message.header, message.bits.size) }

  codebook = model.codebook
  spelling = codebook.spelling(@text)
  message.could_be(model, spelling)
    and @cost == message.cost_as(model, spelling)
    and @bits == codebook.bits_of(spelling)
    and @has_letters(codebook, spelling, 0)
}

// The same for a frame, whose packed bits begin after the first header.
pub spec fn Reading.is_true_of(self, model: Model, frame: Frame) -> Bool {
  codebook = model.codebook
  spelling = codebook.spelling(@text)
  frame.could_be(model, spelling)
    and @cost == frame.cost_as(model, spelling)
    and @bits == codebook.frame_for(spelling)
    and @has_letters(codebook, spelling, (@bits.size - codebook.bits_of(spelling).size) / 2)
}

// The same for what the search is asked.
internal spec fn Reading.answers(self, model: Model, question: Question) -> Bool {
  codebook = model.codebook
  spelling = codebook.spelling(@text)
  question.could_be(model, spelling)
    and @cost == question.cost_as(model, spelling)
    and @bits == codebook.bits_of(spelling)
    and @has_letters(codebook, spelling, 0)
    and @is_short()
}

// Whether its letters are those of a text whose packed bits begin at `first`.
pub spec fn Reading.has_letters(self, codebook: Codebook, spelling: [u8], first: Int) -> Bool {
  @letters.size == spelling.size and every i, letter in @letters {
    codebook.letters.get(spelling[i]) == letter.character
      and letter.start == first + codebook.bits_of(spelling[..i]).size
  }
}

// Whether it's the same as another, apart from which letters are disputed.
internal spec fn Reading.is_like(self, other: Reading) -> Bool {
  @text == other.text
    and @bits == other.bits
    and @cost == other.cost
    and @letters.size == other.letters.size
    and every i, letter in @letters {
      letter == Letter { ..other.letters[i], is_disputed: letter.is_disputed }
    }
}

// Whether it has this character at this bit.
pub spec fn Reading.has(self, start: Int, character: Char) -> Bool {
  any own in @letters { own.start == start and own.character == character }
}

// Whether just those letters are disputed that some reading doesn't have.
pub spec fn are_marked(readings: [Reading]) -> Bool {
  every reading in readings {
    every letter in reading.letters {
      letter.is_disputed == any other in readings { not other.has(letter.start, letter.character) }
    }
  }
}

// Returns the text with each run of disputed letters between `open` and `close`.
pub fn Reading.marked(self, open: Str = "[", close: Str = "]") -> Text {
  claim never panics

  var text = ""
  for run in @letters.chunks_by(letter => letter.is_disputed) {
    if run[0].is_disputed { text.add(open) }
    for letter in run { text.push_char(letter.character) }
    if run[0].is_disputed { text.add(close) }
  }

  text
}

// Makes a reading from the letters that the search proposes. The text is packed and priced afresh.
// Its checks are proved to pass, and are kept so that tests catch a fault in a change at once.
internal fn reading_of(
  model: Model,
  header: HeaderCosts,
  received: [Bit],
  numbers: [u8],
) -> Reading {
  spec question = Question { header, bits: received }
  proved require numbers.all(number => number < model.codebook.letters.size)
  proved require question.could_be(model, numbers) and received.size <= 0xffff
  claim never panics
  claim terminates
  claim result.answers(model, question)
  claim model.codebook.spelling(result.text) == numbers

  codebook = model.codebook
  proof walk_is_right(model, received, numbers)
  text = text_of(codebook, numbers)
  packed = codebook.pack(text) catch _ { panic("the search only takes legal moves") }
  count_extra = header.count.extra(packed.header.letter_count)
  checksum_extra = header.checksum.extra(packed.header.checksum)
  if max(count_extra, checksum_extra) == impossible or packed.bits.size != received.size {
    panic("the search only proposes texts that fit the header and the bits")
  }

  var letters = List<Letter>(), cost = 0
  var position: Size = 0, alphabet = codebook.first, before = model.boundary
  letters.reserve(numbers.size)
  for done, number in numbers {
    spec so_far = walk(model, received, numbers[..done])

    invariant position == so_far.position and alphabet == so_far.alphabet
    invariant before == so_far.before and before <= model.boundary and cost == so_far.cost
    invariant letters.size == done and every i, letter in letters {
      letter.character == codebook.letters[numbers[i]]
        and letter.start == codebook.bits_of(numbers[..i]).size
        and letter.start <= 0xffff
    }

    proof walk_is_right(model, received, numbers[..done])
    proof walk_grows(model, received, numbers, done + 1)
    prove numbers[..done + 1][..done] == numbers[..done]
    move = codebook.side(alphabet).moves[number]
    prove move == codebook.move(alphabet, number)
    letters.push(Letter { character: codebook.letters[number], start: position })
    cost += model.costs_after(alphabet, before)[number] + flip_cost(received, position, move)
    position += move.size
    alphabet = move.next
    before = number
  }

  cost += header.least() + count_extra + checksum_extra
  Reading { text, cost, bits: packed.bits, letters }
}

fn text_of(codebook: Codebook, numbers: [u8]) -> Text {
  proved require numbers.size <= 0xffff and numbers.all(number => number < codebook.letters.size)
  claim never panics
  claim codebook.spelling(result) == numbers

  var text = ""
  for number in numbers {
    letter = codebook.letters.get(number) else panic("the search only proposes the tables' letters")
    text.push_char(letter)
  }

  text
}

// Puts a reading of a frame's packed bits between two copies of its own header.
internal fn Reading.in_frame(self, kind: Checksum) -> Reading {
  proved require @is_short()
  claim never panics
  claim terminates
  claim result.frames(self, kind)

  first = header_size(kind, @bits.size)
  Reading {
    ..self,
    bits: framed(kind, Header { letter_count: @letters.size, checksum: kind.of(@bits) }, @bits),
    letters: @letters.map(letter => Letter { ..letter, start: first + letter.start }),
  }
}

internal spec fn Reading.is_short(self) -> Bool {
  every letter in @letters { letter.start <= 0xffff }
}

// Whether it's another reading, put in a frame.
internal spec fn Reading.frames(self, other: Reading, kind: Checksum) -> Bool {
  @text == other.text
    and @cost == other.cost
    and @bits == frame_of(kind, other.letters.size, other.bits)
    and @letters.size == other.letters.size
    and every i, letter in @letters {
      letter.character == other.letters[i].character
        and letter.start == digit_count(other.bits.size) + kind.width + other.letters[i].start
    }
}

// Marks the letters that aren't in every one of the readings.
internal fn mark_disputes(edit readings: List<Reading>) {
  claim are_marked(readings)
  claim readings.size == (old readings).size
  claim every i, reading in readings { reading.is_like((old readings)[i]) }

  if readings.is_empty() { return }
  agreed = agreed_letters(readings)
  readings = readings.map(reading => reading.with_marks(agreed))
}

// Returns the start and character of each letter that all the readings have.
fn agreed_letters(readings: [Reading]) -> Set<(Size, Char)> {
  require readings.size > 0
  claim every start: Size, character: Char {
    result.has((start, character)) == every reading in readings { reading.has(start, character) }
  }

  var agreed = readings[0].letter_set()
  for i in 1..readings.size { agreed = agreed.intersection(readings[i].letter_set()) }

  agreed
}

fn Reading.letter_set(self) -> Set<(Size, Char)> {
  claim every start: Size, character: Char {
    result.has((start, character)) == @has(start, character)
  }

  Set.of(@letters.map(letter => (letter.start, letter.character)))
}

fn Reading.with_marks(self, agreed: Set<(Size, Char)>) -> Reading {
  claim every start: Size, character: Char {
    result.has(start, character) == @has(start, character)
  }

  claim result.is_like(self)

  letters = @letters.map(letter => {
    Letter { ..letter, is_disputed: not agreed.has((letter.start, letter.character)) }
  })

  Reading { ..self, letters }
}
