// Tables and texts that the tests and the timing checks share.
import mender { Checksum, Code, Codebook, Model, PairCount, Table }

// The tables and samples of README.md's examples.
pub fn example_model(checksum: Checksum = :crc8) -> Model {
  Model.new(example_codebook(checksum), example_counts())
}

pub fn example_codebook(checksum: Checksum = :crc8) -> Codebook {
  Codebook.new(example_table('א', 'ב'), example_table('a', 'b'), checksum: checksum)
}

pub fn example_table(first: Char, second: Char) -> Table {
  Table { codes: [code(first, "0"), code(second, "10"), code(' ', "110")], switch: "111" }
}

pub fn example_counts() -> List<PairCount> { mender.count_pairs(["אבא בא", "abba baba"]) }

// Returns a different letter for each number.
pub fn letter(number: Int) -> Char { Char.of(u32(0x100 + number)) else panic("a letter") }

// Has `count` letters, from `letter(first)` on. Their codes count up from 0 in `width` bits, and
// the switch is all ones.
pub fn fixed_width_table(count: Size, width: Int, first: Int = 0) -> Table {
  codes = List.filled_by(count, i => code(letter(first + i), i.to_radix(2, width)))
  Table { codes, switch: "1".repeat(width) }
}

pub fn empty_table() -> Table { Table { codes: [], switch: "1" } }

// Both letters have an even number of 1s, and crc8 shows whether that number is odd. So no text has
// the checksum of another with its lowest bit flipped.
pub fn even_parity_codebook() -> Codebook {
  Codebook.new(Table { codes: [code('א', "00"), code('ב', "11")], switch: "01" }, empty_table())
}

// A short message for the demo's tables, which switches both ways.
pub const everyday_text = "נתראה ב-Zoom at 8, תודה"

// Fills up a text that ends in Hebrew, for the demo's tables. Their space has 3 bits, and א has 4.
pub fn text_of_size(model: Model, start: Str, bit_count: Size) -> Text {
  left = bit_count - model.codebook.pack(start).bits.size
  start + "א".repeat(left % 3) + " ".repeat(left / 3 - left % 3)
}

fn code(letter: Char, bits: Str) -> Code { Code { letter, bits } }
