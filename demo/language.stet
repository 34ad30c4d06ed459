// Sample tables and statistics. The tables are Huffman codes for the messages in sample.txt.
import mender { Checksum, Code, Codebook, Model, PairCount, Table }

const hebrew_codes: Str = embed "hebrew.txt"
const english_codes: Str = embed "english.txt"
const sample: Str = embed "sample.txt"

pub fn model(checksum: Checksum = :crc8) -> Model {
  Model.new(Codebook.new(hebrew(), english(), first: :hebrew, checksum: checksum), counts())
}

// Hebrew runs into English after a prefix, as in "ב-Zoom", but never in the middle of a word.
pub fn hebrew() -> Table {
  Table { ..table_of(hebrew_codes), may_switch: :only_after(" -") }
}

pub fn english() -> Table {
  Table { ..table_of(english_codes), may_switch: :only_after(" ") }
}

pub fn counts() -> List<PairCount> { mender.count_pairs(sample.lines()) }

// Each line has a code, and then a letter, "_" for the space, or "switch".
fn table_of(lines: Str) -> Table {
  var table = Table { codes: [], switch: "" }
  for line in lines.lines() {
    (bits, rest) = line.cut(' ')
    match rest else panic("each line has two words") {
      "switch" => table.switch = bits
      "_" => table.codes.push(Code { letter: ' ', bits })
      letter => table.codes.push(Code { letter: letter.char_list()[0], bits })
    }
  }

  table
}
