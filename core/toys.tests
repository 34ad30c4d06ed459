// Small tables for the tests.
import ./codebook { Code, Table }

// Makes a table from words such as "a0", which are a letter and then its code. "_" is the space.
pub fn table_of(words: Str, switch: Str) -> Table {
  codes = words.words().map(word => {
    letter = word.char_list()[0]
    Code { letter: if letter == '_' { ' ' } else { letter }, bits: word[letter.utf8_size()..] }
  })

  Table { codes, switch }
}

pub fn toy_hebrew() -> Table { table_of("א0 ב10 _110", "111") }

// This one leaves the code 111 unused, and can only be left after a space.
pub fn toy_english() -> Table {
  Table { ..table_of("a00 b01 _10", "110"), may_switch: :only_after(" ") }
}

pub fn bits_of(digits: Str) -> List<Bool> {
  digits.replace(" ", "").bytes.map(digit => digit == '1')
}
