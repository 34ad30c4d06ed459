import ./toys { bits_of, table_of, toy_english, toy_hebrew }
import ../support/tables { fixed_width_table }

fn toy() -> Codebook { Codebook.new(toy_hebrew(), toy_english()) }

test "a switch comes just before a letter that the current table lacks" {
  packed = toy().pack("אב ab א")
  expect packed.bits == bits_of("0 10 110 111 00 01 10 110 0")
  expect packed.header == Header { letter_count: 7, checksum: Checksum.crc8.of(packed.bits) }
}

test "a message may begin with a switch, whatever the rule" {
  codebook = Codebook.new(toy_hebrew(), toy_english(), first: :english)
  expect codebook.pack("א").bits == bits_of("110 0")
  expect codebook.pack("a").bits == bits_of("00")
}

test "an empty text has no bits" { expect toy().pack("").bits.is_empty() }

test "a text that can't be sent is refused" {
  expect toy().pack("אבג") fails :unknown_letter(2)
  expect toy().pack("אaא") fails :illegal_switch(2)
}

test "the longest move has two codes of 32 bits" {
  ones = "1".repeat(32)
  codebook = Codebook.new(table_of("א0", ones), table_of("a{ones}", "0"))
  expect codebook.pack("a").bits == List.filled(64, true)
}

fn with_english(words: Str, switch: Str) -> Codebook {
  Codebook.new(toy_hebrew(), table_of(words, switch))
}

test "a bad table is refused" {
  expect with_english("a0 b", "11") fails :bad_code(:english, "")
  expect with_english("a0 b12", "11") fails :bad_code(:english, "12")
  expect with_english("a0", "1".repeat(33)) fails :bad_code(:english, _)
  expect with_english("a0 b10 c01", "11") fails :not_prefix_free(:english, "0", "01")
  expect with_english("a0 b10", "10") fails :not_prefix_free(:english, "10", "10")
  expect with_english("a0 a10", "11") fails :repeated_letter(:english, 'a')
  expect Codebook.new(table_of("א1", "11"), toy_english()) fails :not_prefix_free(:hebrew, _, _)
}

test "the tables can have 255 different letters between them" {
  expect Codebook.new(toy_hebrew(), fixed_width_table(252, 9)) succeeds
  expect Codebook.new(toy_hebrew(), fixed_width_table(253, 9)) fails :too_many_letters(256)
}
