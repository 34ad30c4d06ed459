import mender { BadTable, TooLittleMemory, TooLong, Unsendable }

test "each failure says what's wrong" {
  expect "{BadTable.bad_code(:english, "12")}"
    == `the english code "12" should be 1 to 32 0s and 1s`
  expect "{BadTable.not_prefix_free(:hebrew, "0", "01")}" == "the hebrew code 01 starts with 0"
  expect "{BadTable.repeated_letter(:english, 'a')}" == `the english table has "a" twice`
  expect "{BadTable.too_many_letters(256)}" == "the tables have 256 letters, and the most is 255"
  expect "{Unsendable.unknown_letter(2)}" == "character 2 is in neither table"
  expect "{Unsendable.illegal_switch(2)}" == "character 2 needs a switch that isn't allowed there"
  expect "{TooLong { bit_count: 4, max_bits: 3 }}" == "the message has 4 bits, and max_bits is 3"
  expect "{TooLittleMemory { needed: 900 }}".contains("need 900 bytes")
}
