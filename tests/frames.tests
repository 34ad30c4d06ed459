// Frames, with the tables and samples of README.md's example, through the public interface.
import mender { Checksum, Codebook }
import ../core/toys { bits_of, table_of }

fn codebook(checksum: Checksum = :crc8) -> Codebook {
  Codebook.new(table_of("א0 ב10 _110", "111"), table_of("a0 b10 _110", "111"), checksum: checksum)
}

// The frame of "אבא abba".
fn frame() -> List<Bool> { bits_of("01000 10000010 0100110111010100 01000 10000010") }

test "a frame is the header, the packed bits and the header again" {
  expect codebook().pack_frame("אבא abba") == frame()
  expect codebook().pack_frame("אב") == bits_of("10 01101011 010 10 01101011")
  expect codebook().pack_frame("") == List.filled(16, true)
  expect codebook(:crc4).pack_frame("א") == bits_of("1 1101 0 1 1101")
  expect codebook(:crc16).pack_frame("a")
    == bits_of("001 1110111111010001 1110 001 1110111111010001")
}

test "the count takes as many bits as the number of packed bits has digits" {
  (count, digits) = each((15, "1111"), (16, "10000"), (65_536, "10000000000000000"))
  bits = codebook().pack_frame("א".repeat(count))
  expect bits.size == count + 2 * (digits.size + 8) and bits[..digits.size] == bits_of(digits)
}

test "a text that can't be packed can't be framed" {
  expect codebook().pack_frame("abc") fails :unknown_letter(2)
}
