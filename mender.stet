// Repairs noisy prefix-coded text that mixes Hebrew and English.
//
//     codebook = Codebook.new(hebrew_table, english_table)
//     packed = codebook.pack("שלום Dan")  // The sender does this.
//
//     var decoder = Decoder.new(Model.new(codebook, count_pairs(samples)), memory: 4 << 20)
//     match decoder.mend(packed.header, received_bits, wanted: 3) {
//       :complete(readings) => …
//       :dropped_paths(readings, cheapest_lost) => …
//     }
//
// If the header has to cross the same link, call `pack_frame` and `mend_frame` instead. To
// leave out the readings that stand no chance, add a margin, such as `margin: 40`.

pub module

// A panic would end the caller's program, so every index and sum has to be proved safe.
must only panic explicitly

import ./core/checksum
import ./core/codebook
import ./core/decoder
import ./core/layout
import ./core/model
import ./core/outcome
import ./core/reading
import ./core/received
import ./core/rules

// Packing a text.
pub type Alphabet = codebook.Alphabet
pub type Checksum = checksum.Checksum
pub type Code = codebook.Code
pub type Codebook = codebook.Codebook
pub type Header = codebook.Header
pub type Packed = codebook.Packed
pub type SwitchRule = codebook.SwitchRule
pub type Table = codebook.Table

// Mending one.
pub type Bit = received.Bit
pub type BitCount = received.BitCount
pub type Decoder = decoder.Decoder
pub type Letter = reading.Letter
pub type Margin = outcome.Margin
pub type Model = model.Model
pub type Outcome = outcome.Outcome
pub type PairCount = model.PairCount
pub type Reading = reading.Reading

// What was received, in the claims on `mend` and `mend_frame`.
pub type Frame = rules.Frame
pub type Message = rules.Message

// Failures.
pub type BadTable = codebook.BadTable
pub type TooLittleMemory = layout.TooLittleMemory
pub type TooLong = decoder.TooLong
pub type Unsendable = codebook.Unsendable

// Counts the pairs of letters in some typical messages, for `Model.new`.
pub fn count_pairs(messages: [Str]) -> List<PairCount> { model.count_pairs(messages) }
