// Repairs noisy prefix-coded text that mixes Hebrew and English.

pub module

import ./core/checksum
import ./core/codebook
import ./core/model
import ./core/received

pub type Alphabet = codebook.Alphabet
pub type BadTable = codebook.BadTable
pub type Bit = received.Bit
pub type Checksum = checksum.Checksum
pub type Code = codebook.Code
pub type Codebook = codebook.Codebook
pub type Header = codebook.Header
pub type Model = model.Model
pub type Packed = codebook.Packed
pub type PairCount = model.PairCount
pub type SwitchRule = codebook.SwitchRule
pub type Table = codebook.Table
pub type Unsendable = codebook.Unsendable

// Counts the pairs of letters in some typical messages, for `Model.new`.
pub fn count_pairs(messages: [Str]) -> List<PairCount> { model.count_pairs(messages) }
