// Repairs noisy prefix-coded text that mixes Hebrew and English.

pub module

import ./core/checksum
import ./core/codebook

pub type Alphabet = codebook.Alphabet
pub type BadTable = codebook.BadTable
pub type Checksum = checksum.Checksum
pub type Code = codebook.Code
pub type Codebook = codebook.Codebook
pub type Header = codebook.Header
pub type Packed = codebook.Packed
pub type SwitchRule = codebook.SwitchRule
pub type Table = codebook.Table
pub type Unsendable = codebook.Unsendable
