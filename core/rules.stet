// For claims only: which texts are readings of a message or a frame, and what they cost. Nothing
// here knows how the search works.
import ./codebook { Header }
import ./model { Model }
import ./received { Bit, arrived_as, cost_of_flips }

pub spec data Message { header: Header, bits: List<Bit> }

// Whether a text could have been sent as this message. Its switches are legal, it has exactly the
// declared number of characters and the received number of bits, and it passes the checksum.
pub spec fn Message.could_be(self, model: Model, spelling: [u8]) -> Bool {
  packed = model.codebook.bits_of(spelling)
  model.codebook.is_legal(spelling)
    and spelling.size == @header.letter_count
    and packed.size == @bits.size
    and model.codebook.checksum.value_for(packed) == @header.checksum
}

// The cost of a text's pairs of letters, plus the confidence of each bit that it flips.
pub spec fn Message.cost_as(self, model: Model, spelling: [u8]) -> Int {
  model.cost_of(spelling) + cost_of_flips(@bits, 0, model.codebook.bits_of(spelling))
}

// Whether a text could have been sent as this message, and then no bit was flipped.
pub spec fn Message.is_undamaged(self, model: Model, spelling: [u8]) -> Bool {
  @could_be(model, spelling) and arrived_as(@bits, 0, model.codebook.bits_of(spelling))
}

// Whatever the noise does to the bits, the text that was sent is one that the message could be. So
// `mend` never loses it without a warning, unless it has enough readings that are as good.
pub proof fn sent_text_is_covered(model: Model, text: Str, bits: [Bit]) {
  claim if model.codebook.pack(text) returns packed {
    bits.size != packed.bits.size
      or Message { header: packed.header, bits }.could_be(model, model.codebook.spelling(text))
  }
}

pub spec data Frame { bits: List<Bit> }

// Whether a text could have been sent as this frame. Its switches are legal and its own frame has
// exactly the received length, whatever the received headers say.
pub spec fn Frame.could_be(self, model: Model, spelling: [u8]) -> Bool {
  model.codebook.is_legal(spelling) and model.codebook.frame_for(spelling).size == @bits.size
}

// The cost of a text's pairs of letters, plus the confidence of each bit that its frame flips.
pub spec fn Frame.cost_as(self, model: Model, spelling: [u8]) -> Int {
  model.cost_of(spelling) + cost_of_flips(@bits, 0, model.codebook.frame_for(spelling))
}

// Whether a text could have been sent as this frame, and then none of its packed bits was flipped.
pub spec fn Frame.is_undamaged(self, model: Model, spelling: [u8]) -> Bool {
  packed = model.codebook.bits_of(spelling)
  @could_be(model, spelling) and arrived_as(@bits, (@bits.size - packed.size) / 2, packed)
}

// No damage to a frame's headers, or to the bits between them, rules out the text that was sent.
pub proof fn sent_frame_is_covered(model: Model, text: Str, bits: [Bit]) {
  claim if model.codebook.pack_frame(text) returns sent {
    bits.size != sent.size or Frame { bits }.could_be(model, model.codebook.spelling(text))
  }
}

// A text that's sent either way, and arrives as it was sent, counts as undamaged.
pub proof fn undamaged_text_is_covered(model: Model, text: Str, bits: [Bit]) {
  spec spelling = model.codebook.spelling(text)
  claim if model.codebook.pack(text) returns packed and bits.map(bit => bit.value) == packed.bits {
    Message { header: packed.header, bits }.is_undamaged(model, spelling)
  }

  claim if model.codebook.pack_frame(text) returns sent and bits.map(bit => bit.value) == sent {
    Frame { bits }.is_undamaged(model, spelling)
  }
}
