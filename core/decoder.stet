// The public calls, and what they promise. core/rounds.stet has the search behind them.
part proofs/decoder

import ./bounds { Bounds, Letters, letters_hold }
import ./codebook { Header }
import ./frame { digit_count, frame_size, frame_size_for, header_size, packed_size }
import ./header { HeaderCosts, frame_adds_header }
import ./layout { TooLittleMemory, layout_for, tables_memory }
import ./model { Model }
import ./outcome {
  Margin, Outcome, are_different, are_in_order, is_listed, is_outranked, is_unwanted, is_warned_of,
  keeps_to_margin, leads, outcome_of,
}
import ./reading { Reading, are_marked, mark_disputes }
import ./received { Bit, BitCount }
import ./rounds { Workspace }
import ./rules { Frame, Message }
import ./search { Search, are_right, letters_take_bits, search_is_done, undamaged_is_placed }
import ./walk { Question, walk_is_right }

// For a frame, `bit_count` includes the headers, though `max_bits` doesn't.
pub data TooLong { bit_count: Size, max_bits: BitCount }

TooLong is Shown {
  fn text(self) -> Text {
    "the message has {@bit_count} bits, and max_bits is {@max_bits}"
  }
}

// A model, and all the memory that's needed to search with it. Keep one for many messages.
pub type Decoder {
  pub readonly model: Model,
  pub readonly max_bits: BitCount,
  workspace: Workspace,
}
  claim @workspace.bounds.suits(@model) and @workspace.bounds.max_bits() == @max_bits

// Allocates at most `memory` bytes at once, which is all that any search will use. The model and
// the readings that are returned aren't counted.
pub fn Decoder.new(take model: Model, memory: Size, max_bits: BitCount = 2048) -> Decoder
    fails TooLittleMemory {
  claim never panics
  claim terminates

  layout = layout_for(memory, tables_memory(model, max_bits), max_bits, model.codebook.checksum)
  Decoder { max_bits, workspace: Workspace.new(model, max_bits, layout), model }
}

// Returns the `wanted` cheapest readings of the bits that match the header. With a `margin`, it
// leaves out those that cost over that much more than the first.
pub fn Decoder.mend(
  edit self,
  header: Header,
  bits: [Bit],
  wanted: Size,
  margin: Margin? = none,
) -> Outcome fails TooLong {
  spec model = old @model
  spec message = Message { header, bits }

  claim never panics
  claim terminates
  claim fails == (bits.size > old @max_bits)
  claim identical(@model, model) and @max_bits == old @max_bits

  // Every reading could have been sent with this header, and has its true cost.
  claim if succeeds {
    (result is :complete(readings) | :dropped_paths(readings, _))
      and readings.size <= wanted
      and (every reading in readings { reading.is_true(model, message) })
      and are_in_order(readings)
      and are_different(readings)
      and are_marked(readings)
  }

  claim if succeeds { keeps_to_margin(result, margin) }

  // A text that could have been sent is only missing if the list is full of ones that are as good,
  // if it's beyond the margin, or if the caller is told that one which costs that much may be.
  claim if succeeds {
    (result is :complete(readings) | :dropped_paths(readings, _)) and every spelling: List<u8> {
      if message.could_be(model, spelling) {
        cost = message.cost_as(model, spelling)
        is_listed(model, readings, spelling)
          or is_unwanted(readings, wanted, margin, cost)
          or is_warned_of(result, cost)
      }
    }
  }

  // No margin loses the best reading.
  claim if succeeds and wanted > 0 {
    every spelling: List<u8> {
      if message.could_be(model, spelling) { leads(result, message.cost_as(model, spelling)) }
    }
  }

  // No warning excuses the loss of a text that arrived undamaged.
  claim if succeeds {
    (result is :complete(readings) | :dropped_paths(readings, _)) and every spelling: List<u8> {
      if message.is_undamaged(model, spelling) {
        cost = message.cost_as(model, spelling)
        is_listed(model, readings, spelling) or is_unwanted(readings, wanted, margin, cost)
      }
    }
  }

  if bits.size > @max_bits { fail TooLong { bit_count: bits.size, max_bits: @max_bits } }

  // No text has such a header, and a search for one would only end when the memory did.
  proof letters_take_bits(model, bits)
  if header.letter_count > bits.size or header.checksum > @model.codebook.checksum.largest() {
    return :complete([])
  }

  var search = Search { header: HeaderCosts.given(header), bits, wanted, margin }
  lost = @workspace.run(@model, edit search)
  proof search_is_done(search, model, lost)
  proof undamaged_is_placed(search, model, lost)
  spec unmarked = search.readings
  mark_disputes(edit search.readings)
  proof message_is_mended(model, message, search.question(), unmarked, search.readings, wanted)
  outcome_of(search.readings, lost)
}

// Returns the `wanted` cheapest readings of a frame, whose headers may be as damaged as the rest.
// The `margin` is as for `mend`.
pub fn Decoder.mend_frame(edit self, bits: [Bit], wanted: Size, margin: Margin? = none) -> Outcome
    fails TooLong {
  spec model = old @model
  spec frame = Frame { bits }

  claim never panics
  claim terminates
  claim fails == (bits.size > frame_size_for(model.codebook.checksum, old @max_bits))
  claim identical(@model, model) and @max_bits == old @max_bits

  // Every reading is a legal text whose own frame has the received length, and has its true cost.
  claim if succeeds {
    (result is :complete(readings) | :dropped_paths(readings, _))
      and readings.size <= wanted
      and (every reading in readings { reading.is_true_of(model, frame) })
      and are_in_order(readings)
      and are_different(readings)
      and are_marked(readings)
  }

  claim if succeeds { keeps_to_margin(result, margin) }

  // Such a text, of any count, is only missing if the list is full of ones that are as good, if
  // it's beyond the margin, or if the caller is told that one which costs that much may be.
  claim if succeeds {
    (result is :complete(readings) | :dropped_paths(readings, _)) and every spelling: List<u8> {
      if frame.could_be(model, spelling) {
        cost = frame.cost_as(model, spelling)
        is_listed(model, readings, spelling)
          or is_unwanted(readings, wanted, margin, cost)
          or is_warned_of(result, cost)
      }
    }
  }

  // No margin loses the best reading.
  claim if succeeds and wanted > 0 {
    every spelling: List<u8> {
      if frame.could_be(model, spelling) { leads(result, frame.cost_as(model, spelling)) }
    }
  }

  // No warning excuses the loss of a text that arrived undamaged.
  claim if succeeds {
    (result is :complete(readings) | :dropped_paths(readings, _)) and every spelling: List<u8> {
      if frame.is_undamaged(model, spelling) {
        cost = frame.cost_as(model, spelling)
        is_listed(model, readings, spelling) or is_unwanted(readings, wanted, margin, cost)
      }
    }
  }

  kind = @model.codebook.checksum
  if bits.size > frame_size(kind, @max_bits) {
    fail TooLong { bit_count: bits.size, max_bits: @max_bits }
  }

  packed = packed_size(kind, bits.size, @max_bits) else return :complete([])
  first = header_size(kind, packed)
  letters = @workspace.bounds.letters_in(packed)
  header = HeaderCosts.received(kind, bits, packed, letters.fewest, letters.most)

  var search = Search { header, bits: bits[first..first + packed], wanted, margin }
  proof frame_is_asked(model, @workspace.bounds, letters, frame, search.question())
  lost = @workspace.run(@model, edit search)
  proof search_is_done(search, model, lost)
  proof undamaged_is_placed(search, model, lost)
  var readings = search.readings.map(reading => reading.in_frame(kind))
  spec unmarked = readings
  mark_disputes(edit readings)
  proof frame_is_mended(
    model,
    frame,
    search.question(),
    search.readings,
    unmarked,
    readings,
    wanted,
  )
  outcome_of(readings, lost)
}
