// The search as a whole: sharing out the memory, and widening the trellis until it has enough
// readings.
part proofs/decoder

import ./bounds { Bounds, Letters, letters_hold }
import ./codebook { Header }
import ./detours { Detours }
import ./frame { digit_count, frame_size, frame_size_for, header_size, packed_size }
import ./header { HeaderCosts, frame_adds_header }
import ./layout { TooLittleMemory, layout_for, tables_memory }
import ./model { Model, impossible }
import ./outcome {
  Margin, Outcome, are_different, are_in_order, is_listed, is_outranked, is_unwanted, is_warned_of,
  keeps_to_margin, leads, outcome_of,
}
import ./paths { Paths }
import ./reading { Reading, are_marked, mark_disputes, reading_of }
import ./received { Bit, BitCount }
import ./rules { Frame, Message }
import ./search {
  Search, are_right, letters_take_bits, nothing_is_below_bound, search_is_done, undamaged_is_placed,
}
import ./trellis { Goal, Trellis, no_limit }
import ./unpack { packs_to, unpack, unpack_memory }
import ./walk { Question, walk_is_right }

// The first round looks at paths that cost up to this much more than the bound on the best one.
const first_slack = 64

// If a frame's checksum was lost, any path is a reading, so it needs far fewer of them.
const least_slack = 4

// For a frame, `bit_count` includes the headers, though `max_bits` doesn't.
pub data TooLong { bit_count: Size, max_bits: BitCount }

TooLong is Shown {
  fn text(self) -> Text {
    "the message has {@bit_count} bits, and max_bits is {@max_bits}"
  }
}

// A model, and all the memory that's needed to search with it. Keep one for many messages.
pub type Decoder {
  pub readonly model: Model,
  pub readonly max_bits: BitCount,
  bounds: Bounds,
  trellis: Trellis,
  paths: Paths,

  // Room for the letters that the bits spell as they arrived.
  unpacked: List<u8>,
}
  claim @bounds.suits(@model) and @bounds.max_bits() == @max_bits
  claim @trellis.max_bits() == @max_bits and @trellis.edges.size >= @max_bits + 3
  claim @paths.suits(@trellis.edges.size, @max_bits) and @unpacked.size == @max_bits

// Allocates at most `memory` bytes at once, which is all that any search will use. The model and
// the readings that are returned aren't counted.
pub fn Decoder.new(take model: Model, memory: Size, max_bits: BitCount = 2048) -> Decoder
    fails TooLittleMemory {
  claim never panics
  claim terminates

  layout = layout_for(memory, tables_memory(model, max_bits), max_bits, model.codebook.checksum)
  Decoder {
    max_bits,
    bounds: Bounds.new(model, max_bits),
    trellis: Trellis.new(layout.edges, max_bits),
    paths: Paths.new(Detours.new(layout.detours, layout.edges, max_bits), layout.paths),
    unpacked: List.filled(unpack_memory(max_bits), u8(0)),
    model,
  }
}

// Returns the `wanted` cheapest readings of the bits that match the header. With a `margin`, it
// leaves out those that cost over that much more than the first.
pub fn Decoder.mend(
  edit self,
  header: Header,
  bits: [Bit],
  wanted: Size,
  margin: Margin? = none,
) -> Outcome fails TooLong {
  spec model = old @model
  spec message = Message { header, bits }

  claim never panics
  claim terminates
  claim fails == (bits.size > old @max_bits)
  claim identical(@model, model) and @max_bits == old @max_bits

  // Every reading could have been sent with this header, and has its true cost.
  claim if succeeds {
    (result is :complete(readings) | :dropped_paths(readings, _))
      and readings.size <= wanted
      and (every reading in readings { reading.is_true(model, message) })
      and are_in_order(readings)
      and are_different(readings)
      and are_marked(readings)
  }

  claim if succeeds { keeps_to_margin(result, margin) }

  // A text that could have been sent is only missing if the list is full of ones that are as good,
  // if it's beyond the margin, or if the caller is told that one which costs that much may be.
  claim if succeeds {
    (result is :complete(readings) | :dropped_paths(readings, _)) and every spelling: List<u8> {
      if message.could_be(model, spelling) {
        cost = message.cost_as(model, spelling)
        is_listed(model, readings, spelling)
          or is_unwanted(readings, wanted, margin, cost)
          or is_warned_of(result, cost)
      }
    }
  }

  // No margin loses the best reading.
  claim if succeeds and wanted > 0 {
    every spelling: List<u8> {
      if message.could_be(model, spelling) { leads(result, message.cost_as(model, spelling)) }
    }
  }

  // No warning excuses the loss of a text that arrived undamaged.
  claim if succeeds {
    (result is :complete(readings) | :dropped_paths(readings, _)) and every spelling: List<u8> {
      if message.is_undamaged(model, spelling) {
        cost = message.cost_as(model, spelling)
        is_listed(model, readings, spelling) or is_unwanted(readings, wanted, margin, cost)
      }
    }
  }

  if bits.size > @max_bits { fail TooLong { bit_count: bits.size, max_bits: @max_bits } }

  // No text has such a header, and a search for one would only end when the memory did.
  proof letters_take_bits(model, bits)
  if header.letter_count > bits.size or header.checksum > @model.codebook.checksum.largest() {
    return :complete([])
  }

  var search = Search { header: HeaderCosts.given(header), bits, wanted, margin }
  lost = @run(edit search)
  proof search_is_done(search, model, lost)
  proof undamaged_is_placed(search, model, lost)
  spec unmarked = search.readings
  mark_disputes(edit search.readings)
  proof message_is_mended(model, message, search.question(), unmarked, search.readings, wanted)
  outcome_of(search.readings, lost)
}

// Returns the `wanted` cheapest readings of a frame, whose headers may be as damaged as the rest.
// The `margin` is as for `mend`.
pub fn Decoder.mend_frame(edit self, bits: [Bit], wanted: Size, margin: Margin? = none) -> Outcome
    fails TooLong {
  spec model = old @model
  spec frame = Frame { bits }

  claim never panics
  claim terminates
  claim fails == (bits.size > frame_size_for(model.codebook.checksum, old @max_bits))
  claim identical(@model, model) and @max_bits == old @max_bits

  // Every reading is a legal text whose own frame has the received length, and has its true cost.
  claim if succeeds {
    (result is :complete(readings) | :dropped_paths(readings, _))
      and readings.size <= wanted
      and (every reading in readings { reading.is_true_of(model, frame) })
      and are_in_order(readings)
      and are_different(readings)
      and are_marked(readings)
  }

  claim if succeeds { keeps_to_margin(result, margin) }

  // Such a text, of any count, is only missing if the list is full of ones that are as good, if
  // it's beyond the margin, or if the caller is told that one which costs that much may be.
  claim if succeeds {
    (result is :complete(readings) | :dropped_paths(readings, _)) and every spelling: List<u8> {
      if frame.could_be(model, spelling) {
        cost = frame.cost_as(model, spelling)
        is_listed(model, readings, spelling)
          or is_unwanted(readings, wanted, margin, cost)
          or is_warned_of(result, cost)
      }
    }
  }

  // No margin loses the best reading.
  claim if succeeds and wanted > 0 {
    every spelling: List<u8> {
      if frame.could_be(model, spelling) { leads(result, frame.cost_as(model, spelling)) }
    }
  }

  // No warning excuses the loss of a text that arrived undamaged.
  claim if succeeds {
    (result is :complete(readings) | :dropped_paths(readings, _)) and every spelling: List<u8> {
      if frame.is_undamaged(model, spelling) {
        cost = frame.cost_as(model, spelling)
        is_listed(model, readings, spelling) or is_unwanted(readings, wanted, margin, cost)
      }
    }
  }

  kind = @model.codebook.checksum
  if bits.size > frame_size(kind, @max_bits) {
    fail TooLong { bit_count: bits.size, max_bits: @max_bits }
  }

  packed = packed_size(kind, bits.size, @max_bits) else return :complete([])
  first = header_size(kind, packed)
  letters = @bounds.letters_in(packed)
  header = HeaderCosts.received(kind, bits, packed, letters.fewest, letters.most)

  var search = Search { header, bits: bits[first..first + packed], wanted, margin }
  proof frame_is_asked(model, @bounds, letters, frame, search.question())
  lost = @run(edit search)
  proof search_is_done(search, model, lost)
  proof undamaged_is_placed(search, model, lost)
  proof packed_bits_arrive(model, frame, search.question())
  var readings = search.readings.map(reading => reading.in_frame(kind))
  spec unmarked = readings
  mark_disputes(edit readings)
  proof frame_is_mended(
    model,
    frame,
    search.question(),
    search.readings,
    unmarked,
    readings,
    wanted,
  )
  outcome_of(readings, lost)
}

// Finds the readings. If paths had to be dropped, it returns the least that they could cost.
fn Decoder.run(edit self, edit search: Search) -> Int? {
  proved require search.bits.size <= @max_bits and search.readings.is_empty()
  proved require search.header.count.highest <= search.bits.size
  claim never panics
  claim terminates
  claim identical(@model, old @model)
    and @max_bits == old @max_bits
    and search.continues(old search)
  claim search.is_right(@model) and search.has_all_but(@model, result)
  claim result is none or search.has_undamaged(@model)

  // A warning never casts doubt on what an earlier round has settled.
  claim if result is some(lost) { lost >= search.settled }

  if search.wanted == 0 { return none }

  @bounds.fill(@model, search.bits)
  lost = try @run_rounds(edit search)
  @add_held(edit search, lost)
  @add_undamaged(edit search, proof_only(lost))
  lost
}

// Adds the texts that the last finished round saw, but held back for their checksums. The round
// that ran short may not have got to them again. Nothing of them is kept, so that round is
// repeated.
fn Decoder.add_held(edit self, edit search: Search, lost: Int) {
  proved require @bounds.are_for(@model, search.bits) and search.wanted > 0
  proved require search.header.count.highest <= search.bits.size <= @max_bits
  proved require search.is_right(@model)
    and search.is_true_warning(@model, lost)
    and lost >= search.settled
  claim never panics
  claim terminates
  claim identical(@model, old @model) and @max_bits == old @max_bits
  claim search.continues(old search) and search.settled == old search.settled
  claim search.is_right(@model) and search.is_true_warning(@model, lost)

  // Nothing is held for a separate header, and a round that got further has seen it all again.
  if search.header.checksum.is_certain() or search.settled <= 0 or lost > search.settled { return }

  // That round cut nothing that costs less than `settled`, so this limit gives it the same paths,
  // and they fit as they did then.
  limit = search.settled - 1
  goal = Goal { bits: search.bits, header: search.header, limit }
  if not @trellis.build(@model, @bounds, goal) { return }

  var again = search.restarted(proof_only(@model))
  again.collect(@model, @trellis, edit @paths, limit, proof_only(@bounds), is_final: true)
  search.merge(take again.readings, proof_only(@model), proof_only(lost))
}

// Adds the text that the bits spell as they arrived, if any, since a search that ran short may
// have dropped it.
fn Decoder.add_undamaged(edit self, edit search: Search, lost: ProofOnly<Int>) {
  proved require search.bits.size <= @max_bits
  proved require search.is_right(@model) and search.is_true_warning(@model, lost)
  claim never panics
  claim terminates
  claim identical(@model, old @model) and @max_bits == old @max_bits
  claim search.continues(old search) and search.settled == old search.settled
  claim search.is_right(@model) and search.is_true_warning(@model, lost)
  claim search.has_undamaged(@model)

  header = unpack(@model.codebook, search.bits, edit @unpacked) else return
  if not search.header.permits(header) { return }

  reading = reading_of(@model, search.header, search.bits, @unpacked[..header.letter_count])
  search.merge([reading], proof_only(@model), lost)
}

// Searches in rounds, each with a higher limit on the cost, so that an easy message takes little
// time and memory. If paths had to be dropped, it returns the least that they could cost.
fn Decoder.run_rounds(edit self, edit search: Search) -> Int? {
  proved require @bounds.are_for(@model, search.bits) and search.wanted > 0
  proved require search.bits.size <= @max_bits and search.readings.is_empty()
  proved require search.header.count.highest <= search.bits.size
  claim never panics
  claim terminates
  claim identical(@model, old @model)
    and @max_bits == old @max_bits
    and search.continues(old search)
  claim search.is_right(@model) and search.has_all_but(@model, result)
  claim if result is some(lost) { lost >= search.settled }

  header = search.header
  search.settled = header.least() + @bounds.to_finish(0, @model.codebook.first, header.letters())
  proof nothing_is_below_bound(search, @model, @bounds)
  var slack = Int(header.checksum.certainty()).clamp(least_slack, first_slack)
  while search.settled <= search.ceiling() {
    // It has just the readings that cost less than `settled`, and each round raises that.
    invariant search.is_settled(@model)
    invariant search.settled > search.ceiling() or slack <= first_slack + search.settled
    decreases impossible - search.settled

    usual_limit = min(search.settled + slack, no_limit)
    limit = min(usual_limit, search.ceiling())
    goal = Goal { bits: search.bits, header, limit }
    if not @trellis.build(@model, @bounds, goal) { return @run_last_round(edit search, goal) }
    search.collect(@model, @trellis, edit @paths, limit, proof_only(@bounds))

    // Every path that's been cut costs more than the limit, and so more than any that was lost.
    if @paths.cheapest_lost < impossible {
      lost = try search.least_lost(@paths.cheapest_lost)
      if limit == usual_limit { return lost }
      return @run_wider_round(edit search, Goal { ..goal, limit: usual_limit }, lost)
    }

    if search.readings.size == search.wanted { return none }

    search.settled = min(@trellis.cheapest_cut, @paths.cheapest_cut)
    slack += slack / 4
  }

  none
}

// Repeats a round that lost paths after a margin had narrowed its trellis. That lists ties in
// another order, which can take more room. On the trellis that the round would have with no margin,
// it stores only paths that such a call would, so it can't lose any unless that call does.
fn Decoder.run_wider_round(edit self, edit search: Search, goal: Goal, lost: Int) -> Int? {
  proved require @bounds.are_for(@model, search.bits) and search.bits.size <= @max_bits
  proved require search.is_right(@model) and search.is_true_warning(@model, lost)
  proved require goal.bits == search.bits and goal.header == search.header and not goal.may_drop
  proved require goal.header.count.highest <= search.bits.size and goal.limit <= no_limit
  proved require search.wanted > 0 and lost >= 0
  claim never panics
  claim terminates
  claim identical(@model, old @model) and @max_bits == old @max_bits
  claim search.continues(old search) and search.settled == old search.settled
  claim search.is_right(@model) and search.has_all_but(@model, result)
  claim result is none or result == lost

  if not @trellis.build(@model, @bounds, goal) { return lost }

  var again = search.restarted(proof_only(@model))
  again.collect(@model, @trellis, edit @paths, search.ceiling(), proof_only(@bounds))
  left_out = min(@trellis.cheapest_cut, min(@paths.cheapest_cut, @paths.cheapest_lost))
  if again.least_lost(left_out) is none {
    search.readings = take again.readings
    return none
  }

  search.merge(take again.readings, proof_only(@model), proof_only(lost))
  lost
}

// Fills the memory with the most promising paths, when there's no room for all that are needed.
// Returns the least that a dropped one could cost, unless that's above the ceiling.
fn Decoder.run_last_round(edit self, edit search: Search, goal: Goal) -> Int? {
  proved require @bounds.are_for(@model, search.bits) and search.is_settled(@model)
  proved require goal.bits == search.bits and goal.header == search.header
  proved require goal.header.count.highest <= search.bits.size
    and search.settled <= search.ceiling()
  claim never panics
  claim terminates
  claim identical(@model, old @model)
    and @max_bits == old @max_bits
    and search.continues(old search)
  claim search.is_right(@model) and search.has_all_but(@model, result)
  claim if result is some(lost) { lost >= search.settled }

  limit = search.ceiling()
  fits = @trellis.build(@model, @bounds, Goal { ..goal, limit, may_drop: true })
  if not fits { panic("a trellis that may drop paths always fits") }
  search.collect(@model, @trellis, edit @paths, limit, proof_only(@bounds))
  search.least_lost(min(@trellis.cheapest_cut, @paths.cheapest_lost))
}
