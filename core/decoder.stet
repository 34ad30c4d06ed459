// The search as a whole: sharing out the memory, and widening the trellis until it has enough
// readings.
import ./bounds { Bounds, bounds_memory }
import ./checksum { Checksum }
import ./codebook { Header }
import ./detours { Detours, detour_bytes, detours_memory, note_bytes }
import ./model { Model, impossible }
import ./paths { Paths, path_bytes }
import ./queue { queue_memory }
import ./reading { Reading, are_marked, mark_disputes, reading_of }
import ./received { Bit, BitCount }
import ./trellis { Goal, Trellis, edge_bytes, no_limit, trellis_memory }

// The first round looks at paths that cost up to this much more than the bound on the best one.
const first_slack = 64

// Edges, detours and paths have 32-bit ids, so memory for more of them than this isn't used.
const max_items = 1 << 30

// The heap gives a list of only a few bytes more room than it asks for, so this much is kept back.
const rounding_memory = 64

// What a search found. Either list is in order of cost, cheapest first.
pub type Outcome =
  // These are the best readings that there are. If there are fewer than were wanted, that's all.
  | complete(List<Reading>)
  // The memory allowance forced paths to be dropped, and none of them cost less than the number. So
  // the readings that cost no more than that are still the best, but others may have lost to one.
  | dropped_paths(List<Reading>, Int)

pub data TooLittleMemory { needed: Int }

TooLittleMemory is Shown {
  fn text(self) -> Text {
    "these tables and this max_bits need {@needed} bytes of memory or more"
  }
}

pub data TooLong { bit_count: Size, max_bits: BitCount }

TooLong is Shown {
  fn text(self) -> Text {
    "the message has {@bit_count} bits, and max_bits is {@max_bits}"
  }
}

// A model, and all the memory that's needed to search with it. Keep one for many messages.
pub type Decoder {
  pub readonly model: Model,
  pub readonly max_bits: BitCount,
  bounds: Bounds,
  trellis: Trellis,
  paths: Paths,
}

// How many of each item there's room for.
data Layout { edges: u32, detours: u32, paths: u32 }

// Allocates at most `memory` bytes at once, which is all that any search will use. The model and
// the readings that are returned aren't counted.
pub fn Decoder.new(take model: Model, memory: Size, max_bits: BitCount = 2048) -> Decoder
    fails TooLittleMemory {
  tables = bounds_memory(model, max_bits)
    + trellis_memory(max_bits)
    + detours_memory(max_bits)
    + queue_memory
    + rounding_memory
  layout = layout_for(memory, tables, max_bits, model.codebook.checksum)
  Decoder {
    max_bits,
    bounds: Bounds.new(model, max_bits),
    trellis: Trellis.new(layout.edges, max_bits),
    paths: Paths.new(Detours.new(layout.detours, layout.edges, max_bits), layout.paths),
    model,
  }
}

fn Layout.bytes(self) -> Int {
  Int(@edges) * (edge_bytes + note_bytes) + Int(@detours) * detour_bytes + Int(@paths) * path_bytes
}

// Shares out what the fixed tables leave of the memory.
fn layout_for(memory: Size, tables: Size, max_bits: BitCount, checksum: Checksum) -> Layout
    fails TooLittleMemory {
  claim if succeeds { tables + result.bytes() <= memory }

  // This is enough for one path, if every bit is a letter.
  least = Layout { edges: u32(max_bits + 3), detours: 1, paths: 1 }
  needed = tables + least.bytes()
  if memory < needed { fail TooLittleMemory { needed } }

  // About 2^width paths are listed for each reading, so a wider checksum needs more of them.
  (edge_share, path_share) = if checksum == :crc16 { (2, 5) } else { (5, 2) }
  eighth = (memory - needed) / 8
  Layout {
    edges: least.edges + u32(min(edge_share * eighth / (edge_bytes + note_bytes), max_items)),
    detours: least.detours + u32(min(eighth / detour_bytes, max_items)),
    paths: least.paths + u32(min(path_share * eighth / path_bytes, max_items)),
  }
}

// Returns the `wanted` cheapest readings of the bits that match the header.
pub fn Decoder.mend(edit self, header: Header, bits: [Bit], wanted: Size) -> Outcome fails TooLong {
  claim fails == (bits.size > old @max_bits)
  claim if succeeds {
    (result is :complete(readings) | :dropped_paths(readings, _))
      and readings.size <= wanted
      and are_sound(readings, header, bits.size)
      and are_marked(readings)
  }

  if bits.size > @max_bits { fail TooLong { bit_count: bits.size, max_bits: @max_bits } }

  var search = Search { header, bits, wanted }
  lost = @run(edit search)
  mark_disputes(edit search.readings)
  if lost is some(cost) {
    :dropped_paths(search.readings, cost)
  } else {
    :complete(search.readings)
  }
}

// Whether each reading has the right numbers of bits and characters, and they're cheapest first.
pub spec fn are_sound(readings: [Reading], header: Header, bit_count: Int) -> Bool {
  (every reading in readings { reading.fits(header, bit_count) })
    and every i in 1..readings.size { readings[i - 1].cost <= readings[i].cost }
}

// One call's question, and its answer so far.
data Search {
  header: Header,
  bits: [Bit],
  wanted: Size,
  readings: List<Reading> = [],

  // Earlier rounds have looked at every path that costs less than this.
  settled: Int = 0,
}

// Searches in rounds, each with a higher limit on the cost, so that an easy message takes little
// time and memory. If paths had to be dropped, it returns the least that they could cost.
fn Decoder.run(edit self, edit search: Search) -> Int? {
  // No text has such a header, and a search for one would only end when the memory did.
  header = search.header
  if header.letter_count > search.bits.size { return none }
  if header.checksum > @model.codebook.checksum.largest() or search.wanted == 0 { return none }

  @bounds.fill(@model, search.bits)
  search.settled = @bounds.to_finish(0, @model.codebook.first, header.letter_count)
  var slack = first_slack
  while search.settled < impossible {
    limit = min(search.settled + slack, no_limit)
    goal = Goal { bits: search.bits, letter_count: header.letter_count, limit }
    if not @trellis.build(@model, @bounds, goal) { return @run_last_round(edit search, goal) }
    @collect(edit search, limit)

    // Every path that's been cut costs more than the limit, and so more than any that was lost.
    if @paths.cheapest_lost < impossible { return @paths.cheapest_lost }
    if search.readings.size == search.wanted { break }
    search.settled = min(@trellis.cheapest_cut, @paths.cheapest_cut)
    slack += slack / 4
  }

  none
}

// Fills the memory with the most promising paths, when there's no room for all that are needed.
// Returns the least that a dropped one could cost.
fn Decoder.run_last_round(edit self, edit search: Search, goal: Goal) -> Int {
  fits = @trellis.build(@model, @bounds, Goal { ..goal, limit: no_limit, may_drop: true })
  if not fits { panic("a trellis that may drop paths always fits") }
  @collect(edit search, no_limit)

  // A cheaper path than `settled` may have been dropped here, but an earlier round had it.
  max(search.settled, Int(min(@trellis.cheapest_cut, @paths.cheapest_lost)))
}

// Adds the trellis's readings that earlier rounds didn't reach, until there are enough.
fn Decoder.collect(edit self, edit search: Search, limit: Int) {
  @paths.start(@model, @trellis, limit)
  while search.readings.size < search.wanted and @paths.next(@model, @trellis) is some(path) {
    if path.checksum != search.header.checksum or path.cost < search.settled { continue }
    reading = reading_of(@model, search.header, search.bits, @paths.spell(@model, @trellis, path))
    if reading.cost != path.cost { panic("the search prices a path as its reading is priced") }
    if search.readings.last() is some(last) and last.cost > reading.cost {
      panic("the search lists paths cheapest first")
    }

    search.readings.push(reading)
  }
}
