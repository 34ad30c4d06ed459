// How a decoder's memory is shared out, once and for all, among the parts of the search.
import ./bounds { bounds_memory }
import ./checksum { Checksum }
import ./detours { detour_bytes, detours_bytes_per_edge, detours_memory }
import ./model { Model }
import ./paths { path_bytes }
import ./queue { queue_memory }
import ./received { BitCount }
import ./trellis { edge_bytes, trellis_memory }
import ./unpack { unpack_memory }

// Edges, detours and paths have 32-bit ids, so memory for more of them than this isn't used.
const max_items = 1 << 30

// The heap gives a list of only a few bytes more room than it asks for, so this much is kept back.
const rounding_memory = 64

const bytes_per_edge = edge_bytes + detours_bytes_per_edge

pub data TooLittleMemory { needed: Int }

TooLittleMemory is Shown {
  fn text(self) -> Text {
    "these tables and this max_bits need {@needed} bytes of memory or more"
  }
}

// How many of each item there's room for.
internal data Layout { edges: u32, detours: u32, paths: u32 }

internal spec fn Layout.is_enough_for(self, max_bits: BitCount) -> Bool {
  @edges >= max_bits + 3 and 1 <= @detours <= max_items + 1 and @paths >= 1
}

fn Layout.bytes(self) -> Int {
  Int(@edges) * bytes_per_edge + Int(@detours) * detour_bytes + Int(@paths) * path_bytes
}

// Returns the bytes of the tables whose sizes don't depend on the allowance.
internal fn tables_memory(model: Model, max_bits: BitCount) -> Size {
  bounds_memory(model, max_bits)
    + trellis_memory(max_bits)
    + detours_memory(max_bits)
    + queue_memory
    + unpack_memory(max_bits)
    + rounding_memory
}

// Shares out what the fixed tables leave of the memory.
internal fn layout_for(memory: Size, tables: Size, max_bits: BitCount, checksum: Checksum) -> Layout
    fails TooLittleMemory {
  claim if succeeds { tables + result.bytes() <= memory }
  claim if succeeds { result.is_enough_for(max_bits) }

  // This is enough for one path, if every bit is a letter.
  least = Layout { edges: u32(max_bits + 3), detours: 1, paths: 1 }
  needed = tables + least.bytes()
  if memory < needed { fail TooLittleMemory { needed } }

  // About 2^width paths are listed for each reading, so a wider checksum needs more of them.
  (edge_share, path_share) = if checksum == :crc16 { (2, 5) } else { (5, 2) }
  eighth = (memory - needed) / 8
  Layout {
    edges: least.edges + u32(min(edge_share * eighth / bytes_per_edge, max_items)),
    detours: least.detours + u32(min(eighth / detour_bytes, max_items)),
    paths: least.paths + u32(min(path_share * eighth / path_bytes, max_items)),
  }
}
