// The ways to stray from a trellis's cheapest paths, in order of cost.
//
// Following `previous` back from an edge gives its cheapest path. A detour leaves that path at one
// edge, by taking another edge into the same node, and then follows that one's cheapest path. Each
// edge has a sorted list of the detours on its path. A list is only worked out as far as it's read,
// and is then kept, because many paths share it.
import ./model { Cost, Model, impossible }
import ./received { BitCount }
import ./trellis { EdgeId, Trellis, root }

internal type DetourId = u32

// The detour that stands for taking none: it enters the trellis by its last edge.
internal const direct: DetourId = 0

// What a link holds before the next detour has been looked for, and if there isn't one.
const not_found_yet: DetourId = 0xffff_ffff
const end_of_list: DetourId = 0xffff_fffe

internal const detour_bytes = 20
internal const note_bytes = 8

// Going backward, this follows the edge `at` with `via`. That adds `extra` to the cost, and changes
// the checksum by `effect`.
internal data Detour { at: EdgeId, via: EdgeId, extra: Cost, effect: u16, next: DetourId }

// What's known about an edge: the head of its list, and a cost that no detour at it is below.
data Note { first: DetourId = not_found_yet, least_extra: Cost = 0 }

// `no_room` has the extra cost of a detour that couldn't be stored.
internal type Lookup = found(DetourId) | no_more | no_room(Cost)

internal type Detours {
  internal readonly all: List<Detour>,
  size: Size = 0,
  notes: List<Note>,

  // What each bit of the message does to the checksum if it's a 1.
  effects: List<u16>,
}

// Returns how many bytes `Detours.new` allocates beside its detours and notes.
internal fn detours_memory(max_bits: BitCount) -> Int { 2 * max_bits }

internal fn Detours.new(capacity: DetourId, edge_capacity: EdgeId, max_bits: BitCount) -> Detours {
  require 1 <= capacity < end_of_list

  Detours {
    all: List.filled(capacity, Detour { at: root, via: root, extra: 0, effect: 0, next: 0 }),
    notes: List.filled(edge_capacity, Note {}),
    effects: List.filled(max_bits, u16(0)),
  }
}

// Starts on a new trellis. The `direct` detour's effect is the cheapest path's whole checksum.
internal fn Detours.reset(edit self, model: Model, trellis: Trellis, last: EdgeId) {
  bit_count = trellis.edges[last].end
  checksum = model.codebook.checksum
  checksum.fill_effects(edit @effects[..bit_count])
  @notes[..trellis.size].fill(Note {})

  var effect = checksum.of_zeros(bit_count), id = trellis.edges[last].previous
  while id != root {
    effect ^= @effect_of(model, trellis, id)
    id = trellis.edges[id].previous
  }

  @all[direct] = Detour { at: last, via: last, extra: 0, effect, next: end_of_list }
  @size = 1
}

// Returns the cheapest detour on the path back from `tail`.
internal fn Detours.first(edit self, model: Model, trellis: Trellis, tail: EdgeId) -> Lookup {
  if @notes[tail].first == not_found_yet {
    detour = @search(model, trellis, tail, after: none)
    @notes[tail].first = @store(model, trellis, detour) catch NoRoom { extra } {
      return :no_room(extra)
    }
  }

  lookup_of(@notes[tail].first)
}

// Returns the detour that comes after `id` in the list for `tail`.
internal fn Detours.after(
  edit self,
  model: Model,
  trellis: Trellis,
  tail: EdgeId,
  id: DetourId,
) -> Lookup {
  if @all[id].next == not_found_yet {
    detour = @search(model, trellis, tail, after: @all[id])
    @all[id].next = @store(model, trellis, detour) catch NoRoom { extra } { return :no_room(extra) }
  }

  lookup_of(@all[id].next)
}

fn lookup_of(link: DetourId) -> Lookup {
  if link == end_of_list { :no_more } else { :found(link) }
}

// Detours that cost the same are listed in the order of the walk back.
fn Detour.comes_before(self, other: Detour) -> Bool {
  (@extra, other.at, @via) < (other.extra, @at, other.via)
}

// Walks back from `tail` to find the first detour that comes after another. Its effect isn't set.
fn Detours.search(
  edit self,
  model: Model,
  trellis: Trellis,
  tail: EdgeId,
  after: Detour?,
) -> Detour? {
  var best = Detour { at: root, via: root, extra: impossible, effect: 0, next: not_found_yet }
  var at = tail
  while at != root {
    edge = trellis.edges[at]
    if @notes[at].least_extra < best.extra {
      usual_cost = trellis.cost_through(model, edge.previous, edge.letter)
      var least: Cost = impossible, via = trellis.edges[edge.previous].sibling
      while via != edge.previous {
        cost = trellis.cost_through(model, via, edge.letter)
        if cost < impossible {
          detour = Detour { ..best, at, via, extra: cost - usual_cost }
          least = min(least, detour.extra)
          is_new = after.map(earlier => earlier.comes_before(detour)) else true
          if is_new and detour.comes_before(best) { best = detour }
        }

        via = trellis.edges[via].sibling
      }

      @notes[at].least_extra = least
    }

    at = edge.previous
  }

  if best.extra == impossible { none } else { best }
}

data NoRoom { extra: Cost }

// Stores what a search found, and returns the link to it.
fn Detours.store(edit self, model: Model, trellis: Trellis, found: Detour?) -> DetourId {
  detour = found else return end_of_list
  if @size == @all.size { fail NoRoom { extra: detour.extra } }

  // The two paths are in the same layer, and usually meet again within a few letters.
  var effect = u16(0), usual = trellis.edges[detour.at].previous, other = detour.via
  while usual != other {
    effect ^= @effect_of(model, trellis, usual) ^ @effect_of(model, trellis, other)
    usual = trellis.edges[usual].previous
    other = trellis.edges[other].previous
  }

  @all[@size] = Detour { ..detour, effect }
  @size += 1
  u32(@size - 1)
}

// Returns what an edge's bits do to the checksum.
fn Detours.effect_of(self, model: Model, trellis: Trellis, id: EdgeId) -> u16 {
  edge = trellis.edges[id]
  from = trellis.edges[edge.previous]
  var ones = model.codebook.side(from.alphabet).moves[edge.letter].pattern, effect = u16(0)
  while ones != 0 {
    effect ^= @effects[Int(from.end) + ones.trailing_zeros()]
    ones &= ones - 1
  }

  effect
}
