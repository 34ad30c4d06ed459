// The ways to stray from a trellis's cheapest paths, in order of cost.
//
// Following `previous` back from an edge gives its cheapest path. A detour leaves that path at one
// edge, by taking another edge into the same node, and then follows that one's cheapest path. Each
// edge has a sorted list of the detours on its path. A list is only worked out as far as it's read,
// and is then kept, because many paths share it.
part proofs/detours

import ./checksum { Checksum }
import ./graph { Graph, about_edge }
import ./model { Cost, Model, impossible }
import ./received { BitCount }
import ./route { Route, Turn, edge_effect, passes, path_effect, previous }
import ./trellis { EdgeId, Trellis, root }

internal type DetourId = u32

// The detour that stands for taking none: it enters the trellis by its last edge.
internal const direct: DetourId = 0

// What a link holds before the next detour has been looked for, and if there isn't one.
const not_found_yet: DetourId = 0xffff_ffff
const end_of_list: DetourId = 0xffff_fffe

internal const detour_bytes = 20

// `Detours` keeps two things for each edge of the trellis: a `Note`, and an item of `path_effects`.
const note_bytes = 8
const effect_bytes = 2
internal const detours_bytes_per_edge = note_bytes + effect_bytes

// Going backward, this follows the edge `at` with `via`. That adds `extra` to the cost, and changes
// the checksum by `effect`.
internal data Detour { at: EdgeId, via: EdgeId, extra: Cost, effect: u16, next: DetourId }

// What's known about an edge: the head of its list, and a cost that no detour in its stretch is
// below. The stretch is the edge itself, and those on its path that are less than `reach` ids
// before it. A walk that has no use for such a cost skips all of that in one step.
data Note { first: DetourId = not_found_yet, least: ShortCost = ShortCost {}, reach: u16 = 0 }

// A lower bound on a cost, in two bytes, since every edge has one. A cost that's too large for
// those is rounded down, which only makes a walk skip less. But `impossible` has a code of its own,
// so that every walk can skip a stretch with no detours.
data ShortCost { code: u16 = 0 }

const impossible_code: u16 = 0xffff

fn ShortCost.at_most(cost: Cost) -> ShortCost {
  claim result.cost() <= cost

  if cost == impossible { return ShortCost { code: impossible_code } }
  ShortCost { code: u16(min(cost, impossible_code - 1)) }
}

fn ShortCost.cost(self) -> Cost {
  if @code == impossible_code { impossible } else { @code }
}

// The codes are in the same order as their costs, so there's no need to decode them.
fn ShortCost.is_below(self, other: ShortCost) -> Bool {
  claim result == (@cost() < other.cost())

  @code < other.code
}

// `no_room` has the extra cost of a detour that couldn't be stored.
internal type Lookup = found(DetourId) | no_more | no_room(Cost)

internal type Detours {
  internal readonly all: List<Detour>,
  size: Size = 0,
  notes: List<Note>,

  // What each bit of the message does to the checksum if it's a 1.
  effects: List<u16>,

  // What each edge's cheapest path does to the checksum. Two paths may run side by side for the
  // whole message, so it would take too long to compare them for each detour.
  path_effects: List<u16>,

  // The edge whose list each detour is in.
  internal readonly tails: ProofOnly<List<Int>> = proof_only([]),
}
  claim 1 <= @all.size < end_of_list and @path_effects.size == @notes.size

// Returns how many bytes `Detours.new` allocates beside its detours and what it keeps for each
// edge.
internal fn detours_memory(max_bits: BitCount) -> Int { effect_bytes * max_bits }

internal fn Detours.new(capacity: DetourId, edge_capacity: EdgeId, max_bits: BitCount) -> Detours {
  require 1 <= capacity < end_of_list
  claim result.all.size == capacity
  claim result.max_edges() == edge_capacity and result.max_bits() == max_bits

  Detours {
    all: List.filled(capacity, Detour { at: root, via: root, extra: 0, effect: 0, next: 0 }),
    notes: List.filled(edge_capacity, Note {}),
    effects: List.filled(max_bits, u16(0)),
    path_effects: List.filled(edge_capacity, u16(0)),
  }
}

// Starts on a new trellis. The `direct` detour's effect is the cheapest path's whole checksum.
internal fn Detours.reset(edit self, model: Model, trellis: Trellis, last: EdgeId) {
  spec graph = trellis.graph()
  proved require trellis.is_sound(model) and trellis.last == last
  proved require trellis.size <= @max_edges() and trellis.bits.size <= @max_bits()
  claim never panics
  claim terminates
  claim @max_edges() == (old self).max_edges() and @max_bits() == (old self).max_bits()
  claim @is_valid(model, graph) and @all[direct].via == last and @all[direct].extra == 0
  claim @all[direct].effect == Route { from: last, turns: [] }.checksum(graph, model)

  proof about_edge(graph, model, last)
  bit_count = trellis.edges[last].end
  checksum = model.codebook.checksum
  checksum.fill_effects(edit @effects[..bit_count])
  @notes[..trellis.size].fill(Note {})

  @path_effects[root] = 0
  for id in 1..trellis.size {
    invariant @has_effects(model, graph) and @has_path_effects(model, graph, id)

    proof about_edge(graph, model, id)
    own = if id == last { 0 } else { @effect_of(model, trellis, u32(id)) }
    @path_effects[id] = @path_effects[trellis.edges[id].previous] ^ own
  }

  effect = @path_effects[last] ^ checksum.of_zeros(bit_count)
  @all[direct] = Detour { at: last, via: last, extra: 0, effect, next: end_of_list }
  @size = 1
  @tails = proof_only([last])
}

// Returns the cheapest detour on the path back from `tail`.
internal fn Detours.first(edit self, model: Model, trellis: Trellis, tail: EdgeId) -> Lookup {
  spec graph = trellis.graph()
  proved require @is_valid(model, graph) and tail < graph.edges.size
  claim never panics
  claim terminates
  claim @is_valid(model, graph) and @keeps(old self) and @answers(model, graph, result, tail, none)

  if @notes[tail].first == not_found_yet {
    detour = @search(model, trellis, tail, after: none)
    link = @store(model, trellis, detour, proof_only(tail)) catch NoRoom { extra } {
      return :no_room(extra)
    }

    @notes[tail].first = link
  }

  lookup_of(@notes[tail].first)
}

// Returns the detour that comes after `id` in the list for `tail`.
internal fn Detours.after(
  edit self,
  model: Model,
  trellis: Trellis,
  tail: EdgeId,
  id: DetourId,
) -> Lookup {
  spec graph = trellis.graph()
  proved require @is_valid(model, graph) and tail < graph.edges.size
  proved require id == direct or (id < @tails.size and @tails[id] == tail)
  claim never panics
  claim terminates
  claim @is_valid(model, graph) and @keeps(old self)
  claim if id == direct {
    result is :no_more
  } else {
    @answers(model, graph, result, tail, old @all[id].turn())
  }

  if @all[id].next == not_found_yet {
    detour = @search(model, trellis, tail, after: @all[id])
    link = @store(model, trellis, detour, proof_only(tail)) catch NoRoom { extra } {
      return :no_room(extra)
    }

    @all[id].next = link
  }

  lookup_of(@all[id].next)
}

fn lookup_of(link: DetourId) -> Lookup {
  if link == end_of_list { :no_more } else { :found(link) }
}

// Detours that cost the same are listed in the order of the walk back.
fn Detour.comes_before(self, other: Detour) -> Bool {
  (@extra, other.at, @via) < (other.extra, @at, other.via)
}

// Finds the detour that comes after another in the list for `tail`. Its effect isn't set.
fn Detours.search(
  edit self,
  model: Model,
  trellis: Trellis,
  tail: EdgeId,
  after: Detour?,
) -> Detour? {
  spec graph = trellis.graph()
  spec earlier = after.map(detour => detour.turn())
  proved require @is_valid(model, graph) and tail < graph.edges.size
  proved require if after is some(detour) { detour.is_listed(model, graph, tail) }
  claim never panics
  claim terminates
  claim @is_valid(model, graph) and @notes.size == old @notes.size
  claim if result is none { is_next(model, graph, tail, earlier, none) }
  claim if result is some(detour) {
    is_next(model, graph, tail, earlier, detour.turn()) and detour.is_listed(model, graph, tail)
  }

  // A tie can only be further on, so there's no need to pass all the earlier ties again.
  if after is some(last) and @walk(model, trellis, last.at, after, last.extra + 1) is some(tie) {
    proof tie_is_next(model, graph, tail, last.turn(), tie.turn())
    return tie
  }

  @walk(model, trellis, tail, after, impossible)
}

// Walks back from `tail` to the first detour that comes after another and adds less than
// `too_dear`.
fn Detours.walk(
  edit self,
  model: Model,
  trellis: Trellis,
  tail: EdgeId,
  after: Detour?,
  too_dear: Cost,
) -> Detour? {
  spec graph = trellis.graph()
  spec earlier = after.map(detour => detour.turn())
  proved require @is_valid(model, graph) and tail < graph.edges.size
  proved require if after is some(detour) { detour.extra == detour.turn().extra(graph, model) }
  claim never panics
  claim terminates
  claim @is_valid(model, graph) and @notes.size == old @notes.size
  claim if result is none and too_dear == impossible { is_next(model, graph, tail, earlier, none) }
  claim if result is some(detour) {
    is_next(model, graph, tail, earlier, detour.turn())
      and detour.is_listed(model, graph, tail)
      and detour.extra < too_dear
  }

  floor = after?.extra else 0
  var best = Detour { at: tail, via: root, extra: too_dear, effect: 0, next: not_found_yet }
  var at = tail
  while at != root and best.extra > floor {
    invariant at < graph.edges.size and (at == root or passes(graph, tail, at))

    // `best` is the first of the detours that the walk has passed.
    invariant is_best(model, graph, tail, earlier, too_dear, best, at, 0, -1)
    invariant best.extra == too_dear or best.at > at
    invariant @notes.size == old @notes.size and every id in 0..graph.edges.size {
      @notes[id].first == old @notes[id].first and @notes[id].is_right(model, graph, id)
    }

    decreases at

    proof passes_on(graph, tail, at)
    proof same_path(graph, tail, at)
    if @notes[at].least.cost() < best.extra {
      least =
        search_ring(model, trellis, at, after, edit best, proof_only(tail), proof_only(too_dear))

      // A ring's cost never changes, so a note that has a reach has it already.
      if @notes[at].reach == 0 { @notes[at].least = ShortCost.at_most(least) }
      at = trellis.edges[at].previous
    } else {
      @notes[at] = @lengthened(model, trellis, at)
      at = @notes[at].beyond(trellis, at)
    }
  }

  if best.extra == too_dear { none } else { best }
}

// Returns the edge that a walk back comes to after the stretch of the edge `at`.
fn Note.beyond(self, trellis: Trellis, at: EdgeId) -> EdgeId {
  proved require @reach <= at < trellis.edges.size

  if @reach == 0 { trellis.edges[at].previous } else { at - @reach }
}

// Returns an edge's note, with the next stretch joined to its own if that has nothing cheaper. So
// the more often a path is walked, the fewer steps it takes.
fn Detours.lengthened(self, model: Model, trellis: Trellis, at: EdgeId) -> Note {
  spec graph = trellis.graph()
  proved require graph.is_sound(model) and 0 < at < graph.edges.size <= @notes.size
  proved require every id in 0..graph.edges.size { @notes[id].is_right(model, graph, id) }
  claim never panics
  claim result == Note { ..@notes[at], reach: result.reach } and result.is_right(model, graph, at)

  note = @notes[at]
  next = note.beyond(trellis, at)
  if next == root or @notes[next].least.is_below(note.least) { return note }

  reach = u16.of(at - @notes[next].beyond(trellis, next)) else return note
  proof passes_on(graph, at, next)
  proof same_path(graph, at, next)
  Note { ..note, reach }
}

// Tries each detour at one edge as the best, and returns the least that any of them adds.
inline fn search_ring(
  model: Model,
  trellis: Trellis,
  at: EdgeId,
  after: Detour?,
  edit best: Detour,
  tail: ProofOnly<Int>,
  too_dear: ProofOnly<Int>,
) -> Cost {
  spec graph = trellis.graph()
  spec earlier = after.map(detour => detour.turn())
  proved require graph.is_sound(model) and at < graph.edges.size and passes(graph, tail, at)
  proved require if after is some(detour) { detour.extra == detour.turn().extra(graph, model) }
  proved require is_best(model, graph, tail, earlier, too_dear, best, at, 0, -1)
  claim never panics
  claim terminates
  claim is_best(model, graph, tail, earlier, too_dear, best, at - 1, 0, -1)
    and is_least(model, graph, at, 0, result)
  claim best == old best or best.at == at

  edge = trellis.edges[at]
  proof about_edge(graph, model, at)
  proof about_edge(graph, model, edge.previous)
  usual_cost = trellis.cost_through(model, edge.previous, edge.letter)
  var least: Cost = impossible, via = trellis.edges[edge.previous].sibling
  while via != edge.previous {
    invariant via < graph.edges.size and graph.node(via) == graph.node(edge.previous)
    invariant is_best(model, graph, tail, earlier, too_dear, best, at, edge.previous, via)
    invariant every turn: Turn {
      if turn.at == at
          and turn.is_legal(graph, model)
          and is_between(edge.previous, via, turn.via) {
        least <= turn.extra(graph, model)
      }
    }

    decreases if via < edge.previous { via + graph.edges.size } else { Int(via) }

    proof about_edge(graph, model, via)
    cost = trellis.cost_through(model, via, edge.letter)
    if cost < impossible {
      detour = Detour { ..best, at, via, extra: cost - usual_cost }
      prove detour.turn().is_open(graph, model, tail)
        and detour.extra == detour.turn().extra(graph, model)
      least = min(least, detour.extra)
      is_new = after.map(other => other.comes_before(detour)) else true
      prove is_new == is_later(model, graph, tail, earlier, detour.turn())
      if is_new and detour.comes_before(best) { best = detour }
    }

    via = trellis.edges[via].sibling
  }

  least
}

data NoRoom { extra: Cost }

// Stores what a search found, and returns the link to it.
fn Detours.store(
  edit self,
  model: Model,
  trellis: Trellis,
  found: Detour?,
  tail: ProofOnly<Int>,
) -> DetourId fails NoRoom {
  spec graph = trellis.graph()
  proved require @is_valid(model, graph)
  proved require if found is some(detour) { detour.is_listed(model, graph, tail) }
  claim never panics
  claim terminates
  claim @is_valid(model, graph) and @keeps(old self)
  claim if fails NoRoom { extra } { found?.extra == extra }
  claim if succeeds and found is none { result == end_of_list }
  claim if succeeds and found is some(detour) {
    0 < result < @tails.size and @tails[result] == tail and @all[result].turn() == detour.turn()
  }

  detour = found else return end_of_list
  if @size == @all.size { fail NoRoom { extra: detour.extra } }

  effect = @path_effects[trellis.edges[detour.at].previous] ^ @path_effects[detour.via]
  @all[@size] = Detour { ..detour, effect, next: not_found_yet }
  @size += 1
  @tails = proof_only(@tails + [tail])
  u32(@size - 1)
}

// Returns what an edge's bits do to the checksum.
fn Detours.effect_of(self, model: Model, trellis: Trellis, id: EdgeId) -> u16 {
  spec graph = trellis.graph()
  proved require graph.is_sound(model) and @has_effects(model, graph)
  proved require 0 < id < graph.edges.size and graph.node(id).depth <= graph.last_depth()
  claim never panics
  claim terminates
  claim result == edge_effect(graph, model, id)

  proof about_edge(graph, model, id)
  edge = trellis.edges[id]
  from = trellis.edges[edge.previous]
  move = model.codebook.side(from.alphabet).moves[edge.letter]
  prove move == model.codebook.move(from.alphabet, edge.letter) and move.is_trim()

  spec kind = model.codebook.checksum
  spec room = graph.bits.size - from.end
  spec var done = 0
  var ones = move.pattern, effect = u16(0)
  while ones != 0 {
    invariant 0 <= done <= move.size and effect == kind.effect_of(move.bits()[..done], room)
    invariant every i in 0..64 { is_set(ones, i) == (i >= done and move.bit(i)) }
    decreases 64 - done

    lowest = ones.trailing_zeros()
    proof lowest_one(ones)
    proof skips_zeros(kind, move.bits(), room, done, lowest)
    prove move.bits()[..lowest + 1][..lowest] == move.bits()[..lowest]
    effect ^= @effects[Int(from.end) + lowest]
    ones &= ones - 1
    spec done = lowest + 1
  }

  proof skips_zeros(kind, move.bits(), room, done, move.size)
  effect
}
