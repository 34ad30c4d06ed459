// The trellis, in a fixed amount of memory.
//
// Layer n holds the ways to read n letters. A node of it is a bit position and an alphabet, and an
// edge is one letter. What a letter costs depends on the letter before, so it's the edges that are
// stored, each with the cheapest path that ends in it. A node is just the ring of edges that enter
// it.
part proofs/trellis

import ./bounds { Bounds }
import ./codebook { Alphabet, max_letters, place }
import ./flips { FlipCosts }
import ./graph { Graph, Node, about_edge, is_in_ring, same_place, stays_sound }
import ./model { Cost, Model, impossible }
import ./received { Bit, BitCount }
import ./walk { Walk, flips_for }

internal type EdgeId = u32

// The edge that every path starts with. It has no letter.
internal const root: EdgeId = 0

internal const edge_bytes = 16

internal data Edge {
  // The cost of the cheapest path up to the end of this edge, and the edge before it on that path.
  cost: Cost,
  previous: EdgeId,

  // The next edge in the ring. Only the ring's first edge has a sibling that isn't before it.
  sibling: EdgeId,

  // The node that it enters.
  end: u16,
  alphabet: Alphabet,

  letter: u8,
}

internal type Trellis {
  // The first `size` edges are in use, one layer after another.
  internal readonly edges: List<Edge>,
  internal readonly size: Size = 0,

  // The edge that every whole path ends with, if there are any. It has no letter either.
  internal readonly last: EdgeId? = none,

  // No path that was left out, for passing the limit or for lack of room, costs less than this.
  internal readonly cheapest_cut: Cost = impossible,

  // While a layer is being linked, the first edge into each place. Otherwise it's all `root`.
  first_into: List<EdgeId>,

  // The message that it was built for, and the node that each edge of a finished layer enters. That
  // isn't kept in the edge, because a proof-only field takes up room in a development build.
  internal readonly bits: ProofOnly<List<Bit>> = proof_only([]),
  internal readonly letter_count: ProofOnly<Int> = proof_only(0),
  internal readonly nodes: ProofOnly<List<Node>> = proof_only([]),
}
  claim 2 <= @edges.size <= 0xffff_ffff and @size <= @edges.size
  claim every first in @first_into { first == root }

internal const no_limit = Int(impossible) - 1

// What a trellis is built for. Paths that cost more than `limit` aren't needed. With `may_drop`,
// each layer gets an equal share of the room that's left, and keeps its most promising edges.
internal data Goal { bits: [Bit], letter_count: BitCount, limit: Int, may_drop: Bool = false }

// The layer that's being built. It's full when the trellis's size is `full_at`, and is then thinned
// to `width` edges if the goal allows. That lowers `limit`, since later edges have to do better
// than those that were dropped.
data Layer { start: Size, letters_left: BitCount, limit: Int, width: Size, full_at: Size }

// The cheapest way through one node to each next letter: its cost, and the edge that it enters by.
data Exits {
  costs: [u32; max_letters + 1] = [0; max_letters + 1],
  entries: [EdgeId; max_letters + 1] = [root; max_letters + 1],
}

// Returns how many bytes `Trellis.new` allocates beside its edges.
internal fn trellis_memory(max_bits: BitCount) -> Int { 4 * 2 * (max_bits + 1) }

internal fn Trellis.new(capacity: EdgeId, max_bits: BitCount) -> Trellis {
  require capacity >= 2
  claim result.edges.size == capacity and result.max_bits() == max_bits

  unused = Edge { cost: 0, previous: root, sibling: root, end: 0, alphabet: :hebrew, letter: 0 }
  Trellis {
    edges: List.filled(capacity, unused),
    first_into: List.filled(2 * (max_bits + 1), root),
  }
}

// Builds a trellis that has every path within the goal's limit, or returns false if it won't fit.
// One that may drop paths always fits, given room for three more edges than it has letters.
internal fn Trellis.build(edit self, model: Model, bounds: Bounds, goal: Goal) -> Bool {
  proved require bounds.bit_count == goal.bits.size and goal.bits.size <= @max_bits()
  proved require goal.limit <= no_limit
  proved require if goal.may_drop { @edges.size >= goal.letter_count + 3 }
  claim never allocates
  claim never panics
  claim terminates
  claim @edges.size == old @edges.size and @max_bits() == (old self).max_bits()
  claim @bits == goal.bits and @letter_count == goal.letter_count
  claim if goal.may_drop {
    result
  } else {
    if result { @cheapest_cut > goal.limit }
  }

  claim if result { @is_sound(model) and @is_closed(model, bounds) }

  @start(model, goal)
  if bounds.to_finish(0, model.codebook.first, goal.letter_count) == impossible { return true }

  var exits = Exits {}, layer_start: Size = 0
  for letters_left in reverse 0..goal.letter_count {
    next_start = @size
    if not @add_layer(model, bounds, goal, layer_start, letters_left, edit exits) { return false }
    if @size == next_start { return true }
    layer_start = next_start
  }

  spec layers = @graph()
  proof about_edge(layers, model, layer_start)
  prove layers.node(@edges[layer_start].sibling).depth == goal.letter_count
  @find_exits(model, u32(layer_start), edit exits)
  @finish(model, exits, proof_only(layer_start))
  proof last_edge_ends(layers, @graph(), model, bounds, @cheapest_cut)
  true
}

// Returns the cost of the cheapest path that ends in an edge, plus that of the letter after it.
// It's at least `impossible` if that letter can't come next.
internal fn Trellis.cost_through(self, model: Model, id: EdgeId, letter: u8) -> u32 {
  proved require id < @edges.size
    and @edges[id].letter <= model.boundary
    and letter <= model.boundary
  claim never panics
  claim result == @edges[id].through(model, letter)

  edge = @edges[id]
  edge.cost + model.costs_after(edge.alphabet, edge.letter)[letter]
}

fn Trellis.start(edit self, model: Model, goal: Goal) {
  proved require goal.bits.size <= 0xffff
  claim @edges.size == old @edges.size and @max_bits() == (old self).max_bits()
  claim @bits == goal.bits and @letter_count == goal.letter_count
  claim @size == 1 and @last is none and @cheapest_cut == impossible
  claim @graph().is_sound(model) and @nodes == [Node { depth: 0, place: 0 }]

  @edges[root] = Edge {
    cost: 0,
    previous: root,
    sibling: root,
    end: 0,
    alphabet: model.codebook.first,
    letter: model.boundary,
  }

  @size = 1
  @last = none
  @cheapest_cut = impossible
  @bits = proof_only(goal.bits)
  @letter_count = proof_only(goal.letter_count)
  @nodes = proof_only([Node { depth: 0, place: 0 }])
}

// Adds the edges that leave the layer at `start`. Returns false if there's no room.
fn Trellis.add_layer(
  edit self,
  model: Model,
  bounds: Bounds,
  goal: Goal,
  start: Size,
  letters_left: BitCount,
  edit exits: Exits,
) -> Bool {
  spec depth = goal.letter_count - letters_left - 1
  proved require @bits == goal.bits and @letter_count == goal.letter_count and depth >= 0
  proved require bounds.bit_count == goal.bits.size and goal.bits.size <= @max_bits()
  proved require @graph().is_sound(model) and @graph().ends_with_layer(start, depth)
  proved require @graph().is_closed(model, bounds, @cheapest_cut, depth)
  proved require @can_go_on(goal, letters_left + 1) and goal.limit <= no_limit
  claim never panics
  claim terminates
  claim @continues(old self) and (result or not goal.may_drop)
  claim if result { @can_go_on(goal, letters_left) and @graph().is_sound(model) }
  claim if result and @size == old @size { @is_closed(model, bounds) }
  claim if result and @size != old @size {
    @graph().is_closed(model, bounds, @cheapest_cut, depth + 1)
      and @graph().ends_with_layer(old @size, depth + 1)
  }

  var layer = @next_layer(goal, letters_left)
  spec planned = layer
  proof draft_begins(@draft(layer), model, bounds, start)
  for id in start..layer.start {
    invariant layer == Layer { ..planned, limit: layer.limit } and @has_room(layer, goal)
    invariant @continues(old self) and @graph() == (old self).graph()
    invariant @draft(layer).is_right(model, bounds, id, 0)

    // Each node is expanded once, by its first edge.
    if @edges[id].sibling < id {
      proof draft_moves_on(@draft(layer), model, bounds, id, 0)
      continue
    }

    @find_exits(model, u32(id), edit exits)
    if not @expand(model, bounds, goal, id, exits, edit layer) { return false }
  }

  if @size > layer.start + layer.width {
    spec full = @draft(layer)
    @thin(bounds, edit layer)
    proof draft_thins(full, @draft(layer), model, bounds, layer.start, 0)
  }

  spec draft = @draft(layer)
  proof draft_can_link(draft, model, bounds)

  @nodes = proof_only(draft.nodes())
  prove every id in layer.start..@size { @nodes[id] == draft.done.node_for(@edges[id], depth + 1) }
  @link(layer.start, letters_left == 0, proof_only(depth + 1))
  proof draft_ends(draft, model, bounds, @graph(), old @cheapest_cut)
  true
}

fn Trellis.next_layer(self, goal: Goal, letters_left: BitCount) -> Layer {
  proved require @can_go_on(goal, letters_left + 1) and goal.limit <= no_limit
  claim never panics
  claim result.start == @size and result.letters_left == letters_left and @has_room(result, goal)
  claim if goal.may_drop { @edges.size - @size - result.width >= letters_left + 2 }

  // One place is kept for the last edge, and one share so that a layer can grow to twice its width.
  free = @edges.size - 1 - @size
  width = if goal.may_drop { free / (letters_left + 2) } else { free }
  full_at = @size + if goal.may_drop { 2 * width } else { width + 1 }
  Layer { start: @size, letters_left, limit: goal.limit, width, full_at }
}

simd fn Trellis.find_exits(self, model: Model, first: EdgeId, edit exits: Exits) {
  spec graph = @graph()
  spec node = graph.node(first)
  proved require graph.is_sound(model)
    and first < graph.edges.size
    and @edges[first].sibling >= first
  claim never panics
  claim terminates
  claim exits.are_for(model, graph, node)

  proof about_edge(graph, model, first)
  exits.costs[..model.row_size].fill(impossible)
  var id = first
  loop {
    invariant first <= id < graph.edges.size and graph.node(id) == node
    invariant every letter in 0..=model.boundary { exits.has_entry(model, graph, node, letter) }
    invariant every letter in 0..=model.boundary {
      every other, edge in graph.edges {
        if id != first and (other == first or other > id) and graph.node(other) == node {
          exits.costs[letter] <= edge.through(model, letter)
        }
      }
    }

    decreases if id == first { graph.edges.size } else { Int(id) }

    proof about_edge(graph, model, id)
    edge = @edges[id]
    exits.lower(id, edge.cost, model.costs_after(edge.alphabet, edge.letter))
    id = edge.sibling
    if id == first { break }
  }
}

// Takes the way through the edge `id` for each letter that it makes cheaper.
inline fn Exits.lower(edit self, id: EdgeId, cost: Cost, pair_costs: [Cost]) {
  require pair_costs.size <= max_letters + 1
  claim every letter, pair_cost in pair_costs {
    @costs[letter] == min(old @costs[letter], cost + pair_cost)
      and @entries[letter]
        == if cost + pair_cost < old @costs[letter] { id } else { old @entries[letter] }
  }

  for letter, pair_cost in pair_costs {
    through = cost + pair_cost
    @entries[letter] = if through < @costs[letter] { id } else { @entries[letter] }
    @costs[letter] = min(@costs[letter], through)
  }
}

// Adds the edges that leave the node whose first edge is `id`. Returns false if there's no room.
fn Trellis.expand(
  edit self,
  model: Model,
  bounds: Bounds,
  goal: Goal,
  id: Size,
  exits: Exits,
  edit layer: Layer,
) -> Bool {
  proved require @bits == goal.bits and @has_room(layer, goal) and id < layer.start
  proved require @draft(layer).is_right(model, bounds, id, 0) and bounds.bit_count == goal.bits.size
  proved require @edges[id].sibling >= id and @graph().node(id).depth == @draft(layer).depth
  proved require exits.are_for(model, @graph(), @graph().node(id))
  claim never panics
  claim terminates
  claim layer == Layer { ..old layer, limit: layer.limit }
    and @continues(old self)
    and @graph() == (old self).graph()
  claim result or not goal.may_drop
  claim if result {
    @has_room(layer, goal) and @draft(layer).is_right(model, bounds, id, model.boundary)
  }

  entry = @edges[id]
  proof about_edge(@graph(), model, id)
  var flips: FlipCosts = [0; max_letters + 1]
  model.flips[Int(entry.alphabet)].price(goal.bits, entry.end, edit flips)

  for letter, move in model.codebook.side(entry.alphabet).moves {
    invariant layer == Layer { ..old layer, limit: layer.limit }
      and @continues(old self)
      and @graph() == (old self).graph()
    invariant @has_room(layer, goal) and @draft(layer).is_right(model, bounds, id, letter)

    spec draft = @draft(layer)
    prove move == model.codebook.move(entry.alphabet, letter) and entry == draft.done.edges[id]
    prove exits.costs[letter] <= impossible
    end = Int(entry.end) + move.size
    prove end > goal.bits.size
      or flips[letter] == flips_for(model, goal.bits, entry.end, entry.alphabet, letter)
    cost = exits.costs[letter] + flips[letter]
    estimate = cost + bounds.to_finish(end, move.next, layer.letters_left)
    prove min(estimate, impossible)
      == min(draft.best_estimate(model, bounds, entry, exits.costs[letter], letter), impossible)
    if estimate > layer.limit {
      proof draft_cuts(draft, model, bounds, exits, id, letter)
      @cheapest_cut = min(@cheapest_cut, estimate)
      prove @draft(layer) == Draft { ..draft, cut: @cheapest_cut }
      continue
    }

    edge = Edge {
      cost,
      previous: exits.entries[letter],
      sibling: root,
      end: u16(end),
      alphabet: move.next,
      letter: u8(letter),
    }

    proof draft_grows(draft, model, bounds, exits, id, edge)
    @edges[@size] = edge
    @size += 1
    prove @graph() == draft.done
    prove @draft(layer) == Draft { ..draft, fresh: draft.fresh + [edge] }
    if @size == layer.full_at {
      if not goal.may_drop { return false }
      spec full = @draft(layer)
      @thin(bounds, edit layer)
      proof draft_thins(full, @draft(layer), model, bounds, id, letter + 1)
    }
  }

  true
}

// Drops all but the layer's most promising edges. Nothing refers to them yet, so they can be moved.
fn Trellis.thin(edit self, bounds: Bounds, edit layer: Layer) {
  proved require @nodes.size == layer.start and layer.start + layer.width < @size
  claim never panics
  claim terminates
  claim layer == Layer { ..old layer, limit: layer.limit } and layer.limit <= no_limit
  claim @continues(old self)
    and @graph() == (old self).graph()
    and @size == layer.start + layer.width
  claim (old self).draft(layer).thins_to(@draft(layer), bounds)

  best_dropped =
    put_best_first(edit @edges[layer.start..@size], layer.width, bounds, layer.letters_left)
  @size = layer.start + layer.width
  @cheapest_cut = min(@cheapest_cut, best_dropped)
  layer.limit = Int(best_dropped) - 1
}

// Moves the `width` most promising edges to the front, and returns the best estimate of the rest.
// Each pass halves the range that this could be in, so there are 31 at most, whatever the edges
// are.
fn put_best_first(edit edges: [Edge], width: Size, bounds: Bounds, letters_left: BitCount) -> Cost {
  require width < edges.size
  claim never panics
  claim terminates
  claim is_permutation(edges, old edges)
  claim every i in 0..=width { edges[i].estimate(bounds, letters_left) <= result }
  claim every i in width..edges.size { result <= edges[i].estimate(bounds, letters_left) }

  var low: Cost = impossible, high: Cost = 0
  for i, edge in edges {
    invariant every k in 0..i { low <= edges[k].estimate(bounds, letters_left) <= high }

    estimate = edge.estimate(bounds, letters_left)
    low = min(low, estimate)
    high = max(high, estimate)
  }

  var from: Size = 0, to = edges.size
  while low < high {
    invariant is_permutation(edges, old edges) and from <= width < to <= edges.size
    invariant every k in 0..to { edges[k].estimate(bounds, letters_left) <= high }
    invariant every k in from..edges.size { low <= edges[k].estimate(bounds, letters_left) }
    invariant every k in to..edges.size { high < edges[k].estimate(bounds, letters_left) }
    invariant every k in 0..from { edges[k].estimate(bounds, letters_left) < low }
    decreases high - low

    middle = (low + high) / 2
    var split = from
    for i in from..to {
      invariant is_permutation(edges, old edges) and from <= split <= i
      invariant every k in 0..from { edges[k].estimate(bounds, letters_left) < low }
      invariant every k in from..edges.size { low <= edges[k].estimate(bounds, letters_left) }
      invariant every k in split..i { middle < edges[k].estimate(bounds, letters_left) }
      invariant every k in to..edges.size { high < edges[k].estimate(bounds, letters_left) }

      // It swaps either way, since a branch here would be unpredictable.
      is_better = edges[i].estimate(bounds, letters_left) <= middle
      edges.swap(i, split)
      split += Int(is_better)
    }

    if split > width { (to, high) = (split, middle) } else { (from, low) = (split, middle + 1) }
  }

  low
}

// Returns a cost that no whole path through this edge can beat.
fn Edge.estimate(self, bounds: Bounds, letters_left: BitCount) -> Cost {
  claim never panics
  claim result == min(@cost + bounds.bound(@end, @alphabet, letters_left), impossible)

  min(@cost + bounds.to_finish(@end, @alphabet, letters_left), impossible)
}

// Joins the newest layer's edges into rings. The last layer is a single ring, since a message may
// end in either alphabet.
fn Trellis.link(edit self, start: Size, is_last: Bool, depth: ProofOnly<Int>) {
  proved require 1 <= start <= @size == @nodes.size
  proved require every id in 0..start { @nodes[id].depth < depth }
  proved require every id in start..@size {
    @nodes[id] == Node { depth, place: ring_of(@edges[id], is_last) }
      and @nodes[id].place < @first_into.size
  }

  claim never panics
  claim @continues(old self) and @edges[..start] == old @edges[..start]
  claim every id in start..@size {
    @edges[id] == Edge { ..old @edges[id], sibling: @edges[id].sibling }
      and is_in_ring(@edges[..@size], @nodes, id)
  }

  for id in start..@size {
    invariant every ring, first in @first_into {
      first == root or (start <= first < id and @nodes[first].place == ring)
    }

    invariant every k in start..id { root < @first_into[@nodes[k].place] <= k }

    edit first = @first_into[ring_of(@edges[id], is_last)]
    if first == root { first = u32(id) } else { @edges[id].sibling = @edges[first].sibling }

    @edges[first].sibling = u32(id)
  }

  for id in start..@size { @first_into[ring_of(@edges[id], is_last)] = root }
}

fn ring_of(edge: Edge, is_last: Bool) -> Int {
  if is_last { 0 } else { place(edge.end, edge.alphabet) }
}

// Adds the last edge, after the layer at `start`.
fn Trellis.finish(edit self, model: Model, exits: Exits, start: ProofOnly<Int>) {
  spec layers = (old self).graph()
  spec node = Node { depth: old @letter_count + 1, place: 0 }
  proved require @nodes.size == @size < @edges.size and layers.is_sound(model)
  proved require layers.ends_with_layer(start, @letter_count)
    and (@letter_count > 0 or @bits.size == 0)
  proved require exits.are_for(model, layers, layers.node(start))
  claim never panics
  claim @edges.size == old @edges.size
    and @graph().extends(layers)
    and @nodes == old @nodes + [node]
  claim @size == old @size + 1 and @last is some(last) and last == old @size
  claim layers.leads_to(model, @edges[old @size], node) and @edges[old @size].sibling == old @size

  previous = exits.entries[model.boundary]
  prove exits.has_entry(model, layers, layers.node(start), model.boundary)
  prove exits.costs[model.boundary] <= layers.edges[start].through(model, model.boundary)

  last = u32(@size)
  @edges[last] = Edge { ..@edges[previous], previous, sibling: last, letter: model.boundary }
  @nodes = proof_only(@nodes + [node])
  @last = last
  @size += 1
}
