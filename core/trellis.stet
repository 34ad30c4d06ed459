// The trellis, in a fixed amount of memory.
//
// Layer n holds the ways to read n letters. A node of it is a bit position and an alphabet, and an
// edge is one letter. What a letter costs depends on the letter before, so it's the edges that are
// stored, each with the cheapest path that ends in it. A node is just the ring of edges that enter
// it.
//
// A frame's texts may have any number of letters, so the last layer is different: it has the letter
// that ends each text, whichever layer that leaves from, and its edges pay for their counts.
part proofs/trellis

import ./bounds { Bounds, Letters }
import ./codebook { Alphabet, Header, max_letters, max_move_size, place }
import ./flips { FlipCosts }
import ./graph {
  Graph, Node, about_edge, depth_is_next, fewest_left, is_in_ring, same_place, stays_sound,
}
import ./header { HeaderCosts }
import ./model { Cost, Model, impossible }
import ./received { Bit, BitCount }
import ./walk { Walk, flips_for }

internal type EdgeId = u32

// The edge that every path starts with. It has no letter.
internal const root: EdgeId = 0

internal const edge_bytes = 16

internal data Edge {
  // The cost of the cheapest path up to the end of this edge, and the edge before it on that path.
  // Every path starts with the least that a header costs.
  cost: Cost,
  previous: EdgeId,

  // The next edge in the ring. Only the ring's first edge has a sibling that isn't before it.
  sibling: EdgeId,

  // The node that it enters.
  end: u16,
  alphabet: Alphabet,

  letter: u8,
}

internal type Trellis {
  // The first `size` edges are in use, one layer after another.
  internal readonly edges: List<Edge>,
  internal readonly size: Size = 0,

  // The edge that every whole path ends with, if there are any. It has no letter either.
  internal readonly last: EdgeId? = none,

  // No path that was left out, for passing the limit or for lack of room, costs less than this.
  internal readonly cheapest_cut: Cost = impossible,

  // While a layer is being linked, the first edge into each place. Otherwise it's all `root`.
  first_into: List<EdgeId>,

  // The message that it was built for, and the node that each edge of a finished layer enters. That
  // isn't kept in the edge, because a proof-only field takes up room in a development build.
  internal readonly bits: ProofOnly<List<Bit>> = proof_only([]),
  internal readonly header: ProofOnly<HeaderCosts> =
    proof_only(HeaderCosts.given(Header { letter_count: 0, checksum: 0 })),
  internal readonly nodes: ProofOnly<List<Node>> = proof_only([]),
}
  claim 2 <= @edges.size <= 0xffff_ffff and @size <= @edges.size
  claim every first in @first_into { first == root }

internal const no_limit = Int(impossible) - 1

// What a trellis is built for. Paths that cost more than `limit` aren't needed. With `may_drop`,
// each layer gets an equal share of the room that's left, and keeps its most promising edges.
internal data Goal { bits: [Bit], header: HeaderCosts, limit: Int, may_drop: Bool = false }

// The layer that's being built. It's full when the trellis's size is `full_at`, and is then thinned
// to `width` edges if the goal allows. That lowers `limit`, since later edges have to do better
// than those that were dropped.
data Layer { start: Size, letters_left: Letters, limit: Int, width: Size, full_at: Size }

// A finished layer: its first edge, and how many letters its paths have.
data Source { start: Size, depth: BitCount }

// The cheapest way through one node to each next letter: its cost, and the edge that it enters by.
data Exits {
  costs: [u32; max_letters + 1] = [0; max_letters + 1],
  entries: [EdgeId; max_letters + 1] = [root; max_letters + 1],
}

// Returns how many bytes `Trellis.new` allocates beside its edges.
internal fn trellis_memory(max_bits: BitCount) -> Int { 4 * 2 * (max_bits + 1) }

internal fn Trellis.new(capacity: EdgeId, max_bits: BitCount) -> Trellis {
  require capacity >= 2
  claim result.edges.size == capacity and result.max_bits() == max_bits

  unused = Edge { cost: 0, previous: root, sibling: root, end: 0, alphabet: :hebrew, letter: 0 }
  Trellis {
    edges: List.filled(capacity, unused),
    first_into: List.filled(2 * (max_bits + 1), root),
  }
}

// Builds a trellis that has every path within the goal's limit, or returns false if it won't fit.
// One that may drop paths always fits, given room for three more edges than the most letters.
internal fn Trellis.build(edit self, model: Model, bounds: Bounds, goal: Goal) -> Bool {
  proved require bounds.bit_count == goal.bits.size and goal.bits.size <= @max_bits()
  proved require goal.limit <= no_limit
  proved require if goal.may_drop { @edges.size >= goal.header.count.highest + 3 }
  claim never allocates
  claim never panics
  claim terminates
  claim @edges.size == old @edges.size and @max_bits() == (old self).max_bits()
  claim @bits == goal.bits and @header == goal.header
  claim if goal.may_drop {
    result
  } else {
    if result { @cheapest_cut > goal.limit }
  }

  claim if result { @is_sound(model) and @is_closed(model, bounds) }

  @start(model, goal)
  letters = goal.header.letters()
  if bounds.to_finish(0, model.codebook.first, letters) == impossible { return true }

  // A text's last letter can leave from `earliest`, or any later layer.
  var newest = Source { start: 0, depth: 0 }, earliest = newest, exits = Exits {}
  while newest.depth + 1 < letters.most {
    // The layers so far have every letter that a cheap enough text doesn't end with.
    invariant @can_extend(model, bounds, goal, newest.depth)
    invariant @graph().ends_with_layer(newest.start, newest.depth)
    invariant @graph().has_layer(earliest.start, earliest.depth)
    invariant earliest.depth == 0 or earliest.depth < letters.fewest
    decreases letters.most - newest.depth

    next = Source { start: @size, depth: newest.depth + 1 }
    if not @add_layer(model, bounds, goal, newest, letters.most - next.depth, edit exits) {
      return false
    }

    if @size == next.start { break }
    newest = next
    if newest.depth < letters.fewest { earliest = newest }
  }

  var layer_start: Size = 0
  if letters.most > 0 {
    layer_start = @size
    if not @add_layer(model, bounds, goal, earliest, 0, edit exits) { return false }
    if @size == layer_start { return true }
  }

  spec layers = @graph()
  proof about_edge(layers, model, layer_start)
  prove layers.node(@edges[layer_start].sibling).depth == letters.most
  @find_exits(model, u32(layer_start), edit exits)
  @finish(model, exits, proof_only(layer_start))
  proof last_edge_ends(layers, @graph(), model, bounds, @cheapest_cut)
  true
}

// Returns the cost of the cheapest path that ends in an edge, plus that of the letter after it.
// It's at least `impossible` if that letter can't come next.
internal fn Trellis.cost_through(self, model: Model, id: EdgeId, letter: u8) -> u32 {
  proved require id < @edges.size
    and @edges[id].letter <= model.boundary
    and letter <= model.boundary
  claim never panics
  claim result == @edges[id].through(model, letter)

  edge = @edges[id]
  edge.cost + model.costs_after(edge.alphabet, edge.letter)[letter]
}

fn Trellis.start(edit self, model: Model, goal: Goal) {
  proved require goal.bits.size <= 0xffff
  claim @edges.size == old @edges.size and @max_bits() == (old self).max_bits()
  claim @bits == goal.bits and @header == goal.header
  claim @size == 1 and @last is none and @cheapest_cut == impossible
  claim @graph().is_sound(model) and @nodes == [Node { depth: 0, place: 0 }]

  @edges[root] = Edge {
    cost: goal.header.least(),
    previous: root,
    sibling: root,
    end: 0,
    alphabet: model.codebook.first,
    letter: model.boundary,
  }

  @size = 1
  @last = none
  @cheapest_cut = impossible
  @bits = proof_only(goal.bits)
  @header = proof_only(goal.header)
  @nodes = proof_only([Node { depth: 0, place: 0 }])
}

// Adds the edges that leave the layer `from` and any later ones, and that at most `letters_left`
// letters will follow. Returns false if there's no room.
fn Trellis.add_layer(
  edit self,
  model: Model,
  bounds: Bounds,
  goal: Goal,
  from: Source,
  letters_left: BitCount,
  edit exits: Exits,
) -> Bool {
  spec depth = goal.header.count.highest - letters_left - 1
  proved require depth >= 0 and @can_extend(model, bounds, goal, depth)
  proved require if letters_left > 0 {
    from.depth == depth and @graph().ends_with_layer(from.start, depth)
  } else {
    @graph().has_layer(from.start, from.depth)
      and (from.depth == 0 or from.depth < goal.header.count.lowest)
  }

  claim never panics
  claim terminates
  claim @continues(old self) and (result or not goal.may_drop)
  claim if result {
    @can_go_on(goal, letters_left)
      and @graph().is_sound(model)
      and @graph().extends((old self).graph())
      and @graph().has_layers()
  }

  claim if result and @size != old @size { @graph().ends_with_layer(old @size, depth + 1) }
  claim if result {
    @graph().is_closed(model, bounds, @cheapest_cut, depth + 1, letters_left == 0)
      and @graph().is_closed(model, bounds, @cheapest_cut, depth, false)
  }

  var layer = @next_layer(goal, letters_left), source = from
  spec planned = layer
  proof draft_begins(@draft(layer), model, bounds, from.start, from.depth)
  for id in from.start..layer.start {
    invariant layer == Layer { ..planned, limit: layer.limit } and @has_room(layer, goal)
    invariant @continues(old self) and @graph() == (old self).graph()
    invariant @draft(layer).is_right(model, bounds, id, 0)

    // An edge doesn't store its depth, so `source` follows the layers as they're passed.
    invariant source.start <= id and @graph().has_layer(source.start, source.depth)

    proof depth_is_next(@graph(), model, source.start, source.depth, id)
    if id > source.start and @edges[id].previous >= source.start {
      source = Source { start: id, depth: source.depth + 1 }
    }

    // Each node is expanded once, by its first edge. Most are too far back to finish a text.
    is_too_far = letters_left == 0 and goal.bits.size - @edges[id].end > max_move_size
    if @edges[id].sibling < id or is_too_far {
      proof draft_moves_on(@draft(layer), model, bounds, id, 0)
      continue
    }

    extra = if letters_left == 0 { goal.header.count.extra(source.depth + 1) } else { 0 }
    @find_exits(model, u32(id), edit exits)
    if not @expand(model, bounds, goal, id, exits, extra, edit layer) { return false }
  }

  if @size > layer.start + layer.width {
    spec full = @draft(layer)
    @thin(bounds, edit layer)
    proof draft_thins(full, @draft(layer), model, bounds, layer.start, 0)
  }

  spec draft = @draft(layer)
  proof draft_can_link(draft, model, bounds)

  @nodes = proof_only(draft.nodes())
  prove every id in layer.start..@size { @nodes[id] == draft.done.node_for(@edges[id], depth + 1) }
  @link(layer.start, letters_left == 0, proof_only(depth + 1))
  proof draft_ends(draft, model, bounds, @graph(), old @cheapest_cut)
  true
}

fn Trellis.next_layer(self, goal: Goal, letters_left: BitCount) -> Layer {
  proved require @can_go_on(goal, letters_left + 1) and goal.limit <= no_limit
  claim never panics
  claim result.start == @size and @has_room(result, goal)
  claim result.letters_left.most == letters_left
    and result.letters_left.fewest == fewest_left(goal.header, letters_left)
  claim if goal.may_drop { @edges.size - @size - result.width >= letters_left + 2 }

  // One place is kept for the last edge, and one share so that a layer can grow to twice its width.
  free = @edges.size - 1 - @size
  width = if goal.may_drop { free / (letters_left + 2) } else { free }
  full_at = @size + if goal.may_drop { 2 * width } else { width + 1 }

  // Only the last layer ends a text.
  spread = goal.header.count.highest - goal.header.count.lowest
  fewest = if letters_left == 0 { 0 } else { max(letters_left - spread, 1) }
  Layer {
    start: @size,
    letters_left: Letters { fewest, most: letters_left },
    limit: goal.limit,
    width,
    full_at,
  }
}

simd fn Trellis.find_exits(self, model: Model, first: EdgeId, edit exits: Exits) {
  spec graph = @graph()
  spec node = graph.node(first)
  proved require graph.is_sound(model)
    and first < graph.edges.size
    and @edges[first].sibling >= first
  claim never panics
  claim terminates
  claim exits.are_for(model, graph, node)

  proof about_edge(graph, model, first)
  exits.costs[..model.row_size].fill(impossible)
  var id = first
  loop {
    invariant first <= id < graph.edges.size and graph.node(id) == node
    invariant every letter in 0..=model.boundary { exits.has_entry(model, graph, node, letter) }
    invariant every letter in 0..=model.boundary {
      every other, edge in graph.edges {
        if id != first and (other == first or other > id) and graph.node(other) == node {
          exits.costs[letter] <= edge.through(model, letter)
        }
      }
    }

    decreases if id == first { graph.edges.size } else { Int(id) }

    proof about_edge(graph, model, id)
    edge = @edges[id]
    exits.lower(id, edge.cost, model.costs_after(edge.alphabet, edge.letter))
    id = edge.sibling
    if id == first { break }
  }
}

// Takes the way through the edge `id` for each letter that it makes cheaper.
inline fn Exits.lower(edit self, id: EdgeId, cost: Cost, pair_costs: [Cost]) {
  require pair_costs.size <= max_letters + 1
  claim every letter, pair_cost in pair_costs {
    @costs[letter] == min(old @costs[letter], cost + pair_cost)
      and @entries[letter]
        == if cost + pair_cost < old @costs[letter] { id } else { old @entries[letter] }
  }

  for letter, pair_cost in pair_costs {
    through = cost + pair_cost
    @entries[letter] = if through < @costs[letter] { id } else { @entries[letter] }
    @costs[letter] = min(@costs[letter], through)
  }
}

// Adds the edges that leave the node whose first edge is `id`, and charges each of them `extra`.
// Returns false if there's no room.
fn Trellis.expand(
  edit self,
  model: Model,
  bounds: Bounds,
  goal: Goal,
  id: Size,
  exits: Exits,
  extra: Cost,
  edit layer: Layer,
) -> Bool {
  proved require @bits == goal.bits and @has_room(layer, goal) and id < layer.start
  proved require layer.letters_left.fewest == fewest_left(@header, layer.letters_left.most)
  proved require @draft(layer).is_right(model, bounds, id, 0) and bounds.bit_count == goal.bits.size
  proved require @edges[id].sibling >= id and @draft(layer).leaves_from(@graph().node(id))
  proved require extra == @draft(layer).extra(id)
  proved require exits.are_for(model, @graph(), @graph().node(id))
  claim never panics
  claim terminates
  claim layer == Layer { ..old layer, limit: layer.limit }
    and @continues(old self)
    and @graph() == (old self).graph()
  claim result or not goal.may_drop
  claim if result {
    @has_room(layer, goal) and @draft(layer).is_right(model, bounds, id, model.boundary)
  }

  entry = @edges[id]
  proof about_edge(@graph(), model, id)
  var flips: FlipCosts = [0; max_letters + 1]
  model.flips[Int(entry.alphabet)].price(goal.bits, entry.end, edit flips)

  for letter, move in model.codebook.side(entry.alphabet).moves {
    invariant layer == Layer { ..old layer, limit: layer.limit }
      and @continues(old self)
      and @graph() == (old self).graph()
    invariant @has_room(layer, goal) and @draft(layer).is_right(model, bounds, id, letter)

    spec draft = @draft(layer)
    prove move == model.codebook.move(entry.alphabet, letter) and entry == draft.done.edges[id]
    prove exits.costs[letter] <= impossible
    end = Int(entry.end) + move.size
    prove end > goal.bits.size
      or flips[letter] == flips_for(model, goal.bits, entry.end, entry.alphabet, letter)
    cost = exits.costs[letter] + flips[letter] + extra
    estimate = cost + bounds.to_finish(end, move.next, layer.letters_left)
    prove min(estimate, impossible)
      == min(draft.best_estimate(model, bounds, id, exits.costs[letter], letter), impossible)
    if estimate > layer.limit {
      proof draft_cuts(draft, model, bounds, exits, id, letter)
      @cheapest_cut = min(@cheapest_cut, estimate)
      prove @draft(layer) == Draft { ..draft, cut: @cheapest_cut }
      continue
    }

    edge = Edge {
      cost,
      previous: exits.entries[letter],
      sibling: root,
      end: u16(end),
      alphabet: move.next,
      letter: u8(letter),
    }

    proof draft_grows(draft, model, bounds, exits, id, edge)
    @edges[@size] = edge
    @size += 1
    prove @graph() == draft.done
    prove @draft(layer) == Draft { ..draft, fresh: draft.fresh + [edge] }
    if @size == layer.full_at {
      if not goal.may_drop { return false }
      spec full = @draft(layer)
      @thin(bounds, edit layer)
      proof draft_thins(full, @draft(layer), model, bounds, id, letter + 1)
    }
  }

  true
}

// Drops all but the layer's most promising edges. Nothing refers to them yet, so they can be moved.
fn Trellis.thin(edit self, bounds: Bounds, edit layer: Layer) {
  proved require @nodes.size == layer.start and layer.start + layer.width < @size
  proved require layer.letters_left.fewest == fewest_left(@header, layer.letters_left.most)
  claim never panics
  claim terminates
  claim layer == Layer { ..old layer, limit: layer.limit } and layer.limit <= no_limit
  claim @continues(old self)
    and @graph() == (old self).graph()
    and @size == layer.start + layer.width
  claim (old self).draft(layer).thins_to(@draft(layer), bounds)

  best_dropped =
    put_best_first(edit @edges[layer.start..@size], layer.width, bounds, layer.letters_left)
  @size = layer.start + layer.width
  @cheapest_cut = min(@cheapest_cut, best_dropped)
  layer.limit = Int(best_dropped) - 1
}

// Moves the `width` most promising edges to the front, and returns the best estimate of the rest.
// Each pass halves the range that this could be in, so there are 31 at most, whatever the edges
// are.
fn put_best_first(edit edges: [Edge], width: Size, bounds: Bounds, letters_left: Letters) -> Cost {
  require width < edges.size
  claim never panics
  claim terminates
  claim is_permutation(edges, old edges)
  claim every i in 0..=width { edges[i].estimate(bounds, letters_left) <= result }
  claim every i in width..edges.size { result <= edges[i].estimate(bounds, letters_left) }

  var low: Cost = impossible, high: Cost = 0
  for i, edge in edges {
    invariant every k in 0..i { low <= edges[k].estimate(bounds, letters_left) <= high }

    estimate = edge.estimate(bounds, letters_left)
    low = min(low, estimate)
    high = max(high, estimate)
  }

  var from: Size = 0, to = edges.size
  while low < high {
    invariant is_permutation(edges, old edges) and from <= width < to <= edges.size
    invariant every k in 0..to { edges[k].estimate(bounds, letters_left) <= high }
    invariant every k in from..edges.size { low <= edges[k].estimate(bounds, letters_left) }
    invariant every k in to..edges.size { high < edges[k].estimate(bounds, letters_left) }
    invariant every k in 0..from { edges[k].estimate(bounds, letters_left) < low }
    decreases high - low

    middle = (low + high) / 2
    var split = from
    for i in from..to {
      invariant is_permutation(edges, old edges) and from <= split <= i
      invariant every k in 0..from { edges[k].estimate(bounds, letters_left) < low }
      invariant every k in from..edges.size { low <= edges[k].estimate(bounds, letters_left) }
      invariant every k in split..i { middle < edges[k].estimate(bounds, letters_left) }
      invariant every k in to..edges.size { high < edges[k].estimate(bounds, letters_left) }

      // It swaps either way, since a branch here would be unpredictable.
      is_better = edges[i].estimate(bounds, letters_left) <= middle
      edges.swap(i, split)
      split += Int(is_better)
    }

    if split > width { (to, high) = (split, middle) } else { (from, low) = (split, middle + 1) }
  }

  low
}

// Returns a cost that no whole path through this edge can beat.
fn Edge.estimate(self, bounds: Bounds, letters_left: Letters) -> Cost {
  claim never panics
  claim result == min(
    @cost + bounds.bound(@end, @alphabet, letters_left.fewest, letters_left.most),
    impossible,
  )

  min(@cost + bounds.to_finish(@end, @alphabet, letters_left), impossible)
}

// Joins the newest layer's edges into rings. The last layer is a single ring, since a message may
// end in either alphabet.
fn Trellis.link(edit self, start: Size, is_last: Bool, depth: ProofOnly<Int>) {
  proved require 1 <= start <= @size == @nodes.size
  proved require every id in 0..start { @nodes[id].depth < depth }
  proved require every id in start..@size {
    @nodes[id] == Node { depth, place: ring_of(@edges[id], is_last) }
      and @nodes[id].place < @first_into.size
  }

  claim never panics
  claim @continues(old self) and @edges[..start] == old @edges[..start]
  claim every id in start..@size {
    @edges[id] == Edge { ..old @edges[id], sibling: @edges[id].sibling }
      and is_in_ring(@edges[..@size], @nodes, id)
  }

  for id in start..@size {
    invariant every ring, first in @first_into {
      first == root or (start <= first < id and @nodes[first].place == ring)
    }

    invariant every k in start..id { root < @first_into[@nodes[k].place] <= k }

    edit first = @first_into[ring_of(@edges[id], is_last)]
    if first == root { first = u32(id) } else { @edges[id].sibling = @edges[first].sibling }

    @edges[first].sibling = u32(id)
  }

  for id in start..@size { @first_into[ring_of(@edges[id], is_last)] = root }
}

fn ring_of(edge: Edge, is_last: Bool) -> Int {
  if is_last { 0 } else { place(edge.end, edge.alphabet) }
}

// Adds the last edge, after the layer at `start`.
fn Trellis.finish(edit self, model: Model, exits: Exits, start: ProofOnly<Int>) {
  spec layers = (old self).graph()
  spec node = Node { depth: layers.last_depth() + 1, place: 0 }
  proved require @nodes.size == @size < @edges.size and layers.is_sound(model)
  proved require layers.ends_with_layer(start, layers.last_depth())
    and (layers.last_depth() > 0 or @bits.size == 0)
  proved require exits.are_for(model, layers, layers.node(start))
  claim never panics
  claim @edges.size == old @edges.size
    and @graph().extends(layers)
    and @nodes == old @nodes + [node]
  claim @size == old @size + 1 and @last is some(last) and last == old @size
  claim layers.leads_to(model, @edges[old @size], node) and @edges[old @size].sibling == old @size

  previous = exits.entries[model.boundary]
  last = u32(@size)
  @edges[last] = Edge { ..@edges[previous], previous, sibling: last, letter: model.boundary }
  @nodes = proof_only(@nodes + [node])
  @last = last
  @size += 1
}
