// The trellis, in a fixed amount of memory.
//
// Layer n holds the ways to read n letters. A node of it is a bit position and an alphabet, and an
// edge is one letter. What a letter costs depends on the letter before, so it's the edges that are
// stored, each with the cheapest path that ends in it. A node is just the ring of edges that enter
// it.
import sorted
import ./bounds { Bounds }
import ./codebook { Alphabet, max_letters, place }
import ./flips { FlipCosts }
import ./model { Cost, Model, impossible }
import ./received { Bit, BitCount }

internal type EdgeId = u32

// The edge that every path starts with. It has no letter.
internal const root: EdgeId = 0

internal const edge_bytes = 16

internal data Edge {
  // The cost of the cheapest path up to the end of this edge, and the edge before it on that path.
  cost: Cost,
  previous: EdgeId,

  // The next edge in the ring. Only the ring's first edge has a sibling that isn't before it.
  sibling: EdgeId,

  // The node that it enters.
  end: u16,
  alphabet: Alphabet,

  letter: u8,
}

internal type Trellis {
  // The first `size` edges are in use, one layer after another.
  internal readonly edges: List<Edge>,
  internal readonly size: Size = 0,

  // The edge that every whole path ends with, if there are any. It has no letter either.
  internal readonly last: EdgeId? = none,

  // No path that was left out, for passing the limit or for lack of room, costs less than this.
  internal readonly cheapest_cut: Cost = impossible,

  // While a layer is being linked, the first edge into each place. Otherwise it's all `root`.
  first_into: List<EdgeId>,
}

internal const no_limit = Int(impossible) - 1

// What a trellis is built for. Paths that cost more than `limit` aren't needed. With `may_drop`,
// each layer gets an equal share of the room that's left, and keeps its most promising edges.
internal data Goal { bits: [Bit], letter_count: BitCount, limit: Int, may_drop: Bool = false }

// The layer that's being built. It's full when the trellis's size is `full_at`, and is then thinned
// to `width` edges if the goal allows. That lowers `limit`, since later edges have to do better
// than those that were dropped.
data Layer { start: Size, letters_left: BitCount, limit: Int, width: Size, full_at: Size }

// The cheapest way through one node to each next letter: its cost, and the edge that it enters by.
data Exits {
  costs: [u32; max_letters + 1] = [0; max_letters + 1],
  entries: [EdgeId; max_letters + 1] = [root; max_letters + 1],
}

// Returns how many bytes `Trellis.new` allocates beside its edges.
internal fn trellis_memory(max_bits: BitCount) -> Int { 4 * 2 * (max_bits + 1) }

internal fn Trellis.new(capacity: EdgeId, max_bits: BitCount) -> Trellis {
  require capacity >= 2

  unused = Edge { cost: 0, previous: root, sibling: root, end: 0, alphabet: :hebrew, letter: 0 }
  Trellis {
    edges: List.filled(capacity, unused),
    first_into: List.filled(2 * (max_bits + 1), root),
  }
}

// Builds a trellis that has every path within the goal's limit, or returns false if it won't fit.
// One that may drop paths always fits, given room for three more edges than it has letters.
internal fn Trellis.build(edit self, model: Model, bounds: Bounds, goal: Goal) -> Bool {
  claim never allocates

  @start(model)
  if bounds.to_finish(0, model.codebook.first, goal.letter_count) == impossible { return true }

  var exits = Exits {}, layer_start = 0
  for letters_left in reverse 0..goal.letter_count {
    var layer = @next_layer(goal, letters_left)
    for id in layer_start..layer.start {
      if @edges[id].sibling < id { continue }  // Each node is expanded once, by its first edge.
      @find_exits(model, u32(id), edit exits)
      if not @expand(model, bounds, goal, @edges[id], exits, edit layer) { return false }
    }

    if @size == layer.start { return true }
    if @size > layer.start + layer.width { @thin(bounds, edit layer) }
    layer_start = layer.start
    @link(layer_start, is_last: letters_left == 0)
  }

  @find_exits(model, u32(layer_start), edit exits)
  @finish(model, exits)
  true
}

// Returns the cost of the cheapest path that ends in an edge, plus that of the letter after it.
// It's at least `impossible` if that letter can't come next.
internal fn Trellis.cost_through(self, model: Model, id: EdgeId, letter: u8) -> u32 {
  edge = @edges[id]
  edge.cost + model.costs_after(edge.alphabet, edge.letter)[letter]
}

fn Trellis.start(edit self, model: Model) {
  @edges[root] = Edge {
    cost: 0,
    previous: root,
    sibling: root,
    end: 0,
    alphabet: model.codebook.first,
    letter: model.boundary,
  }

  @size = 1
  @last = none
  @cheapest_cut = impossible
}

fn Trellis.next_layer(self, goal: Goal, letters_left: BitCount) -> Layer {
  // One place is kept for the last edge, and one share so that a layer can grow to twice its width.
  free = @edges.size - 1 - @size
  width = if goal.may_drop { free / (letters_left + 2) } else { free }
  full_at = @size + if goal.may_drop { 2 * width } else { width + 1 }
  Layer { start: @size, letters_left, limit: goal.limit, width, full_at }
}

simd fn Trellis.find_exits(self, model: Model, first: EdgeId, edit exits: Exits) {
  exits.costs[..model.row_size].fill(impossible)
  var id = first
  loop {
    edge = @edges[id]
    for letter, pair_cost in model.costs_after(edge.alphabet, edge.letter) {
      cost = edge.cost + pair_cost
      exits.entries[letter] = if cost < exits.costs[letter] { id } else { exits.entries[letter] }
      exits.costs[letter] = min(exits.costs[letter], cost)
    }

    id = edge.sibling
    if id == first { break }
  }
}

// Adds the edges that leave the node that `entry` enters. Returns false if there's no room.
fn Trellis.expand(
  edit self,
  model: Model,
  bounds: Bounds,
  goal: Goal,
  entry: Edge,
  exits: Exits,
  edit layer: Layer,
) -> Bool {
  var flips: FlipCosts = [0; max_letters + 1]
  model.flips[Int(entry.alphabet)].price(goal.bits, entry.end, edit flips)

  for letter, move in model.codebook.side(entry.alphabet).moves {
    end = Int(entry.end) + move.size
    cost = exits.costs[letter] + flips[letter]
    estimate = cost + bounds.to_finish(end, move.next, layer.letters_left)
    if estimate > layer.limit {
      @cheapest_cut = min(@cheapest_cut, estimate)
      continue
    }

    @edges[@size] = Edge {
      cost,
      previous: exits.entries[letter],
      sibling: root,
      end: u16(end),
      alphabet: move.next,
      letter: u8(letter),
    }

    @size += 1
    if @size == layer.full_at {
      if not goal.may_drop { return false }
      @thin(bounds, edit layer)
    }
  }

  true
}

// Drops all but the layer's most promising edges. Nothing refers to them yet, so they can be moved.
fn Trellis.thin(edit self, bounds: Bounds, edit layer: Layer) {
  sorted.select_nth(edit @edges[layer.start..@size], layer.width, (a, b) => {
    a.estimate(bounds, layer.letters_left) < b.estimate(bounds, layer.letters_left)
  })

  @size = layer.start + layer.width
  best_dropped = @edges[@size].estimate(bounds, layer.letters_left)
  @cheapest_cut = min(@cheapest_cut, best_dropped)
  layer.limit = Int(best_dropped) - 1
}

// Returns a cost that no whole path through this edge can beat.
fn Edge.estimate(self, bounds: Bounds, letters_left: BitCount) -> u32 {
  @cost + bounds.to_finish(@end, @alphabet, letters_left)
}

// Joins the newest layer's edges into rings. The last layer is a single ring, since a message may
// end in either alphabet.
fn Trellis.link(edit self, layer_start: Size, is_last: Bool) {
  for id in layer_start..@size {
    edit first = @first_into[ring_of(@edges[id], is_last)]
    if first == root { first = u32(id) } else { @edges[id].sibling = @edges[first].sibling }

    @edges[first].sibling = u32(id)
  }

  for edge in @edges[layer_start..@size] { @first_into[ring_of(edge, is_last)] = root }
}

fn ring_of(edge: Edge, is_last: Bool) -> Int {
  if is_last { 0 } else { place(edge.end, edge.alphabet) }
}

fn Trellis.finish(edit self, model: Model, exits: Exits) {
  previous = exits.entries[model.boundary]
  last = u32(@size)
  @edges[last] = Edge { ..@edges[previous], previous, sibling: last, letter: model.boundary }
  @last = last
  @size += 1
}
