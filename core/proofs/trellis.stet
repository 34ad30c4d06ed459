// Why a trellis is sound, and has every path that's cheaper than its cheapest cut.
part of trellis

// The cheapest path that ends in this edge.
internal spec fn Edge.walk(self) -> Walk {
  Walk { position: @end, alphabet: @alphabet, before: @letter, cost: @cost }
}

internal spec fn Edge.through(self, model: Model, letter: Int) -> Int {
  @cost + model.pair_cost(@alphabet, @letter, letter)
}

// Its finished layers.
internal spec fn Trellis.graph(self) -> Graph {
  edges = @edges[..min(@nodes.size, @edges.size)]
  Graph { bits: @bits, header: @header, edges, nodes: @nodes }
}

// The longest message that there's room for.
internal spec fn Trellis.max_bits(self) -> Int { @first_into.size / 2 - 1 }

// Whether it's ready for its paths to be listed.
internal spec fn Trellis.is_sound(self, model: Model) -> Bool {
  @graph().is_sound(model)
    and @nodes.size == @size
    and if @last is some(last) { @graph().node(last).depth == @graph().last_depth() + 1 }
}

// Whether it has every path that costs less than its cheapest cut.
internal spec fn Trellis.is_closed(self, model: Model, bounds: Bounds) -> Bool {
  count = @header.count
  if bounds.bound(0, model.codebook.first, count.lowest, count.highest) == impossible {
    return true
  }

  @graph().is_whole(model, bounds, @cheapest_cut)
    and (@last is not none or every node in @nodes { node.depth < count.highest })
}

// Whether it's the same size as `was`, and is being built for the same message.
spec fn Trellis.continues(self, was: Trellis) -> Bool {
  @edges.size == was.edges.size
    and @first_into.size == was.first_into.size
    and @bits == was.bits
    and @header == was.header
    and @last == was.last
    and @cheapest_cut <= was.cheapest_cut
}

// Whether the exits are the cheapest ways through a node.
spec fn Exits.are_for(self, model: Model, graph: Graph, node: Node) -> Bool {
  opaque

  every letter in 0..=model.boundary {
    @has_entry(model, graph, node, letter) and every id, other in graph.edges {
      if graph.node(id) == node { @costs[letter] <= other.through(model, letter) }
    }
  }
}

spec fn Exits.has_entry(self, model: Model, graph: Graph, node: Node, letter: Int) -> Bool {
  if not 0 <= letter <= max_letters { return false }
  if @costs[letter] == impossible { return true }
  entry = graph.edges.get(@entries[letter]) else return false
  graph.node(@entries[letter]) == node
    and @costs[letter] < impossible
    and @costs[letter] == entry.through(model, letter)
}

// Whether there's room for one more edge, and the limit is one that a cost can meet.
spec fn Trellis.has_room(self, layer: Layer, goal: Goal) -> Bool {
  @nodes.size == layer.start
    and layer.start <= @size < layer.full_at <= @edges.size
    and layer.limit <= no_limit
    and if goal.may_drop {
      layer.full_at == layer.start + 2 * layer.width
    } else {
      layer.full_at == layer.start + layer.width + 1
        and layer.limit == goal.limit
        and @cheapest_cut > goal.limit
    }
}

// Whether there's a place for the last edge, and for one in each layer if it may drop paths.
spec fn Trellis.can_go_on(self, goal: Goal, letters: Int) -> Bool {
  @nodes.size == @size < @edges.size
    and if goal.may_drop { @edges.size - @size >= letters + 2 } else { @cheapest_cut > goal.limit }
}

// Whether it's ready for the layer after `depth`.
spec fn Trellis.can_extend(self, model: Model, bounds: Bounds, goal: Goal, depth: Int) -> Bool {
  @bits == goal.bits
    and @header == goal.header
    and bounds.bit_count == goal.bits.size
    and goal.bits.size <= @max_bits()
    and goal.limit <= no_limit
    and @can_go_on(goal, goal.header.count.highest - depth)
    and @graph().is_sound(model)
    and @graph().has_layers()
    and (every id in 0..@size { @graph().node(id).depth <= depth })
    and @graph().is_closed(model, bounds, @cheapest_cut, depth, false)
}

// The layer after `depth`, as it's being built. Nodes are expanded in the order of their first
// edges.
spec data Draft { done: Graph, depth: Int, fresh: List<Edge>, cut: Int }

spec fn Draft.is_last(self) -> Bool { @depth + 1 == @done.last_depth() }

spec fn Draft.leaves_from(self, node: Node) -> Bool { @is_last() or node.depth == @depth }

// What a letter after the edge `id` pays for its count.
spec fn Draft.extra(self, id: Int) -> Int {
  if @is_last() { @done.header.count.extra_for(@done.node(id).depth + 1) } else { 0 }
}

spec fn Draft.bound(self, bounds: Bounds, position: Int, alphabet: Alphabet) -> Int {
  most = @done.last_depth() - @depth - 1
  bounds.bound(position, alphabet, fewest_left(@done.header, most), most)
}

spec fn Trellis.draft(self, layer: Layer) -> Draft {
  Draft {
    done: @graph(),
    depth: @header.count.highest - layer.letters_left.most - 1,
    fresh: @edges[min(layer.start, @size)..@size],
    cut: @cheapest_cut,
  }
}

// Whether the expansion is right so far, with the letter `next` of edge `id`'s node to come.
spec fn Draft.is_right(self, model: Model, bounds: Bounds, id: Int, next: Int) -> Bool {
  opaque

  claim if result { @done.is_sound(model) }

  @done.is_sound(model)
    and 0 <= @depth < @done.last_depth()
    and @cut <= impossible
    and bounds.bit_count == @done.bits.size
    and (every from in 0..@done.edges.size { @done.node(from).depth <= @depth })
    and @done.are_different(@fresh)
    and (every edge in @fresh {
      @may_have(model, edge) and @has_tried(@done.node(edge.previous), edge.letter, id, next)
    })
    and every from in 0..@done.edges.size {
      every letter in 0..model.boundary {
        if @has_tried(@done.node(from), letter, id, next) {
          @covers(
            bounds,
            @done.node(from),
            letter,
            @done.estimate(model, bounds, from, letter, @is_last()),
          )
        }
      }
    }
}

spec fn Draft.may_have(self, model: Model, edge: Edge) -> Bool {
  @done.leads_to(model, edge, @done.node_for(edge, @depth + 1))
    and @is_last() == (edge.end == @done.bits.size)
}

spec fn Draft.has_tried(self, node: Node, letter: Int, id: Int, next: Int) -> Bool {
  @leaves_from(node) and (has_node(@done, node, id) or (letter < next and @done.node(id) == node))
}

spec fn has_node(graph: Graph, node: Node, count: Int) -> Bool {
  any id in 0..count { graph.node(id) == node }
}

// Whether a way on from a node is either kept or counted in the cut.
spec fn Draft.covers(self, bounds: Bounds, node: Node, letter: Int, estimate: Int) -> Bool {
  estimate >= @cut or any edge in @fresh {
    @done.leaves(edge, node, letter) and @estimate(bounds, edge) <= estimate
  }
}

spec fn Draft.estimate(self, bounds: Bounds, edge: Edge) -> Int {
  edge.cost + @bound(bounds, edge.end, edge.alphabet)
}

proof fn draft_begins(draft: Draft, model: Model, bounds: Bounds, start: Int, depth: Int) {
  require draft.done.is_sound(model), draft.done.has_layer(start, depth)
  require every id in 0..draft.done.edges.size { draft.done.node(id).depth <= draft.depth }
  require if draft.is_last() {
    depth == 0 or depth < draft.done.header.count.lowest
  } else {
    depth == draft.depth
  }

  require draft.fresh.size == 0, draft.cut <= impossible, 0 <= draft.depth < draft.done.last_depth()
  require bounds.bit_count == draft.done.bits.size
  claim draft.is_right(model, bounds, start, 0)
}

// An edge is finished once its node has tried every letter, by this edge or by an earlier one, or
// if none of them could reach the end.
proof fn draft_moves_on(draft: Draft, model: Model, bounds: Bounds, id: Int, next: Int) {
  require draft.is_right(model, bounds, id, next), 0 <= id < draft.done.edges.size
  require next == model.boundary
    or draft.done.edges[id].sibling < id
    or (draft.is_last() and draft.done.bits.size - draft.done.edges[id].end > max_move_size)
  claim draft.is_right(model, bounds, id + 1, 0)

  about_edge(draft.done, model, id)
}

// What `expand` works out for a letter.
spec fn Draft.best_estimate(
  self,
  model: Model,
  bounds: Bounds,
  id: Int,
  cost: Int,
  letter: Int,
) -> Int {
  entry = @done.edges.get(id) else return impossible
  move = model.codebook.move(entry.alphabet, letter)
  cost
    + flips_for(model, @done.bits, entry.end, entry.alphabet, letter)
    + @extra(id)
    + @bound(bounds, entry.end + move.size, move.next)
}

// Whether the node of edge `id` is being expanded, by these exits, and has got to this letter.
spec fn Draft.is_at(
  self,
  model: Model,
  bounds: Bounds,
  exits: Exits,
  id: Int,
  letter: Int,
) -> Bool {
  @is_right(model, bounds, id, letter)
    and 0 <= id < @done.edges.size
    and 0 <= letter < model.boundary
    and @leaves_from(@done.node(id))
    and exits.are_for(model, @done, @done.node(id))
}

proof fn estimate_is_best(
  draft: Draft,
  model: Model,
  bounds: Bounds,
  exits: Exits,
  id: Int,
  letter: Int,
) {
  require draft.is_at(model, bounds, exits, id, letter)

  spec entry = draft.done.edges[id]
  claim every from in 0..draft.done.edges.size {
    if draft.done.node(from) == draft.done.node(id) {
      draft.best_estimate(model, bounds, id, exits.costs[letter], letter)
        <= draft.done.estimate(model, bounds, from, letter, draft.is_last())
    }
  }

  prove draft.depth < draft.done.last_depth()
  prove every from, edge in draft.done.edges {
    if draft.done.node(from) == draft.done.node(id) {
      edge.end == entry.end and edge.alphabet == entry.alphabet
    }
  }
}

proof fn draft_cuts(
  draft: Draft,
  model: Model,
  bounds: Bounds,
  exits: Exits,
  id: Int,
  letter: Int,
) {
  require draft.is_at(model, bounds, exits, id, letter)

  spec estimate = draft.best_estimate(model, bounds, id, exits.costs[letter], letter)
  claim Draft { ..draft, cut: min(draft.cut, estimate) }.is_right(model, bounds, id, letter + 1)

  estimate_is_best(draft, model, bounds, exits, id, letter)
}

proof fn draft_grows(
  draft: Draft,
  model: Model,
  bounds: Bounds,
  exits: Exits,
  id: Int,
  edge: Edge,
) {
  spec letter = edge.letter

  require draft.is_at(model, bounds, exits, id, letter)

  spec entry = draft.done.edges[id]
  spec node = draft.done.node(id)
  spec move = model.codebook.move(entry.alphabet, letter)

  require entry.sibling >= id, edge.previous == exits.entries[letter]
  require edge.end == entry.end + move.size, edge.alphabet == move.next
  require edge.cost
    == exits.costs[letter]
      + flips_for(model, draft.done.bits, entry.end, entry.alphabet, letter)
      + draft.extra(id)
  require draft.estimate(bounds, edge) < impossible

  spec grown = Draft { ..draft, fresh: draft.fresh + [edge] }
  claim grown.is_right(model, bounds, id, letter + 1)

  unfold draft.is_right(model, bounds, id, letter)
  estimate_is_best(draft, model, bounds, exits, id, letter)
  prove exits.has_entry(model, draft.done, node, letter)
  same_place(draft.done, model, id, edge.previous)
  prove draft.may_have(model, edge)
  prove not has_node(draft.done, node, id)

  prove every from in 0..draft.done.edges.size {
    every other in 0..model.boundary {
      if draft.has_tried(draft.done.node(from), other, id, letter + 1) {
        grown.covers(
          bounds,
          draft.done.node(from),
          other,
          draft.done.estimate(model, bounds, from, other, draft.is_last()),
        )
      }
    }
  }
}

// Whether `after` keeps some of the edges, and has counted the others in its cut.
spec fn Draft.thins_to(self, after: Draft, bounds: Bounds) -> Bool {
  after.done == @done
    and after.depth == @depth
    and after.cut <= @cut
    and (if @done.are_different(@fresh) { @done.are_different(after.fresh) })
    and (every edge in after.fresh { @fresh.has(edge) })
    and every edge in @fresh {
      after.fresh.has(edge) or @estimate(bounds, edge) >= after.cut
    }
}

proof fn draft_thins(draft: Draft, after: Draft, model: Model, bounds: Bounds, id: Int, next: Int) {
  require draft.is_right(model, bounds, id, next), draft.thins_to(after, bounds)
  claim after.is_right(model, bounds, id, next)

  // Whatever covered a way on is either still kept, or is now counted in the cut.
  prove every node: Node, letter: Int, estimate: Int {
    if draft.covers(bounds, node, letter, estimate) { after.covers(bounds, node, letter, estimate) }
  }

  // The edges that are kept are as right as they were.
  prove every edge in after.fresh {
    after.may_have(model, edge)
      and after.has_tried(after.done.node(edge.previous), edge.letter, id, next)
  }
}

spec fn Draft.nodes(self) -> [Node] {
  claim result.size == @done.nodes.size + @fresh.size

  @done.nodes + @fresh.map(edge => @done.node_for(edge, @depth + 1))
}

// Whether a graph has the draft's edges, with only their siblings changed, to make rings.
spec fn Draft.links_to(self, grown: Graph) -> Bool {
  start = @done.edges.size
  grown.extends(@done)
    and grown.edges.size == start + @fresh.size
    and every id in start..grown.edges.size {
      grown.edges[id] == Edge { ..@fresh[id - start], sibling: grown.edges[id].sibling }
        and grown.node(id) == @done.node_for(@fresh[id - start], @depth + 1)
        and is_in_ring(grown.edges, grown.nodes, id)
    }
}

proof fn draft_can_link(draft: Draft, model: Model, bounds: Bounds) {
  require draft.is_right(model, bounds, draft.done.edges.size, 0)
  claim every edge in draft.fresh { edge.end <= draft.done.bits.size }
}

proof fn draft_ends(draft: Draft, model: Model, bounds: Bounds, grown: Graph, earlier_cut: Int) {
  spec start = draft.done.edges.size
  spec edges = grown.edges

  require draft.is_right(model, bounds, start, 0), draft.links_to(grown)
  require draft.done.is_closed(model, bounds, earlier_cut, draft.depth, false),
    draft.cut <= earlier_cut
  require draft.done.has_layers()

  claim grown.is_sound(model) and grown.has_layers()
  claim grown.is_closed(model, bounds, draft.cut, draft.depth, false)
  claim grown.is_closed(model, bounds, draft.cut, draft.depth + 1, draft.is_last())
  claim if draft.fresh.size > 0 { grown.ends_with_layer(start, draft.depth + 1) }

  stays_sound(draft.done, grown, model, draft.depth)
  stays_closed(draft.done, grown, model, bounds, earlier_cut, draft.cut, draft.depth, false)
  prove every from in 0..start {
    every letter in 0..model.boundary {
      if grown.estimate(model, bounds, from, letter, draft.is_last()) < draft.cut {
        any id in 1..edges.size { grown.leaves(edges[id], grown.node(from), letter) }
      }
    }
  } by {
    spec node = draft.done.node(from)
    spec estimate = draft.done.estimate(model, bounds, from, letter, draft.is_last())
    if draft.leaves_from(node) { prove draft.covers(bounds, node, letter, estimate) }
  }
}

// The last edge finishes a graph whose last layer has been built.
proof fn last_edge_ends(graph: Graph, grown: Graph, model: Model, bounds: Bounds, cut: Int) {
  spec last = graph.edges.size

  require graph.is_sound(model), grown.extends(graph), grown.edges.size == last + 1
  require graph.is_whole(model, bounds, cut)
  require every id in 0..last { graph.node(id).depth <= graph.last_depth() }
  require graph.leads_to(model, grown.edges[last], grown.node(last))
  require grown.node(last).depth == graph.last_depth() + 1, grown.edges[last].sibling == last

  claim grown.is_sound(model) and grown.is_whole(model, bounds, cut)

  stays_sound(graph, grown, model, graph.last_depth())
  stays_closed(graph, grown, model, bounds, cut, cut, graph.last_depth() - 1, false)
  stays_closed(graph, grown, model, bounds, cut, cut, graph.last_depth(), true)
}

// Deeper edges, and a lower cut, leave the first layers closed.
proof fn stays_closed(
  graph: Graph,
  grown: Graph,
  model: Model,
  bounds: Bounds,
  cut: Int,
  lower: Int,
  depth: Int,
  is_last: Bool,
) {
  require graph.is_sound(model), grown.extends(graph), lower <= cut
  require graph.is_closed(model, bounds, cut, depth, is_last)
  require every id in graph.edges.size..grown.edges.size { grown.node(id).depth >= depth }
  claim grown.is_closed(model, bounds, lower, depth, is_last)

  prove every id in 1..graph.edges.size {
    grown.node(graph.edges[id].previous) == graph.node(graph.edges[id].previous)
  }

  unfold graph.is_closed(model, bounds, cut, depth, is_last)
}
