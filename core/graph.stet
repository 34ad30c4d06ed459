// For proofs only: what's true of the finished layers of a trellis.
import ./bounds { Bounds }
import ./header { HeaderCosts }
import ./model { Model, impossible }
import ./received { Bit }
import ./trellis { Edge, root }
import ./walk { Walk, walk }

// `depth` is the number of letters so far, except in the last layer. That's a single node, whose
// `place` is 0, and whose depth is the most letters that a text can have.
internal spec data Node { depth: Int, place: Int }

// `nodes` has the node that each edge enters.
internal spec data Graph {
  bits: List<Bit>,
  header: HeaderCosts,
  edges: List<Edge>,
  nodes: List<Node>,
}

internal spec fn Graph.last_depth(self) -> Int { @header.count.highest }

internal spec fn Graph.node(self, id: Int) -> Node {
  @nodes.get(id) else Node { depth: -1, place: 0 }
}

internal spec fn Graph.node_for(self, edge: Edge, depth: Int) -> Node {
  if edge.end >= @bits.size { return Node { depth: max(depth, @last_depth()), place: 0 } }
  Node { depth, place: 2 * edge.end + Int(edge.alphabet) }
}

// Where every path starts.
internal spec fn Graph.start(self, model: Model) -> Walk {
  Walk { ..walk(model, @bits, []), cost: @header.least() }
}

internal spec fn Graph.is_sound(self, model: Model) -> Bool {
  opaque

  claim if result {
    1 <= @edges.size <= 0xffff_ffff and @nodes.size == @edges.size
  }

  claim if result { @bits.size <= 0xffff }

  1 <= @edges.size <= 0xffff_ffff
    and @nodes.size == @edges.size
    and @bits.size <= 0xffff
    and @edges[root].walk() == @start(model)
    and @node(root) == Node { depth: 0, place: 0 }
    and (every id in 1..@edges.size {
      @edges[id].previous < id and @leads_to(model, @edges[id], @node(id))
    })
    and (every id in 0..@edges.size { is_in_ring(@edges, @nodes, id) })
    and @are_different(@edges[1..])
}

// Whether an edge is one letter on from its `previous`, which is the cheapest way to reach it.
internal spec fn Graph.leads_to(self, model: Model, edge: Edge, node: Node) -> Bool {
  from = @edges.get(edge.previous) else return false
  node == @node_for(edge, @node(edge.previous).depth + 1)
    and @node(edge.previous).depth >= 0
    and edge.end <= @bits.size
    and edge.cost < impossible
    and @is_step(model, from, edge, @node(edge.previous).depth + 1)
    and every id, other in @edges {
      if @node(id) == @node(edge.previous) {
        from.through(model, edge.letter) <= other.through(model, edge.letter)
      }
    }
}

spec fn Graph.is_step(self, model: Model, from: Edge, edge: Edge, depth: Int) -> Bool {
  if depth > @last_depth() {
    return depth == @last_depth() + 1
      and edge.letter == model.boundary
      and edge.cost == from.cost
      and from.end == @bits.size
      and edge.end == @bits.size
  }

  next = from.walk().then(model, @bits, edge.letter)
  extra = if edge.end == @bits.size { @header.count.extra_for(depth) } else { 0 }
  edge.letter < model.boundary
    and edge.walk() == Walk { ..next, cost: next.cost + extra }
    and (depth < @last_depth() or edge.end == @bits.size)
}

// A ring goes down through all the edges into a node, and from the first of them back to the last.
internal spec fn is_in_ring(edges: [Edge], nodes: [Node], id: Int) -> Bool {
  if not 0 <= id < edges.size <= nodes.size { return false }
  sibling = edges[id].sibling
  sibling < edges.size and nodes[sibling] == nodes[id] and every other in 0..edges.size {
    if nodes[other] == nodes[id] {
      if sibling < id { other <= sibling or other >= id } else { id <= other <= sibling }
    }
  }
}

internal spec fn Graph.leaves(self, edge: Edge, node: Node, letter: Int) -> Bool {
  @node(edge.previous) == node and edge.letter == letter
}

// No two edges leave one node by the same letter.
internal spec fn Graph.are_different(self, edges: [Edge]) -> Bool {
  every i in 0..edges.size {
    every j in 0..edges.size {
      if @leaves(edges[i], @node(edges[j].previous), edges[j].letter) { i == j }
    }
  }
}

// The fewest letters that follow a layer, if at most `most` do.
internal spec fn fewest_left(header: HeaderCosts, most: Int) -> Int {
  if most <= 0 { 0 } else { max(most - (header.count.highest - header.count.lowest), 1) }
}

// A cost that no whole path can beat if it goes through an edge and then takes this letter, as its
// last or not.
internal spec fn Graph.estimate(
  self,
  model: Model,
  bounds: Bounds,
  id: Int,
  letter: Int,
  is_last: Bool,
) -> Int {
  edge = @edges.get(id) else return impossible
  next = edge.walk().then(model, @bits, letter)
  count = @node(id).depth + 1
  extra = if is_last { @header.count.extra_for(count) } else { 0 }
  most = if is_last { 0 } else { @last_depth() - count }
  next.cost + extra + bounds.bound(next.position, next.alphabet, fewest_left(@header, most), most)
}

// Whether the first layers have every edge out of them that a path cheaper than `cut` could take,
// as its last letter or as an earlier one.
internal spec fn Graph.is_closed(
  self,
  model: Model,
  bounds: Bounds,
  cut: Int,
  depth: Int,
  is_last: Bool,
) -> Bool {
  opaque

  every from in 0..@edges.size {
    every letter in 0..model.boundary {
      if @node(from).depth < depth and @estimate(model, bounds, from, letter, is_last) < cut {
        any id in 1..@edges.size { @leaves(@edges[id], @node(from), letter) }
      }
    }
  }
}

// Whether it has every edge that a path cheaper than `cut` could take.
internal spec fn Graph.is_whole(self, model: Model, bounds: Bounds, cut: Int) -> Bool {
  @is_closed(model, bounds, cut, @last_depth() - 1, false)
    and @is_closed(model, bounds, cut, @last_depth(), true)
}

// Whether the edges are in order of depth.
internal spec fn Graph.has_layers(self) -> Bool {
  opaque

  every j in 0..@edges.size {
    every i in 0..j { @node(i).depth <= @node(j).depth }
  }
}

// Whether the layer at `depth` begins with the edge `start`.
internal spec fn Graph.has_layer(self, start: Int, depth: Int) -> Bool {
  0 <= start < @edges.size
    and @node(start).depth == depth
    and every id in 0..start { @node(id).depth < depth }
}

// A layer goes on until an edge comes from it.
internal proof fn depth_is_next(graph: Graph, model: Model, start: Int, depth: Int, id: Int) {
  require graph.is_sound(model), graph.has_layers(), graph.has_layer(start, depth)
  require start <= id < graph.edges.size, graph.node(id).depth < graph.last_depth()
  require id == start or graph.node(id - 1).depth == depth
  claim if id > start and graph.edges[id].previous >= start {
    graph.has_layer(id, depth + 1)
  } else {
    graph.node(id).depth == depth
  }
}

// Whether the edges from `start` on are the deepest layer, and there's at least one.
internal spec fn Graph.ends_with_layer(self, start: Int, depth: Int) -> Bool {
  0 <= start < @edges.size and every id in 0..@edges.size {
    if id < start { @node(id).depth < depth } else { @node(id).depth == depth }
  }
}

// What a sound graph says about one edge.
internal proof fn about_edge(graph: Graph, model: Model, id: Int) {
  require graph.is_sound(model), 0 <= id < graph.edges.size

  spec edge = graph.edges[id]
  spec node = graph.node(id)
  claim edge.letter <= model.boundary and edge.cost < impossible and edge.end <= graph.bits.size
  claim 0 <= node.depth <= graph.last_depth() + 1 and (node.depth == 0) == (id == root)
  claim is_in_ring(graph.edges, graph.nodes, id)
  claim if id == root {
    edge.walk() == graph.start(model)
  } else {
    graph.leads_to(model, edge, node)
  }

  claim if node.depth == graph.last_depth() { node.place == 0 }
  claim id == root or edge.previous < id
}

// Edges into one node are at the same bit, and in the same alphabet if any letter is left.
internal proof fn same_place(graph: Graph, model: Model, a: Int, b: Int) {
  require graph.is_sound(model), 0 <= a < graph.edges.size, 0 <= b < graph.edges.size
  require graph.node(a) == graph.node(b)
  claim graph.edges[a].end == graph.edges[b].end
  claim if graph.node(a).depth < graph.last_depth() {
    graph.edges[a].alphabet == graph.edges[b].alphabet
  }
}

// Whether it has all that `graph` has, and then some more edges.
internal spec fn Graph.extends(self, graph: Graph) -> Bool {
  size = graph.edges.size
  @bits == graph.bits
    and @header == graph.header
    and size <= @edges.size <= 0xffff_ffff
    and @nodes.size == @edges.size
    and every id in 0..size {
      @edges[id] == graph.edges[id] and @node(id) == graph.node(id)
    }
}

// Adding a layer keeps a graph sound.
internal proof fn stays_sound(graph: Graph, grown: Graph, model: Model, depth: Int) {
  require graph.is_sound(model), grown.extends(graph)

  spec start = graph.edges.size
  spec edges = grown.edges

  require every id in 0..start { graph.node(id).depth <= depth }
  require every id in start..edges.size {
    grown.node(id).depth == depth + 1
      and graph.leads_to(model, edges[id], grown.node(id))
      and is_in_ring(edges, grown.nodes, id)
  }

  require graph.are_different(edges[start..])

  claim grown.is_sound(model)

  prove every id in 1..edges.size { graph.leads_to(model, edges[id], grown.node(id)) }

  prove every id in 0..start { is_in_ring(edges, grown.nodes, id) }

  prove grown.are_different(edges[1..])
}
