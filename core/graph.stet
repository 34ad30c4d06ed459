// For proofs only: what's true of the finished layers of a trellis.
import ./bounds { Bounds }
import ./model { Model, impossible }
import ./received { Bit }
import ./trellis { Edge, root }
import ./walk { walk }

// `depth` is the number of letters so far. The last layer is a single node, whose `place` is 0.
internal spec data Node { depth: Int, place: Int }

// `nodes` has the node that each edge enters.
internal spec data Graph {
  bits: List<Bit>,
  letter_count: Int,
  edges: List<Edge>,
  nodes: List<Node>,
}

internal spec fn Graph.node(self, id: Int) -> Node {
  @nodes.get(id) else Node { depth: -1, place: 0 }
}

internal spec fn Graph.node_for(self, edge: Edge, depth: Int) -> Node {
  Node { depth, place: if depth >= @letter_count { 0 } else { 2 * edge.end + Int(edge.alphabet) } }
}

internal spec fn Graph.is_sound(self, model: Model) -> Bool {
  opaque

  claim if result {
    1 <= @edges.size <= 0xffff_ffff and @nodes.size == @edges.size
  }

  claim if result { @bits.size <= 0xffff and @letter_count >= 0 }

  1 <= @edges.size <= 0xffff_ffff
    and @nodes.size == @edges.size
    and @bits.size <= 0xffff
    and @letter_count >= 0
    and @edges[root].walk() == walk(model, @bits, [])
    and @node(root) == Node { depth: 0, place: 0 }
    and (every id in 1..@edges.size {
      @edges[id].previous < id and @leads_to(model, @edges[id], @node(id))
    })
    and (every id in 0..@edges.size { is_in_ring(@edges, @nodes, id) })
    and @are_different(@edges[1..])
}

// Whether an edge is one letter on from its `previous`, which is the cheapest way to reach it.
internal spec fn Graph.leads_to(self, model: Model, edge: Edge, node: Node) -> Bool {
  from = @edges.get(edge.previous) else return false
  node == @node_for(edge, @node(edge.previous).depth + 1)
    and node.depth >= 1
    and edge.end <= @bits.size
    and edge.cost < impossible
    and @is_step(model, from, edge, node.depth)
    and every id, other in @edges {
      if @node(id) == @node(edge.previous) {
        from.through(model, edge.letter) <= other.through(model, edge.letter)
      }
    }
}

spec fn Graph.is_step(self, model: Model, from: Edge, edge: Edge, depth: Int) -> Bool {
  if depth > @letter_count {
    return depth == @letter_count + 1
      and edge.letter == model.boundary
      and edge.cost == from.cost
      and from.end == @bits.size
      and edge.end == @bits.size
  }

  edge.letter < model.boundary
    and edge.walk() == from.walk().then(model, @bits, edge.letter)
    and (depth < @letter_count or edge.end == @bits.size)
}

// A ring goes down through all the edges into a node, and from the first of them back to the last.
internal spec fn is_in_ring(edges: [Edge], nodes: [Node], id: Int) -> Bool {
  if not 0 <= id < edges.size <= nodes.size { return false }
  sibling = edges[id].sibling
  sibling < edges.size and nodes[sibling] == nodes[id] and every other in 0..edges.size {
    if nodes[other] == nodes[id] {
      if sibling < id { other <= sibling or other >= id } else { id <= other <= sibling }
    }
  }
}

internal spec fn Graph.leaves(self, edge: Edge, node: Node, letter: Int) -> Bool {
  @node(edge.previous) == node and edge.letter == letter
}

// No two edges leave one node by the same letter.
internal spec fn Graph.are_different(self, edges: [Edge]) -> Bool {
  every i in 0..edges.size {
    every j in 0..edges.size {
      if @leaves(edges[i], @node(edges[j].previous), edges[j].letter) { i == j }
    }
  }
}

// A cost that no whole path can beat if it goes through an edge and then takes this letter.
internal spec fn Graph.estimate(self, model: Model, bounds: Bounds, id: Int, letter: Int) -> Int {
  edge = @edges.get(id) else return impossible
  next = edge.walk().then(model, @bits, letter)
  next.cost + bounds.bound(next.position, next.alphabet, @letter_count - @node(id).depth - 1)
}

// Whether the first layers have every edge out of them that a path cheaper than `cut` could take.
internal spec fn Graph.is_closed(self, model: Model, bounds: Bounds, cut: Int, depth: Int) -> Bool {
  opaque

  every from in 0..@edges.size {
    every letter in 0..model.boundary {
      if @node(from).depth < depth and @estimate(model, bounds, from, letter) < cut {
        any id in 1..@edges.size { @leaves(@edges[id], @node(from), letter) }
      }
    }
  }
}

// Whether the edges from `start` on are the deepest layer, and there's at least one.
internal spec fn Graph.ends_with_layer(self, start: Int, depth: Int) -> Bool {
  0 <= start < @edges.size and every id in 0..@edges.size {
    if id < start { @node(id).depth < depth } else { @node(id).depth == depth }
  }
}

// What a sound graph says about one edge.
internal proof fn about_edge(graph: Graph, model: Model, id: Int) {
  require graph.is_sound(model), 0 <= id < graph.edges.size

  spec edge = graph.edges[id]
  spec node = graph.node(id)
  claim edge.letter <= model.boundary and edge.cost < impossible and edge.end <= graph.bits.size
  claim 0 <= node.depth <= graph.letter_count + 1 and (node.depth == 0) == (id == root)
  claim is_in_ring(graph.edges, graph.nodes, id)
  claim if id == root {
    edge.walk() == walk(model, graph.bits, [])
  } else {
    graph.leads_to(model, edge, node)
  }

  claim if node.depth == graph.letter_count { node.place == 0 }
  claim id == root or edge.previous < id
}

// Edges into one node are at the same bit, and in the same alphabet if any letter is left.
internal proof fn same_place(graph: Graph, model: Model, a: Int, b: Int) {
  require graph.is_sound(model), 0 <= a < graph.edges.size, 0 <= b < graph.edges.size
  require graph.node(a) == graph.node(b)
  claim graph.edges[a].end == graph.edges[b].end
  claim if graph.node(a).depth < graph.letter_count {
    graph.edges[a].alphabet == graph.edges[b].alphabet
  }
}

// Whether it has all that `graph` has, and then some more edges.
internal spec fn Graph.extends(self, graph: Graph) -> Bool {
  size = graph.edges.size
  @bits == graph.bits
    and @letter_count == graph.letter_count
    and size <= @edges.size <= 0xffff_ffff
    and @nodes.size == @edges.size
    and every id in 0..size {
      @edges[id] == graph.edges[id] and @node(id) == graph.node(id)
    }
}

// Adding a layer keeps a graph sound.
internal proof fn stays_sound(graph: Graph, grown: Graph, model: Model, depth: Int) {
  require graph.is_sound(model), grown.extends(graph)

  spec start = graph.edges.size
  spec edges = grown.edges

  require every id in 0..start { graph.node(id).depth <= depth }
  require every id in start..edges.size {
    grown.node(id).depth == depth + 1
      and graph.leads_to(model, edges[id], grown.node(id))
      and is_in_ring(edges, grown.nodes, id)
  }

  require graph.are_different(edges[start..])

  claim grown.is_sound(model)

  prove every id in 1..edges.size { graph.leads_to(model, edges[id], grown.node(id)) }

  prove every id in 0..start { is_in_ring(edges, grown.nodes, id) }

  prove grown.are_different(edges[1..])
}
