// For proofs only: how the paths through a trellis and the texts match, one to one.
//
// A route starts at some edge and goes backward. It follows `previous`, except at each of its
// turns.
import ./bounds { Bounds, bound_holds }
import ./checksum { effects_join, is_sum_of_effects }
import ./graph { Graph, about_edge, fewest_left, same_place }
import ./model { Model, impossible }
import ./trellis { Trellis, root }
import ./walk { walk, walk_is_right }

// Going backward, this follows the edge `at` with `via`.
internal spec data Turn { at: Int, via: Int }

internal spec data Route { from: Int, turns: List<Turn> }

internal spec fn previous(graph: Graph, id: Int) -> Int {
  if 0 < id < graph.edges.size and graph.edges[id].previous < id {
    graph.edges[id].previous
  } else {
    0
  }
}

// Whether the cheapest path back from `tail` goes through `at`, which isn't the root.
internal spec fn passes(graph: Graph, tail: Int, at: Int) -> Bool {
  decreases max(tail, 0)
  claim if result { 0 < at <= tail }

  tail > 0 and (tail == at or passes(graph, previous(graph, tail), at))
}

// What it costs to get to the end of edge `from`, and pay for the pair that it makes with `at`.
internal spec fn through(graph: Graph, model: Model, from: Int, at: Int) -> Int {
  if not (0 <= from < graph.edges.size and 0 <= at < graph.edges.size) { return impossible }
  graph.edges[from].through(model, graph.edges[at].letter)
}

internal spec fn Turn.is_legal(self, graph: Graph, model: Model) -> Bool {
  @at > 0
    and @via != previous(graph, @at)
    and graph.node(@via) == graph.node(previous(graph, @at))
    and through(graph, model, @via, @at) < impossible
}

// Whether a route from `tail` can take it first.
internal spec fn Turn.is_open(self, graph: Graph, model: Model, tail: Int) -> Bool {
  @is_legal(graph, model) and passes(graph, tail, @at)
}

// What it adds to a route's cost.
internal spec fn Turn.extra(self, graph: Graph, model: Model) -> Int {
  claim result >= 0

  max(through(graph, model, @via, @at) - through(graph, model, previous(graph, @at), @at), 0)
}

// The order in which turns are tried.
internal spec fn Turn.comes_before(self, graph: Graph, model: Model, other: Turn) -> Bool {
  if @extra(graph, model) != other.extra(graph, model) {
    return @extra(graph, model) < other.extra(graph, model)
  }

  if @at != other.at { @at > other.at } else { @via < other.via }
}

// What an edge's bits do to the checksum.
internal spec fn edge_effect(graph: Graph, model: Model, id: Int) -> u16 {
  if not 0 < id < graph.edges.size or graph.node(id).depth > graph.last_depth() { return 0 }
  from = graph.edges[previous(graph, id)]
  move = model.codebook.move(from.alphabet, graph.edges[id].letter)
  model.codebook.checksum.effect_of(move.bits(), graph.bits.size - from.end)
}

// The same for all of the cheapest path that ends in it.
internal spec fn path_effect(graph: Graph, model: Model, id: Int) -> u16 {
  decreases max(id, 0)

  if id <= 0 {
    0
  } else {
    path_effect(graph, model, previous(graph, id)) ^ edge_effect(graph, model, id)
  }
}

internal spec fn Turn.effect(self, graph: Graph, model: Model) -> u16 {
  path_effect(graph, model, previous(graph, @at)) ^ path_effect(graph, model, @via)
}

spec fn turns_effect(graph: Graph, model: Model, turns: [Turn]) -> u16 {
  turn = turns.last() else return 0
  turns_effect(graph, model, turns[..turns.size - 1]) ^ turn.effect(graph, model)
}

// Where it is after its first `count` turns.
internal spec fn Route.tail_after(self, count: Int) -> Int {
  if 0 < count <= @turns.size { @turns[count - 1].via } else { @from }
}

internal spec fn Route.tail(self) -> Int { @tail_after(@turns.size) }

internal spec fn Route.is_legal(self, graph: Graph, model: Model) -> Bool {
  0 <= @from < graph.edges.size
    and every i, turn in @turns { turn.is_open(graph, model, @tail_after(i)) }
}

internal spec fn Route.cost(self, graph: Graph, model: Model) -> Int {
  (graph.edges.get(@from)?.cost else 0) + @turns.sum(turn => turn.extra(graph, model))
}

internal spec fn Route.checksum(self, graph: Graph, model: Model) -> u16 {
  kind = model.codebook.checksum
  kind.after_zeros(kind.largest(), graph.bits.size) ^ @effect(graph, model)
}

// Its cost, with the extra for its checksum.
internal spec fn Route.total(self, graph: Graph, model: Model) -> Int {
  claim result >= @cost(graph, model)

  @cost(graph, model) + graph.header.checksum.extra_for(@checksum(graph, model))
}

spec fn Route.effect(self, graph: Graph, model: Model) -> u16 {
  path_effect(graph, model, @from) ^ turns_effect(graph, model, @turns)
}

internal spec fn Route.then(self, turn: Turn) -> Route { Route { ..self, turns: @turns + [turn] } }

// The rest of it, after one step back.
internal spec fn Route.rest(self, graph: Graph) -> Route {
  if @turns.first() is some(turn) and turn.at == @from {
    Route { from: turn.via, turns: @turns[1..] }
  } else {
    Route { from: previous(graph, @from), turns: @turns }
  }
}

internal spec fn Route.spelling(self, graph: Graph) -> [u8] {
  decreases max(graph.node(@from).depth, 0)

  depth = graph.node(@from).depth
  edge = graph.edges.get(@from) else return []
  if not 0 <= graph.node(@rest(graph).from).depth < depth { return [] }
  start = @rest(graph).spelling(graph)
  if depth > graph.last_depth() { start } else { start + [edge.letter] }
}

internal proof fn one_more_turn(graph: Graph, model: Model, route: Route, turn: Turn) {
  require route.is_legal(graph, model), turn.is_open(graph, model, route.tail())
  claim route.then(turn).is_legal(graph, model)
  claim route.then(turn).cost(graph, model) == route.cost(graph, model) + turn.extra(graph, model)
  claim route.then(turn).checksum(graph, model)
    == route.checksum(graph, model) ^ turn.effect(graph, model)

  spec kind = model.codebook.checksum
  xor_regroups(
    path_effect(graph, model, route.from),
    turns_effect(graph, model, route.turns),
    turn.effect(graph, model),
  )
  xor_regroups(
    kind.after_zeros(kind.largest(), graph.bits.size),
    route.effect(graph, model),
    turn.effect(graph, model),
  )
}

proof fn xor_regroups(a: u16, b: u16, c: u16) { claim (a ^ b) ^ c == a ^ (b ^ c) }

proof fn first_effect(graph: Graph, model: Model, route: Route, count: Int) {
  require 1 <= count <= route.turns.size
  decreases count

  spec turns = route.turns
  claim turns_effect(graph, model, turns[..count])
    == turns[0].effect(graph, model) ^ turns_effect(graph, model, turns[1..count])

  if count > 1 {
    first_effect(graph, model, route, count - 1)
    xor_regroups(
      turns[0].effect(graph, model),
      turns_effect(graph, model, turns[1..count - 1]),
      turns[count - 1].effect(graph, model),
    )
  }
}

// What one step back does to a route.
internal proof fn steps_back(graph: Graph, model: Model, route: Route) {
  require graph.is_sound(model), route.is_legal(graph, model), route.from != root

  spec rest = route.rest(graph)
  spec usual = graph.edges[route.from].previous
  claim rest.is_legal(graph, model) and graph.node(rest.from) == graph.node(usual)
  claim 0 <= graph.node(rest.from).depth < graph.node(route.from).depth
  claim route.cost(graph, model) - graph.edges[route.from].cost
    == rest.cost(graph, model)
      - graph.edges[rest.from].cost
      + through(graph, model, rest.from, route.from)
      - through(graph, model, usual, route.from)
  claim route.effect(graph, model)
    == rest.effect(graph, model) ^ edge_effect(graph, model, route.from)
  claim route.turns
    == if rest.from == usual {
      rest.turns
    } else {
      [Turn { at: route.from, via: rest.from }] + rest.turns
    }

  about_edge(graph, model, route.from)
  if route.turns.size > 0 {
    prove route.turns[0].is_open(graph, model, route.tail_after(0))
  }

  effect_steps_back(graph, model, route)
}

proof fn effect_steps_back(graph: Graph, model: Model, route: Route) {
  require route.from > 0

  spec rest = route.rest(graph)
  spec usual = path_effect(graph, model, previous(graph, route.from))
  spec own = edge_effect(graph, model, route.from)
  claim route.effect(graph, model) == rest.effect(graph, model) ^ own

  prove path_effect(graph, model, route.from) == usual ^ own
  if route.turns.size > 0 and route.turns[0].at == route.from {
    first_effect(graph, model, route, route.turns.size)
  }
}

proof fn root_has_no_turns(graph: Graph, model: Model, route: Route) {
  require route.is_legal(graph, model), route.from == root
  claim route.turns.size == 0
}

// A route spells a text that has its cost and its effect, and ends where it starts.
proof fn route_is_walk(graph: Graph, model: Model, route: Route) {
  require graph.is_sound(model), route.is_legal(graph, model)
  decreases max(graph.node(route.from).depth, 0)

  spec spelling = route.spelling(graph)
  spec edge = graph.edges[route.from]
  spec depth = graph.node(route.from).depth
  spec end = walk(model, graph.bits, spelling)
  spec extra = if depth >= graph.last_depth() {
    graph.header.count.extra_for(spelling.size)
  } else {
    0
  }

  claim spelling.all(letter => letter < model.boundary)
  claim if depth < graph.last_depth() { spelling.size == depth } else { extra < impossible }
  claim end.position == edge.end
    and end.cost + graph.header.least() + extra == route.cost(graph, model)
  claim if depth <= graph.last_depth() {
    end.alphabet == edge.alphabet and end.before == edge.letter
  }

  claim model.codebook.checksum.effect_of(model.codebook.bits_of(spelling), graph.bits.size)
    == route.effect(graph, model)

  about_edge(graph, model, route.from)
  if route.from == root {
    root_has_no_turns(graph, model, route)
    return
  }

  spec rest = route.rest(graph)
  spec start = rest.spelling(graph)
  steps_back(graph, model, route)
  route_is_walk(graph, model, rest)
  about_edge(graph, model, rest.from)
  about_edge(graph, model, edge.previous)
  same_place(graph, model, rest.from, edge.previous)
  if depth <= graph.last_depth() {
    prove spelling == start + [edge.letter] and spelling[..spelling.size - 1] == start
    prove end == walk(model, graph.bits, start).then(model, graph.bits, edge.letter)
    walk_is_right(model, graph.bits, start)
    spec move = model.codebook.move(graph.edges[edge.previous].alphabet, edge.letter)
    prove model.codebook.bits_of(spelling) == model.codebook.bits_of(start) + move.bits()
    effects_join(
      model.codebook.checksum,
      model.codebook.bits_of(start),
      move.bits(),
      graph.bits.size,
    )
  } else {
    prove spelling == start
  }
}

// Whether it has the right numbers of letters and bits.
internal spec fn fills(graph: Graph, model: Model, spelling: [u8]) -> Bool {
  graph.header.count.lowest <= spelling.size <= graph.header.count.highest
    and spelling.all(letter => letter < model.boundary)
    and walk(model, graph.bits, spelling).position == graph.bits.size
}

// What a whole text costs, but for the extra for its checksum.
internal spec fn text_cost(graph: Graph, model: Model, spelling: [u8]) -> Int {
  walk(model, graph.bits, spelling).cost
    + graph.header.least()
    + graph.header.count.extra_for(spelling.size)
}

// A route from the last edge spells a whole text, and has its cost and its checksum.
internal proof fn route_is_text(graph: Graph, model: Model, route: Route) {
  require graph.is_sound(model), route.is_legal(graph, model)
  require graph.node(route.from).depth == graph.last_depth() + 1

  spec spelling = route.spelling(graph)
  claim fills(graph, model, spelling)
  claim text_cost(graph, model, spelling) == route.cost(graph, model)
  claim model.codebook.checksum.value_for(model.codebook.bits_of(spelling))
    == route.checksum(graph, model)

  route_is_walk(graph, model, route)
  about_edge(graph, model, route.from)
  walk_is_right(model, graph.bits, spelling)
  is_sum_of_effects(model.codebook.checksum, model.codebook.bits_of(spelling), graph.bits.size)
}

// No two routes spell the same text.
internal proof fn routes_differ(graph: Graph, model: Model, a: Route, b: Route) {
  require graph.is_sound(model), a.is_legal(graph, model), b.is_legal(graph, model)
  require graph.node(a.from).depth == graph.node(b.from).depth,
    a.spelling(graph) == b.spelling(graph)
  decreases max(graph.node(a.from).depth, 0)
  claim a == b

  about_edge(graph, model, a.from)
  about_edge(graph, model, b.from)
  if a.from == root { return }

  steps_back(graph, model, a)
  steps_back(graph, model, b)

  route_is_walk(graph, model, a.rest(graph))
  route_is_walk(graph, model, b.rest(graph))
  routes_differ(graph, model, a.rest(graph), b.rest(graph))
  same_edge(graph, model, a.from, b.from)
}

proof fn same_edge(graph: Graph, model: Model, a: Int, b: Int) {
  require graph.is_sound(model), 0 < a < graph.edges.size, 0 < b < graph.edges.size
  require graph.leaves(graph.edges[a], graph.node(graph.edges[b].previous), graph.edges[b].letter)
  claim a == b
}

// The route that ends in the edge `at`, and before that is this one.
spec fn Route.into(self, graph: Graph, at: Int) -> Route {
  Route {
    from: at,
    turns: if previous(graph, at) == @from { @turns } else { [Turn { at, via: @from }] + @turns },
  }
}

proof fn steps_on(graph: Graph, model: Model, route: Route, at: Int) {
  require graph.is_sound(model), route.is_legal(graph, model), 0 < at < graph.edges.size
  require graph.node(graph.edges[at].previous) == graph.node(route.from)
  require through(graph, model, route.from, at) < impossible

  spec longer = route.into(graph, at)
  claim longer.is_legal(graph, model) and longer.rest(graph) == route
  claim 0 <= graph.node(route.from).depth < graph.node(at).depth
}

// The route that spells some letters, if there is one.
spec fn route_for(graph: Graph, spelling: [u8]) -> Route {
  letter = spelling.last() else return Route { from: root, turns: [] }
  start = route_for(graph, spelling[..spelling.size - 1])
  start.into(graph, edge_from(graph, start.from, letter))
}

spec fn edge_from(graph: Graph, from: Int, letter: Int) -> Int {
  opaque

  claim if any id in 1..graph.edges.size {
    graph.leaves(graph.edges[id], graph.node(from), letter)
  } {
    0 < result < graph.edges.size and graph.leaves(graph.edges[result], graph.node(from), letter)
  }

  for id in 1..graph.edges.size {
    if graph.leaves(graph.edges[id], graph.node(from), letter) { return id }
  }

  0
}

proof fn start_has_route(
  graph: Graph,
  model: Model,
  bounds: Bounds,
  cut: Int,
  spelling: [u8],
  done: Int,
) {
  require graph.is_sound(model), graph.is_whole(model, bounds, cut)
  require bounds.are_for(model, graph.bits),
    fills(graph, model, spelling),
    0 <= done <= spelling.size
  require text_cost(graph, model, spelling) < cut <= impossible
  decreases done

  spec route = route_for(graph, spelling[..done])
  claim route.is_legal(graph, model)
  claim graph.node(route.from).depth
    == if 0 < done == spelling.size { graph.last_depth() } else { done }
  claim route.spelling(graph) == spelling[..done]

  if done == 0 { return }

  spec start = route_for(graph, spelling[..done - 1])
  spec letter = spelling[done - 1]
  spec at = edge_from(graph, start.from, letter)
  start_has_route(graph, model, bounds, cut, spelling, done - 1)
  route_is_walk(graph, model, start)
  spec most = if done == spelling.size { 0 } else { graph.last_depth() - done }
  bound_holds(bounds, model, graph.bits, spelling, done, fewest_left(graph.header, most), most)
  prove walk(model, graph.bits, spelling[..done])
    == walk(model, graph.bits, spelling[..done - 1]).then(model, graph.bits, letter)
  prove graph.estimate(model, bounds, start.from, letter, done == spelling.size) < cut
  steps_on(graph, model, start, at)
  about_edge(graph, model, at)
  same_place(graph, model, start.from, graph.edges[at].previous)
}

internal spec fn whole_route_for(trellis: Trellis, spelling: [u8]) -> Route {
  route_for(trellis.graph(), spelling).into(trellis.graph(), trellis.last else root)
}

// Every whole text that's cheaper than a trellis's cheapest cut has a route through it.
internal proof fn text_has_route(trellis: Trellis, model: Model, bounds: Bounds, spelling: [u8]) {
  spec graph = trellis.graph()

  require trellis.is_sound(model),
    trellis.is_closed(model, bounds),
    bounds.are_for(model, graph.bits)
  require graph.last_depth() <= graph.bits.size
  require fills(graph, model, spelling), text_cost(graph, model, spelling) < trellis.cheapest_cut

  spec route = whole_route_for(trellis, spelling)
  claim trellis.last is some(last) and route.from == last
  claim route.is_legal(graph, model) and route.spelling(graph) == spelling

  spec letters = route_for(graph, spelling)
  bound_holds(bounds, model, graph.bits, spelling, 0, graph.header.count.lowest, graph.last_depth())
  start_has_route(graph, model, bounds, trellis.cheapest_cut, spelling, spelling.size)
  about_edge(graph, model, letters.from)
  if trellis.last is some(last) {
    about_edge(graph, model, last)
    about_edge(graph, model, graph.edges[last].previous)
    steps_on(graph, model, letters, last)
  }
}
