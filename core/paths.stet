// Lists the whole paths of a trellis, cheapest first, with their checksums.
//
// A path is an earlier path with one more detour, nearer the start than all of that one's. So when
// a path is given out, only two others can newly be next: the one that adds the cheapest detour to
// it, and the one that swaps its own detour for the next in the list. A path takes 20 bytes, and
// isn't spelled out unless it's wanted.
//
// The trellis can't know what a path's checksum will cost. So a path that has to pay extra for its
// checksum is *held*: it goes back in the queue at its total cost, and waits for its turn.
part proofs/paths

import ./detours { DetourId, Detours, Lookup, about_detour, direct, is_later, is_next }
import ./graph { Graph, about_edge }
import ./header { HeaderCosts }
import ./model { Cost, Model, impossible }
import ./queue { Queue, link_bytes }
import ./route { Route, Turn, one_more_turn, steps_back }
import ./trellis { Trellis, no_limit, root }

type PathId = u32

const step_bytes = 12
internal const path_bytes = step_bytes + link_bytes

data Step { parent: PathId, detour: DetourId, checksum: u16, is_held: Bool = false }

internal data Found { id: PathId, cost: Cost, checksum: u16 }

internal type Paths {
  detours: Detours,
  steps: List<Step>,
  size: Size = 0,
  queue: Queue,
  internal readonly limit: Int = 0,

  // Whether a held path is listed even if its total cost passes the limit. That's also done once a
  // path has been lost.
  internal readonly lists_all_held: Bool = false,

  // The least costs of the paths that were left out for passing the limit, and for lack of room.
  internal readonly cheapest_cut: Cost = impossible,
  internal readonly cheapest_lost: Cost = impossible,

  // The route that each step stands for.
  internal readonly routes: ProofOnly<List<Route>> = proof_only([]),
}

internal fn Paths.new(take detours: Detours, capacity: PathId) -> Paths {
  require capacity >= 1
  claim result.suits(detours.max_edges(), detours.max_bits())

  Paths {
    detours,
    steps: List.filled(capacity, Step { parent: 0, detour: direct, checksum: 0 }),
    queue: Queue.new(capacity),
  }
}

// Starts to list the paths of a trellis that cost no more than `limit`.
internal fn Paths.start(
  edit self,
  model: Model,
  trellis: Trellis,
  limit: Int,
  lists_all_held: Bool = false,
) {
  spec graph = trellis.graph()
  proved require @suits(trellis.edges.size, trellis.max_bits()) and trellis.is_sound(model)
  proved require trellis.bits.size <= trellis.max_bits() and limit <= no_limit
  claim never allocates
  claim never panics
  claim terminates
  claim @suits(trellis.edges.size, trellis.max_bits())
    and @is_valid(model, graph)
    and @limit == limit
    and @lists_all_held == lists_all_held
  claim every route: Route {
    if trellis.last is some(last) and route.from == last and route.is_legal(graph, model) {
      @is_pending(model, graph, route) or route.cost(graph, model) >= @horizon()
    }
  }

  @queue.clear()
  @size = 0
  @limit = limit
  @lists_all_held = lists_all_held
  @cheapest_cut = impossible
  @cheapest_lost = impossible
  @routes = proof_only([])

  last = trellis.last else return
  @detours.reset(model, trellis, last)
  spec cheapest = Route { from: last, turns: [] }
  step = Step { parent: 0, detour: direct, checksum: @detours.all[direct].effect }

  prove @is_valid(model, graph)
  @add(model, step, trellis.edges[last].cost, proof_only(graph), proof_only(cheapest))
}

// Stops the list sooner, so that dearer paths take no more time or room. If only those were lost,
// they now count as cut.
internal fn Paths.lower_limit(edit self, model: Model, limit: Int, graph: ProofOnly<Graph>) {
  proved require @is_valid(model, graph) and limit <= @limit
  claim never allocates
  claim never panics
  claim @is_valid(model, graph) and @limit == limit and @is_like(old self, model, graph)

  @limit = limit
  if @cheapest_lost > limit {
    @cheapest_cut = min(@cheapest_cut, @cheapest_lost)
    @cheapest_lost = impossible
  }
}

// Returns the path with the least total cost that hasn't been returned yet, apart from those that
// were left out. Only a held path can pass the limit, as `lists_all_held` says.
internal fn Paths.next(edit self, model: Model, trellis: Trellis, header: HeaderCosts) -> Found? {
  spec graph = trellis.graph()
  proved require @is_valid(model, graph) and header == graph.header
  claim never allocates
  claim never panics
  claim terminates
  claim @is_valid(model, graph) and @continues(old self)
  claim if result is none {
    every route: Route {
      if (old self).is_pending(model, graph, route) { route.total(graph, model) >= @horizon() }
    }
  }

  claim if result is some(path) {
    path.id < @routes.size
      and @most_left() < (old self).most_left()
      and path.cost < impossible
      and @admits(path.cost)
      and @has_given(old self, model, graph, path, @routes[path.id])
  }

  loop {
    invariant @is_valid(model, graph) and @continues(old self) and @follows(old self, model, graph)
    decreases @most_left()

    path = try @pop(model, trellis)
    is_held = @steps[path.id].is_held
    if path.cost > @limit and not (is_held and (@lists_all_held or @cheapest_lost < impossible)) {
      @cheapest_cut = min(@cheapest_cut, path.cost)
      return none
    }

    if is_held { return path }
    @offer_successors(model, trellis, path)
    total = path.cost + header.checksum.extra(path.checksum)
    if total == path.cost { return path }
    if total < impossible { @hold(model, path, total, proof_only(graph)) }
  }
}

// Puts a path back in the queue, in the room that it had.
inline fn Paths.hold(edit self, model: Model, path: Found, total: Cost, graph: ProofOnly<Graph>) {
  proved require @is_valid(model, graph) and @is_path(model, graph, path)
  spec own = (old @routes)[path.id]
  proved require not @is_queued(path.id) and not @steps[path.id].is_held
  proved require not @is_pending(model, graph, own)
  proved require @queue.floor() <= total == own.total(graph, model) and total < impossible
  claim never panics
  claim @is_valid(model, graph) and @continues(old self) and @horizon() == (old self).horizon()
  claim @most_left() == (old self).most_left()
  claim every route: Route {
    @is_pending(model, graph, route) == (route == own or (old self).is_pending(model, graph, route))
  }

  @steps[path.id].is_held = true
  @queue.push(path.id, total)
}

// Queues the two paths that can newly be next, after one that has just left the queue.
inline fn Paths.offer_successors(edit self, model: Model, trellis: Trellis, path: Found) {
  spec graph = trellis.graph()
  proved require @is_valid(model, graph)
    and @is_path(model, graph, path)
    and @queue.floor() == path.cost
  spec own = (old @routes)[path.id]
  proved require every route: Route {
    not (owns(model, graph, own, route) and @is_pending(model, graph, route))
  }

  claim never panics
  claim terminates
  claim @is_valid(model, graph) and @adds_to(old self)
  claim every route: Route {
    @gains(old self, model, graph, route, route != own and owns(model, graph, own, route))
  }

  proof about_step(self, model, graph, path.id)
  prove every route: Route {
    (owns(model, graph, own, route)
        == (route == own
          or lies_after(model, graph, own, none, route)
          or lies_beside(model, graph, own, route)))
      and not (lies_after(model, graph, own, none, route) and lies_beside(model, graph, own, route))
      and if route == own {
        not lies_after(model, graph, own, none, route) and not lies_beside(model, graph, own, route)
      }
  } by {
    owned_splits(model, graph, own, route)
  }

  @offer_beside(model, trellis, path)
  @offer_beyond(model, trellis, path)
}

// Takes the cheapest path from the queue, which leaves what it owned with no owner.
inline fn Paths.pop(edit self, model: Model, trellis: Trellis) -> Found? {
  spec graph = trellis.graph()
  proved require @is_valid(model, graph)
  claim never panics
  claim terminates
  claim @is_valid(model, graph) and @continues(old self) and @horizon() == (old self).horizon()
  claim if result is none {
    every route: Route { not (old self).is_pending(model, graph, route) }
  }

  claim if result is some(path) {
    path.id < @routes.size
      and @is_price(model, graph, path.id, path.cost)
      and path.checksum == @routes[path.id].checksum(graph, model)
      and not @is_queued(path.id)
      and @queue.floor() == path.cost
      and @most_left() < (old self).most_left()
  }

  claim if result is some(path) and path.id < @routes.size {
    every route: Route {
      is_owned = @stands_for(model, graph, path.id, route)
      is_pending = @is_pending(model, graph, route)
      (old self).is_pending(model, graph, route) == (is_owned or is_pending)
        and not (is_owned and is_pending)
        and if is_owned or is_pending { path.cost <= route.total(graph, model) }
    }
  }

  (id, cost) = try @queue.pop()
  prove @has_steps(model, graph) and @has_queue(model, graph)
  prove every route: Route {
    every own in @routes {
      if owns(model, graph, own, route) { own.cost(graph, model) <= route.cost(graph, model) }
    }
  } by {
    owner_is_cheapest(model, graph, own, route)
  }

  Found { id, cost, checksum: @steps[id].checksum }
}

// Offers the path that swaps this one's last detour for the next in the list.
inline fn Paths.offer_beside(edit self, model: Model, trellis: Trellis, path: Found) {
  spec graph = trellis.graph()
  proved require @is_valid(model, graph)
    and @is_path(model, graph, path)
    and @queue.floor() == path.cost
  spec own = (old @routes)[path.id]
  proved require every route: Route {
    not (lies_beside(model, graph, own, route) and @is_pending(model, graph, route))
  }

  claim never panics
  claim terminates
  claim @is_valid(model, graph) and @adds_to(old self)
  claim every route: Route {
    @gains(old self, model, graph, route, lies_beside(model, graph, own, route))
  }

  proof about_step(self, model, graph, path.id)
  step = @steps[path.id]
  if step.detour == direct { return }

  detour = @detours.all[step.detour]
  spec base = @routes[step.parent]
  proof about_step(self, model, graph, step.parent)
  proof about_detour(@detours, model, graph, step.detour)
  proof last_turn(graph, model, base, detour.turn())
  parent = Found {
    id: step.parent,
    cost: path.cost - detour.extra,
    checksum: @steps[step.parent].checksum,
  }

  tail = @detours.all[@steps[step.parent].detour].via
  lookup = @detours.after(model, trellis, tail, step.detour)
  proof stays_valid(old self, self, model, graph)

  @offer(model, lookup, parent, proof_only(graph), proof_only(detour.turn()))
}

// Offers the path that adds the cheapest detour to this one.
inline fn Paths.offer_beyond(edit self, model: Model, trellis: Trellis, path: Found) {
  spec graph = trellis.graph()
  proved require @is_valid(model, graph)
    and @is_path(model, graph, path)
    and @queue.floor() == path.cost
  spec own = (old @routes)[path.id]
  proved require every route: Route {
    not (lies_after(model, graph, own, none, route) and @is_pending(model, graph, route))
  }

  claim never panics
  claim terminates
  claim @is_valid(model, graph) and @adds_to(old self)
  claim every route: Route {
    @gains(old self, model, graph, route, lies_after(model, graph, own, none, route))
  }

  proof about_step(self, model, graph, path.id)
  lookup = @detours.first(model, trellis, @detours.all[@steps[path.id].detour].via)
  proof stays_valid(old self, self, model, graph)
  @offer(model, lookup, path, proof_only(graph), proof_only(none))
}

// Queues the path that adds a detour to another. If it's left out, so are all that it leads to,
// and none of those is cheaper.
fn Paths.offer(
  edit self,
  model: Model,
  lookup: Lookup,
  parent: Found,
  graph: ProofOnly<Graph>,
  after: ProofOnly<Turn?>,
) {
  proved require @is_valid(model, graph) and @is_path(model, graph, parent)
  spec base = (old @routes)[parent.id]
  proved require @detours.answers(model, graph, lookup, base.tail(), after)
  proved require @queue.floor() <= parent.cost + (after?.extra(graph, model) else 0)
  proved require every route: Route {
    not (lies_after(model, graph, base, after, route) and @is_pending(model, graph, route))
  }

  claim never panics
  claim @is_valid(model, graph) and @adds_to(old self)
  claim every route: Route {
    @gains(old self, model, graph, route, lies_after(model, graph, base, after, route))
  }

  proof about_step(self, model, graph, parent.id)
  match lookup {
    :found(id) => {
      detour = @detours.all[id]
      proof about_detour(@detours, model, graph, id)
      prove is_later(model, graph, base.tail(), after, detour.turn())
      proof one_more_turn(graph, model, base, detour.turn())
      prove every route: Route {
        lies_after(model, graph, base, after, route)
          == owns(model, graph, base.then(detour.turn()), route)
      } by {
        next_owns_the_rest(model, graph, base, after, detour.turn(), route)
      }

      step = Step { parent: parent.id, detour: id, checksum: parent.checksum ^ detour.effect }
      @add(model, step, parent.cost + detour.extra, graph, proof_only(base.then(detour.turn())))
    }
    :no_room(extra) => @leave_out(model, parent.cost + extra, graph)
    :no_more => {}
  }
}

// Queues a path, if it's within the limit and there's room.
inline fn Paths.add(
  edit self,
  model: Model,
  step: Step,
  cost: u32,
  graph: ProofOnly<Graph>,
  own: ProofOnly<Route>,
) {
  proved require @is_valid(model, graph) and @detours.is_valid(model, graph)
  proved require @is_step(model, graph, @routes.size, step, own)
  proved require not step.is_held
  proved require @queue.floor() <= cost == own.cost(graph, model)
  proved require every route: Route {
    not (owns(model, graph, own, route) and @is_pending(model, graph, route))
  }

  claim never panics
  claim @is_valid(model, graph) and @adds_to(old self)
  claim every route: Route {
    @gains(old self, model, graph, route, owns(model, graph, own, route))
  }

  if cost > @limit or @size == @steps.size {
    prove every route: Route {
      if owns(model, graph, own, route) { cost <= route.cost(graph, model) }
    } by {
      owner_is_cheapest(model, graph, own, route)
    }

    @leave_out(model, cost, graph)
    return
  }

  @steps[@size] = step
  @queue.push(u32(@size), cost)
  @size += 1
  @routes = proof_only(@routes + [own])
  proof steps_stay(old self, self, model, graph)
  prove every id, price in @queue.costs { @is_price(model, graph, id, price) }
}

inline fn Paths.leave_out(edit self, model: Model, cost: u32, graph: ProofOnly<Graph>) {
  proved require @is_valid(model, graph) and @detours.is_valid(model, graph)
  claim @is_valid(model, graph) and @adds_to(old self) and @horizon() <= cost

  if cost > @limit {
    @cheapest_cut = min(@cheapest_cut, cost)
  } else {
    @cheapest_lost = min(@cheapest_lost, cost)
  }
}

// Returns the numbers of a path's letters.
internal fn Paths.spell(self, model: Model, trellis: Trellis, path: Found) -> List<u8> {
  spec graph = trellis.graph()
  proved require @is_valid(model, graph) and path.id < @routes.size
  spec whole = @routes[path.id]
  claim never panics
  claim terminates
  claim result == whole.spelling(graph)

  var turns = @turns_of(model, path.id, proof_only(graph))
  proof about_step(self, model, graph, path.id)
  spec var rest = whole
  var letters = List<u8>(), at = @detours.all[direct].via
  loop {
    invariant rest.from == at
      and at != root
      and rest.is_legal(graph, model)
      and @lists(turns, rest.turns)
    invariant whole.spelling(graph) == rest.rest(graph).spelling(graph) + letters.reversed()
    invariant letters.size + graph.node(at).depth <= graph.last_depth() + 1
    decreases graph.node(at).depth

    proof steps_back(graph, model, rest)
    proof about_edge(graph, model, at)
    if turns.last() is some(turn) and @detours.all[turn].at == at {
      at = @detours.all[turn].via
      turns.pop()
    } else {
      at = trellis.edges[at].previous
    }

    spec rest = rest.rest(graph)
    proof about_edge(graph, model, at)
    if at == root { break }
    proof steps_back(graph, model, rest)
    prove rest.spelling(graph) == rest.rest(graph).spelling(graph) + [trellis.edges[at].letter]
    letters.push(trellis.edges[at].letter)
  }

  letters.reverse()
  letters
}

// Returns a path's detours from the message's start, so the walk back needs the last one first.
fn Paths.turns_of(self, model: Model, path: PathId, graph: ProofOnly<Graph>) -> List<DetourId> {
  proved require @is_valid(model, graph) and path < @routes.size
  spec whole = @routes[path].turns
  claim never panics
  claim terminates
  claim @lists(result, whole)

  var turns = List<DetourId>(), id = path
  while @steps[id].detour != direct {
    invariant @routes[id].turns == whole[..whole.size - turns.size]
    decreases id

    proof about_step(self, model, graph, id)
    turns.push(@steps[id].detour)
    id = @steps[id].parent
  }

  turns
}
