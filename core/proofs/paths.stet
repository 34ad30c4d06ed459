// Why every path is listed once, in order.
//
// Each queued path *owns* itself and all the paths that it leads to. No path has two owners, and
// one that has an owner is *pending*. Taking a path from the queue hands what it owned to two new
// ones. A path that's held has done that already, and so stands for itself alone.
part of paths

// Whether there's room to list the paths of a trellis of this size.
internal spec fn Paths.suits(self, max_edges: Int, max_bits: Int) -> Bool {
  @detours.max_edges() == max_edges
    and @detours.max_bits() == max_bits
    and 1 <= @steps.size == @queue.capacity()
}

spec fn Paths.has_same_room(self, was: Paths) -> Bool {
  @detours.max_edges() == was.detours.max_edges()
    and @detours.max_bits() == was.detours.max_bits()
    and @steps.size == was.steps.size
    and @queue.capacity() == was.queue.capacity()
}

// Whether it has only gone further with the same list.
internal spec fn Paths.continues(self, was: Paths) -> Bool {
  @has_same_room(was)
    and @limit == was.limit
    and @lists_all_held == was.lists_all_held
    and @cheapest_cut <= was.cheapest_cut
    and @cheapest_lost <= was.cheapest_lost
}

// Whether it's as far through the same list, though its limit may differ.
internal spec fn Paths.is_like(self, was: Paths, model: Model, graph: Graph) -> Bool {
  @has_same_room(was)
    and @lists_all_held == was.lists_all_held
    and @horizon() == was.horizon()
    and @most_left() == was.most_left()
    and every route: Route {
      @is_pending(model, graph, route) == was.is_pending(model, graph, route)
    }
}

// No path that has been left out costs less than this.
internal spec fn Paths.horizon(self) -> Int { min(@cheapest_cut, @cheapest_lost) }

// Whether a path that costs this much may be listed.
internal spec fn Paths.admits(self, cost: Int) -> Bool {
  cost <= @limit or @lists_all_held or @cheapest_lost < impossible
}

// At most this many more paths can leave the queue. Each may do so again after it's held.
internal spec fn Paths.most_left(self) -> Int {
  used = min(@size, @steps.size)
  2 * (@steps.size - used) + @queue.costs.size() + @steps[..used].count(step => not step.is_held)
}

internal spec fn Paths.is_valid(self, model: Model, graph: Graph) -> Bool {
  opaque

  claim if result {
    @limit < @cheapest_cut and (@cheapest_lost <= @limit or @cheapest_lost == impossible)
  }

  @has_queue(model, graph)
    and (@size == 0 or @detours.is_valid(model, graph))
    and @has_steps(model, graph)
}

spec fn Paths.has_queue(self, model: Model, graph: Graph) -> Bool {
  @queue.is_valid()
    and @routes.size == @size
    and @size <= @steps.size
    and @steps.size == @queue.capacity()
    and @limit < @cheapest_cut
    and (@cheapest_lost <= @limit or @cheapest_lost == impossible)
    and (every id, cost in @queue.costs { @is_price(model, graph, id, cost) })
    and every a in 0..@size {
      every b in 0..@size {
        if a != b and @is_queued(a) and @is_queued(b) { @are_apart(model, graph, a, b) }
      }
    }
}

// Whether a path belongs in the queue at this cost.
spec fn Paths.is_price(self, model: Model, graph: Graph, id: Int, cost: Int) -> Bool {
  route = @routes.get(id) else return false
  cost < impossible
    and cost == if @is_held(id) { route.total(graph, model) } else { route.cost(graph, model) }
}

spec fn Paths.is_held(self, id: Int) -> Bool { @steps.get(id)?.is_held else false }

spec fn Paths.has_steps(self, model: Model, graph: Graph) -> Bool {
  opaque

  @routes.size <= @steps.size
    and every id, route in @routes { @is_step(model, graph, id, @steps[id], route) }
}

// Whether a step, and those before it, describe this route.
spec fn Paths.is_step(self, model: Model, graph: Graph, id: Int, step: Step, route: Route) -> Bool {
  if not (id <= @routes.size and step.detour < min(@detours.tails.size, @detours.all.size)) {
    return false
  }

  detour = @detours.all[step.detour]
  is_linked = if step.detour == direct {
    step.parent == 0 and route == Route { from: detour.via, turns: [] } and detour.extra == 0
  } else {
    step.parent < id
      and route == @routes[step.parent].then(detour.turn())
      and @detours.tails[step.detour] == @routes[step.parent].tail()
  }

  is_linked
    and route.from == @detours.all[direct].via
    and graph.node(route.from).depth == graph.last_depth() + 1
    and route.is_legal(graph, model)
    and step.checksum == route.checksum(graph, model)
}

spec fn Paths.is_queued(self, id: Int) -> Bool {
  0 <= id <= 0xffff_ffff and @queue.costs.has(u32(id))
}

internal spec fn Paths.is_pending(self, model: Model, graph: Graph, route: Route) -> Bool {
  any id in 0..@routes.size { @is_queued(id) and @stands_for(model, graph, id, route) }
}

spec fn Paths.stands_for(self, model: Model, graph: Graph, id: Int, route: Route) -> Bool {
  own = @routes.get(id) else return false
  owns(model, graph, own, route) and (route == own or not @is_held(id))
}

// Whether `route` has all of `own`'s turns but the last, and then that one or a later one.
spec fn owns(model: Model, graph: Graph, own: Route, route: Route) -> Bool {
  opaque

  claim if result { route.from == own.from and route.is_legal(graph, model) }

  last = own.turns.size - 1
  route.from == own.from
    and route.is_legal(graph, model)
    and (last < 0
      or (route.turns.size > last
        and route.turns[..last] == own.turns[..last]
        and not route.turns[last].comes_before(graph, model, own.turns[last])))
}

spec fn Paths.are_apart(self, model: Model, graph: Graph, a: Int, b: Int) -> Bool {
  every route: Route {
    not (@stands_for(model, graph, a, route) and @stands_for(model, graph, b, route))
  }
}

// Whether `route` has all of `base`'s turns, and then one that's later than `after`.
spec fn lies_after(model: Model, graph: Graph, base: Route, after: Turn?, route: Route) -> Bool {
  opaque

  size = base.turns.size
  route.from == base.from
    and route.is_legal(graph, model)
    and route.turns.size > size
    and route.turns[..size] == base.turns
    and if after is some(turn) { turn.comes_before(graph, model, route.turns[size]) }
}

proof fn next_owns_the_rest(
  model: Model,
  graph: Graph,
  base: Route,
  after: Turn?,
  turn: Turn,
  route: Route,
) {
  require is_next(model, graph, base.tail(), after, turn)
  claim lies_after(model, graph, base, after, route) == owns(model, graph, base.then(turn), route)
}

proof fn owner_is_cheapest(model: Model, graph: Graph, own: Route, route: Route) {
  require owns(model, graph, own, route)
  claim own.cost(graph, model) <= route.cost(graph, model)

  spec last = own.turns.size - 1
  if last >= 0 {
    prove route.turns == own.turns[..last] + [route.turns[last]] + route.turns[last + 1..]
  }
}

// Whether `route` swaps the last of `own`'s turns for a later one.
spec fn lies_beside(model: Model, graph: Graph, own: Route, route: Route) -> Bool {
  last = own.turns.size - 1
  last >= 0
    and lies_after(model, graph, Route { ..own, turns: own.turns[..last] }, own.turns[last], route)
}

// What a path owns is in three parts, which don't overlap.
proof fn owned_splits(model: Model, graph: Graph, own: Route, route: Route) {
  require own.is_legal(graph, model)

  spec is_beyond = lies_after(model, graph, own, none, route)
  spec is_beside = lies_beside(model, graph, own, route)
  claim owns(model, graph, own, route) == (route == own or is_beyond or is_beside)
  claim not (is_beyond and is_beside) and if route == own { not is_beyond and not is_beside }
}

// What a valid list says about one of its paths.
proof fn about_step(paths: Paths, model: Model, graph: Graph, id: Int) {
  require paths.is_valid(model, graph), 0 <= id < paths.routes.size
  claim id < paths.steps.size and paths.detours.is_valid(model, graph)
  claim paths.is_step(model, graph, id, paths.steps[id], paths.routes[id])
  claim paths.detours.all[paths.steps[id].detour].via == paths.routes[id].tail()
  claim 0 <= paths.routes[id].tail() < graph.edges.size
}

// Finding more detours, or adding a right step, leaves the steps right.
proof fn steps_stay(was: Paths, paths: Paths, model: Model, graph: Graph) {
  require was.has_steps(model, graph), paths.detours.keeps(was.detours)
  require was.routes.size <= paths.routes.size <= paths.steps.size,
    was.steps.size == paths.steps.size
  require every id, route in was.routes {
    paths.routes[id] == route
      and paths.steps[id] == Step { ..was.steps[id], is_held: paths.steps[id].is_held }
  }

  require every id in was.routes.size..paths.routes.size {
    id == was.routes.size and was.is_step(model, graph, id, paths.steps[id], paths.routes[id])
  }

  claim paths.has_steps(model, graph)
}

// Whether they're the same but for more detours.
spec fn Paths.has_more_detours(self, was: Paths) -> Bool {
  identical(self, Paths { ..was, detours: @detours }) and @detours.keeps(was.detours)
}

proof fn stays_valid(was: Paths, paths: Paths, model: Model, graph: Graph) {
  require was.is_valid(model, graph),
    paths.has_more_detours(was),
    paths.detours.is_valid(model, graph)
  claim paths.is_valid(model, graph)

  steps_stay(was, paths, model, graph)
}

// Whether it still has the paths that `was` had, and has taken none from the queue.
spec fn Paths.adds_to(self, was: Paths) -> Bool {
  @continues(was)
    and @detours.keeps(was.detours)
    and @queue.floor() == was.queue.floor()
    and @most_left() == was.most_left()
    and was.routes.size <= @routes.size
    and every id, route in was.routes {
      @routes[id] == route
        and @is_held(id) == was.is_held(id)
        and @is_queued(id) == was.is_queued(id)
    }
}

// Whether `route` is pending if it was before, and otherwise only if it was offered. One that was
// offered is only left out if it costs as much as the horizon.
spec fn Paths.gains(
  self,
  was: Paths,
  model: Model,
  graph: Graph,
  route: Route,
  is_offered: Bool,
) -> Bool {
  if was.is_pending(model, graph, route) { return @is_pending(model, graph, route) }
  if @is_pending(model, graph, route) {
    is_offered
  } else {
    not is_offered or route.cost(graph, model) >= @horizon()
  }
}

spec fn Paths.is_path(self, model: Model, graph: Graph, path: Found) -> Bool {
  route = @routes.get(path.id) else return false
  path.cost == route.cost(graph, model) and path.checksum == route.checksum(graph, model)
}

// Whether it has no new pending routes, and those that have gone cost as much as the horizon.
spec fn Paths.follows(self, was: Paths, model: Model, graph: Graph) -> Bool {
  every route: Route {
    if was.is_pending(model, graph, route) {
      @is_pending(model, graph, route) or route.total(graph, model) >= @horizon()
    } else {
      not @is_pending(model, graph, route)
    }
  }
}

// Whether `own` was the cheapest pending route, and is the only one that has gone without a trace.
internal spec fn Paths.has_given(
  self,
  was: Paths,
  model: Model,
  graph: Graph,
  path: Found,
  own: Route,
) -> Bool {
  path.cost == own.total(graph, model)
    and was.is_pending(model, graph, own)
    and not @is_pending(model, graph, own)
    and every route: Route {
      if @is_pending(model, graph, route) {
        was.is_pending(model, graph, route) and path.cost <= route.total(graph, model)
      } else {
        not was.is_pending(model, graph, route)
          or route == own
          or route.total(graph, model) >= @horizon()
      }
    }
}

internal proof fn pending_is_whole(paths: Paths, model: Model, graph: Graph, route: Route) {
  require paths.is_valid(model, graph), paths.is_pending(model, graph, route)
  claim route.is_legal(graph, model) and graph.node(route.from).depth == graph.last_depth() + 1
}

// Whether these are the detours for some turns, in the opposite order.
spec fn Paths.lists(self, ids: [DetourId], turns: [Turn]) -> Bool {
  ids.size == turns.size and every i, id in ids {
    id < @detours.all.size and @detours.all[id].turn() == turns[turns.size - 1 - i]
  }
}

proof fn last_turn(graph: Graph, model: Model, base: Route, turn: Turn) {
  claim base.then(turn).cost(graph, model) == base.cost(graph, model) + turn.extra(graph, model)
  claim base.then(turn).turns[..base.turns.size] == base.turns and base.cost(graph, model) >= 0
}
