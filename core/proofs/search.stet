// Why a search has the best readings, as it collects and merges them.
part of search

internal spec fn Search.question(self) -> Question { Question { header: @header, bits: @bits } }

internal spec fn Search.continues(self, was: Search) -> Bool {
  @header == was.header and @bits == was.bits and @wanted == was.wanted and @margin == was.margin
}

spec fn Search.is_for(self, trellis: Trellis) -> Bool {
  trellis.bits == @bits and trellis.header == @header and @header.count.highest <= @bits.size
}

internal spec fn Search.is_right(self, model: Model) -> Bool {
  are_right(model, @question(), @readings, @wanted) and are_within(@readings, @margin)
}

internal spec fn are_right(
  model: Model,
  question: Question,
  readings: [Reading],
  wanted: Int,
) -> Bool {
  opaque

  claim if result { readings.size <= wanted }

  readings.size <= wanted
    and are_in_order(readings)
    and are_different(readings)
    and every reading in readings { reading.answers(model, question) }
}

spec fn Search.lists(self, model: Model, spelling: [u8]) -> Bool {
  is_listed(model, @readings, spelling)
}

spec fn Search.lists_or_outranks(self, model: Model, spelling: [u8]) -> Bool {
  @lists(model, spelling) or is_outranked(@readings, @wanted, @question().cost_as(model, spelling))
}

// Whether it has every reading up to the ceiling, but for those that a warning covers.
internal spec fn Search.has_all_but(self, model: Model, lost: Int?) -> Bool {
  if lost is some(cost) {
    @is_true_warning(model, cost)
  } else {
    @has_all_below(model, @ceiling() + 1)
  }
}

// Whether it would be true to warn with this number.
internal spec fn Search.is_true_warning(self, model: Model, lost: Int) -> Bool {
  lost <= @ceiling() and @has_all_below(model, lost)
}

// Whether there's no need to add a reading, since it's listed, outranked or above the ceiling.
internal spec fn Search.has_no_use_for(self, reading: Reading) -> Bool {
  @readings.any(own => own.text == reading.text)
    or is_outranked(@readings, @wanted, reading.cost)
    or reading.cost > @ceiling()
}

// Whether any text that the bits spell as they arrived is listed, outranked or above the ceiling.
internal spec fn Search.has_undamaged(self, model: Model) -> Bool {
  every spelling: List<u8> {
    if @question().could_be(model, spelling) and packs_to(model.codebook, spelling, @bits) {
      @lists_or_outranks(model, spelling) or @question().cost_as(model, spelling) > @ceiling()
    }
  }
}

// Whether every text that costs less than this is listed or outranked.
spec fn Search.has_all_below(self, model: Model, cost: Int) -> Bool {
  every spelling: List<u8> {
    if @question().could_be(model, spelling) and @question().cost_as(model, spelling) < cost {
      @lists_or_outranks(model, spelling)
    }
  }
}

// A round finds every reading that costs less than this, unless the list is full first.
spec fn Search.reach(self, trellis: Trellis, paths: Paths) -> Int {
  min(max(@settled, min(trellis.cheapest_cut, paths.horizon())), @ceiling() + 1)
}

// Whether it has all that a round with this limit could give it.
internal spec fn Search.has_collected(
  self,
  model: Model,
  trellis: Trellis,
  paths: Paths,
  limit: Int,
) -> Bool {
  @is_right(model)
    and (every reading in @readings { paths.admits(reading.cost) })
    and @has_all_below(model, @reach(trellis, paths))
    and @settled <= paths.limit == min(limit, @ceiling())
    and paths.limit < paths.cheapest_cut
    and (paths.cheapest_lost <= paths.limit or paths.cheapest_lost == impossible)
}

// Between rounds, it has just the readings that cost less than `settled`, up to the ceiling, and
// wants more.
internal spec fn Search.is_settled(self, model: Model) -> Bool {
  @is_right(model)
    and @readings.size < @wanted
    and @has_all_below(model, min(@settled, @ceiling() + 1))
    and every reading in @readings { reading.cost < @settled }
}

// During a round, each reading is either listed, pending or too dear to matter. Those that are
// pending are new, and no cheaper than the ones that are listed.
spec fn Search.is_listing(self, model: Model, trellis: Trellis, paths: Paths) -> Bool {
  opaque

  claim if result {
    @is_right(model) and every reading in @readings { paths.admits(reading.cost) }
  }

  graph = trellis.graph()
  @is_right(model)
    and (every reading in @readings { paths.admits(reading.cost) })
    and (every spelling: List<u8> {
      if @question().could_be(model, spelling) { @awaits(model, trellis, paths, spelling) }
    })
    and every route: Route {
      if paths.is_pending(model, graph, route) and route.total(graph, model) >= @settled {
        @is_before(model, route.spelling(graph), route.total(graph, model))
      }
    }
}

spec fn Search.awaits(self, model: Model, trellis: Trellis, paths: Paths, spelling: [u8]) -> Bool {
  cost = @question().cost_as(model, spelling)
  route = whole_route_for(trellis, spelling)
  @lists(model, spelling)
    or (cost >= @settled
      and (cost >= min(trellis.cheapest_cut, paths.horizon())
        or (paths.is_pending(model, trellis.graph(), route)
          and route.spelling(trellis.graph()) == spelling)))
}

spec fn Search.is_before(self, model: Model, spelling: [u8], cost: Int) -> Bool {
  every reading in @readings {
    reading.cost <= cost and model.codebook.spelling(reading.text) != spelling
  }
}

// What the search's walk says about a text that could have been sent.
proof fn about_text(model: Model, question: Question, spelling: [u8]) {
  require question.could_be(model, spelling), question.bits.size <= 0xffff

  spec end = walk(model, question.bits, spelling)
  spec checksum = model.codebook.checksum.value_for(model.codebook.bits_of(spelling))
  claim end.position == question.bits.size and question.cost_as(model, spelling) < impossible
  claim question.cost_as(model, spelling)
    == end.cost + question.header.cost_for(spelling.size, checksum)

  walk_is_right(model, question.bits, spelling)
  cost_shows_legality(model, spelling)
}

internal proof fn letters_take_bits(model: Model, bits: [Bit]) {
  claim every spelling: List<u8> { spelling.size <= model.codebook.bits_of(spelling).size } by {
    walk_is_right(model, bits, spelling)
  }
}

internal proof fn nothing_is_below_bound(search: Search, model: Model, bounds: Bounds) {
  require bounds.are_for(model, search.bits)

  spec count = search.header.count
  spec bound =
    search.header.least() + bounds.bound(0, model.codebook.first, count.lowest, count.highest)
  claim every spelling: List<u8> {
    if search.question().could_be(model, spelling) {
      search.question().cost_as(model, spelling) >= bound
    }
  } by {
    about_text(model, search.question(), spelling)
    bound_holds(bounds, model, search.bits, spelling, 0, count.lowest, count.highest)
  }
}

proof fn nothing_is_impossible(search: Search, model: Model) {
  require search.bits.size <= 0xffff
  claim every spelling: List<u8> {
    if search.question().could_be(model, spelling) {
      search.question().cost_as(model, spelling) < impossible
    }
  } by {
    about_text(model, search.question(), spelling)
  }
}

// Whether a list of a trellis's paths can be trusted for this search.
spec fn Search.can_use(self, model: Model, trellis: Trellis, paths: Paths) -> Bool {
  @is_for(trellis) and trellis.is_sound(model) and paths.is_valid(model, trellis.graph())
}

// A pending route spells a text that has its cost, and is a reading if that's possible.
proof fn about_route(search: Search, model: Model, trellis: Trellis, paths: Paths, route: Route) {
  spec graph = trellis.graph()

  require search.can_use(model, trellis, paths), paths.is_pending(model, graph, route)

  spec spelling = route.spelling(graph)
  claim search.question().cost_as(model, spelling) == route.total(graph, model)
  claim if route.total(graph, model) < impossible { search.question().could_be(model, spelling) }

  route_is_text(graph, model, route)
  walk_is_right(model, search.bits, spelling)
  cost_shows_legality(model, spelling)
}

proof fn about_path(search: Search, model: Model, trellis: Trellis, paths: Paths, route: Route) {
  spec graph = trellis.graph()

  require search.can_use(model, trellis, paths), paths.is_pending(model, graph, route)
  require search.is_listing(model, trellis, paths)

  spec spelling = route.spelling(graph)
  spec cost = route.total(graph, model)
  claim search.question().cost_as(model, spelling) == cost
  claim if cost < impossible { search.question().could_be(model, spelling) }

  claim if cost >= search.settled { search.is_before(model, spelling, cost) }

  about_route(search, model, trellis, paths, route)
}

proof fn listing_begins(
  search: Search,
  model: Model,
  bounds: Bounds,
  trellis: Trellis,
  paths: Paths,
) {
  spec graph = trellis.graph()

  require search.can_use(model, trellis, paths),
    search.is_settled(model),
    search.settled <= paths.limit <= search.ceiling()
  require trellis.is_closed(model, bounds), bounds.are_for(model, search.bits)
  require every route: Route {
    if trellis.last is some(last) and route.from == last and route.is_legal(graph, model) {
      paths.is_pending(model, graph, route) or route.total(graph, model) >= paths.horizon()
    }
  }

  claim search.is_listing(model, trellis, paths)

  prove every spelling: List<u8> {
    if search.question().could_be(model, spelling) {
      search.awaits(model, trellis, paths, spelling)
    }
  } by {
    about_text(model, search.question(), spelling)
    if search.question().cost_as(model, spelling) < trellis.cheapest_cut {
      text_has_route(trellis, model, bounds, spelling)
      route_is_text(graph, model, whole_route_for(trellis, spelling))
    }
  }

  prove every reading in search.readings { reading.answers(model, search.question()) }
  prove every route: Route {
    if paths.is_pending(model, graph, route) and route.total(graph, model) >= search.settled {
      search.is_before(model, route.spelling(graph), route.total(graph, model))
    }
  } by {
    about_route(search, model, trellis, paths, route)
  }
}

// Taking a path leaves every other reading as well looked after as it was.
proof fn others_still_wait(
  search: Search,
  model: Model,
  trellis: Trellis,
  was: Paths,
  paths: Paths,
  path: Found,
  route: Route,
) {
  spec graph = trellis.graph()

  require search.can_use(model, trellis, was), search.is_listing(model, trellis, was)
  require paths.continues(was), paths.has_given(was, model, graph, path, route)

  claim every spelling: List<u8> {
    if search.question().could_be(model, spelling) {
      search.awaits(model, trellis, paths, spelling)
        or (spelling == route.spelling(graph) and path.cost >= search.settled)
    }
  } by {
    if was.is_pending(model, graph, whole_route_for(trellis, spelling)) {
      about_route(search, model, trellis, was, whole_route_for(trellis, spelling))
    }
  }
}

proof fn listing_skips(
  search: Search,
  model: Model,
  trellis: Trellis,
  was: Paths,
  paths: Paths,
  path: Found,
  route: Route,
) {
  require search.can_use(model, trellis, was), search.is_listing(model, trellis, was)
  require paths.continues(was), paths.has_given(was, model, trellis.graph(), path, route)
  require path.cost < search.settled
  claim search.is_listing(model, trellis, paths)

  others_still_wait(search, model, trellis, was, paths, path, route)
}

proof fn listing_grows(
  before: Search,
  search: Search,
  model: Model,
  trellis: Trellis,
  was: Paths,
  paths: Paths,
  path: Found,
  route: Route,
  reading: Reading,
) {
  spec graph = trellis.graph()

  require before.can_use(model, trellis, was), before.is_listing(model, trellis, was)
  require paths.continues(was), paths.has_given(was, model, graph, path, route)
  require search.continues(before), search.settled == before.settled
  require search.readings == before.readings + [reading], before.readings.size < before.wanted
  require reading.answers(model, search.question())
  require model.codebook.spelling(reading.text) == route.spelling(graph)
  require reading.cost == path.cost, search.settled <= path.cost, paths.admits(path.cost)
  require path.cost <= before.ceiling()

  claim search.is_listing(model, trellis, paths)

  others_still_wait(before, model, trellis, was, paths, path, route)
  prove search.is_right(model)

  prove every other: Route {
    if paths.is_pending(model, graph, other) and other.total(graph, model) >= search.settled {
      search.is_before(model, other.spelling(graph), other.total(graph, model))
    }
  } by {
    pending_is_whole(was, model, graph, other)
    if other.spelling(graph) == route.spelling(graph) { routes_differ(graph, model, other, route) }
  }
}

proof fn listing_narrows(search: Search, model: Model, trellis: Trellis, was: Paths, paths: Paths) {
  require search.is_listing(model, trellis, was), paths.is_like(was, model, trellis.graph())
  require paths.limit == search.ceiling(), paths.limit < no_limit
  claim search.is_listing(model, trellis, paths)
}

// A round ends when no pending path is below the horizon.
proof fn listing_runs_out(
  search: Search,
  model: Model,
  trellis: Trellis,
  was: Paths,
  paths: Paths,
) {
  spec graph = trellis.graph()

  require search.can_use(model, trellis, was), search.is_listing(model, trellis, was)
  require paths.continues(was)
  require every route: Route {
    if was.is_pending(model, graph, route) { route.total(graph, model) >= paths.horizon() }
  }

  spec cut = max(search.settled, min(trellis.cheapest_cut, paths.horizon()))
  claim search.has_all_below(model, cut)

  prove every spelling: List<u8> {
    if search.question().could_be(model, spelling)
        and search.question().cost_as(model, spelling) < cut {
      search.lists(model, spelling)
    }
  } by {
    if not search.lists(model, spelling) {
      about_path(search, model, trellis, was, whole_route_for(trellis, spelling))
    }
  }
}

// Or it ends when the cheapest of them is above the ceiling.
proof fn listing_passes_ceiling(
  search: Search,
  model: Model,
  trellis: Trellis,
  was: Paths,
  paths: Paths,
  path: Found,
  route: Route,
) {
  require search.can_use(model, trellis, was), search.is_listing(model, trellis, was)
  require paths.continues(was), paths.has_given(was, model, trellis.graph(), path, route)
  require path.cost > search.ceiling()
  claim search.has_all_below(model, search.reach(trellis, paths))

  prove every spelling: List<u8> {
    if search.question().could_be(model, spelling)
        and search.question().cost_as(model, spelling) < search.reach(trellis, paths) {
      search.lists(model, spelling)
    }
  } by {
    if not search.lists(model, spelling) {
      about_path(search, model, trellis, was, whole_route_for(trellis, spelling))
    }
  }
}

// Or it ends when the list is full.
proof fn listing_ends(search: Search, model: Model, trellis: Trellis, paths: Paths) {
  require search.can_use(model, trellis, paths), search.is_listing(model, trellis, paths)
  require search.readings.size == search.wanted

  spec cut = max(search.settled, min(trellis.cheapest_cut, paths.horizon()))
  claim search.has_all_below(model, cut)

  prove every spelling: List<u8> {
    if search.question().could_be(model, spelling)
        and search.question().cost_as(model, spelling) < cut {
      search.lists_or_outranks(model, spelling)
    }
  } by {
    if not search.lists(model, spelling) {
      about_path(search, model, trellis, paths, whole_route_for(trellis, spelling))
    }
  }
}

// Whether it has the best of the first `done` of some sorted readings.
spec fn Search.has_best_of(self, model: Model, sorted: [Reading], done: Int) -> Bool {
  @is_right(model) and every i, reading in sorted {
    if i < done { @has_no_use_for(reading) } else { @readings.all(own => own.cost <= reading.cost) }
  }
}

proof fn best_grows(before: Search, search: Search, model: Model, sorted: [Reading], done: Int) {
  require search.continues(before), before.has_best_of(model, sorted, done), 0 <= done < sorted.size

  spec next = sorted[done]
  spec is_added = before.readings.size < before.wanted
    and next.cost <= before.ceiling()
    and not before.readings.any(own => own.text == next.text)

  require next.answers(model, search.question())
  require every i in done..sorted.size { next.cost <= sorted[i].cost }
  require search.readings == if is_added { before.readings + [next] } else { before.readings }

  claim search.has_best_of(model, sorted, done + 1)
}

// A warning is still true once more readings have been merged in.
proof fn warning_stays(before: Search, search: Search, model: Model, lost: Int) {
  require search.continues(before), before.is_right(model), search.is_right(model)
  require before.is_true_warning(model, lost),
    every reading in before.readings { search.has_no_use_for(reading) }
  claim search.is_true_warning(model, lost)

  prove every reading in before.readings + search.readings {
    reading.answers(model, search.question())
  }

  // A new first reading can't be one that the warning vouched for.
  prove lost <= search.ceiling() by {
    if search.readings.first() is some(first) and first.cost < lost {
      prove before.lists_or_outranks(model, model.codebook.spelling(first.text))
      prove starts_by(before.readings, first.cost)
    }
  }

  if before.readings.size == before.wanted and every reading in before.readings {
    search.readings.any(own => own.text == reading.text)
  } {
    prove are_different(before.readings) and search.readings.size <= search.wanted
    pigeonhole(before.readings, reading => reading.text, search.readings.map(own => own.text))
    prove every own in search.readings { before.readings.any(reading => reading.text == own.text) }
  }
}

// A text that's above the ceiling is beyond the margin, and the best text is never that.
internal proof fn search_is_done(search: Search, model: Model, lost: Int?) {
  require search.bits.size <= 0xffff, search.is_right(model), search.has_all_but(model, lost)
  claim if lost is some(least) { not is_beyond(search.readings, search.margin, least) }
  claim every spelling: List<u8> {
    if search.question().could_be(model, spelling) {
      cost = search.question().cost_as(model, spelling)
      is_excused = if lost is some(least) {
        cost >= least
      } else {
        is_beyond(search.readings, search.margin, cost)
      }

      (is_excused or search.lists_or_outranks(model, spelling))
        and (search.wanted == 0
          or starts_by(search.readings, cost)
          or (lost is some(least) and cost >= least))
    }
  }

  nothing_is_impossible(search, model)
}

internal proof fn undamaged_is_placed(search: Search, model: Model, lost: Int?) {
  require search.bits.size <= 0xffff, search.has_all_but(model, lost)
  require lost is none or search.has_undamaged(model)
  claim every spelling: List<u8> {
    if search.question().could_be(model, spelling)
        and packs_to(model.codebook, spelling, search.bits) {
      cost = search.question().cost_as(model, spelling)
      search.lists(model, spelling)
        or is_unwanted(search.readings, search.wanted, search.margin, cost)
    }
  }

  nothing_is_impossible(search, model)
}
