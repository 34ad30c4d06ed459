// One call's question, and how its list of readings grows. core/rounds.stet decides where to look.
part proofs/search

import ./bounds { Bounds, bound_holds }
import ./header { HeaderCosts }
import ./model { Model, impossible }
import ./outcome {
  Margin, are_different, are_in_order, are_within, is_beyond, is_listed, is_outranked, is_unwanted,
  starts_by,
}
import ./paths { Found, Paths, pending_is_whole }
import ./reading { Reading, reading_of }
import ./received { Bit }
import ./route { Route, route_is_text, routes_differ, text_has_route, whole_route_for }
import ./trellis { Trellis, no_limit }
import ./unpack { packs_to }
import ./walk { Question, cost_shows_legality, walk, walk_is_right }

// One call's question, and its answer so far.
internal data Search {
  header: HeaderCosts,
  bits: [Bit],
  wanted: Size,
  margin: Margin?,
  readings: List<Reading> = [],

  // Earlier rounds have looked at every path that costs less than this.
  settled: Int = 0,
}

// Returns the most that the next reading may cost. No text costs more than `no_limit`.
internal fn Search.ceiling(self) -> Int {
  claim result <= no_limit

  margin = @margin else return no_limit
  first = @readings.first() else return no_limit
  min(first.cost.saturating_add(margin), no_limit)
}

// Returns the least that a lost reading could cost, given the cheapest path that this round
// dropped. That may cost less than `settled`, but then an earlier round had it. If it's above the
// ceiling, no reading was lost.
internal fn Search.least_lost(self, cheapest_dropped: Int) -> Int? {
  least = max(@settled, cheapest_dropped)
  if least <= @ceiling() { least } else { none }
}

// Returns the same question, with no answer yet.
internal fn Search.restarted(self, model: ProofOnly<Model>) -> Search {
  proved require @wanted > 0
  claim result.continues(self) and result.is_settled(model)
  claim result.settled == 0 and result.readings.is_empty()

  Search { header: @header, bits: @bits, wanted: @wanted, margin: @margin }
}

// Gives some more readings their places, after a search that ran short. They may be in the list
// already.
internal fn Search.merge(
  edit self,
  take others: List<Reading>,
  model: ProofOnly<Model>,
  lost: ProofOnly<Int>,
) {
  proved require @is_right(model) and @is_true_warning(model, lost)
  proved require every other in others { other.answers(model, @question()) }
  claim never panics
  claim terminates
  claim @continues(old self) and @settled == old @settled
  claim @is_right(model) and @is_true_warning(model, lost)
  claim every other in old others { @has_no_use_for(other) }

  var all = replace(edit @readings, []), texts = Set<Text>()
  all.append(others)
  all.sort_by(reading => reading.cost)
  spec sorted = all
  prove every reading in sorted { reading.answers(model, @question()) }
  for done, reading in take all {
    invariant @continues(old self) and @settled == old @settled
    invariant @has_best_of(model, sorted, done)
    invariant every text: Text { texts.has(text) == @readings.any(own => own.text == text) }

    spec before = self
    has_room = @readings.size < @wanted and reading.cost <= @ceiling()
    if has_room and texts.add(reading.text) { @readings.push(reading) }
    proof best_grows(before, self, model, sorted, done)
  }

  prove every reading in sorted { @has_no_use_for(reading) }
  proof warning_stays(old self, self, model, lost)
}

// Adds the trellis's readings that earlier rounds didn't reach, until there are enough.
internal fn Search.collect(
  edit self,
  model: Model,
  trellis: Trellis,
  edit paths: Paths,
  limit: Int,
  lists_all_held: Bool,
  bounds: ProofOnly<Bounds>,
) {
  proved require bounds.are_for(model, @bits) and @is_settled(model)
  proved require trellis.is_sound(model) and trellis.is_closed(model, bounds) and @is_for(trellis)
  proved require paths.suits(trellis.edges.size, trellis.max_bits())
    and @bits.size <= trellis.max_bits()
  proved require @settled <= limit <= @ceiling()
  claim never panics
  claim terminates
  claim paths.suits(trellis.edges.size, trellis.max_bits())
  claim @continues(old self) and @settled == old @settled
  claim @has_collected(model, trellis, paths, limit) and paths.lists_all_held == lists_all_held

  paths.start(model, trellis, limit, lists_all_held)
  proof listing_begins(self, model, bounds, trellis, paths)
  while @readings.size < @wanted {
    // Each reading is either listed, still to come from the paths, or too dear to matter.
    invariant @is_listing(model, trellis, paths)

    // The paths' limit follows the ceiling down, but never below what's settled.
    invariant @settled <= paths.limit == min(limit, @ceiling())
    decreases paths.most_left()

    spec before = self
    spec was = paths
    path = paths.next(model, trellis, @header) else {
      proof listing_runs_out(self, model, trellis, was, paths)
      return
    }

    spec route = paths.routes[path.id]
    proof about_path(self, model, trellis, was, route)
    if path.cost < @settled {
      proof listing_skips(self, model, trellis, was, paths, path, route)
      continue
    }

    if path.cost > @ceiling() {
      proof listing_passes_ceiling(self, model, trellis, was, paths, path, route)
      return
    }

    reading = reading_of(model, @header, @bits, paths.spell(model, trellis, path))
    if reading.cost != path.cost { panic("the search prices a path as its reading is priced") }
    if @readings.last() is some(last) and last.cost > reading.cost {
      panic("the search lists paths cheapest first")
    }

    @readings.push(reading)
    proof listing_grows(
      before,
      self,
      model,
      trellis,
      was,
      paths,
      path,
      route,
      @readings[before.readings.size],
    )

    // The first reading sets the ceiling.
    if @ceiling() < paths.limit {
      spec wider = paths
      paths.lower_limit(model, @ceiling(), proof_only(trellis.graph()))
      proof listing_narrows(self, model, trellis, wider, paths)
    }
  }

  proof listing_ends(self, model, trellis, paths)
}
