// Why each list has all of its edge's detours, in order.
part of detours

internal spec fn Detour.turn(self) -> Turn { Turn { at: @at, via: @via } }

// The longest message and the most edges that there's room for.
internal spec fn Detours.max_bits(self) -> Int { @effects.size }
internal spec fn Detours.max_edges(self) -> Int { @notes.size }

internal spec fn Detours.is_valid(self, model: Model, graph: Graph) -> Bool {
  opaque

  claim if result {
    graph.is_sound(model) and 1 <= @size <= @all.size and @tails.size == @size
  }

  graph.is_sound(model)
    and 1 <= @size <= @all.size
    and @tails.size == @size
    and @has_path_effects(model, graph, graph.edges.size)
    and @all[direct].next == end_of_list
    and (every id in 1..@size {
      @all[id].is_right(model, graph)
        and @all[id].is_listed(model, graph, @tails[id])
        and @is_link(model, graph, @all[id].next, @tails[id], @all[id].turn())
    })
    and graph.edges.size <= @notes.size
    and every at in 0..graph.edges.size {
      @is_link(model, graph, @notes[at].first, at, none) and @notes[at].is_right(model, graph, at)
    }
}

spec fn Detours.has_effects(self, model: Model, graph: Graph) -> Bool {
  graph.bits.size <= @effects.size and every i in 0..graph.bits.size {
    @effects[i] == model.codebook.checksum.effect(graph.bits.size - 1 - i)
  }
}

// Whether the first `count` edges have the effects of their cheapest paths.
spec fn Detours.has_path_effects(self, model: Model, graph: Graph, count: Int) -> Bool {
  count <= @path_effects.size
    and every id in 0..count { @path_effects[id] == path_effect(graph, model, id) }
}

internal spec fn Detour.is_right(self, model: Model, graph: Graph) -> Bool {
  @extra == @turn().extra(graph, model) and @effect == @turn().effect(graph, model)
}

// Whether it's in the list for `tail`, and has its true cost.
spec fn Detour.is_listed(self, model: Model, graph: Graph, tail: Int) -> Bool {
  @turn().is_open(graph, model, tail) and @extra == @turn().extra(graph, model)
}

// Whether its stretch ends on the path back from `at`, and has no cheaper detour than it says.
spec fn Note.is_right(self, model: Model, graph: Graph, at: Int) -> Bool {
  (@reach == 0 or @reach == at or passes(graph, at, at - @reach))
    and is_least(model, graph, at, @reach, @least.cost())
}

spec fn is_least(model: Model, graph: Graph, at: Int, reach: Int, extra: Int) -> Bool {
  opaque

  every turn: Turn {
    if turn.is_open(graph, model, at) and (turn.at == at or turn.at > at - reach) {
      extra <= turn.extra(graph, model)
    }
  }
}

// Whether a turn is in the list for `tail`, and later than `after`.
internal spec fn is_later(model: Model, graph: Graph, tail: Int, after: Turn?, turn: Turn) -> Bool {
  turn.is_open(graph, model, tail)
    and if after is some(earlier) { earlier.comes_before(graph, model, turn) }
}

// Whether it's the first such turn, or there are none.
internal spec fn is_next(model: Model, graph: Graph, tail: Int, after: Turn?, next: Turn?) -> Bool {
  opaque

  (if next is some(turn) { is_later(model, graph, tail, after, turn) }) and every other: Turn {
    if is_later(model, graph, tail, after, other) {
      next is some(turn) and not other.comes_before(graph, model, turn)
    }
  }
}

spec fn Detours.is_link(
  self,
  model: Model,
  graph: Graph,
  link: DetourId,
  tail: Int,
  after: Turn?,
) -> Bool {
  link == not_found_yet or @answers(model, graph, lookup_of(link), tail, after)
}

// Whether a lookup is right about what comes after a turn, in the list for `tail`.
internal spec fn Detours.answers(
  self,
  model: Model,
  graph: Graph,
  lookup: Lookup,
  tail: Int,
  after: Turn?,
) -> Bool {
  match lookup {
    :found(id) => {
      0 < id < min(@all.size, @tails.size)
        and @tails[id] == tail
        and is_next(model, graph, tail, after, @all[id].turn())
    }
    :no_more => is_next(model, graph, tail, after, none)
    :no_room(extra) => every turn: Turn {
      if is_later(model, graph, tail, after, turn) { extra <= turn.extra(graph, model) }
    }
  }
}

// Whether it still has all the detours that `was` had, and the same room.
internal spec fn Detours.keeps(self, was: Detours) -> Bool {
  @all.size == was.all.size
    and @notes.size == was.notes.size
    and @effects.size == was.effects.size
    and was.tails.size <= @tails.size <= @all.size
    and every id in 0..was.tails.size {
      @tails[id] == was.tails[id] and @all[id] == Detour { ..was.all[id], next: @all[id].next }
    }
}

internal proof fn about_detour(detours: Detours, model: Model, graph: Graph, id: Int) {
  require detours.is_valid(model, graph), 0 < id < detours.tails.size
  claim detours.all[id].is_right(model, graph)
}

// Whether `best` is the first turn so far. Its extra cost is `too_dear` if there's been none.
spec fn is_best(
  model: Model,
  graph: Graph,
  tail: Int,
  after: Turn?,
  too_dear: Int,
  best: Detour,
  at: Int,
  from: Int,
  to: Int,
) -> Bool {
  ((best.extra == too_dear and best.at == tail and best.via == root)
      or (best.extra < too_dear
        and is_later(model, graph, tail, after, best.turn())
        and best.extra == best.turn().extra(graph, model)))
    and every turn: Turn {
      is_seen = turn.at > at or (turn.at == at and is_between(from, to, turn.via))
      is_wanted = is_later(model, graph, tail, after, turn) and turn.extra(graph, model) < too_dear
      if is_seen and is_wanted {
        best.extra < too_dear and not turn.comes_before(graph, model, best.turn())
      }
    }
}

// Whether a walk round a ring, from one edge to another, has passed this one.
spec fn is_between(from: Int, to: Int, id: Int) -> Bool {
  if to < from { to < id < from } else { id < from or id > to }
}

// A path goes through nothing between an edge and its `previous`.
proof fn passes_on(graph: Graph, tail: Int, at: Int) {
  require passes(graph, tail, at)
  decreases max(tail, 0)
  claim previous(graph, at) == 0 or passes(graph, tail, previous(graph, at))
  claim every id in previous(graph, at) + 1..at { not passes(graph, tail, id) }

  if tail != at { passes_on(graph, previous(graph, tail), at) }
}

// Once a path has come to an edge, it goes on as that edge's own path does.
proof fn same_path(graph: Graph, tail: Int, at: Int) {
  require passes(graph, tail, at)
  decreases max(tail, 0)
  claim every id: Int {
    passes(graph, at, id) == (id <= at and passes(graph, tail, id))
  }

  if tail != at { same_path(graph, previous(graph, tail), at) }
}

// Nothing between `tail` and a turn can come between that turn and one that adds no more.
proof fn tie_is_next(model: Model, graph: Graph, tail: Int, last: Turn, tie: Turn) {
  require passes(graph, tail, last.at), is_next(model, graph, last.at, last, tie)
  require tie.extra(graph, model) <= last.extra(graph, model)
  claim is_next(model, graph, tail, last, tie) and tie.is_open(graph, model, tail)

  // From `last` on, the two lists have the same turns.
  same_path(graph, tail, last.at)
}

// The 0s between two 1s have no effect.
proof fn skips_zeros(kind: Checksum, bits: [Bool], room: Int, from: Int, to: Int) {
  require 0 <= from <= to <= bits.size
  require every i in from..to { not bits[i] }
  decreases to
  claim kind.effect_of(bits[..to], room) == kind.effect_of(bits[..from], room)

  if from < to { skips_zeros(kind, bits, room, from, to - 1) }
}

spec fn is_set(word: u64, i: Int) -> Bool { 0 <= i < 64 and ((word >> i) & 1) == 1 }

proof fn lowest_one(word: u64) {
  require word != 0

  spec lowest = word.trailing_zeros()
  claim 0 <= lowest < 64 and is_set(word, lowest)
  claim every i in 0..64 {
    if i < lowest { not is_set(word, i) }
  }

  claim every i in 0..64 {
    is_set(word & (word - 1), i) == (i > lowest and is_set(word, i))
  }
}
