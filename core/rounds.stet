// The rounds of a search. Each builds a trellis and collects the readings from its paths.
// `Workspace.run` says which rounds there are, and when each runs.
import ./bounds { Bounds }
import ./detours { Detours }
import ./layout { Layout }
import ./model { Model, impossible }
import ./paths { Paths }
import ./reading { reading_of }
import ./received { BitCount }
import ./search { Search, nothing_is_below_bound }
import ./trellis { Goal, Trellis, no_limit }
import ./unpack { unpack, unpack_memory }

// The first round looks at paths that cost up to this much more than the bound on the best one.
const first_slack = 64

// If a frame's checksum was lost, any path is a reading, so it needs far fewer of them.
const least_slack = 4

// All the memory that a search uses. Each round starts afresh in it.
internal type Workspace {
  internal readonly bounds: Bounds,
  trellis: Trellis,
  paths: Paths,

  // Room for the letters that the bits spell as they arrived.
  unpacked: List<u8>,
}
  claim @trellis.max_bits() == @bounds.max_bits() and @trellis.edges.size >= @bounds.max_bits() + 3
  claim @paths.suits(@trellis.edges.size, @bounds.max_bits())
  claim @unpacked.size == @bounds.max_bits() <= 0xffff

// What one round looks at. The two limits are the most that a path may cost, to be in the trellis
// and to be listed. See `Goal` and `Paths` for the rest.
data Round {
  trellis_limit: Int,
  path_limit: Int,
  may_drop: Bool = false,
  lists_all_held: Bool = false,
}

// Why the usual rounds stopped.
type Stop =
  | finished
  | trellis_full
  // The list of paths was full, and this is the least that a lost reading could cost.
  | paths_lost(Int)
  // The same, in a round that the margin had narrowed. The second number is its limit without that.
  | narrowed_paths_lost(Int, Int)

internal fn Workspace.new(model: Model, max_bits: BitCount, layout: Layout) -> Workspace {
  proved require layout.is_enough_for(max_bits)
  claim never panics
  claim terminates
  claim result.bounds.suits(model) and result.bounds.max_bits() == max_bits

  Workspace {
    bounds: Bounds.new(model, max_bits),
    trellis: Trellis.new(layout.edges, max_bits),
    paths: Paths.new(Detours.new(layout.detours, layout.edges, max_bits), layout.paths),
    unpacked: List.filled(unpack_memory(max_bits), u8(0)),
  }
}

// Finds the readings. If paths had to be dropped, it returns the least that they could cost.
internal fn Workspace.run(edit self, model: Model, edit search: Search) -> Int? {
  proved require @bounds.suits(model)
  proved require search.bits.size <= @bounds.max_bits() and search.readings.is_empty()
  proved require search.header.count.highest <= search.bits.size
  claim never panics
  claim terminates
  claim @bounds.suits(model) and @bounds.max_bits() == old @bounds.max_bits()
  claim search.continues(old search)
  claim search.is_right(model) and search.has_all_but(model, result)
  claim result is none or search.has_undamaged(model)

  // A warning never casts doubt on what an earlier round has settled.
  claim if result is some(lost) { lost >= search.settled }

  if search.wanted == 0 { return none }

  @bounds.fill(model, search.bits)

  // Most searches need only the usual rounds. One that runs short of memory there may try one more.
  var lost = match @run_usual_rounds(model, edit search) {
    :finished => none
    :trellis_full => @run_thinned_round(model, edit search)
    :paths_lost(cost) => some(cost)
    :narrowed_paths_lost(cost, limit) => {
      @repeat_round(model, edit search, Round.unnarrowed(search, limit), cost)
    }
  }

  // If it still has to warn, it adds the texts that it can find without more room.
  if lost is some(cost) and may_lack_held_texts(search, cost) {
    lost = @repeat_round(model, edit search, Round.for_held_texts(search), cost)
  }

  if lost is some(cost) { @add_undamaged(model, edit search, proof_only(cost)) }
  lost
}

// Keeps the most promising edges that fit, when there's no room for all that are needed. It has no
// limit but the ceiling, so a held path that passes that is of no use.
fn Round.thinned(search: Search) -> Round {
  Round { trellis_limit: search.ceiling(), path_limit: search.ceiling(), may_drop: true }
}

// A trellis that a margin has narrowed lists ties in another order, which can take more room. On
// the one that it would have with no margin, a round stores only paths that such a call would, so
// it can't lose any unless that call does.
fn Round.unnarrowed(search: Search, usual_limit: Int) -> Round {
  Round { trellis_limit: usual_limit, path_limit: search.ceiling() }
}

// Lists the texts that the last finished round saw, but held back for their checksums. That round
// cut nothing that costs less than `settled`, so this limit gives the same paths, and they fit as
// they did then.
fn Round.for_held_texts(search: Search) -> Round {
  proved require search.settled > 0

  Round { trellis_limit: search.settled - 1, path_limit: search.settled - 1, lists_all_held: true }
}

// Nothing is held for a separate header, and a round that got past `settled` before it ran short
// has seen all the held texts again.
fn may_lack_held_texts(search: Search, lost: Int) -> Bool {
  not search.header.checksum.is_certain() and search.settled > 0 and lost <= search.settled
}

// Whether the bounds are filled in for a search that has something to look for.
spec fn Workspace.is_ready(self, model: Model, search: Search) -> Bool {
  @bounds.are_for(model, search.bits)
    and search.wanted > 0
    and search.header.count.highest <= search.bits.size <= @bounds.max_bits()
}

// Raises the limit from round to round, so that an easy message takes little time and memory.
fn Workspace.run_usual_rounds(edit self, model: Model, edit search: Search) -> Stop {
  proved require @is_ready(model, search) and search.readings.is_empty()
  claim never panics
  claim terminates
  claim search.continues(old search) and search.is_right(model)
  claim if result is :finished { search.has_all_but(model, none) }
  claim if result is :trellis_full {
    search.is_settled(model) and search.settled <= search.ceiling()
  }

  claim if result is :paths_lost(lost) | :narrowed_paths_lost(lost, _) {
    search.is_true_warning(model, lost) and lost >= search.settled >= 0
  }

  claim if result is :narrowed_paths_lost(_, limit) { limit <= no_limit }

  header = search.header
  search.settled = header.least() + @bounds.to_finish(0, model.codebook.first, header.letters())
  proof nothing_is_below_bound(search, model, @bounds)
  var slack = Int(header.checksum.certainty()).clamp(least_slack, first_slack)
  while search.settled <= search.ceiling() {
    // It has just the readings that cost less than `settled`, and each round raises that.
    invariant search.is_settled(model)
    invariant search.settled > search.ceiling() or slack <= first_slack + search.settled
    decreases impossible - search.settled

    usual_limit = min(search.settled + slack, no_limit)
    limit = min(usual_limit, search.ceiling())
    round = Round { trellis_limit: limit, path_limit: limit }
    if not @run_round(model, edit search, round) { return :trellis_full }

    // Every path that's been cut costs more than the limit, and so more than any that was lost.
    if @paths.cheapest_lost < impossible {
      lost = search.least_lost(@paths.cheapest_lost) else return :finished
      if limit < usual_limit { return :narrowed_paths_lost(lost, usual_limit) }
      return :paths_lost(lost)
    }

    if search.readings.size == search.wanted { return :finished }

    search.settled = min(@trellis.cheapest_cut, @paths.cheapest_cut)
    slack += slack / 4
  }

  :finished
}

// Returns the least that a dropped path could cost, unless that's above the ceiling.
fn Workspace.run_thinned_round(edit self, model: Model, edit search: Search) -> Int? {
  proved require @is_ready(model, search) and search.is_settled(model)
  proved require search.settled <= search.ceiling()
  claim never panics
  claim terminates
  claim search.continues(old search)
  claim search.is_right(model) and search.has_all_but(model, result)
  claim if result is some(lost) { lost >= search.settled }

  fits = @run_round(model, edit search, Round.thinned(search))
  if not fits { panic("a trellis that may drop paths always fits") }
  search.least_lost(min(@trellis.cheapest_cut, @paths.cheapest_lost))
}

// Runs a round from the start, for a search that has lost paths, and merges in what it finds.
// Returns the warning's number, unless the round has shown that no warning is needed.
fn Workspace.repeat_round(
  edit self,
  model: Model,
  edit search: Search,
  round: Round,
  lost: Int,
) -> Int? {
  proved require @is_ready(model, search)
  proved require search.is_right(model) and search.is_true_warning(model, lost)
  proved require round.trellis_limit <= no_limit and 0 <= round.path_limit <= no_limit
  claim never panics
  claim terminates
  claim search.continues(old search) and search.settled == old search.settled
  claim search.is_right(model) and search.has_all_but(model, result)
  claim result == lost or (result is none and not round.lists_all_held)

  var again = search.restarted(proof_only(model))
  if not @run_round(model, edit again, round) { return lost }

  // A round for held texts only adds readings, and leaves the warning as it is.
  left_out = min(@trellis.cheapest_cut, min(@paths.cheapest_cut, @paths.cheapest_lost))
  if not round.lists_all_held and again.least_lost(left_out) is none {
    search.readings = take again.readings
    return none
  }

  search.merge(take again.readings, proof_only(model), proof_only(lost))
  lost
}

// Builds a round's trellis and collects its readings, or returns false if the trellis won't fit.
fn Workspace.run_round(edit self, model: Model, edit search: Search, round: Round) -> Bool {
  proved require @is_ready(model, search) and search.is_settled(model)
  proved require round.trellis_limit <= no_limit
  proved require search.settled <= round.path_limit <= search.ceiling()
  claim never panics
  claim terminates
  claim search.continues(old search) and search.settled == old search.settled
  claim result or (not round.may_drop and search.readings == old search.readings)
  claim if result {
    search.has_collected(model, @trellis, @paths, round.path_limit)
      and @paths.lists_all_held == round.lists_all_held
      and (round.may_drop or @trellis.cheapest_cut > round.trellis_limit)
  }

  goal = Goal {
    bits: search.bits,
    header: search.header,
    limit: round.trellis_limit,
    may_drop: round.may_drop,
  }

  if not @trellis.build(model, @bounds, goal) { return false }
  search.collect(
    model,
    @trellis,
    edit @paths,
    round.path_limit,
    round.lists_all_held,
    proof_only(@bounds),
  )
  true
}

// Adds the text that the bits spell as they arrived, if any, since a search that ran short may
// have dropped it.
fn Workspace.add_undamaged(edit self, model: Model, edit search: Search, lost: ProofOnly<Int>) {
  proved require search.bits.size <= @bounds.max_bits()
  proved require search.is_right(model) and search.is_true_warning(model, lost)
  claim never panics
  claim terminates
  claim search.continues(old search) and search.settled == old search.settled
  claim search.is_right(model) and search.is_true_warning(model, lost)
  claim search.has_undamaged(model)

  header = unpack(model.codebook, search.bits, edit @unpacked) else return
  if not search.header.permits(header) { return }

  reading = reading_of(model, search.header, search.bits, @unpacked[..header.letter_count])
  search.merge([reading], proof_only(model), lost)
}
