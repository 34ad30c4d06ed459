// The rounds of a search, and the memory that they work in.
import ./bounds { Bounds }
import ./detours { Detours }
import ./layout { Layout }
import ./model { Model, impossible }
import ./paths { Paths }
import ./reading { reading_of }
import ./received { BitCount }
import ./search { Search, nothing_is_below_bound }
import ./trellis { Goal, Trellis, no_limit }
import ./unpack { unpack, unpack_memory }

// The first round looks at paths that cost up to this much more than the bound on the best one.
const first_slack = 64

// If a frame's checksum was lost, any path is a reading, so it needs far fewer of them.
const least_slack = 4

// All the memory that a search uses. Each round starts afresh in it.
internal type Workspace {
  internal readonly bounds: Bounds,
  trellis: Trellis,
  paths: Paths,

  // Room for the letters that the bits spell as they arrived.
  unpacked: List<u8>,
}
  claim @trellis.max_bits() == @bounds.max_bits() and @trellis.edges.size >= @bounds.max_bits() + 3
  claim @paths.suits(@trellis.edges.size, @bounds.max_bits())
  claim @unpacked.size == @bounds.max_bits() <= 0xffff

internal fn Workspace.new(model: Model, max_bits: BitCount, layout: Layout) -> Workspace {
  proved require layout.is_enough_for(max_bits)
  claim never panics
  claim terminates
  claim result.bounds.suits(model) and result.bounds.max_bits() == max_bits

  Workspace {
    bounds: Bounds.new(model, max_bits),
    trellis: Trellis.new(layout.edges, max_bits),
    paths: Paths.new(Detours.new(layout.detours, layout.edges, max_bits), layout.paths),
    unpacked: List.filled(unpack_memory(max_bits), u8(0)),
  }
}

// Finds the readings. If paths had to be dropped, it returns the least that they could cost.
internal fn Workspace.run(edit self, model: Model, edit search: Search) -> Int? {
  proved require @bounds.suits(model)
  proved require search.bits.size <= @bounds.max_bits() and search.readings.is_empty()
  proved require search.header.count.highest <= search.bits.size
  claim never panics
  claim terminates
  claim @bounds.suits(model) and @bounds.max_bits() == old @bounds.max_bits()
  claim search.continues(old search)
  claim search.is_right(model) and search.has_all_but(model, result)
  claim result is none or search.has_undamaged(model)

  // A warning never casts doubt on what an earlier round has settled.
  claim if result is some(lost) { lost >= search.settled }

  if search.wanted == 0 { return none }

  @bounds.fill(model, search.bits)
  lost = try @run_rounds(model, edit search)
  @add_held(model, edit search, lost)
  @add_undamaged(model, edit search, proof_only(lost))
  lost
}

// Adds the texts that the last finished round saw, but held back for their checksums. The round
// that ran short may not have got to them again. Nothing of them is kept, so that round is
// repeated.
fn Workspace.add_held(edit self, model: Model, edit search: Search, lost: Int) {
  proved require @bounds.are_for(model, search.bits) and search.wanted > 0
  proved require search.header.count.highest <= search.bits.size <= @bounds.max_bits()
  proved require search.is_right(model)
    and search.is_true_warning(model, lost)
    and lost >= search.settled
  claim never panics
  claim terminates
  claim search.continues(old search) and search.settled == old search.settled
  claim search.is_right(model) and search.is_true_warning(model, lost)

  // Nothing is held for a separate header, and a round that got further has seen it all again.
  if search.header.checksum.is_certain() or search.settled <= 0 or lost > search.settled { return }

  // That round cut nothing that costs less than `settled`, so this limit gives it the same paths,
  // and they fit as they did then.
  limit = search.settled - 1
  goal = Goal { bits: search.bits, header: search.header, limit }
  if not @trellis.build(model, @bounds, goal) { return }

  var again = search.restarted(proof_only(model))
  again.collect(model, @trellis, edit @paths, limit, proof_only(@bounds), lists_all_held: true)
  search.merge(take again.readings, proof_only(model), proof_only(lost))
}

// Adds the text that the bits spell as they arrived, if any, since a search that ran short may
// have dropped it.
fn Workspace.add_undamaged(edit self, model: Model, edit search: Search, lost: ProofOnly<Int>) {
  proved require search.bits.size <= @bounds.max_bits()
  proved require search.is_right(model) and search.is_true_warning(model, lost)
  claim never panics
  claim terminates
  claim search.continues(old search) and search.settled == old search.settled
  claim search.is_right(model) and search.is_true_warning(model, lost)
  claim search.has_undamaged(model)

  header = unpack(model.codebook, search.bits, edit @unpacked) else return
  if not search.header.permits(header) { return }

  reading = reading_of(model, search.header, search.bits, @unpacked[..header.letter_count])
  search.merge([reading], proof_only(model), lost)
}

// Searches in rounds, each with a higher limit on the cost, so that an easy message takes little
// time and memory. If paths had to be dropped, it returns the least that they could cost.
fn Workspace.run_rounds(edit self, model: Model, edit search: Search) -> Int? {
  proved require @bounds.are_for(model, search.bits) and search.wanted > 0
  proved require search.bits.size <= @bounds.max_bits() and search.readings.is_empty()
  proved require search.header.count.highest <= search.bits.size
  claim never panics
  claim terminates
  claim search.continues(old search)
  claim search.is_right(model) and search.has_all_but(model, result)
  claim if result is some(lost) { lost >= search.settled }

  header = search.header
  search.settled = header.least() + @bounds.to_finish(0, model.codebook.first, header.letters())
  proof nothing_is_below_bound(search, model, @bounds)
  var slack = Int(header.checksum.certainty()).clamp(least_slack, first_slack)
  while search.settled <= search.ceiling() {
    // It has just the readings that cost less than `settled`, and each round raises that.
    invariant search.is_settled(model)
    invariant search.settled > search.ceiling() or slack <= first_slack + search.settled
    decreases impossible - search.settled

    usual_limit = min(search.settled + slack, no_limit)
    limit = min(usual_limit, search.ceiling())
    goal = Goal { bits: search.bits, header, limit }
    if not @trellis.build(model, @bounds, goal) { return @run_last_round(model, edit search, goal) }
    search.collect(model, @trellis, edit @paths, limit, proof_only(@bounds))

    // Every path that's been cut costs more than the limit, and so more than any that was lost.
    if @paths.cheapest_lost < impossible {
      lost = try search.least_lost(@paths.cheapest_lost)
      if limit == usual_limit { return lost }
      return @run_wider_round(model, edit search, Goal { ..goal, limit: usual_limit }, lost)
    }

    if search.readings.size == search.wanted { return none }

    search.settled = min(@trellis.cheapest_cut, @paths.cheapest_cut)
    slack += slack / 4
  }

  none
}

// Repeats a round that lost paths after a margin had narrowed its trellis. That lists ties in
// another order, which can take more room. On the trellis that the round would have with no margin,
// it stores only paths that such a call would, so it can't lose any unless that call does.
fn Workspace.run_wider_round(
  edit self,
  model: Model,
  edit search: Search,
  goal: Goal,
  lost: Int,
) -> Int? {
  proved require @bounds.are_for(model, search.bits) and search.bits.size <= @bounds.max_bits()
  proved require search.is_right(model) and search.is_true_warning(model, lost)
  proved require goal.bits == search.bits and goal.header == search.header and not goal.may_drop
  proved require goal.header.count.highest <= search.bits.size and goal.limit <= no_limit
  proved require search.wanted > 0 and lost >= 0
  claim never panics
  claim terminates
  claim search.continues(old search) and search.settled == old search.settled
  claim search.is_right(model) and search.has_all_but(model, result)
  claim result is none or result == lost

  if not @trellis.build(model, @bounds, goal) { return lost }

  var again = search.restarted(proof_only(model))
  again.collect(model, @trellis, edit @paths, search.ceiling(), proof_only(@bounds))
  left_out = min(@trellis.cheapest_cut, min(@paths.cheapest_cut, @paths.cheapest_lost))
  if again.least_lost(left_out) is none {
    search.readings = take again.readings
    return none
  }

  search.merge(take again.readings, proof_only(model), proof_only(lost))
  lost
}

// Fills the memory with the most promising paths, when there's no room for all that are needed.
// Returns the least that a dropped one could cost, unless that's above the ceiling.
fn Workspace.run_last_round(edit self, model: Model, edit search: Search, goal: Goal) -> Int? {
  proved require @bounds.are_for(model, search.bits) and search.is_settled(model)
  proved require goal.bits == search.bits and goal.header == search.header
  proved require goal.header.count.highest <= search.bits.size
    and search.settled <= search.ceiling()
  claim never panics
  claim terminates
  claim search.continues(old search)
  claim search.is_right(model) and search.has_all_but(model, result)
  claim if result is some(lost) { lost >= search.settled }

  limit = search.ceiling()
  fits = @trellis.build(model, @bounds, Goal { ..goal, limit, may_drop: true })
  if not fits { panic("a trellis that may drop paths always fits") }
  search.collect(model, @trellis, edit @paths, limit, proof_only(@bounds))
  search.least_lost(min(@trellis.cheapest_cut, @paths.cheapest_lost))
}
