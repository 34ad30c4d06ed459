// Lists the whole paths of a trellis, cheapest first, with their checksums.
//
// A path is an earlier path with one more detour, nearer the start than all of that one's. So when
// a path is given out, only two others can newly be next: the one that adds the cheapest detour to
// it, and the one that swaps its own detour for the next in the list. A path takes 20 bytes, and
// isn't spelled out unless it's wanted.
import ./detours { DetourId, Detours, Lookup, direct }
import ./model { Cost, Model, impossible }
import ./queue { Queue, link_bytes }
import ./trellis { EdgeId, Trellis, root }

type PathId = u32

const step_bytes = 12
internal const path_bytes = step_bytes + link_bytes

data Step { parent: PathId, detour: DetourId, checksum: u16 }

internal data Found { id: PathId, cost: Cost, checksum: u16 }

internal type Paths {
  detours: Detours,
  steps: List<Step>,
  size: Size = 0,
  queue: Queue,
  limit: Int = 0,

  // The least costs of the paths that were left out for passing the limit, and for lack of room.
  internal readonly cheapest_cut: Cost = impossible,
  internal readonly cheapest_lost: Cost = impossible,
}

internal fn Paths.new(take detours: Detours, capacity: PathId) -> Paths {
  Paths {
    detours,
    steps: List.filled(capacity, Step { parent: 0, detour: direct, checksum: 0 }),
    queue: Queue.new(capacity),
  }
}

// Starts to list the paths of a trellis that cost no more than `limit`.
internal fn Paths.start(edit self, model: Model, trellis: Trellis, limit: Int) {
  claim never allocates

  @queue.clear()
  @size = 0
  @limit = limit
  @cheapest_cut = impossible
  @cheapest_lost = impossible

  last = trellis.last else return
  @detours.reset(model, trellis, last)
  @offer(:found(direct), Found { id: 0, cost: trellis.edges[last].cost, checksum: 0 })
}

// Returns the cheapest path that hasn't been returned yet, apart from those that were left out.
internal fn Paths.next(edit self, model: Model, trellis: Trellis) -> Found? {
  claim never allocates

  (id, cost) = try @queue.pop()
  step = @steps[id]
  path = Found { id, cost, checksum: step.checksum }
  detour = @detours.all[step.detour]

  parent = Found {
    id: step.parent,
    cost: path.cost - detour.extra,
    checksum: path.checksum ^ detour.effect,
  }

  parent_tail = @detours.all[@steps[step.parent].detour].via
  @offer(@detours.after(model, trellis, parent_tail, step.detour), parent)
  @offer(@detours.first(model, trellis, detour.via), path)
  path
}

// Queues the path that adds a detour to another. If it's left out, so are all that it leads to,
// and none of those is cheaper.
fn Paths.offer(edit self, lookup: Lookup, parent: Found) {
  cost = parent.cost + match lookup {
    :found(id) => @detours.all[id].extra
    :no_room(extra) => extra
    :no_more => return
  }

  if cost > @limit {
    @cheapest_cut = min(@cheapest_cut, cost)
  } else if lookup is :found(detour) and @size < @steps.size {
    checksum = parent.checksum ^ @detours.all[detour].effect
    @steps[@size] = Step { parent: parent.id, detour, checksum }
    @queue.push(u32(@size), cost)
    @size += 1
  } else {
    @cheapest_lost = min(@cheapest_lost, cost)
  }
}

// Returns the numbers of a path's letters.
internal fn Paths.spell(self, trellis: Trellis, path: Found) -> List<u8> {
  // The detours are gathered from the message's start, so the walk back needs the last one first.
  var turns = List<DetourId>(), id = path.id
  while @steps[id].detour != direct {
    turns.push(@steps[id].detour)
    id = @steps[id].parent
  }

  var letters = List<u8>(), at = @detours.all[direct].via
  loop {
    if turns.last() is some(turn) and @detours.all[turn].at == at {
      at = @detours.all[turn].via
      turns.pop()
    } else {
      at = trellis.edges[at].previous
    }

    if at == root { break }
    letters.push(trellis.edges[at].letter)
  }

  letters.reverse()
  letters
}
