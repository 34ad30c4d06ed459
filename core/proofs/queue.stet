// What it means for a queue's links to be right.
part of queue

// The lists are numbered: the buckets, the dearer items, and those that a refill has yet to move.
const dearer_list = bucket_count
const loose_list = bucket_count + 1

// Which list an item is in, and how many come after it there.
spec data Spot { list: Int, height: Int }

internal spec fn Queue.is_valid(self) -> Bool {
  opaque

  @is_linked(no_item)
}

// `loose` is the head of the loose list.
spec fn Queue.is_linked(self, loose: u32) -> Bool {
  @current < bucket_count
    and @spots.size == @links.size
    and (every list in 0..=loose_list {
      @head(list, loose) == no_item or @is_in(@head(list, loose), list)
    })
    and (every item: u32 {
      if @costs.has(item) { @is_placed(item, loose) }
    })
    and every a: u32, b: u32 {
      if @costs.has(a) and @costs.has(b) and a != b { @spots.get(a) != @spots.get(b) }
    }
}

spec fn Queue.is_placed(self, item: u32, loose: u32) -> Bool {
  link = @links.get(item) else return false
  spot = @spots.get(item) else return false
  suits_list = if spot.list < dearer_list {
    spot.list >= @current and link.cost == @base + spot.list
  } else if spot.list == dearer_list {
    link.cost >= @base + bucket_count
  } else {
    spot.list == loose_list and link.cost >= @base
  }

  suits_list
    and @costs.get(item) == link.cost
    and 0 <= spot.height <= @height_of(@head(spot.list, loose))
    and (link.next == no_item or @is_in(link.next, spot.list))
    and @height_of(link.next) == spot.height - 1
}

spec fn Queue.head(self, list: Int, loose: u32) -> u32 {
  @buckets.get(list) else if list == dearer_list { @dearer } else { loose }
}

spec fn Queue.is_in(self, item: u32, list: Int) -> Bool {
  @costs.has(item) and item < @spots.size and @spots[item].list == list
}

spec fn Queue.height_of(self, item: u32) -> Int {
  if item < @spots.size { @spots[item].height } else { -1 }
}

// Whether `after` is `before` with an item put at the head of the list for its cost.
spec fn is_inserted(before: Queue, after: Queue, item: u32, cost: u32) -> Bool {
  list = min(cost - before.base, dearer_list)
  next = before.head(list, no_item)
  item < before.links.size
    and item < before.spots.size
    and list >= 0
    and after.links == before.links.with_item_at(item, Link { cost, next })
    and after.spots
      == before.spots.with_item_at(item, Spot { list, height: before.height_of(next) + 1 })
    and (every other in 0..=dearer_list {
      after.head(other, no_item) == if other == list { item } else { before.head(other, no_item) }
    })
    and identical(after.costs, before.costs)
    and after.base == before.base
    and after.current == before.current
}

proof fn moving_keeps_links(before: Queue, after: Queue, item: u32) {
  require before.is_linked(item), before.current == 0, item < before.links.size
  require is_inserted(before, after, item, before.links[item].cost)

  spec loose = before.links[item].next
  claim after.is_linked(loose)
  claim -1 <= after.height_of(loose) < before.height_of(item)

  prove before.is_in(item, loose_list) and before.is_placed(item, item)

  spec list = min(before.links[item].cost - before.base, dearer_list)
  spec next = before.head(list, item)
  prove next == no_item or (before.is_in(next, list) and before.is_placed(next, item))
  prove every other: u32 {
    if before.costs.has(other) and other != item { after.is_placed(other, loose) }
  }
}
