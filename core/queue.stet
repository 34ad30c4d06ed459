// A priority queue of numbered items, for costs that never fall below the last one taken out.
//
// There's a bucket for each of the next few costs, so most items go in and come out in constant
// time. Dearer ones wait in one list until the buckets are empty.
part proofs/queue

const bucket_count = 256
const no_item: u32 = 0xffff_ffff

internal const queue_memory = 4 * bucket_count
internal const link_bytes = 8

data Link { cost: u32, next: u32 }

internal type Queue {
  // Each item's cost, and the next item in the same list.
  links: List<Link>,

  // Bucket i has the items that cost base + i, and those before `current` are empty.
  buckets: [u32; bucket_count] = [no_item; bucket_count],
  base: u32 = 0,
  current: Size = 0,
  dearer: u32 = no_item,

  // The cost of each item that's in the queue, and where it is.
  internal readonly costs: ProofOnly<SpecMap<u32, u32>> = proof_only(SpecMap<u32, u32>()),
  spots: ProofOnly<List<Spot>> = proof_only([]),
}
  claim @links.size <= no_item

internal spec fn Queue.capacity(self) -> Int { @links.size }

// No item that costs less than this may be pushed.
internal spec fn Queue.floor(self) -> Int { @base + @current }

// The items will be the numbers below `capacity`.
internal fn Queue.new(capacity: u32) -> Queue {
  claim result.capacity() == capacity

  Queue { links: List.filled(capacity, Link { cost: 0, next: no_item }) }
}

internal fn Queue.clear(edit self) {
  claim @is_valid() and @costs == SpecMap<u32, u32>() and @floor() == 0
  claim @capacity() == (old self).capacity()

  @buckets.fill(no_item)
  @base = 0
  @current = 0
  @dearer = no_item
  @costs = proof_only(SpecMap<u32, u32>())
  @spots = proof_only(@links.map(_ => Spot { list: 0, height: 0 }))
}

internal fn Queue.push(edit self, item: u32, cost: u32) {
  proved require @is_valid() and item < @capacity() and not @costs.has(item) and cost >= @floor()
  claim never panics
  claim @is_valid() and @costs == (old @costs).with_entry(item, cost)
  claim @capacity() == (old self).capacity() and @floor() == (old self).floor()

  @insert(item, cost)
  @costs = proof_only(@costs.with_entry(item, cost))
}

// Puts an item at the head of the list for its cost.
inline fn Queue.insert(edit self, item: u32, cost: u32) {
  proved require item < @spots.size

  spec list = min(cost - @base, dearer_list)
  @spots = proof_only(
    @spots.with_item_at(item, Spot { list, height: @height_of(@head(list, no_item)) + 1 })
  )

  edit head = if cost - @base < bucket_count { @buckets[cost - @base] } else { @dearer }
  @links[item] = Link { cost, next: head }
  head = item
}

// Removes one of the cheapest items, and returns it with its cost. After it returns none, the queue
// has to be cleared before it's used again.
internal fn Queue.pop(edit self) -> (u32, u32)? {
  proved require @is_valid()
  claim never panics
  claim terminates
  claim @is_valid() and @capacity() == (old self).capacity()
  claim if result is none {
    @costs == old @costs and every item: u32 { not @costs.has(item) }
  }

  claim if result is some((item, cost)) {
    (old @costs).get(item) == cost
      and @costs == (old @costs).without(item)
      and (old self).floor() <= cost
      and @floor() == cost
      and every _, other in @costs { cost <= other }
  }

  while @buckets[@current] == no_item {
    invariant @is_linked(no_item)
    decreases if @buckets[@current] == no_item { bucket_count - @current } else { 0 }

    if @current + 1 < bucket_count {
      @current += 1
    } else if @dearer != no_item {
      @refill()
    } else {
      return none
    }
  }

  item = @buckets[@current]
  @buckets[@current] = @links[item].next
  @costs = proof_only(@costs.without(item))
  (item, @links[item].cost)
}

// Starts the buckets again at the cheapest of the dearer items.
fn Queue.refill(edit self) {
  proved require @is_linked(no_item)
  proved require @dearer != no_item and @buckets.all(head => head == no_item)
  claim never panics
  claim terminates
  claim @is_linked(no_item) and @buckets[@current] != no_item
  claim @costs == old @costs and @capacity() == (old self).capacity()
  claim @floor() >= (old self).floor()

  cheapest = @cheapest_dearer()
  @base = @links[cheapest].cost
  @current = 0
  var item = replace(edit @dearer, no_item)
  @spots = proof_only(@spots.map(spot => Spot { ..spot, list: loose_list }))
  while item != no_item {
    invariant @is_linked(item) and @current == 0
    decreases @height_of(item) + 1

    link = @links[item]
    spec before = self
    @insert(item, link.cost)
    proof moving_keeps_links(before, self, item)
    item = link.next
  }
}

fn Queue.cheapest_dearer(self) -> u32 {
  proved require @is_linked(no_item) and @dearer != no_item
  claim never panics
  claim terminates
  claim @is_in(result, dearer_list)
  claim every other: u32 {
    if @is_in(other, dearer_list) { @links[result].cost <= @links[other].cost }
  }

  var cheapest = @dearer, item = @dearer
  while item != no_item {
    invariant @is_in(cheapest, dearer_list) and (item == no_item or @is_in(item, dearer_list))
    invariant every other: u32 {
      if @is_in(other, dearer_list) and @height_of(other) > @height_of(item) {
        @links[cheapest].cost <= @links[other].cost
      }
    }

    decreases @height_of(item) + 1

    if @links[item].cost < @links[cheapest].cost { cheapest = item }
    item = @links[item].next
  }

  cheapest
}
