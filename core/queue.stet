// A priority queue of numbered items, for costs that never fall below the last one taken out.
//
// There's a bucket for each of the next few costs, so most items go in and come out in constant
// time. Dearer ones wait in one list until the buckets are empty.

const bucket_count = 256
const no_item: u32 = 0xffff_ffff

internal const queue_memory = 4 * bucket_count
internal const link_bytes = 8

data Link { cost: u32, next: u32 }

internal type Queue {
  // Each item's cost, and the next item in the same list.
  links: List<Link>,

  // Bucket i has the items that cost base + i, and those before `current` are empty.
  buckets: [u32; bucket_count] = [no_item; bucket_count],
  base: u32 = 0,
  current: Size = 0,
  dearer: u32 = no_item,
}

// The items will be the numbers below `capacity`.
internal fn Queue.new(capacity: u32) -> Queue {
  Queue { links: List.filled(capacity, Link { cost: 0, next: no_item }) }
}

internal fn Queue.clear(edit self) {
  @buckets.fill(no_item)
  @base = 0
  @current = 0
  @dearer = no_item
}

internal fn Queue.push(edit self, item: u32, cost: u32) {
  require cost >= @base + @current

  edit head = if cost - @base < bucket_count { @buckets[cost - @base] } else { @dearer }
  @links[item] = Link { cost, next: head }
  head = item
}

// Removes one of the cheapest items, and returns it with its cost. After it returns none, the queue
// has to be cleared before it's used again.
internal fn Queue.pop(edit self) -> (u32, u32)? {
  while @buckets[@current] == no_item {
    if @current + 1 < bucket_count {
      @current += 1
    } else if @dearer != no_item {
      @refill()
    } else {
      return none
    }
  }

  item = @buckets[@current]
  @buckets[@current] = @links[item].next
  (item, @links[item].cost)
}

// Starts the buckets again at the cheapest of the dearer items.
fn Queue.refill(edit self) {
  var item = @dearer
  @base = u32.max_value()
  while item != no_item {
    @base = min(@base, @links[item].cost)
    item = @links[item].next
  }

  @current = 0
  item = replace(edit @dearer, no_item)
  while item != no_item {
    link = @links[item]
    @push(item, link.cost)
    item = link.next
  }
}
