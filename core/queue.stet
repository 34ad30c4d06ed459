// A binary heap of numbers, with a fixed capacity. Unlike std's Heap, it provably never allocates.

internal type Queue { items: List<u64>, size: Size = 0 }

internal fn Queue.new(capacity: Size) -> Queue { Queue { items: List.filled(capacity, u64(0)) } }

internal fn Queue.clear(edit self) { @size = 0 }

internal fn Queue.push(edit self, item: u64) {
  @size += 1
  @rise(@size - 1, item)
}

// Removes the smallest item.
internal fn Queue.pop(edit self) -> u64? {
  if @size == 0 { return none }
  smallest = @items[0]
  @size -= 1

  // The gap sinks all the way, which needs no branch that's hard to predict. The item that fills it
  // came from the bottom, so it seldom has far to rise.
  var gap = 0
  while 2 * gap + 1 < @size {
    left = 2 * gap + 1
    child = left + Int((left + 1 < @size) & (@items[left + 1] < @items[left]))
    @items[gap] = @items[child]
    gap = child
  }

  @rise(gap, @items[@size])
  smallest
}

fn Queue.rise(edit self, from: Size, item: u64) {
  var gap = from
  while gap > 0 and @items[(gap - 1) / 2] > item {
    @items[gap] = @items[(gap - 1) / 2]
    gap = (gap - 1) / 2
  }

  @items[gap] = item
}
