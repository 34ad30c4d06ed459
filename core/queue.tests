// A push says how much more its item costs than the last one that came out.
type Step = push_near(u8) | push_far(u16) | pop

test "it gives items back cheapest first" (steps: List<Step>) {
  var queue = Queue.new(u32(steps.size)), model = Map<u32, u32>(), floor = u32(0)
  for number, step in steps + List.filled(steps.size, Step.pop) {
    extra = match step {
      :push_near(extra) => u32(extra)
      :push_far(extra) => u32(extra)
      :pop => {
        // Once it's been found empty, a queue is cleared before it's used again.
        (item, cost) = queue.pop() else {
          expect model.is_empty()
          queue.clear()
          continue
        }

        expect cost == model.values().min() and model.swap_remove(item) == cost
        floor = cost
        continue
      }
    }

    queue.push(u32(number), floor + extra)
    model[u32(number)] = floor + extra
  }

  expect model.is_empty()
}
