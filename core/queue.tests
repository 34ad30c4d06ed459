type Step = push(u8) | pop

test "it gives items back smallest first" (steps: List<Step>) {
  var queue = Queue.new(steps.count(step => step is :push(_))), model = List<u64>()
  for step in steps + List.filled(steps.size, Step.pop) {
    match step {
      :push(item) => {
        queue.push(item)
        model.push(item)
        model = model.sorted().reversed()
      }
      :pop => expect queue.pop() == model.pop()
    }
  }
}
