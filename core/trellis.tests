import ./plain { Problem, random_problem }

fn built(
  problem: Problem,
  limit: Int,
  capacity: EdgeId = 2000,
  may_drop: Bool = false,
  frame_costs: HeaderCosts? = none,
) -> Trellis? {
  model = problem.model()
  var bounds = Bounds.new(model, 12), trellis = Trellis.new(capacity, 12)
  bounds.fill(model, problem.bits)
  header = frame_costs else HeaderCosts.given(problem.header)
  goal = Goal { bits: problem.bits, header, limit, may_drop }
  if trellis.build(model, bounds, goal) { trellis } else { none }
}

// Counts the paths that end in an edge.
fn Trellis.paths_to(self, id: EdgeId) -> Int {
  if id == root { return 1 }
  first = @edges[id].previous
  var total = @paths_to(first), other = @edges[first].sibling
  while other != first {
    total += @paths_to(other)
    other = @edges[other].sibling
  }

  total
}

test "the last edge has the cost of the cheapest text" (seed: Int) {
  problem = random_problem(seed)
  trellis = built(problem, no_limit) else panic("it fits")
  expect trellis.last.map(last => Int(trellis.edges[last].cost))
    == problem.candidates().first()?.cost
  expect trellis.cheapest_cut == impossible
}

test "with free switching, there's one path for each text" (seed: Int) {
  var problem = random_problem(seed)
  problem.hebrew.may_switch = :anywhere
  problem.english.may_switch = :anywhere
  trellis = built(problem, no_limit) else panic("it fits")
  expect (trellis.last.map(last => trellis.paths_to(last)) else 0) == problem.candidates().size
}

test "a text is kept if it just meets the limit, and is cut if it just misses" (seed: Int) {
  problem = random_problem(seed)
  best = problem.candidates().first() else return
  if best.text.is_empty() { return }  // It has no edge to cut.
  expect (built(problem, best.cost) else panic("it fits")).last is not none

  too_low = built(problem, best.cost - 1) else panic("it fits")
  expect too_low.last is none and too_low.cheapest_cut == best.cost
}

test "a trellis that's one edge short says so" (seed: Int) {
  problem = random_problem(seed)
  whole = built(problem, no_limit) else panic("it fits")
  if whole.last is none or whole.size == 2 { return }
  expect built(problem, no_limit, u32(whole.size)) is not none
  expect built(problem, no_limit, u32(whole.size - 1)) is none
}

test "one that may drop paths always fits, and knows what they could cost" (seed: Int, spare: u8) {
  problem = random_problem(seed)
  capacity = u32(problem.header.letter_count + 3 + spare % 30)
  trellis = built(problem, no_limit, capacity, may_drop: true) else panic("it always fits")
  best = problem.candidates().first() else return
  found = trellis.last.map(last => trellis.edges[last].cost) else impossible
  expect found == best.cost or trellis.cheapest_cut <= best.cost < found
}

test "a frame's trellis has one path for each text of any count" (seed: Int) {
  var problem = random_problem(seed)
  problem.hebrew.may_switch = :anywhere
  problem.english.may_switch = :anywhere
  costs = problem.header_costs(problem.random_frame(seed))
  trellis = built(problem, no_limit, frame_costs: costs) else panic("it fits")
  expect (trellis.last.map(last => trellis.paths_to(last)) else 0)
    == problem.texts_of_any_length().size
}

test "a frame's paths pay for their counts, and so do those that are dropped" (
  seed: Int,
  spare: u8,
) {
  problem = random_problem(seed)
  costs = problem.header_costs(problem.random_frame(seed))
  texts = problem.texts_of_any_length()
  best = texts.map(text => text.cost + costs.least() + costs.count.extra(text.starts.size)).min()
    else return

  whole = built(problem, no_limit, frame_costs: costs) else panic("it fits")
  expect whole.last.map(last => Int(whole.edges[last].cost)) == best

  capacity = u32(problem.bits.size + 3 + spare % 30)
  thin = built(problem, no_limit, capacity, true, costs) else panic("it always fits")
  found = thin.last.map(last => thin.edges[last].cost) else impossible
  expect found == best or thin.cheapest_cut <= best < found
}
