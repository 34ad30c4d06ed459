import ./bounds { Bounds }
import ./header { HeaderCosts }
import ./plain { Problem, random_problem }
import ./received { Bit }
import ./trellis { Goal, no_limit }

data Listing { paths: List<(Int, Text, u16)>, cheapest_cut: Int, cheapest_lost: Int }

// Lists the paths with the right count, as if the checksum were lost.
fn listing(problem: Problem, limit: Int, detour_room: u32, path_room: u32) -> Listing {
  lost = problem.random_frame(0).map(bit => Bit { ..bit, confidence: 0 })
  header = HeaderCosts {
    ..problem.header_costs(lost),
    count: HeaderCosts.given(problem.header).count,
  }

  listing_for(problem, header, limit, detour_room, path_room)
}

fn listing_for(
  problem: Problem,
  header: HeaderCosts,
  limit: Int,
  detour_room: u32,
  path_room: u32,
  lowered_to: Int? = none,
) -> Listing {
  model = problem.model()
  var bounds = Bounds.new(model, 12), trellis = Trellis.new(2000, 12)
  bounds.fill(model, problem.bits)
  goal = Goal { bits: problem.bits, header, limit: no_limit }
  expect trellis.build(model, bounds, goal)

  var paths = Paths.new(Detours.new(detour_room, 2000, 12), path_room)
  var listed = List<(Int, Text, u16)>()
  paths.start(model, trellis, limit)
  while paths.next(model, trellis, header) is some(path) {
    letters = paths.spell(model, trellis, path).map(letter => "{model.codebook.letters[letter]}")
    listed.push((path.cost, letters.join(""), path.checksum))
    if lowered_to is some(lower) { paths.lower_limit(model, lower, proof_only(trellis.graph())) }
  }

  expect listed.is_sorted_by(path => path.0)
  Listing {
    paths: listed.sorted(),
    cheapest_cut: paths.cheapest_cut,
    cheapest_lost: paths.cheapest_lost,
  }
}

fn every_path(problem: Problem) -> List<(Int, Text, u16)> {
  problem.candidates().map(text => (text.cost, text.text, text.checksum)).sorted()
}

test "every text is listed once, in order, with its cost and checksum" (seed: Int) {
  problem = random_problem(seed)
  expected = Listing {
    paths: every_path(problem),
    cheapest_cut: impossible,
    cheapest_lost: impossible,
  }

  expect listing(problem, no_limit, 5000, 5000) == expected
}

test "a limit stops the list, and the next cost is known" (seed: Int, pick: u8) {
  problem = random_problem(seed)
  all = every_path(problem)
  if all.is_empty() { return }

  limit = all[Int(pick) % all.size].0
  listed = listing(problem, limit, 5000, 5000)
  expect listed.paths == all.filter(path => path.0 <= limit)
  expect listed.cheapest_cut == (all.get(listed.paths.size)?.0 else impossible)
}

test "with too little room, the cost of the cheapest lost path is known" (seed: Int, a: u8, b: u8) {
  problem = random_problem(seed)
  all = every_path(problem)
  listed = listing(problem, no_limit, 1 + u32(a % 16), 1 + u32(b % 32))
  lost = all.filter(path => not listed.paths.has(path))
  expect listed.paths.size + lost.size == all.size
  expect listed.cheapest_lost == (lost.first()?.0 else impossible)
}

test "a separate header's checksum rules out the other paths" (seed: Int) {
  problem = random_problem(seed)
  listed = listing_for(problem, HeaderCosts.given(problem.header), no_limit, 5000, 5000)
  expect listed.paths == every_path(problem).filter(path => path.2 == problem.header.checksum)
}

test "a frame's paths are listed by their total costs, up to the limit" (seed: Int, pick: u8) {
  problem = random_problem(seed)
  frame = problem.random_frame(seed)
  all = problem.frame_readings(frame).map(text => (text.cost, text.text, text.checksum)).sorted()
  limit = all.get(pick)?.0 else no_limit
  listed = listing_for(problem, problem.header_costs(frame), limit, 5000, 5000)
  expect listed.paths == all.filter(path => path.0 <= limit)
  expect limit < listed.cheapest_cut <= (all.get(listed.paths.size)?.0 else impossible)
  expect listed.cheapest_lost == impossible
}

test "once a path is lost, those that were held are listed though they pass the limit" (seed: Int) {
  problem = random_problem(seed)
  frame = problem.random_frame(seed)
  costs = problem.header_costs(frame)
  texts = problem.texts_of_any_length()
  sorted =
    texts.map(text => text.cost + costs.least() + costs.count.extra(text.starts.size)).sorted()
  limit = sorted.get(1) else return

  // There's room for the cheapest path alone, and the second is just within the limit.
  listed = listing_for(problem, costs, limit, 5000, 1)
  expect listed.paths.size == 1 and listed.cheapest_lost == limit
  expect problem.frame_readings(frame)
    .any(text => (text.cost, text.text, text.checksum) == listed.paths[0])
}

test "a limit that's lowered after the first path stops the list there" (seed: Int, pick: u8) {
  problem = random_problem(seed)
  frame = problem.random_frame(seed)
  all = problem.frame_readings(frame).map(text => (text.cost, text.text, text.checksum)).sorted()
  if all.is_empty() { return }

  limit = all[Int(pick) % all.size].0
  listed = listing_for(problem, problem.header_costs(frame), no_limit, 5000, 5000, limit)
  expect listed.paths == all.filter(path => path.0 <= limit)
  expect limit < listed.cheapest_cut <= (all.get(listed.paths.size)?.0 else impossible)
  expect listed.cheapest_lost == impossible
}
