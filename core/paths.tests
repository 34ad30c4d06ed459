import ./bounds { Bounds }
import ./header { HeaderCosts }
import ./plain { Problem, random_problem }
import ./trellis { Goal, no_limit }

data Listing { paths: List<(Int, Text, u16)>, cheapest_cut: Int, cheapest_lost: Int }

fn listing(problem: Problem, limit: Int, detour_room: u32, path_room: u32) -> Listing {
  model = problem.model()
  var bounds = Bounds.new(model, 12), trellis = Trellis.new(2000, 12)
  bounds.fill(model, problem.bits)
  goal = Goal { bits: problem.bits, header: HeaderCosts.given(problem.header), limit: no_limit }
  expect trellis.build(model, bounds, goal)

  var paths = Paths.new(Detours.new(detour_room, 2000, 12), path_room)
  var listed = List<(Int, Text, u16)>()
  paths.start(model, trellis, limit)
  while paths.next(model, trellis) is some(path) {
    letters = paths.spell(model, trellis, path).map(letter => "{model.codebook.letters[letter]}")
    listed.push((path.cost, letters.join(""), path.checksum))
  }

  expect listed.is_sorted_by(path => path.0)
  Listing {
    paths: listed.sorted(),
    cheapest_cut: paths.cheapest_cut,
    cheapest_lost: paths.cheapest_lost,
  }
}

fn every_path(problem: Problem) -> List<(Int, Text, u16)> {
  problem.candidates().map(text => (text.cost, text.text, text.checksum)).sorted()
}

test "every text is listed once, in order, with its cost and checksum" (seed: Int) {
  problem = random_problem(seed)
  expected = Listing {
    paths: every_path(problem),
    cheapest_cut: impossible,
    cheapest_lost: impossible,
  }

  expect listing(problem, no_limit, 5000, 5000) == expected
}

test "a limit stops the list, and the next cost is known" (seed: Int, pick: u8) {
  problem = random_problem(seed)
  all = every_path(problem)
  if all.is_empty() { return }

  limit = all[Int(pick) % all.size].0
  listed = listing(problem, limit, 5000, 5000)
  expect listed.paths == all.filter(path => path.0 <= limit)
  expect listed.cheapest_cut == (all.get(listed.paths.size)?.0 else impossible)
}

test "with too little room, the cost of the cheapest lost path is known" (seed: Int, a: u8, b: u8) {
  problem = random_problem(seed)
  all = every_path(problem)
  listed = listing(problem, no_limit, 1 + u32(a % 16), 1 + u32(b % 32))
  lost = all.filter(path => not listed.paths.has(path))
  expect listed.paths.size + lost.size == all.size
  expect listed.cheapest_lost == (lost.first()?.0 else impossible)
}
