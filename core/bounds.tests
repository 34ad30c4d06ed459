import ./plain { random_problem }

test "no text costs less than its start and the bound on its ending" (seed: Int) {
  problem = random_problem(seed)
  model = problem.model()
  var bounds = Bounds.new(model, 12)
  bounds.fill(model, problem.bits)

  for candidate in problem.texts_of_any_length() {
    letters = candidate.text.char_list()
    var alphabet = problem.first
    for done, start in candidate.starts {
      var so_far = copy problem
      so_far.bits.truncate(start)
      left = letters.size - done
      bound = bounds.to_finish(start, alphabet, Letters { fewest: left, most: left })
      expect so_far.cost(letters[..done], candidate.bits) + bound <= candidate.cost

      letter = model.codebook.number_of(letters[done]) else panic("a letter of the tables")
      alphabet = model.codebook.side(alphabet).moves[letter].next
    }
  }
}

test "the bound at the start is the cost of the best text of any length" (seed: Int) {
  problem = random_problem(seed)
  model = problem.model()
  var bounds = Bounds.new(model, 12)
  bounds.fill(model, problem.bits)

  best = problem.texts_of_any_length().first()?.cost else Int(impossible)
  expect bounds.least[place(0, problem.first)] == best
}
