import big { Integer }
import ./toys { toy_english, toy_hebrew }

test "log is exact for small numbers" {
  for n in 1..50_000 {
    power = i128(n) * n * n * n * n * n * n * n
    expect i128(1) << log(n) <= power and power >> log(n) == 1
  }
}

test "log steps up at just the right numbers, however large" {
  for eighths in 1..=dearest_pair {
    // Finds the first number whose eighth power is at least 2^eighths.
    power = Integer.from_int(2).pow(eighths)
    var low = 1, high = Int.max_value()
    while low < high {
      middle = low + (high - low) / 2
      if Integer.from_int(middle).pow(8).compare(power) < 0 {
        low = middle + 1
      } else {
        high = middle
      }
    }

    expect log(low - 1) < eighths <= log(low)
  }
}

test log {
  1 << 40                   => 320
  (1 << 40) - 1             => 319
  6_521_908_912_666_391_106 => 499  // The square root of 2^125 is between these two.
  6_521_908_912_666_391_107 => 500
  Int.max_value()           => 503
}

fn toy_model(counts: [PairCount]) -> Model {
  Model.new(Codebook.new(toy_hebrew(), toy_english()), counts)
}

fn Model.cost_after(self, alphabet: Alphabet, before: Char?, letter: Char) -> Int {
  row = if before is some(c) { @number(c) } else { @boundary }
  @costs_after(alphabet, row)[@number(letter)]
}

fn Model.number(self, letter: Char) -> u8 { @codebook.number_of(letter) else panic("a toy letter") }

test "a common pair is cheap, and an unseen one is dear but possible" {
  // With one added for each of the five letters, the counts after "a" come to 16.
  model = toy_model([
    PairCount { before: 'a', letter: 'b', count: 3 },
    PairCount { before: 'a', letter: 'b', count: 4 },
    PairCount { before: 'a', letter: ' ', count: 4 },
    PairCount { before: 'a', letter: '?', count: 900 },
    PairCount { before: '?', letter: 'a', count: 900 },
    PairCount { before: none, letter: 'א', count: 3 },
  ])

  expect model.cost_after(:english, 'a', 'b') == 8
  expect model.cost_after(:english, 'a', 'a') == 32
  expect model.cost_after(:hebrew, none, 'א') == 8
  expect model.cost_after(:hebrew, none, 'a') == 24
}

test "a switch that isn't allowed is impossible" {
  model = toy_model([])
  expect model.cost_after(:english, 'a', 'א') == impossible
  expect model.cost_after(:english, ' ', 'א') == 18
  expect model.cost_after(:english, none, 'א') == 18
}

test "pairs are counted within each message" {
  expect count_pairs(["aבaב", "", "a"]) == [
    PairCount { before: none, letter: 'a', count: 2 },
    PairCount { before: 'a', letter: 'ב', count: 2 },
    PairCount { before: 'ב', letter: 'a', count: 1 },
  ]
}

test "each pair is counted as often as it comes" (messages: List<Text>) {
  var expected = List<(Char?, Char)>()
  for message in messages {
    letters = message.char_list()
    for i, letter in letters {
      expected.push((if i == 0 { none } else { letters[i - 1] }, letter))
    }
  }

  counts = count_pairs(messages)
  expect counts.sum(pair => Int(pair.count)) == expected.size
  for pair in counts {
    expect pair.count == expected.count(own => own == (pair.before, pair.letter))
  }
}

test "a count that's too large for one PairCount is split" {
  expect pair_counts('a', 'b', 0xffff_ffff).map(pair => pair.count) == [0xffff_ffff]
  expect pair_counts('a', 'b', (1 << 33) + 5).map(pair => pair.count)
    == [0xffff_ffff, 0xffff_ffff, 7]
}
