import ./codebook { Codebook }
import ./plain { random_problem }
import ./toys { toy_english, toy_hebrew }

fn reading_for(model: Model, received: [Bit], text: Str) -> Reading {
  numbers = text.char_list().filter_map(character => model.codebook.number_of(character))
  reading_of(model, HeaderCosts.given(model.codebook.pack(text).header), received, numbers)
}

test "a reading has its text's cost, bits and starts" (seed: Int) {
  problem = random_problem(seed)
  model = problem.model()
  for candidate in problem.candidates() {
    reading = reading_for(model, problem.bits, candidate.text)
    expect reading.text == candidate.text and reading.cost == candidate.cost
    expect reading.bits == candidate.bits
    expect reading.letters.map(letter => Int(letter.start)) == candidate.starts
  }
}

fn marked(texts: [Str]) -> List<Text> {
  model = Model.new(Codebook.new(toy_hebrew(), toy_english()), [])
  var readings = texts.map(text => {
    received = model.codebook.pack(text).bits.map(value => Bit { value, confidence: 0 })
    reading_for(model, received, text)
  })

  mark_disputes(edit readings)
  readings.map(reading => reading.marked())
}

test "readings are marked where any of them differs" {
  expect marked([]) == []
  expect marked(["aab"]) == ["aab"]
  expect marked(["aaaa", "abba"]) == ["a[aa]a", "a[bb]a"]
  expect marked(["aaaa", "baaa", "aaab"]) == ["[a]aa[a]", "[b]aa[a]", "[a]aa[b]"]
}

test "letters that only move to another place in the text aren't disputed" {
  expect marked(["אא ב ב", "ב ב אא"]) == ["[אא] ב [ב]", "[ב] ב [אא]"]
}

test "the caller's brackets go round each run of disputed letters" (marks: List<Bool>) {
  letters = marks.map(is_disputed => Letter { character: 'א', start: 0, is_disputed })
  reading = Reading { text: "א".repeat(marks.size), cost: 0, bits: [], letters }
  one_by_one = marks.map(is_disputed => if is_disputed { "<b>א</b>" } else { "א" }).join("")
  expect reading.marked("<b>", "</b>") == one_by_one.replace("</b><b>", "")
}
