// Checks an outcome against the texts that a slow decoder found. Those may break ties another way.
import mender { Margin, Outcome, Reading }
import ../core/plain { Candidate }
import ./calls { cheapest_lost, readings_of }

// `texts` could all have been sent. They have to include each one that's returned, and need none of
// the others that cost `least_excused` or more.
pub fn expect_among(texts: [Candidate], wanted: Size, outcome: Outcome, margin: Margin? = none) {
  readings = readings_of(outcome)
  expect readings.size <= wanted and readings.is_sorted_by(reading => reading.cost)
  expect Set.of(readings.map(reading => reading.text)).size == readings.size
  for reading in readings {
    real = texts.first_where(real => real.text == reading.text) else panic("a real text")
    expect reading.cost == real.cost and reading.bits == real.bits
    expect reading.letters.map(letter => Int(letter.start)) == real.starts
    for letter in reading.letters {
      is_agreed = readings.all(other => {
        other.letters.any(own => own.start == letter.start and own.character == letter.character)
      })

      expect letter.is_disputed == not is_agreed
    }
  }

  // Nothing that's beyond the margin is returned, or warned of.
  expect readings.all(reading => reading.cost < least_beyond(readings, margin))
  expect outcome is :complete(_) or cheapest_lost(outcome) < least_beyond(readings, margin)

  excused = least_excused(wanted, outcome, margin)
  for real in texts { expect real.cost >= excused or is_listed(real, readings) }
}

// Expects a text to be returned, or to be left out for a reason other than a warning.
pub fn expect_despite_warning(real: Candidate, wanted: Size, outcome: Outcome, margin: Margin?) {
  readings = readings_of(outcome)
  expect is_listed(real, readings) or real.cost >= least_unwanted(readings, wanted, margin)
}

// Returns the least that a missing text may cost. Only a full list, the margin or a warning excuses
// one.
pub fn least_excused(wanted: Size, outcome: Outcome, margin: Margin?) -> Int {
  min(least_unwanted(readings_of(outcome), wanted, margin), cheapest_lost(outcome))
}

fn least_unwanted(readings: [Reading], wanted: Size, margin: Margin?) -> Int {
  outranked = if readings.size == wanted { readings.last()?.cost else 0 } else { Int.max_value() }
  min(outranked, least_beyond(readings, margin))
}

fn least_beyond(readings: [Reading], margin: Margin?) -> Int {
  most = margin else return Int.max_value()
  first = readings.first() else return Int.max_value()
  (first.cost + 1).saturating_add(most)
}

fn is_listed(real: Candidate, readings: [Reading]) -> Bool {
  readings.any(reading => reading.text == real.text)
}
