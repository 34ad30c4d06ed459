// What `mend` and `mend_frame` return, and the words that their claims use about it.
import ./model { Model }
import ./reading { Reading }

// How much more than the first reading the others may cost.
pub type Margin = Int where it >= 0

// What a search found. Either list is in order of cost, cheapest first.
pub type Outcome =
  // These are the best readings that there are. If there are fewer than were wanted, that's all
  // that are within the margin.
  | complete(List<Reading>)
  // The memory allowance forced paths to be dropped, and none of them cost less than the number. So
  // the readings that cost no more than that are still the best, but others may have lost to one.
  | dropped_paths(List<Reading>, Int)

internal fn outcome_of(take readings: List<Reading>, cheapest_lost: Int?) -> Outcome {
  if cheapest_lost is some(cost) { :dropped_paths(readings, cost) } else { :complete(readings) }
}

pub spec fn are_in_order(readings: [Reading]) -> Bool {
  every i in 1..readings.size { readings[i - 1].cost <= readings[i].cost }
}

pub spec fn are_different(readings: [Reading]) -> Bool {
  every j in 0..readings.size {
    every i in 0..j { readings[i].text != readings[j].text }
  }
}

// Whether a cost is more than the first reading's plus the margin. With no margin or no
// reading, none is.
pub spec fn is_beyond(readings: [Reading], margin: Margin?, cost: Int) -> Bool {
  margin is some(most) and readings.size > 0 and cost > readings[0].cost + most
}

// Whether no reading is beyond the margin, and no warning is only about texts that are.
pub spec fn keeps_to_margin(outcome: Outcome, margin: Margin?) -> Bool {
  match outcome {
    :complete(readings) => are_within(readings, margin)
    :dropped_paths(readings, cheapest_lost) => {
      are_within(readings, margin) and not is_beyond(readings, margin, cheapest_lost)
    }
  }
}

pub spec fn are_within(readings: [Reading], margin: Margin?) -> Bool {
  every reading in readings { not is_beyond(readings, margin, reading.cost) }
}

// Whether the first reading costs no more than this, or the caller is warned that it may.
pub spec fn leads(outcome: Outcome, cost: Int) -> Bool {
  match outcome {
    :complete(readings) => starts_by(readings, cost)
    :dropped_paths(readings, cheapest_lost) => starts_by(readings, cost) or cost >= cheapest_lost
  }
}

pub spec fn starts_by(readings: [Reading], cost: Int) -> Bool {
  readings.size > 0 and readings[0].cost <= cost
}

// Whether a text is among the readings. One that could have been sent, and isn't, has to be
// unwanted or warned of.
pub spec fn is_listed(model: Model, readings: [Reading], spelling: [u8]) -> Bool {
  readings.any(reading => model.codebook.spelling(reading.text) == spelling)
}

// Whether the caller's own choice of `wanted` or `margin` leaves out a text that has this cost.
pub spec fn is_unwanted(readings: [Reading], wanted: Int, margin: Margin?, cost: Int) -> Bool {
  is_outranked(readings, wanted, cost) or is_beyond(readings, margin, cost)
}

// Whether the list is full of readings that cost no more than this.
pub spec fn is_outranked(readings: [Reading], wanted: Int, cost: Int) -> Bool {
  readings.size == wanted and readings.all(reading => reading.cost <= cost)
}

// Whether the caller is told that a text which has this cost may have been lost.
pub spec fn is_warned_of(outcome: Outcome, cost: Int) -> Bool {
  outcome is :dropped_paths(_, cheapest_lost) and cost >= cheapest_lost
}
