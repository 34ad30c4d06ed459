// Why a search's readings are those of the message or the frame that it was made for.
part of decoder

// Whether they have the same texts at the same costs.
spec fn are_alike(before: [Reading], after: [Reading]) -> Bool {
  after.size == before.size and every i, reading in after {
    reading.text == before[i].text and reading.cost == before[i].cost
  }
}

// Whether a text that was listed or outranked before still is.
spec fn keep_ranks(model: Model, before: [Reading], after: [Reading], wanted: Int) -> Bool {
  (every spelling: List<u8> {
    if is_listed(model, before, spelling) { is_listed(model, after, spelling) }
  })
    and every cost: Int {
      if is_outranked(before, wanted, cost) { is_outranked(after, wanted, cost) }
    }
}

proof fn ranks_stay(model: Model, before: [Reading], after: [Reading], wanted: Int) {
  require are_alike(before, after), are_in_order(before), are_different(before)
  claim are_in_order(after) and are_different(after)
  claim keep_ranks(model, before, after, wanted)
}

// With a separate header, the search's question is the message.
proof fn message_is_mended(
  model: Model,
  message: Message,
  question: Question,
  before: [Reading],
  after: [Reading],
  wanted: Int,
) {
  require question.bits == message.bits, question.header.are_just(message.header)
  require are_right(model, question, before, wanted), after.size == before.size
  require every i, reading in after { reading.is_like(before[i]) }
  claim are_in_order(after) and are_different(after)
  claim every reading in after { reading.is_true(model, message) }
  claim every spelling: List<u8> {
    if message.could_be(model, spelling) {
      question.could_be(model, spelling)
        and question.cost_as(model, spelling) == message.cost_as(model, spelling)
    }
  }

  claim keep_ranks(model, before, after, wanted)
}

// Whether a frame and a question have the same texts, at the same costs.
spec fn is_same_question(model: Model, frame: Frame, question: Question) -> Bool {
  every spelling: List<u8> {
    frame.could_be(model, spelling) == question.could_be(model, spelling)
      and if frame.could_be(model, spelling) {
        frame.cost_as(model, spelling) == question.cost_as(model, spelling)
      }
  }
}

proof fn frame_is_asked(
  model: Model,
  bounds: Bounds,
  letters: Letters,
  frame: Frame,
  question: Question,
) {
  spec kind = model.codebook.checksum
  spec packed = question.bits.size
  spec first = digit_count(packed) + kind.width

  require bounds.suits(model), bounds.are_letters_in(packed, letters)
  require question.header.are_for(kind, frame.bits, packed, letters.fewest, letters.most)
  require question.bits == frame.bits[first..first + packed]
  require every other: Int {
    if other >= 0 and frame_size_for(kind, other) == frame.bits.size { other == packed }
  }

  claim is_same_question(model, frame, question)

  prove every spelling: List<u8> {
    if model.codebook.is_legal(spelling) and model.codebook.bits_of(spelling).size == packed {
      question.could_be(model, spelling)
        and frame.cost_as(model, spelling) == question.cost_as(model, spelling)
    }
  } by {
    walk_is_right(model, question.bits, spelling)
    letters_hold(bounds, model, question.bits, letters, spelling)
    frame_adds_header(
      question.header,
      kind,
      frame.bits,
      spelling.size,
      model.codebook.bits_of(spelling),
    )
  }
}

proof fn frame_is_mended(
  model: Model,
  frame: Frame,
  question: Question,
  before: [Reading],
  unmarked: [Reading],
  after: [Reading],
  wanted: Int,
) {
  require is_same_question(model, frame, question), are_right(model, question, before, wanted)
  require unmarked.size == before.size, after.size == before.size
  require every i, reading in unmarked { reading.frames(before[i], model.codebook.checksum) }
  require every i, reading in after { reading.is_like(unmarked[i]) }
  claim are_alike(before, after) and are_in_order(after) and are_different(after)
  claim every reading in after { reading.is_true_of(model, frame) }
  claim keep_ranks(model, before, after, wanted)

  ranks_stay(model, before, after, wanted)
}
