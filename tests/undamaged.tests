// Texts that arrive undamaged, with the demo's tables, through the public interface.
import mender { Bit, Decoder, Header, Margin, Outcome, Reading }
import ../demo/language
import ../support/calls { least_memory, ranked, readings_of }
import ../support/link { undamaged, with_lost }

// Sends a text with a separate header, and as a frame.
fn outcomes(
  edit decoder: Decoder,
  text: Str,
  wanted: Size,
  margin: Margin? = none,
) -> List<Outcome> {
  packed = decoder.model.codebook.pack(text)
  frame = decoder.model.codebook.pack_frame(text)
  [
    decoder.mend(packed.header, undamaged(packed.bits, 53), wanted, margin),
    decoder.mend_frame(undamaged(frame, 53), wanted, margin),
  ]
}

const prose = [
  "בראשית ברא אלהים את השמים ואת הארץ.",
  "והארץ היתה תהו ובהו וחשך על פני תהום ורוח אלהים מרחפת על פני המים.",
  "ויאמר אלהים יהי אור ויהי אור.",
  "וירא אלהים את האור כי טוב ויבדל אלהים בין האור ובין החשך.",
  "ויקרא אלהים לאור יום ולחשך קרא לילה ויהי ערב ויהי בקר יום אחד.",
  "ויאמר אלהים יהי רקיע בתוך המים ויהי מבדיל בין מים למים",
].join(" ")

test "undamaged prose is returned, though the search runs short before it gets there" {
  set_time_limit(120s)
  memory = each(4 << 20, 16 << 20)
  var decoder = Decoder.new(language.model(:crc16), memory)
  for outcome in outcomes(edit decoder, prose, 1) {
    expect readings_of(outcome) is [reading] and reading.text == prose and reading.cost == 12_560
    expect outcome is :complete(_) or memory < 16 << 20
  }
}

const plea = "We are stuck near עפולה and need a ride home"

fn smallest_decoder() -> Decoder {
  model = language.model(:crc16)
  Decoder.new(model, least_memory(model, 2048))
}

test "the least memory returns an undamaged text, if any readings are wanted" {
  var decoder = smallest_decoder()
  for outcome in outcomes(edit decoder, plea, 1) + outcomes(edit decoder, plea, 3, margin: 40) {
    expect readings_of(outcome) is [first, ..] and first.text == plea and first.cost == 1588
  }

  expect outcomes(edit decoder, plea, 0).all(outcome => readings_of(outcome).is_empty())
}

test "with its headers lost, an undamaged text comes after a cheaper one, if it's within the margin" {
  var decoder = smallest_decoder()
  sent = decoder.model.codebook.pack_frame(plea)
  expect sent.size == 24 + 197 + 24
  bits = with_lost(with_lost(undamaged(sent, 53), 0, 24), sent.size - 24, sent.size)

  cheaper = "1582: We are stuck near עפולה and need at ide home"
  (margin, expected) = each(
    (none, "{cheaper}, 1588: {plea}"),
    (some(6), "{cheaper}, 1588: {plea}"),
    (some(5), cheaper),
  )
  expect decoder.mend_frame(bits, 2, margin) is :dropped_paths(readings, 1587)
    and ranked(readings) == expected
}

test "a wrong separate header rules out an undamaged text" {
  var decoder = smallest_decoder()
  packed = decoder.model.codebook.pack(plea)
  expect packed.header == Header { letter_count: 44, checksum: 30_384 }

  (header, lost) = each(
    (Header { ..packed.header, checksum: 30_385 }, 1587),
    (Header { ..packed.header, letter_count: 45 }, 1661),
  )
  expect decoder.mend(header, undamaged(packed.bits, 53), 3) == :dropped_paths([], lost)
}

// The samples never have "חח", so the costs favor nonsense. README.md gives this as a warning.
test "an undamaged text that's unlike the samples may be beyond the margin of a wrong one" {
  text = "זה מצחיק חחחחחחחחחחחח"
  var decoder = Decoder.new(language.model(), 4 << 20)
  bits = undamaged(decoder.model.codebook.pack_frame(text), 53)

  :complete([lone]) = decoder.mend_frame(bits, 3, margin: 40) else panic("one reading")
  expect lone.marked() == "זה מצחהק henlllllllle"
    and lone.cost == 1000
    and changed(lone, bits).size == 4

  :complete([first, sent]) = decoder.mend_frame(bits, 3, margin: 51) else panic("two readings")
  expect first.text == lone.text
  expect sent.text == text and sent.cost == 1051 and changed(sent, bits).is_empty()
}

fn changed(reading: Reading, bits: [Bit]) -> List<Int> {
  List.filled_by(bits.size, at => at).filter(at => reading.bits[at] != bits[at].value)
}
