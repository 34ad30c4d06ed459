// Mends messages that aren't in the sample, at several levels of noise and sizes of memory, and
// prints how often the best reading is the message, and how long it takes. Each is sent with a
// separate header that arrives undamaged, and then as a frame.
import mender { Checksum, Decoder, Margin }
import random
import ../demo/language
import ../demo/radio
import ../support/calls { readings_of }
import ../support/link { add_headers }
import ../support/stopwatch { timed }

const messages: List<Text> = [
  "אני אגיע מחר בבוקר עם ה-laptop החדש, תחכו לי ליד המשרד",
  "We are at the hotel in ירושלים and will call you in the evening",
  "הישיבה של יום שלישי עברה ל-Teams כי חצי מהצוות עובד מהבית, אשלח לכולם את הקישור אחרי הצהריים",
  "Please bring the papers that we talked about, and tell דני that the room has changed to 204",
]

const trials = 200

type Way = separate | framed

fn main() {
  Console.print("checksum wanted margin noise   memory   header  right  listed  dropped     time")
  for noise in [0.4, 0.5, 0.6, 0.7] { measure(:crc8, 3, noise, 4 << 20) }
  for memory in [256 << 10, 1 << 20, 32 << 20] { measure(:crc8, 3, 0.6, memory) }
  for noise in [0.4, 0.5, 0.6] { measure(:crc16, 1, noise, 4 << 20) }
  measure(:crc16, 3, 0.5, 32 << 20)
  for noise in [0.4, 0.5] {
    for margin in [none, some(40)] { measure(:crc16, 3, noise, 4 << 20, margin) }
  }
}

fn measure(checksum: Checksum, wanted: Size, noise: F64, memory: Size, margin: Margin? = none) {
  for way in Way.all { way.measure(checksum, wanted, noise, memory, margin) }
}

fn Way.measure(self, checksum: Checksum, wanted: Size, noise: F64, memory: Size, margin: Margin?) {
  var decoder = Decoder.new(language.model(checksum), memory), rng = random.new(1)
  var header_rng = random.new(2)
  var right = 0, listed = 0, dropped = 0, time = 0s
  for trial in 0..trials {
    text = messages[trial % messages.size]
    packed = decoder.model.codebook.pack(text)
    received = radio.transmit(packed.bits, noise, edit rng)
    sent = decoder.model.codebook.pack_frame(text)
    frame = add_headers(sent, received, :noisy(noise), edit header_rng)

    run = timed(() => match self {
      :separate => decoder.mend(packed.header, received, wanted, margin)
      :framed => decoder.mend_frame(frame, wanted, margin)
    })

    time += run.time
    readings = readings_of(run.outcome)
    right += Int(readings.first()?.text == text)
    listed += Int(readings.any(reading => reading.text == text))
    dropped += Int(run.outcome is :dropped_paths(_, _))
  }

  Console.print(
    [
      "{checksum}".pad_end(8),
      "{wanted}".pad_start(6),
      (margin.map(most => "{most}") else "none").pad_start(6),
      "{noise}".pad_start(5),
      "{memory >> 10} KB".pad_start(8),
      "{self}".pad_start(8),
      percent(right).pad_start(6),
      percent(listed).pad_start(7),
      percent(dropped).pad_start(8),
      "{time.micros() / trials} us".pad_start(8),
    ].join(" ")
  )
}

fn percent(count: Int) -> Text { "{100 * count / trials}%" }
