// Sends a frame over a noisy link, and mends it. The message may be given as an argument.
import mender { Decoder, Reading }
import random
import ./language
import ./radio

fn main() {
  text = match Env.args() {
    [message] => message.utf8_lossy()
    else => "See you at the station at 8, תודה רבה"
  }

  var decoder = Decoder.new(language.model(), memory: 4 << 20)
  frame = decoder.model.codebook.pack_frame(text)

  var rng = random.new(1)
  received = radio.transmit(frame, 0.6, edit rng)
  var flipped = 0
  for i, bit in received { flipped += Int(bit.value != frame[i]) }
  Console.print("sent: {text}")
  Console.print("{flipped} of {received.size} bits were flipped")

  match decoder.mend_frame(received, wanted: 3, margin: 40) {
    :complete(readings) => print_readings(readings)
    :dropped_paths(readings, cheapest_lost) => {
      print_readings(readings)
      Console.print(
        "memory ran short, so a reading that costs {cheapest_lost} or more may be missing"
      )
    }
  }
}

fn print_readings(readings: [Reading]) {
  if readings.is_empty() { Console.print("no reading was found") }
  for reading in readings { Console.print("cost {reading.cost}: {reading.marked()}") }
}
