// The ways that bits arrive in the tests and the timing checks.
import mender { Bit }
import random
import ../demo/radio

pub const lost_bit = Bit { value: false, confidence: 0 }

pub fn undamaged(bits: [Bool], confidence: u8) -> List<Bit> {
  bits.map(value => Bit { value, confidence })
}

// Flips the bits at some positions, and gives those another confidence.
pub fn with_flips(take bits: List<Bit>, positions: [Int], confidence: u8) -> List<Bit> {
  for at in positions { bits[at] = Bit { value: not bits[at].value, confidence } }
  bits
}

// Loses the bits from `from` up to, but not including, `to`.
pub fn with_lost(take bits: List<Bit>, from: Size, to: Size) -> List<Bit> {
  bits[from..to].fill(lost_bit)
  bits
}

// The demo's radio with that much noise, or a link that loses every bit.
pub type Link = noisy(F64) | dead

pub fn Link.transmit(self, bits: [Bool], edit rng: random.Rng) -> List<Bit> {
  match self {
    :noisy(noise) => radio.transmit(bits, noise, edit rng)
    :dead => bits.map(_ => Bit { value: rng.chance(0.5), confidence: 0 })
  }
}

// Sends a frame's two headers, and puts them round its packed bits, which have arrived already. So
// a frame can be compared with a message that had just the same noise.
pub fn add_headers(frame: [Bool], packed: [Bit], link: Link, edit rng: random.Rng) -> List<Bit> {
  header = frame[..(frame.size - packed.size) / 2]
  link.transmit(header, edit rng) + packed + link.transmit(header, edit rng)
}
