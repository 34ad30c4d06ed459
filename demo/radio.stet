// A simulated radio link, which sends each bit as +1 or -1 and adds Gaussian noise.
import mender { Bit }
import random

// `noise` is its standard deviation. About 0.6% of the bits are flipped at 0.4, 2% at 0.5 and 5% at
// 0.6.
pub fn transmit(bits: [Bool], noise: F64, edit rng: random.Rng) -> List<Bit> {
  bits.map(bit => {
    level = (if bit { 1.0 } else { -1.0 }) + noise * rng.normal()
    log2_odds = 2.0 * level.abs() / (noise * noise) / 2.0.ln()
    Bit { value: level > 0.0, confidence: u8((8.0 * log2_odds).round().to_int_clamped(0, 255)) }
  })
}
