import random
import ./frame { framed }

fn HeaderCosts.cost_of(self, header: Header) -> Int {
  Int(@least()) + @count.extra(header.letter_count) + @checksum.extra(header.checksum)
}

test "a header that's given is free, and any other is impossible" {
  costs = HeaderCosts.given(Header { letter_count: 7, checksum: 200 })
  expect costs.cost_of(Header { letter_count: 7, checksum: 200 }) == 0
  expect costs.count.extra(each(6, 8)) == impossible
  expect costs.checksum.extra(each(199, 201)) == impossible
}

test "a frame's header costs the flips in both copies" (kind: Checksum, seed: Int) {
  var rng = random.new(seed)
  packed = List.filled_by(rng.below(70), _ => rng.chance(0.5))
  header = Header { letter_count: rng.below(packed.size + 1), checksum: kind.of(packed) }
  sent = framed(kind, header, packed)
  received = sent.map(_ => Bit { value: rng.chance(0.5), confidence: u8(rng.below(256)) })

  start = (sent.size - packed.size) / 2
  var flips = 0
  for at, bit in received {
    if bit.value != sent[at] and not start <= at < start + packed.size { flips += bit.confidence }
  }

  fewest = rng.below(header.letter_count + 1)
  most = rng.between(header.letter_count, packed.size)
  costs = HeaderCosts.received(kind, received, packed.size, fewest, most)
  expect costs.cost_of(header) == flips

  // The least is as high as it can be, so some count has no extra.
  expect List.filled_by(most + 2, count => costs.count.extra(count)).min() == 0
  expect costs.count.extra(most + 1) == impossible
}

test "the longest count and the dearest flips fit" {
  received = List.filled(65_535 + 64, Bit { value: false, confidence: 255 })
  costs = HeaderCosts.received(:crc16, received, 65_535, 65_535, 65_535)
  expect costs.cost_of(Header { letter_count: 65_535, checksum: 0xffff }) == 64 * 255
}
