# Speed and accuracy
The figures for everyday messages are from the benchmark, which `stet build bench/main.stet -o tmp/bench` builds from the project's top. Its messages have 54 to 92 characters, its statistics come from just 90 others, and it ran on one x86-64 core with 4 MB of memory.

Each message was mended with a separate header that arrived undamaged, and then as a frame. The frame's packed bits had just the same errors, and its headers crossed the same link. No margin was given.

| Checksum | Readings wanted | Bits flipped | The best is right | As a frame | Paths dropped | As a frame | Time | As a frame |
|-|-:|-:|-:|-:|-:|-:|-:|-:|
| crc8 | 3 | 0.6% | 98% | 98% | 0% | 0% | 0.8 ms | 0.9 ms |
| crc8 | 3 | 2% | 63% | 63% | 0% | 0% | 0.7 ms | 0.8 ms |
| crc8 | 3 | 5% | 12% | 11% | 0% | 0% | 1.2 ms | 1.4 ms |
| crc16 | 1 | 0.6% | 100% | 100% | 0% | 0% | 0.3 ms | 0.4 ms |
| crc16 | 1 | 2% | 90% | 89% | 3% | 3% | 0.9 ms | 1.0 ms |
| crc16 | 1 | 5% | 38% | 36% | 24% | 20% | 3.2 ms | 3.7 ms |

With `:crc16`, each reading after the right one takes about 65,000 paths, and so some 4 MB and 4 ms more. That's with varied confidences. If every bit has the same one, three readings of 60 characters take about 40 ms.

With `:crc16`, the demo's tables and 4 MB, on a link that flips 0.6% of the bits, three readings of an everyday frame take about 0.4 ms with a margin of 40, against 15 ms with none. That's as fast as wanting one. A noisier link gains less: at 2%, they take 2 ms against 7.5 ms, and the text that was sent is listed for 92% of frames against 93%.

## Long frames
With the demo's tables and 4 MB, three readings of a frame of 2,048 packed bits take up to about 40 ms. They take 2 ms if both headers are lost, and 10 ms if all the bits are. The longest frames, of 65,535 packed bits, take about 0.1 s.

More memory lets a hopeless search go on for longer. With 32 MB, most messages and frames of 60,000 bits or more take up to about half a second. With up to 128 MB, the longest frame from a link that's stuck at 0 takes up to about 2 s. The slowest that are known repeat a word of a few letters from end to end, and most of those frames also have every header bit confidently wrong:

| Tables | Memory | Message with a separate header | Frame |
|-|-:|-:|-:|
| The demo's | 32 MB | 0.4 s | 0.6 s |
| The demo's | 128 MB | 2 s | 5 s |
| The example's | 32 MB | 0.3 s | 1 s |
| The example's | 128 MB | 4 s | 8 s |

Those are the worst of some 5,000 that were tried, with three wanted and no margin. They grow faster than the memory does, so if strangers can send you frames, allow no more memory and `max_bits` than you need.
