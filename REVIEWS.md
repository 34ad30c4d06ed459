# Reviews

## 2027-01-09, after margins were added
One small bug was found. No reading was wrong, and none was lost without a warning.

### What was tried
All of it went through the public calls, from a caller that isn't committed.
- 48,000 searches of up to 14 packed bits, against a brute-force decoder. They had random tables, lost and junk bits, the least memory and ample memory, and margins at each edge. All agreed.
- 60,000 messages and frames of up to 300 bits or so, each with no margin and with five. Then 9,500 more, at the least memory that's `:complete` with no margin, which found the bug.
- 10,000 searches with no margin, against the code from before margins. Every answer was the same.
- Times for 4,800 searches of up to 2,048 bits and 400 of up to 65,535, with fades, stuck bits, junk headers and repeated text. The three promises of speed in NOTES.md held.
- The benchmark, whose accuracy matches README.md, and the demo with empty, illegal and overlong texts.

### Bug: a margin can cause a warning, and lose a reading that's within it
**Input.** Take the demo's tables with crc8 and no statistics, `Model.new(language.model().codebook, [])`, and 752,000 bytes of memory. Pack "סליחה על האיחור, אני כבר מגיעה", give every bit undamaged with confidence 40, and `mend` it with 2 wanted and a margin of 80.

**The right answer** is `:complete`, with readings at 1560 and 1640. The same call with no margin gives that, and both are within the margin. README.md says that giving a margin causes no warning, and a test is named "a margin never causes a warning".

**The program gave** `:dropped_paths` with the number 1640, and only the reading at 1560, with no letter marked.

Frames do it too. Take the tables and samples of README.md's examples, and 223,500 bytes. Mend the frame of "abba אבא בא" with confidence 40, bit 5 flipped with confidence 10, and 5 wanted. No margin gives `:complete`, at 162, 334, 339, 344 and 346. A margin of 200 gives `:dropped_paths` with the number 346, and the last reading is a worse one, at 349.

It's minor, since the warning is true. It was only seen when the memory was within about 1% of the least that the call needs with no margin. There, some margin did it for 14 of 6,500 inputs with the demo's tables, and 365 of 3,000 with the example's.

### For the owner to decide
These use the demo's tables, crc16, and 4 MB unless they say otherwise.
1. **A lone reading can be wrong, though README.md says to trust it** when a wide margin gives `:complete` with no second. That advice is good if the confidences are honest: at 2% noise with a margin of 40, 2 of 301 lone readings were wrong. But when a burst replaced 16 bits with random ones of ordinary confidence, 84 of 400 frames gave a lone reading, and 83 of those were wrong. With a margin of 80 it was 13 of 14. Frames of pure junk gave a lone reading 24 times in 400, with a margin of 40. Should the advice carry that warning?
2. **Asking for everything within a margin can take gigabytes.** The readings aren't in the allowance, as README.md says, and a margin invites a huge `wanted`. A frame of 2,048 packed bits that are all lost, with 1,000,000,000 wanted and a margin of 40, returned 127,579 readings, and took 2 GB and 3 s. Should README.md tell callers to keep `wanted` small even with a margin?
3. **Some long frames are slower than README.md's slowest known,** which is 5 s for these tables. With 32 MB, `max_bits: 65_535` and 3 wanted, the undamaged frame of 21,838 spaces with confidence 53 takes 18 s, with a margin of 40 or none. With 128 MB it takes 23 s. A frame of 65,584 zeros with confidence 255 takes 11 s with 32 MB. Nothing took minutes, and nothing of up to 2,048 packed bits took over about a second, apart from item 2. Do such long frames matter?
