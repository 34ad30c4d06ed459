# Reviews
Each describes the code as it was then. The three bugs in these two reviews have since been fixed, and the owner has settled their questions about trust, speed, undamaged texts, switching and the readings' memory.

## 2027-01-09, after margins were added
One small bug was found. No reading was wrong, and none was lost without a warning.

### What was tried
All of it went through the public calls, from a caller that isn't committed.
- 48,000 searches of up to 14 packed bits, against a brute-force decoder. They had random tables, lost and junk bits, the least memory and ample memory, and margins at each edge. All agreed.
- 60,000 messages and frames of up to 300 bits or so, each with no margin and with five. Then 9,500 more, at the least memory that's `:complete` with no margin, which found the bug.
- 10,000 searches with no margin, against the code from before margins. Every answer was the same.
- Times for 4,800 searches of up to 2,048 bits and 400 of up to 65,535, with fades, stuck bits, junk headers and repeated text. The three promises of speed in NOTES.md held.
- The benchmark, whose accuracy matches README.md, and the demo with empty, illegal and overlong texts.

### Bug: a margin can cause a warning, and lose a reading that's within it
**Input.** Take the demo's tables with crc8 and no statistics, `Model.new(language.model().codebook, [])`, and 752,000 bytes of memory. Pack "סליחה על האיחור, אני כבר מגיעה", give every bit undamaged with confidence 40, and `mend` it with 2 wanted and a margin of 80.

**The right answer** is `:complete`, with readings at 1560 and 1640. The same call with no margin gives that, and both are within the margin. README.md says that giving a margin causes no warning, and a test is named "a margin never causes a warning".

**The program gave** `:dropped_paths` with the number 1640, and only the reading at 1560, with no letter marked.

Frames do it too. Take the tables and samples of README.md's examples, and 223,500 bytes. Mend the frame of "abba אבא בא" with confidence 40, bit 5 flipped with confidence 10, and 5 wanted. No margin gives `:complete`, at 162, 334, 339, 344 and 346. A margin of 200 gives `:dropped_paths` with the number 346, and the last reading is a worse one, at 349.

It's minor, since the warning is true. It was only seen when the memory was within about 1% of the least that the call needs with no margin. There, some margin did it for 14 of 6,500 inputs with the demo's tables, and 365 of 3,000 with the example's.

### For the owner to decide
These use the demo's tables, crc16, and 4 MB unless they say otherwise.
1. **A lone reading can be wrong, though README.md says to trust it** when a wide margin gives `:complete` with no second. That advice is good if the confidences are honest: at 2% noise with a margin of 40, 2 of 301 lone readings were wrong. But when a burst replaced 16 bits with random ones of ordinary confidence, 84 of 400 frames gave a lone reading, and 83 of those were wrong. With a margin of 80 it was 13 of 14. Frames of pure junk gave a lone reading 24 times in 400, with a margin of 40. Should the advice carry that warning?
2. **Asking for everything within a margin can take gigabytes.** The readings aren't in the allowance, as README.md says, and a margin invites a huge `wanted`. A frame of 2,048 packed bits that are all lost, with 1,000,000,000 wanted and a margin of 40, returned 127,579 readings, and took 2 GB and 3 s. Should README.md tell callers to keep `wanted` small even with a margin?
3. **Some long frames are slower than README.md's slowest known,** which is 5 s for these tables. With 32 MB, `max_bits: 65_535` and 3 wanted, the undamaged frame of 21,838 spaces with confidence 53 takes 18 s, with a margin of 40 or none. With 128 MB it takes 23 s. A frame of 65,584 zeros with confidence 255 takes 11 s with 32 MB. Nothing took minutes, and nothing of up to 2,048 packed bits took over about a second, apart from item 2. Do such long frames matter?

## 2027-01-09, a second look
Two bugs were found: one search takes minutes, and a frame's warning can come with a worse text than one that was seen. No reading was lost without a warning. The code hasn't changed since the review above, so its bug is still open.

### What was tried
This went where the first review didn't, from a separate project that took the package by `stet add`.
- Times for 9,800 searches with 4 to 128 MB, and for the slowest few with up to 512 MB. They had fixed-size, parity and lopsided codes, strong statistics, and 15 kinds of channel. That found bug 1.
- 30,000 searches on a decoder that was being reused, each against a new decoder, against wanting one reading, and against twice the spare memory. Reuse changed no answer, and wanting more never changed the best cost or cast doubt on it. More memory never turned `:complete` into a warning, though 1% of the time it gave a worse first reading or none, with a warning.
- Undamaged texts that are unlike the samples: phone numbers, capitals, long prose and laughter. See the owner's items below.
- Frames of every length from 30 to 619 bits with all bits lost, with each checksum and 4 MB. All were `:complete`.
- Vowel points, emoji, NUL and brackets as letters, malformed codes, and odd samples for `count_pairs`. All were handled rightly. The whole process peaked within 3 MB of allowances of 16 and 128 MB.

### Bug 1: a long frame from a link that's stuck at 0 takes minutes, if the memory is generous
**Input.** Take the demo's model with crc8, `max_bits: 65_535` and 128 MB. Call `mend_frame` on 65,583 bits, which is the longest frame, each 0 with confidence 53. Want 1 reading.

**The right answer** is a warning and a reading within seconds. README.md says that the slowest frames take seconds with 32 MB, and nothing warns that more memory can cost minutes. A dead link can give this input, and so can anyone who can send a frame.

**The program took over two minutes,** and its reading was no better than with 16 MB. Each outcome was `:dropped_paths`.

| Memory | Time | The reading's cost |
|-:|-:|-:|
| 4 MB | 0.1 s | 1,002,456 |
| 16 MB | 10 s | 1,002,439 |
| 32 MB | 26 s | 1,002,439 |
| 128 MB | 123 s, and 141 s on another run | 1,002,439 |
| 256 MB | Stopped after 400 s | |

With 128 MB, crc16 took 119 s on its longest frame, and 3 wanted with a margin of 40 took 146 s. The tables and samples of README.md's examples took 272 s, with crc8 and confidence 40. So this goes further than item 3 above, where nothing took minutes.

It needs a long frame. With 128 MB, 16,044 zeros took 1.3 s, and 2,088 took 16 ms. A real frame of 61,564 bits that stuck at 0 partway, from bit 10 or later, took about a second at most in three tries.

### Bug 2: a frame's warning can come with a worse text than one that was seen
**Input.** Take the demo's model with crc16, and 160 KB (163,840 bytes). Make the frame of "I will be there in ten minutes", and give every bit confidence 53. Flip bits 46, 65, 79, 87, 91, 138 and 152, and call `mend_frame` with 1 wanted.

**The right answer** is a warning with a reading that costs 1418 or less. NOTES.md says of a frame's warning that "the best texts that were seen are still returned", and this search prices a whole text at 1418. That was read from a scratch copy which records the cheapest text that's priced, and gives the same answer as the committed code.

**The program gave** `:dropped_paths` with the number 1207, and a reading at 1511. From outside, 188 KB gives a reading at 1418, and 196 KB gives 1511 again.

It's minor, since the warning is true. It happened in 281 of 250,000 warnings, and in 3 of 5,400 with 4 MB. In none of those was the better text the one that was sent.

### For the owner to decide
These use the demo's tables and 4 MB, and every bit arrives undamaged with confidence 53.
1. **An undamaged frame can be rewritten, with no mark or warning.** With crc8, 3 wanted and a margin of 40, as in the demo, "זה מצחיק חחחחחחחחחחחח" (twelve ח, which is everyday laughter) gives `:complete` with one reading, "זה מצחהק henlllllllle". That flips 4 bits and costs 1000, against 1051 for the text as it arrived. A separate header gives the same cost. It follows the rules, since the samples never have "חח". But README.md says to trust a lone reading, and unlike item 1 above, this needs no noise. Should README.md tell callers to compare a reading's `bits` with those that arrived?
2. **An undamaged text can be missing though it's the best reading.** Genesis 1:1-6 without vowel points is 308 characters and 1,329 packed bits, well within the default `max_bits`. With crc16 and 1 wanted, the text costs 12560, and 16 MB returns it as `:complete`. With 4 MB there's a true warning and a garbled reading, at 12676 for the message and 12650 for the frame. Should bits that already spell a legal text and pass the checksum always be tried, however short the memory is?
3. **The demo can't send "8am works" or "3rd floor",** though it can send "see you at 8am". A message starts in Hebrew, that table has the digits, and a switch can't follow one. It's refused with a clear failure, as the rules say. Should a switch be allowed after an opening run of letters that both tables have?

The text of item 2 is "בראשית ברא אלהים את השמים ואת הארץ. והארץ היתה תהו ובהו וחשך על פני תהום ורוח אלהים מרחפת על פני המים. ויאמר אלהים יהי אור ויהי אור. וירא אלהים את האור כי טוב ויבדל אלהים בין האור ובין החשך. ויקרא אלהים לאור יום ולחשך קרא לילה ויהי ערב ויהי בקר יום אחד. ויאמר אלהים יהי רקיע בתוך המים ויהי מבדיל בין מים למים".
