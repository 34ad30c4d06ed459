# Notes

## Open questions
None.

## Rules that must always hold
1. Every reading uses exactly the bits that I received. If I gave the header separately, it has exactly the number of characters that was declared.
2. Every reading could have been sent: its switches are legal, and it passes the checksum that I gave separately, or else its own frame has exactly the received length.
3. Readings come cheapest first, each with its true cost, and none comes twice. For a frame, that cost includes the bits of both headers.
4. I never lose a better reading without being told. If memory forced paths to be dropped, I'm told so, and told the least that a lost reading could cost. A text that's beyond my margin is left out by my own choice, and is no reason for a warning.
5. The search stays within the memory that I allowed, however bad the noise is, for a frame too.
6. A letter is marked exactly when the readings disagree about it.
7. No damage to a frame's headers rules out the text that was sent. It's among the readings, unless the list is full of ones that cost no more, or it's beyond my margin, or I'm warned with a number no higher than its cost.
8. No reading costs more than the first one's cost plus my margin. A text that does is *beyond* the margin, and one that costs exactly that much isn't.
9. Without a margin, no text is beyond it, and unless memory is tight, every answer is what it was before there were margins.
10. A text that arrived undamaged is among the readings, whatever memory I allowed, unless the list is full of ones that cost no more, or it's beyond my margin.
11. Giving a margin never turns a complete outcome into a warning. The costs are the same as far as the margin reaches, though readings that tie may differ.

## Other rules
- A switch changes the alphabet until the next switch. It comes only directly before a letter that the current table lacks, so there's never one at the end or two in a row, and a text can be packed in just one way.
- The checksum is a CRC of the packed bits.
- A header that's given separately is taken to be right. If it's wrong, the message that was sent isn't among the readings.
- A letter is marked unless every returned reading has that character at that bit. So with `wanted: 1` nothing is marked, even if another reading costs the same, and a text that's beyond the margin marks nothing.
- A pair's cost is log(the total count after its first letter) - log(its own count), where log is 8 log2, rounded down, and one is added to every count first. The start of a message counts as a first letter, and the end costs nothing.
- Counts of the same pair add up, and counts with a character that's in neither table are ignored.
- Readings that cost the same come in no promised order, and if they don't all fit in the list, any of them may be left out.
- A separate header that no text could have gives no readings, and isn't a failure.
- Memory is shared out beforehand between the trellis and the list of paths, so paths are dropped when either is full. The caller is told even if every dropped path costs more than the readings that were returned, unless they're all beyond the margin.
- A margin is any Int from 0 up, and the number that's wanted still caps the list. It counts from the first reading that's returned, even if a warning says that a better one may be lost. If there's no reading, nothing is beyond it.
- A frame is the header, the packed bits and the header again. The header is the number of characters, in as many bits as the number of packed bits has binary digits, and then the checksum, each highest bit first.
- Every legal text whose frame has the received length is a candidate, whatever the received headers say. Its reading has the whole repaired frame, and its letters' positions count from the frame's first bit.
- A length that no frame has gives a complete outcome with no readings, and so does wanting none.
- `max_bits` counts packed bits. Anything longer than a frame with that many is refused, even if no frame has its length or no readings are wanted. `TooLong` then has the number of bits that were received.
- A frame's warning covers texts of every count, and is only given when memory ran short. The best texts that were seen are still returned, within any margin, even if they cost more than its number. Those that were seen include every text that would cost less than the number, if its checksum were the one that best fits the headers.
- An everyday frame takes at most about three times as long as its message does with a separate header. With the demo's tables and 4 MB, three readings of a frame of up to 2,048 packed bits take under two seconds, even if all its bits are lost.
- Take everyday frames with crc16, the demo's tables and 4 MB, over a link that flips 0.6% of the bits. Three wanted with a margin of 40 take on average at most a fifth as long as three wanted with none.
- The longest frame of zeros, with the demo's tables or the example's, takes under 10 s with any allowance up to 128 MB. So does an undamaged frame of 21,838 spaces.
