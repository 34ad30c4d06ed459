# Notes

## Open questions
None.

## Rules that must always hold
1. Every reading could have been sent. It uses exactly the bits that I received, and its switches are legal. If I gave the header separately, it has that number of characters and passes that checksum. Otherwise its own frame has exactly the received length.
2. Readings come cheapest first, each with its true cost, and none comes twice. For a frame, that cost includes the bits of both headers.
3. No reading costs more than the first one's cost plus my margin. A text that does is *beyond* the margin, and one that costs exactly that much isn't. With no margin or no reading, no text is beyond it.
4. I never lose a better reading without being told, however damaged a frame's headers are. A text that could have been sent is only missing if the list is full of ones that cost no more, if it's beyond my margin, or if I'm warned that memory forced paths to be dropped, with a number no higher than its cost. No warning excuses the loss of a text that arrived undamaged.
5. A text that's beyond my margin is no reason for a warning, and giving a margin never turns a complete outcome into one. The costs are the same as far as the margin reaches, though readings that tie may differ.
6. The search stays within the memory that I allowed, however bad the noise is, for a frame too.
7. A letter is marked exactly when some returned reading doesn't have that character at that bit.

## Other rules
- A switch changes the alphabet until the next switch. There's never one at the end or two in a row, so a text can be packed in just one way.
- A pair's cost is log(the total count after its first letter) - log(its own count), where log is 8 log2, rounded down, and one is added to every count first. The start of a message counts as a first letter, and the end costs nothing.
- Counts of the same pair add up, and counts with a character that's in neither table are ignored.
- Readings that cost the same come in no promised order, and if they don't all fit in the list, any of them may be left out. One that's left out marks no letter.
- Wanting no readings gives a complete outcome with none.
- A separate header that no text could have gives no readings, and isn't a failure.
- Memory is shared out beforehand between the trellis and the list of paths, so paths are dropped when either is full. The caller is told even if every dropped path costs more than the readings that were returned, unless they're all beyond the margin.
- Wanting more readings never brings a warning that casts doubt on those that a search for fewer would vouch for.
- The largest margin gives the same ties and warnings as no margin.
- A search that finds no reading allocates nothing.
- A margin counts from the first reading that's returned, even if a warning says that a better one may be lost.
- Anything longer than a frame with `max_bits` packed bits is refused, even if no frame has its length or no readings are wanted. `TooLong` then has the number of bits that were received.
- The texts that a frame's search has seen, the best of which come with its warning, include every text that would cost less than the warning's number if its checksum were the one that best fits the headers.
- An everyday frame takes at most about three times as long as its message does with a separate header. With the demo's tables and 4 MB, three readings of a frame of up to 2,048 packed bits take under two seconds, even if all its bits are lost.
- Take everyday frames with crc16, the demo's tables and 4 MB, over a link that flips 0.6% of the bits. Three wanted with a margin of 40 take on average at most a fifth as long as three wanted with none.
- The longest frame of zeros, with the demo's tables or the example's, takes under 10 s with any allowance up to 128 MB. So does an undamaged frame of 21,838 spaces.
