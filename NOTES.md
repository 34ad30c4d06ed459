# Notes

## Open questions
SPEC.md is a brief, so these were decided here. The first three would change what a sender has to do.

- **Which switches are legal?** Each table has one switch code, which changes the alphabet until the next switch. A switch comes only directly before a letter that the current table lacks, so there's never one at the end or two in a row, and a text can be packed in just one way. Each table also says which letters its switch may follow. A switch at the very start is always allowed.
- **Which checksum, and of what?** A CRC of 4, 8 or 16 bits, over the packed bits.
- **Can the letter count or the checksum be damaged?** They're taken to be right, as if they came in a better protected header. If one is wrong, the message that was sent isn't among the readings.
- **Where do readings disagree?** A letter is marked unless every returned reading has that character at that bit. The alternative is to compare places in the text, which would mark every letter that a misreading has only moved. Readings that aren't returned don't count, so with `wanted: 1` nothing is marked, even if another reading costs the same.

## Rules that must always hold
1. Every reading uses exactly the bits that I received, and has exactly the number of characters that was declared.
2. Every reading could have been sent: its switches are legal, and it passes the checksum.
3. Readings come cheapest first, each with its true cost, and none comes twice.
4. I never lose a better reading without being told. If memory forced paths to be dropped, I'm told so, and told the least that a lost reading could cost.
5. The search stays within the memory that I allowed, however bad the noise is.
6. A letter is marked exactly when the readings disagree about it.

## Other rules
- A pair's cost is log(the total count after its first letter) - log(its own count), where log is 8 log2, rounded down, and one is added to every count first. The start of a message counts as a first letter, and the end costs nothing.
- Counts of the same pair add up, and counts with a character that's in neither table are ignored.
- Readings that cost the same come in no promised order, and if they don't all fit in the list, any of them may be left out.
- A header that no text could have gives no readings, and isn't a failure.
- Memory is shared out beforehand between the trellis and the list of paths, so paths are dropped when either is full. The caller is told even if every dropped path costs more than the readings that were returned.
