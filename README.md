# mender
A Stet package that repairs short, noisy messages which mix Hebrew and English and were packed with prefix codes. You give it the code tables, counts of letter pairs, and a confidence for each received bit. It searches a trellis of bit position, letter count and alphabet within a fixed amount of memory, and returns the cheapest readings that pass a CRC, marked where they disagree.

Add it to a project with `stet add DIR local/mender`, where DIR is this folder.

    import local/mender { Bit, Code, Codebook, Decoder, Model, Table }

    fn code(letter: Char, bits: Str) -> Code { Code { letter, bits } }

    fn main() {
      hebrew = Table { codes: [code('א', "0"), code('ב', "10"), code(' ', "110")], switch: "111" }
      english = Table { codes: [code('a', "0"), code('b', "10"), code(' ', "110")], switch: "111" }
      codebook = Codebook.new(hebrew, english)
      packed = codebook.pack("אבא abba")

      // The receiver is fairly sure of every bit but one, which arrived flipped.
      var bits = packed.bits.map(value => Bit { value, confidence: 40 })
      bits[11] = Bit { value: not bits[11].value, confidence: 10 }

      model = Model.new(codebook, mender.count_pairs(["אבא בא", "abba baba"]))
      var decoder = Decoder.new(model, memory: 1 << 20)
      readings = match decoder.mend(packed.header, bits, wanted: 2) {
        :complete(readings) => readings
        :dropped_paths(readings, cheapest_lost) => {
          Console.print("a reading that costs {cheapest_lost} or more may be missing")
          readings
        }
      }

      for reading in readings { Console.print("{reading.cost}: {reading.marked()}") }
    }

That prints:

    122: [אבא] [ab]ba
    235: [a] [bbaa]ba

`stet run demo/main.stet` sends a message over a simulated radio link, with full tables. To choose the message, add `-- "שלום, see you at 8"`.

## The calls
| Call | What it does |
|-|-|
| `Codebook.new(hebrew, english, first, checksum)` | Checks two prefix codes. Messages start in `:hebrew` and use `:crc8`, unless you choose `:english`, `:crc4` or `:crc16`. |
| `codebook.pack(text)` | Returns the bits to send, and a header with the number of characters and the checksum. The header has to reach the receiver undamaged. |
| `count_pairs(messages)` | Counts the letter pairs in typical messages. You can also list `PairCount`s yourself. |
| `Model.new(codebook, counts)` | Turns the counts into costs. |
| `Decoder.new(model, memory, max_bits)` | Allocates all that a search will use, which is at most `memory` bytes. It takes them at once, however easy the messages are, so keep it for many. |
| `decoder.mend(header, bits, wanted)` | Returns up to `wanted` readings, cheapest first. Each has its `text`, `cost`, repaired `bits` and `letters`. |
| `reading.marked()` | Returns the text with brackets around the letters that some other reading doesn't have at the same bit. |

- **Switches.** Each table has a code that changes to the other alphabet. It's legal only just before a letter that the current table lacks. With `may_switch: :only_after(" -")`, it also has to follow one of those letters or begin the message.
- **Costs** are integers, in eighths of a bit, so a reading that costs 8 more is half as likely. A reading pays for each pair of letters, and pays the confidence of each bit that it flips. If a bit is wrong with probability p, its confidence is 8 log2((1 - p) / p), which is 53 for one in a hundred. Give a lost bit 0.
- **Outcomes.** `:complete` means that there are no better readings. `:dropped_paths` means that the memory ran short, and has the least that a lost reading could cost. Readings that cost no more than that are still the best ones.
- **A reading can be wrong.** The search goes on until it has enough texts that pass the checksum, and about one in 256 passes `:crc8` by chance. Trust the best reading when the second costs much more.
- **Limits.** The tables can have 255 different characters between them, with codes of up to 32 bits. `max_bits` is 2,048 unless you set it, and can be up to 65,535. A decoder needs some 42 bytes for each of those bits, and `TooLittleMemory` gives the exact figure. The allowance doesn't count the model, a few KB of stack, or the readings and the scratch space for making them, which come to about 300 bytes for each letter of each reading, and 4 for each of its bits.

## Speed and accuracy
These are from bench/main.stet, which `stet build bench/main.stet -o tmp/bench` builds. Its messages have 54 to 92 characters, its statistics come from just 90 others, and it ran on one x86-64 core with 4 MB of memory.

| Checksum | Readings wanted | Bits flipped | The best is right | Paths dropped | Time |
|-|-:|-:|-:|-:|-:|
| crc8 | 3 | 0.6% | 98% | 0% | 0.7 ms |
| crc8 | 3 | 2% | 63% | 0% | 0.6 ms |
| crc8 | 3 | 5% | 12% | 0% | 0.9 ms |
| crc16 | 1 | 0.6% | 100% | 0% | 0.3 ms |
| crc16 | 1 | 2% | 90% | 3% | 0.8 ms |
| crc16 | 1 | 5% | 38% | 24% | 2.9 ms |

With `:crc16`, each reading after the right one takes about 65,000 paths, and so some 4 MB and 4 ms more. That's with varied confidences. If every bit has the same one, three readings of 60 characters take about 40 ms.

Messages of 60,000 bits take up to about half a second with 32 MB. The slowest that's known is one that's lost from end to end, at 6 s.

## What's proved, checked and tested
**Proved,** for all tables, counts, messages and allowances. The claims are at the top of `Decoder.mend`, and core/rules.stet says what a reading is.
- Every reading could have been sent. It uses exactly the received number of bits and the declared number of characters, its switches are legal, and it passes the checksum. Its `bits` and `letters` are those of its text.
- Readings come cheapest first, each with its true cost. None comes twice, and there are no more than were wanted.
- No better reading is lost without a warning. A text that could have been sent is only missing if the list is full of readings that cost no more, or if the outcome is `:dropped_paths` and the text costs at least its number.
- A letter is flagged as disputed exactly when some other returned reading doesn't have that character at that bit.
- `mend` always ends and never panics, and refuses a message only if it's longer than `max_bits`. No other call panics either, unless the counts after one letter add up to 2^63 or more. None of this covers running out of heap.
- Tables are accepted exactly when each is a prefix code of 1 to 32 bits with no letter twice, and they have no more than 255 letters between them. A codebook sends each letter by the codes and switching rules in its tables, and `pack` accepts just the legal texts. A model's costs are worked out from its counts as NOTES.md says.
- Working out the bounds, building the trellis and listing its paths never allocate, and the shares of the memory add up to no more than the allowance.

**Where the proofs stop,** and what's only tested
- **Real memory.** That the shares are what's really allocated is tested by counting the bytes asked of the heap, for the smallest and largest tables and `max_bits`. A search that finds nothing is tested to allocate nothing, and any other to allocate only in proportion to its readings.
- **Needless warnings.** A `mend` that always returned `:dropped_paths([], 0)` would meet the claims, so it's tested that ample memory gives `:complete`, that a trellis which doesn't fit can still give the right reading, and that wanting more readings never casts doubt on the best ones.
- **One step of a CRC, and the logarithm.** The claims use the code's own. They're tested against published check values and long division, and at every number where the logarithm steps up.
- **What a failure says,** such as which code is at fault, and when `Decoder.new` finds the memory too little. So too `count_pairs` and the brackets of `marked`.
- **Time.** The proof that a search ends doesn't say how soon. One script runs messages of 65,535 bits, and another allows 5 s for each long message, over four kinds of table and seven kinds of channel.

The tests also compare whole answers with two decoders that share no code with the package, with ample memory and with very little. One tries every string of up to 12 bits. The other finds the exact answer for messages of some 200 bits with up to 94 different letters, and of 60 bits with up to 255.

Nothing rests on a check at run time. `mend` still packs and prices each reading again, and those checks are proved to pass.

### Finding your way in the proofs
Each stage of the search has its claims beside its code, and most have their lemmas in core/proofs/. Four modules in core/ are only for proofs:

| Module | What it describes |
|-|-|
| rules | Which texts are readings of a message, and what they cost |
| walk | A text as the search sees it, a letter at a time |
| graph | What's true of a trellis's finished layers |
| route | How the paths through a trellis and the texts match, one to one |
