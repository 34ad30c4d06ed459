# mender
A Stet package that repairs short, noisy messages which mix Hebrew and English and were packed with prefix codes. You give it the code tables, counts of letter pairs, and a confidence for each received bit. It searches a trellis of bit position, letter count and alphabet within a fixed amount of memory, and returns the cheapest readings that pass a CRC, marked where they disagree. The letter count and the CRC can reach the receiver separately, or cross the same noisy link in a [frame](#frames).

Add it to a project with `stet add DIR local/mender`, where DIR is this folder.

    import local/mender { Bit, Code, Codebook, Decoder, Model, Table }

    fn code(letter: Char, bits: Str) -> Code { Code { letter, bits } }

    fn main() {
      hebrew = Table { codes: [code('א', "0"), code('ב', "10"), code(' ', "110")], switch: "111" }
      english = Table { codes: [code('a', "0"), code('b', "10"), code(' ', "110")], switch: "111" }
      codebook = Codebook.new(hebrew, english)
      packed = codebook.pack("אבא abba")

      // The receiver is fairly sure of every bit but one, which arrived flipped.
      var bits = packed.bits.map(value => Bit { value, confidence: 40 })
      bits[11] = Bit { value: not bits[11].value, confidence: 10 }

      model = Model.new(codebook, mender.count_pairs(["אבא בא", "abba baba"]))
      var decoder = Decoder.new(model, memory: 1 << 20)
      readings = match decoder.mend(packed.header, bits, wanted: 2) {
        :complete(readings) => readings
        :dropped_paths(readings, cheapest_lost) => {
          Console.print("a reading that costs {cheapest_lost} or more may be missing")
          readings
        }
      }

      for reading in readings { Console.print("{reading.cost}: {reading.marked()}") }
    }

That prints:

    122: [אבא] [ab]ba
    235: [a] [bbaa]ba

`stet run demo/main.stet` sends a frame over a simulated radio link, with full tables, and mends it with a [margin](#choosing-a-margin) of 40. To choose the message, add `-- "שלום, see you at 8"`.

## Frames
A separate header has to arrive undamaged, since one wrong bit in it rules out the true text. If it has to cross the same link as the text, send a frame, which is one string of bits:

| Part | Bits | For "אבא abba" above |
|-|-|-|
| The number of characters | As many as the number of packed bits has binary digits: 4 for 15, 5 for 16, and none for none | `01000` |
| The checksum of the packed bits | 4, 8 or 16 | `10000010` |
| The packed bits | Those that `pack` gives | `0100110111010100` |
| The number of characters again | | `01000` |
| The checksum again | | `10000010` |

Both numbers go highest bit first. A frame's length tells where its parts lie, and one short fade can't take both headers.

    import local/mender { Bit, Code, Codebook, Decoder, Model, Table }

    fn code(letter: Char, bits: Str) -> Code { Code { letter, bits } }

    fn main() {
      hebrew = Table { codes: [code('א', "0"), code('ב', "10"), code(' ', "110")], switch: "111" }
      english = Table { codes: [code('a', "0"), code('b', "10"), code(' ', "110")], switch: "111" }
      codebook = Codebook.new(hebrew, english)
      frame = codebook.pack_frame("אבא abba")

      // One bit of each count arrived flipped, so both headers say 9 characters.
      var bits = frame.map(value => Bit { value, confidence: 40 })
      for at in [4, 33] { bits[at] = Bit { value: not bits[at].value, confidence: 10 } }

      model = Model.new(codebook, mender.count_pairs(["אבא בא", "abba baba"]))
      var decoder = Decoder.new(model, memory: 1 << 20)
      readings = match decoder.mend_frame(bits, wanted: 2) {
        :complete(readings) => readings
        :dropped_paths(readings, cheapest_lost) => {
          Console.print("a reading that costs {cheapest_lost} or more may be missing")
          readings
        }
      }

      for reading in readings {
        Console.print("{reading.cost}: {reading.marked()}")
        for at, bit in bits {
          if reading.bits[at] != bit.value { Console.print("  changed bit {at}") }
        }
      }
    }

That prints:

    132: [אבא] [ab]ba
      changed bit 4
      changed bit 33
    295: [a] [bbaa]ba
      changed bit 4
      changed bit 13
      changed bit 15
      changed bit 21
      changed bit 24
      changed bit 33

Every legal text whose frame has the received length is a candidate, whatever the received headers say, so readings may differ in their number of characters. A reading pays for the bits that it flips in either header, as it does for any others. Its `bits` are its whole repaired frame, and its letters' positions count from the frame's first bit. A length that no frame has gives `:complete([])`.

## Choosing a margin
If you want three readings you get three, however unlikely the others are, and the search for those can take most of the time. So `mend` and `mend_frame` take an optional margin, as in `decoder.mend_frame(bits, wanted: 3, margin: 40)`. You then get only the readings that cost at most that much more than the first, and still no more than you wanted. It can be any Int from 0 up.

Every 8 of cost halves a reading's chance. So to keep the readings that are at least 1/n as likely as the best, give 8 log2(n):

| Margin | Keeps the readings that are |
|-:|-|
| 0 | Tied for best |
| 24 | At least 1/8 as likely as the best |
| 40 | At least 1/32 as likely |
| 80 | At least 1/1,024 as likely |

40 is a good start. Raise it if a missed text is worse than a wait, or if your counts and confidences are rough, since those chances are only as good as they are. A text that's beyond the margin is left out with no warning, even if it's the one that was sent. Letters are only marked where the readings that are kept disagree. If a call is `:complete` with no margin, it's `:complete` with any, and has the same costs as far as the margin reaches.

With `:crc16`, the demo's tables and 4 MB, on a link that flips 0.6% of the bits, three readings of an everyday frame take about **0.4 ms with a margin of 40**, against 15 ms with none. That's as fast as wanting one. A noisier link gains less: at 2%, they take 2 ms against 7.5 ms, and the text that was sent is listed for 92% of frames against 93%. These are from the [benchmark](#speed-and-accuracy) below.

## How far to trust a reading
`:complete` means that no text costs less, and not that the best one was sent. A lone reading, or one that costs much less than the second, is only as good as your counts and confidences. It can be wrong, with no mark and no warning:
- **After a burst** of wrong bits that arrive with ordinary confidence. In one trial with 16 random bits, 80 of 157 lone readings were wrong.
- **On junk.** Some text is always the cheapest, even if none was sent. With `:crc16` and a margin of 40, 97 of 400 frames of pure junk gave a lone, complete reading.
- **For a text that's unlike the samples,** even if it's undamaged. The demo's samples have no laughter, so with `:crc8` and a margin of 40, the frame of "זה מצחיק חחחחחחחחחחחח" gives just "זה מצחהק henlllllllle", which changes 4 bits. The text that was sent costs 51 more.

To see which bits a reading changed, compare each of its `bits` with the `value` that you received at the same position, as the example under [Frames](#frames) does. Be wary of one that changes more bits than your link usually flips, or bits that you were sure of. If it matters, ask for the message again.

## The calls
| Call | What it does |
|-|-|
| `Codebook.new(hebrew, english, first, checksum)` | Checks two prefix codes. Messages start in `:hebrew` and use `:crc8`, unless you choose `:english`, `:crc4` or `:crc16`. |
| `codebook.pack(text)` | Returns the bits to send, and a header with the number of characters and the checksum. The header has to reach the receiver undamaged. |
| `codebook.pack_frame(text)` | Returns the frame to send. It refuses the same texts as `pack`. |
| `count_pairs(messages)` | Counts the letter pairs in typical messages. You can also list `PairCount`s yourself. |
| `Model.new(codebook, counts)` | Turns the counts into costs. |
| `Decoder.new(model, memory, max_bits)` | Allocates all that a search will use, which is at most `memory` bytes. It takes them at once, however easy the messages are, so keep it for many. |
| `decoder.mend(header, bits, wanted, margin)` | Returns up to `wanted` readings, cheapest first, and within the `margin` if you give one. Each has its `text`, `cost`, repaired `bits` and `letters`. |
| `decoder.mend_frame(bits, wanted, margin)` | The same for a frame, with the same decoder and memory. |
| `reading.marked()` | Returns the text with brackets around the letters that some other reading doesn't have at the same bit. |

- **Switches.** Each table has a code that changes to the other alphabet. It's legal only just before a letter that the current table lacks. With `may_switch: :only_after(" -")`, it also has to follow one of those letters or begin the message.
- **Costs** are integers, in eighths of a bit, so a reading that costs 8 more is half as likely. A reading pays for each pair of letters, and pays the confidence of each bit that it flips. If a bit is wrong with probability p, its confidence is 8 log2((1 - p) / p), which is 53 for one in a hundred. Give a lost bit 0.
- **Outcomes.** `:complete` means that there are no better readings. `:dropped_paths` means that the memory ran short, and has the least that a lost reading could cost. Readings that cost no more than that are still the best ones. A frame's warning comes with the best texts that the search saw, even if they cost more. With a margin, you're only warned if a lost reading could be within it.
- **Undamaged texts.** If the packed bits arrive just as they were sent, the text takes its place among the readings however short the memory is, though a warning may come with it. Cheaper texts still come first, and `wanted` and the margin still apply.
- **A reading can be wrong.** The search goes on until it has enough texts that pass the checksum, or reaches your margin, and about one in 256 passes `:crc8` by chance. A frame's readings needn't match the received checksum at all. [Even a lone reading can be wrong.](#how-far-to-trust-a-reading)
- **Limits.** The tables can have 255 different characters between them, with codes of up to 32 bits. `max_bits` is 2,048 unless you set it, and can be up to 65,535. It counts packed bits, so a frame may be longer by its two headers. A decoder needs some 45 bytes for each of those bits, and `TooLittleMemory` gives the exact figure. The allowance doesn't count the model, a few KB of stack, or the readings and the scratch space for making them, which come to about 300 bytes for each letter of each reading, and 4 for each of its bits. A search that runs short may also make readings that then lose their places, up to three more for each one that you want.

## Speed and accuracy
These are from bench/main.stet, which `stet build bench/main.stet -o tmp/bench` builds. Its messages have 54 to 92 characters, its statistics come from just 90 others, and it ran on one x86-64 core with 4 MB of memory.

Each message was mended with a separate header that arrived undamaged, and then as a frame. The frame's packed bits had just the same errors, and its headers crossed the same link. No margin was given.

| Checksum | Readings wanted | Bits flipped | The best is right | As a frame | Paths dropped | As a frame | Time | As a frame |
|-|-:|-:|-:|-:|-:|-:|-:|-:|
| crc8 | 3 | 0.6% | 98% | 98% | 0% | 0% | 0.8 ms | 0.9 ms |
| crc8 | 3 | 2% | 63% | 63% | 0% | 0% | 0.7 ms | 0.8 ms |
| crc8 | 3 | 5% | 12% | 11% | 0% | 0% | 1.2 ms | 1.4 ms |
| crc16 | 1 | 0.6% | 100% | 100% | 0% | 0% | 0.3 ms | 0.4 ms |
| crc16 | 1 | 2% | 90% | 89% | 3% | 3% | 0.9 ms | 1.0 ms |
| crc16 | 1 | 5% | 38% | 36% | 24% | 20% | 3.2 ms | 3.7 ms |

With `:crc16`, each reading after the right one takes about 65,000 paths, and so some 4 MB and 4 ms more. That's with varied confidences. If every bit has the same one, three readings of 60 characters take about 40 ms.

With the demo's tables and 4 MB, three readings of a frame of 2,048 packed bits take up to about 40 ms. They take 2 ms if both headers are lost, and 10 ms if all the bits are. The longest frames, of 65,535 packed bits, take about 0.1 s.

More memory lets a hopeless search go on for longer. With 32 MB, most messages and frames of 60,000 bits or more take up to about half a second. With up to 128 MB, the longest frame from a link that's stuck at 0 takes up to about 2 s. The slowest that are known repeat a word of a few letters from end to end, and most of those frames also have every header bit confidently wrong:

| Tables | Memory | Message with a separate header | Frame |
|-|-:|-:|-:|
| The demo's | 32 MB | 0.4 s | 0.6 s |
| The demo's | 128 MB | 2 s | 5 s |
| The example's | 32 MB | 0.3 s | 1 s |
| The example's | 128 MB | 4 s | 8 s |

Those are the worst of some 5,000 that were tried, with three wanted and no margin. They grow faster than the memory does, so if strangers can send you frames, allow no more memory and `max_bits` than you need.

## What's proved, checked and tested
**Proved,** for all tables, counts, messages, allowances and margins. The claims are at the top of `Decoder.mend` and `Decoder.mend_frame`, and core/rules.stet says what a reading is.
- Every reading from `mend` could have been sent. It uses exactly the received number of bits and the declared number of characters, its switches are legal, and it passes the checksum. Its `bits` and `letters` are those of its text.
- Every reading of a frame could have been sent too. That means a legal text whose own frame has exactly the received length, whatever the received headers say. Its `bits` are that frame, and its `letters` count from the frame's first bit.
- Readings come cheapest first, each with its true cost, which for a frame includes both headers. None comes twice, and there are no more than were wanted.
- No better reading is lost without a warning, even if a frame's headers are damaged. A text that could have been sent is only missing if:
  - the list is full of readings that cost no more,
  - it costs more than the first reading plus your margin, or
  - the outcome is `:dropped_paths`, and the text costs at least the number in that warning.
- No warning excuses the loss of a text whose packed bits arrived undamaged, with its own separate header or with a frame's headers in any state. It's only missing if the list is full of readings that cost no more, or it's beyond your margin.
- No reading costs more than the first one's cost plus your margin, and nor does the number in a warning.
- Whatever the margin, a `:complete` outcome starts with the best reading, if there is one and you want any. With a warning, a text that beats the first reading costs at least the warning's number.
- A letter is flagged as disputed exactly when some other returned reading doesn't have that character at that bit.
- `mend` and `mend_frame` always end and never panic. They refuse only what's too long for the decoder's `max_bits`.
- No other call panics either, unless the counts after one letter add up to 2^63 or more.
- Tables are accepted exactly when each is a prefix code of 1 to 32 bits with no letter twice, and they have no more than 255 letters between them.
- A codebook sends each letter by the codes and switching rules in its tables. `pack` and `pack_frame` accept just the legal texts, and a frame is laid out as above.
- A model's costs are worked out from its counts as NOTES.md says.
- Working out the bounds, building the trellis and listing its paths never allocate, and the shares of the memory add up to no more than the allowance.

**Where the proofs stop,** and what's only tested
- **Real memory.** That the shares are what's really allocated is tested by counting the bytes asked of the heap, for the smallest and largest tables and `max_bits`. A search that finds nothing is tested to allocate nothing, and any other, of a message or a frame, to allocate only in proportion to its readings.
- **Needless warnings.** A decoder that always returned `:dropped_paths([], 0)` would meet the claims. So these are only tested:
  - Ample memory gives `:complete`, as 4 MB does for an everyday frame whose bits are all lost.
  - A trellis that doesn't fit can still give the right reading.
  - Wanting more readings never casts doubt on the best ones.
  - Giving a margin causes no warning, and lifts one that's only about texts beyond it. That's tried on drawn messages and frames, at the very least memory that each needs with no margin.
- **The texts that come with a frame's warning.** That they're the best that were seen is only tested, against the decoder that tries every string.
- **Two ways to panic.** Your program can still run out of heap. It also panics if it passes a number that's out of range, such as a negative margin or a `max_bits` over 65,535, so check any that come from outside.
- **Calls with no margin.** The claims above cover them. That they give the same ties and warnings as the largest margin is tested.
- **One step of a CRC, and the logarithm.** The claims use the code's own. They're tested against published check values and long division, and at every number where the logarithm steps up.
- **`Decoder.new`.** That it keeps the model and `max_bits` that you give it is only tested, and so is when it finds the memory too little.
- **What a failure says,** such as which code is at fault, is only tested. So are `count_pairs` and the brackets of `marked`.
- **Time.** The proof that a search ends doesn't say how soon. One script runs messages and frames of 65,535 packed bits, and another allows 5 s for each long one, over four kinds of table and seven kinds of channel. It also allows an everyday frame three times as long as its message, and 2 s for a frame of 2,048 packed bits with seven kinds of damage. With a margin of 40, it allows three readings of an everyday frame a fifth of the time that they take with none. A third script allows 10 s for the longest frames of zeros and of spaces with up to 128 MB, and for 64 drawn ones that repeat a short pattern with 64 MB.

The tests also compare whole answers with two decoders that share no code with the package, with ample memory and with very little, and with and without a margin. One tries every string of up to 12 bits. The other finds the exact answer for messages of some 200 bits with up to 94 different letters, and of 60 bits with up to 255. Both mend frames too, with sound, damaged, lost and junk headers. A script runs this page's two examples.

Nothing rests on a check at run time. The search still packs and prices each reading's text again, and those checks are proved to pass.

### Finding your way in the proofs
Each stage of the search has its claims beside its code, and most have their lemmas in core/proofs/. Four modules in core/ are only for proofs:

| Module | What it describes |
|-|-|
| rules | Which texts are readings of a message or a frame, and what they cost |
| walk | A text as the search sees it, a letter at a time |
| graph | What's true of a trellis's finished layers |
| route | How the paths through a trellis and the texts match, one to one |
