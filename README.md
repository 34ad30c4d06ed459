# mender
This Stet package repairs short, noisy messages that mix Hebrew and English. Such a message is packed with variable-length codes, so one flipped bit can garble everything after it. You give the package the code tables, some typical messages, and a confidence for each bit that you received. It searches a trellis, which is a graph of the ways to read the bits, within a fixed amount of memory. It returns the likeliest readings, and marks where they disagree.

## Mending a message
Add the package to a project with `stet add DIR local/mender`, where DIR is this folder. Then save this program as src/main.stet, and run it with `stet run src/main.stet`.

    import local/mender { Bit, Code, Codebook, Decoder, Model, Table }

    fn code(letter: Char, bits: Str) -> Code { Code { letter, bits } }

    fn main() {
      hebrew = Table { codes: [code('א', "0"), code('ב', "10"), code(' ', "110")], switch: "111" }
      english = Table { codes: [code('a', "0"), code('b', "10"), code(' ', "110")], switch: "111" }
      codebook = Codebook.new(hebrew, english)
      packed = codebook.pack("אבא abba")

      // The receiver is fairly sure of every bit but one, which arrived flipped.
      var bits = packed.bits.map(value => Bit { value, confidence: 40 })
      bits[11] = Bit { value: not bits[11].value, confidence: 10 }

      model = Model.new(codebook, mender.count_pairs(["אבא בא", "abba baba"]))
      var decoder = Decoder.new(model, memory: 1 << 20)
      readings = match decoder.mend(packed.header, bits, wanted: 2) {
        :complete(readings) => readings
        :dropped_paths(readings, cheapest_lost) => {
          Console.print("a reading that costs {cheapest_lost} or more may be missing")
          readings
        }
      }

      for reading in readings { Console.print("{reading.cost}: {reading.marked()}") }
    }

That prints:

    122: [אבא] [ab]ba
    235: [a] [bbaa]ba

Each line has a reading's cost and its text. The cheapest reading is the likeliest, and the brackets show the letters that the readings disagree about. A reading also has its plain `text`, its repaired `bits` and its `letters`. The header holds the number of characters and a CRC of the packed bits.

To see full tables at work, run `stet run demo/main.stet` in this folder. It sends a message over a simulated radio link and mends it. To choose the message, add `-- "שלום, see you at 8"`.

- **Costs** are in eighths of a bit, so a reading that costs 8 more is half as likely. A reading pays for each pair of letters, and pays the confidence of each bit that it flips. If a bit is wrong with probability p, its confidence is 8 log2((1 - p) / p), which is 53 for one in a hundred. Give a lost bit 0.
- **Outcomes.** `:complete` means that there are no better readings. `:dropped_paths` means that the memory ran short, and has the least that a lost reading could cost. Readings that cost no more than that are still the best ones.
- **Switches.** Each table has a code that changes to the other alphabet. It's legal only just before a letter that the current table lacks. With `may_switch: :only_after(" -")`, it also has to follow one of those letters or begin the message.
- **Options.** Messages start in Hebrew and use `:crc8`, unless you give `Codebook.new` `first: :english`, or a `checksum` of `:crc4` or `:crc16`. In place of `count_pairs`, you can list `PairCount`s yourself.

## Frames
A separate header has to arrive undamaged, since one wrong bit in it rules out the true text. If it has to cross the same link as the text, send a frame, which is one string of bits:

| Part | Bits | For "אבא abba" above |
|-|-|-|
| The number of characters | As many as the number of packed bits has binary digits: 4 for 15, 5 for 16, and none for none | `01000` |
| The checksum of the packed bits | 4, 8 or 16 | `10000010` |
| The packed bits | Those that `pack` gives | `0100110111010100` |
| The number of characters again | | `01000` |
| The checksum again | | `10000010` |

Both numbers go highest bit first. A frame's length tells where its parts lie, and one short fade can't take both headers.

    import local/mender { Bit, Code, Codebook, Decoder, Model, Table }

    fn code(letter: Char, bits: Str) -> Code { Code { letter, bits } }

    fn main() {
      hebrew = Table { codes: [code('א', "0"), code('ב', "10"), code(' ', "110")], switch: "111" }
      english = Table { codes: [code('a', "0"), code('b', "10"), code(' ', "110")], switch: "111" }
      codebook = Codebook.new(hebrew, english)
      frame = codebook.pack_frame("אבא abba")

      // One bit of each count arrived flipped, so both headers say 9 characters.
      var bits = frame.map(value => Bit { value, confidence: 40 })
      for at in [4, 33] { bits[at] = Bit { value: not bits[at].value, confidence: 10 } }

      model = Model.new(codebook, mender.count_pairs(["אבא בא", "abba baba"]))
      var decoder = Decoder.new(model, memory: 1 << 20)
      readings = match decoder.mend_frame(bits, wanted: 2) {
        :complete(readings) => readings
        :dropped_paths(readings, cheapest_lost) => {
          Console.print("a reading that costs {cheapest_lost} or more may be missing")
          readings
        }
      }

      for reading in readings {
        Console.print("{reading.cost}: {reading.marked()}")
        for at, bit in bits {
          if reading.bits[at] != bit.value { Console.print("  changed bit {at}") }
        }
      }
    }

That prints:

    132: [אבא] [ab]ba
      changed bit 4
      changed bit 33
    295: [a] [bbaa]ba
      changed bit 4
      changed bit 13
      changed bit 15
      changed bit 21
      changed bit 24
      changed bit 33

Every legal text whose frame has the received length is a candidate, whatever the received headers say, so readings may differ in their number of characters. A reading pays for the bits that it flips in either header. Its `bits` are its whole repaired frame, and its letters' positions count from the frame's first bit. A length that no frame has gives `:complete([])`. A warning covers texts of every count, and comes with the best ones that the search saw, even if they cost more than its number.

## Choosing a margin
If you want three readings you get three, however unlikely the others are, and the search for those can take most of the time. So `mend` and `mend_frame` take an optional margin, as in `decoder.mend_frame(bits, wanted: 3, margin: 40)`. You then get only the readings that cost at most that much more than the first, and still no more than you wanted. A text that costs more is left out with no warning, even if it's the one that was sent.

A margin can be any Int from 0 up. To keep the readings that are at least 1/n as likely as the best, give 8 log2(n). A good start is 40, which keeps those that are at least 1/32 as likely. Raise it if a missed text is worse than a wait, or if your counts and confidences are rough.

**Keep `wanted` small even with a margin,** because the readings aren't counted in the memory allowance. A lost frame of 2,048 bits once gave 127,579 readings within a margin of 40, and took 2 GB.

## How far to trust a reading
`:complete` means that no text costs less, and not that the best one was sent. A lone reading, or one that costs much less than the second, is only as good as your counts and confidences. About one wrong text in 256 passes `:crc8` by chance, and a frame's readings needn't match the received checksum at all. So a reading can be wrong, with no mark and no warning:
- **After a burst** of wrong bits that arrive with ordinary confidence. In one trial with 16 random bits, 80 of 157 lone readings were wrong.
- **On junk.** Some text is always the cheapest, even if none was sent. With `:crc16` and a margin of 40, 97 of 400 frames of pure junk gave a lone, complete reading.
- **For a text that's unlike the samples,** even if it's undamaged. The demo's samples have no laughter, so with `:crc8` and a margin of 40, the frame of "זה מצחיק חחחחחחחחחחחח" gives just "זה מצחהק henlllllllle", which changes 4 bits. The text that was sent costs 51 more.

To see which bits a reading changed, compare each of its `bits` with the `value` that you received at the same position, as the example under [Frames](#frames) does. Be wary of one that changes more bits than your link usually flips, or bits that you were sure of. If it matters, ask for the message again.

## Limits, memory and speed
The tables can have 255 different characters between them, with codes of up to 32 bits. A message can have 2,048 packed bits, unless you give `Decoder.new` another `max_bits`, of up to 65,535. A frame may be longer by its two headers.

A decoder takes all its memory at once, so keep it for many messages. It needs some 45 bytes for each of its `max_bits`, and `TooLittleMemory` gives the exact figure. The allowance doesn't count the model, a few KB of stack, or the readings. With their scratch space, those take about 300 bytes for each letter and 4 for each bit. A search that runs short may also make readings that it then discards, up to three more for each one that you want.

With 4 MB, an everyday message takes about a millisecond, though three readings with `:crc16` and no margin take about 15 ms. More memory lets a hopeless search go on for longer, and the slowest frame that's known takes 8 s with 128 MB. So if strangers can send you frames, allow no more memory and `max_bits` than you need. [bench/README.md](bench/README.md) has the measurements.

## What's proved, and what's only tested
These things are proved for all tables, counts, messages, allowances and margins. The main claims are at the top of `Decoder.mend` and `Decoder.mend_frame`.
- Every reading could have been sent, and its `bits` and `letters` are those of its text. It uses exactly the received number of bits, and its switches are legal. With a separate header, it also has that number of characters and passes that checksum.
- Readings come cheapest first, each with its true cost. None comes twice, and there are no more than you wanted.
- A text that could have been sent is only missing if the list is full of readings that cost no more, if it's beyond your margin, or if you're warned with a number no higher than its cost. No warning excuses the loss of a text whose packed bits arrived undamaged, with its own separate header or with a frame's headers in any state.
- No reading is beyond your margin, and nor is a warning's number. No margin loses the best reading.
- A letter is flagged as disputed exactly when some other returned reading doesn't have that character at that bit.
- `mend` and `mend_frame` always end and never panic, and they refuse only what's too long for `max_bits`. No other call panics either, unless the counts after one letter add up to 2^63 or more.
- Tables are accepted exactly when they're prefix codes within the limits, with no letter twice. Just the legal texts can be packed, by their tables' codes, and a frame is laid out as above. Costs are worked out as NOTES.md says.
- Working out the bounds, building the trellis and listing its paths never allocate, and the shares of the memory that they're given add up to no more than the allowance.

A program can still panic if it runs out of heap, or passes a number that's out of range, such as a negative margin. So check any that come from outside.

These things are only tested.
- Warnings aren't needless. The claims would let a decoder always warn with the number 0, and return only a text that arrived undamaged. The tests show that ample memory gives `:complete`, and that giving a margin causes no warning.
- A frame's warning comes with the best texts that were seen.
- Those shares of the memory are what's really allocated, and the readings take about as much as this page says.
- Searches are as quick as NOTES.md says. The proof that one ends doesn't say how soon.
- One step of a CRC and the logarithm are right. The claims use the code's own.
- `Decoder.new` keeps the model and `max_bits` that you give it, and refuses only too little memory. The details of each failure are right, and so are `count_pairs` and the brackets of `marked`.

The tests also compare whole answers with two slow decoders that share no code with the package, and they run this page's examples.

## Working on the package
Run `stet prove --thorough` and then `stet test --thorough --scripts` to check a change. NOTES.md has the rules that it must keep.

| Place | What's there |
|-|-|
| core/decoder.stet | The public calls and their claims, whose words are in rules.stet, reading.stet and outcome.stet |
| core/rounds.stet | The rounds of the search, which is the place to start reading it |
| core/proofs/ | Most of the lemmas. The modules rules, walk, graph and route are also only for proofs |
| core/*.tests | The tests of each module, and the slow decoders, plain and exact |
| tests/ | The tests of the public calls |
| test/, timing/ | The scripts, and the timing checks that they run |
| support/ | The helpers that the tests, the timing checks and the benchmark share |
