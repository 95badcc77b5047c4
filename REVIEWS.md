# Reviews

## 2027-01-08, at 16baafd
One bug was found, and it's one of speed. Codes here have the default marker and remainder, unless they say otherwise. `s` is what `encode_bytes` gives for the message, and indexes count from 0.

### What I tried
- **Streams.** 45,000 damaged streams of tiny codes, against a separate model written from README.md and NOTES.md. 7,200 were ties between the two ways up. The way up, lost stretches, certain payloads, uncertain spans and candidates all fit the model. For 285 streams with too many readings to list, the parts weren't compared with it.
- **Packets.** 12,000 captures with random codes, of packets that were shuffled, repeated and slipped, among noise and parts of packets. Every message was delivered, and every packet's repairs gave what was sent. The packets matched a separate sender, written from README.md's layout.
- **Hard content.** Payloads that repeat, or resemble the marker, the flipped marker or the sync word, with slips, dropouts and cut ends. Streams of half a megabyte, with up to 262,144 bits in a block, each took under a second. Nothing panicked.

### Bug: a message that repeats the sync word is over 100 times slower to receive
- **Input:** `PacketCode.new(StreamCode.new(BlockCode.new(8)), 4096)`. The message is the bytes E4 C2 D0, 307,200 times, which is a 640 × 480 RGB picture in one pale pink. Decode `encode(message, 7).flatten()`, with no damage at all.
- **Right answer:** the message, in about the time that any other of its size takes. With E4 C2 E0, or with random bytes, that's 0.4 s. README.md gives three to five times a stream's time as the slowest that was measured, and these bits take 1.1 s as a stream.
- **What it did:** it delivered the right bytes after 45 s, and after 64 s on a busy machine. With 4 bits of payload in a block it took 85 s, against 0.7 s for the other color. With 64 bits it took 1.5 s, against 0.08 s. The default 32-byte pieces are hardly affected.

### For the owner to decide
README.md doesn't name the first two.

1. **`decode_either_way` can turn a repeating stream over, and give a whole run of wrong certain blocks where `decode` is right.** Should intact rows count both ways up outside a tie too? With 64-bit payloads, send "25" 200 times, on wires that are the right way round, and receive `s[33..s.size - 82]`. `decode` gives 47 certain blocks of "25252525". `decode_either_way` calls it inverted, and gives 47 certain blocks of C5979559E37159F1, with no repairs. `payload()` fails, but code that salvages `parts` is misled. The ticket asks for this report, yet the received bits have intact rows that contradict those blocks, which rule 7 in NOTES.md forbids. It's rare: I saw it for 23 of the 9,025 pairs of printable characters, and for "k" repeated with 8-bit payloads.
2. **A packet that holds the sync word survives less damage.** Is that acceptable? With 64-bit payloads and 32-byte pieces, send E4 C2 D0 ten times as number 7, and flip bit 237 of packet 0, which is in a marker. The packet isn't found, though a stream repairs it, and so does the receiver for E4 C2 E0. With 8-bit payloads, 256 bytes, 8 spares and one slip in 50 bits, 58 of 500 such messages were delivered, against 164 of 500 for the other color.
3. **A short stream can be read the wrong way up, and `payload()` then succeeds with bits that weren't sent.** Should a narrow win count as a tie? With 64-bit payloads, send "accepts" and flip bit 33. It's called inverted and certain, where `decode` says uncertain. README.md's advice to send two blocks doesn't always help. With 32-bit payloads and three slips, it happened in 6 of 200,000 trials. With 64-bit payloads it didn't happen for three slips, but did in 63 of 150,000 trials that cut 3 to 40 bits off each end.
4. **A tie costs a block that `decode` recovers.** This is the open question in NOTES.md. With 64-bit payloads, "above" without bit 16 is uncertain, as are 22% of lone blocks with a slip. With `BlockCode.new(8, 0)`, even the undamaged block for 01000001 is. If the wires change at bit 1,300 of the stream for the bytes 0 to 255, all of it is lost.

These gaps are as README.md describes them, and NOTES.md already accepts their causes. Each can still hurt a user:
- **A dropout of one block goes unnoticed.** With 64-bit payloads, "Pay 100 to Alice and 900 to Bob." without bits 79 to 158 gives "Pay 100  and 900 to Bob." from `bytes_of`.
- **So can a stream that's cut short.** The first 71 bits of "Voila À bientot" give "Voila " and the byte C3.
- **A repeating payload can come back as another.** With 8-bit payloads and 200 "5"s, `s[..212] + s[302..3782] + s[3872..]` gives 174 "6"s among 17 "5"s, with no repairs.
- **Weak markers are accepted.** With 001, a million bits of noise gave 2,018 certain blocks. With 00000001 and a remainder of 0, a line stuck at 0 gave nothing but certain blocks.
- **Five false packets cost a message of 8 pieces,** if they come first. Four don't.
