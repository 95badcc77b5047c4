# Reviews

## 2027-01-08, at 16baafd
One bug was found, and it's one of speed. Codes here have the default marker and remainder, unless they say otherwise. `s` is what `encode_bytes` gives for the message, and indexes count from 0.

### What I tried
- **Streams.** 45,000 damaged streams of tiny codes, against a separate model written from README.md and NOTES.md. 7,200 were ties between the two ways up. The way up, lost stretches, certain payloads, uncertain spans and candidates all fit the model. For 285 streams with too many readings to list, the parts weren't compared with it.
- **Packets.** 12,000 captures with random codes, of packets that were shuffled, repeated and slipped, among noise and parts of packets. Every message was delivered, and every packet's repairs gave what was sent. The packets matched a separate sender, written from README.md's layout.
- **Hard content.** Payloads that repeat, or resemble the marker, the flipped marker or the sync word, with slips, dropouts and cut ends. Streams of half a megabyte, with up to 262,144 bits in a block, each took under a second. Nothing panicked.

### Bug: a message that repeats the sync word is over 100 times slower to receive
- **Input:** `PacketCode.new(StreamCode.new(BlockCode.new(8)), 4096)`. The message is the bytes E4 C2 D0, 307,200 times, which is a 640 × 480 RGB picture in one pale pink. Decode `encode(message, 7).flatten()`, with no damage at all.
- **Right answer:** the message, in about the time that any other of its size takes. With E4 C2 E0, or with random bytes, that's 0.4 s. README.md gives three to five times a stream's time as the slowest that was measured, and these bits take 1.1 s as a stream.
- **What it did:** it delivered the right bytes after 45 s, and after 64 s on a busy machine. With 4 bits of payload in a block it took 85 s, against 0.7 s for the other color. With 64 bits it took 1.5 s, against 0.08 s. The default 32-byte pieces are hardly affected.

### For the owner to decide
README.md doesn't name the first two.

1. **`decode_either_way` can turn a repeating stream over, and give a whole run of wrong certain blocks where `decode` is right.** Should intact rows count both ways up outside a tie too? With 64-bit payloads, send "25" 200 times, on wires that are the right way round, and receive `s[33..s.size - 82]`. `decode` gives 47 certain blocks of "25252525". `decode_either_way` calls it inverted, and gives 47 certain blocks of C5979559E37159F1, with no repairs. `payload()` fails, but code that salvages `parts` is misled. The ticket asks for this report, yet the received bits have intact rows that contradict those blocks, which rule 7 in NOTES.md forbids. It's rare: I saw it for 23 of the 9,025 pairs of printable characters, and for "k" repeated with 8-bit payloads.
2. **A packet that holds the sync word survives less damage.** Is that acceptable? With 64-bit payloads and 32-byte pieces, send E4 C2 D0 ten times as number 7, and flip bit 237 of packet 0, which is in a marker. The packet isn't found, though a stream repairs it, and so does the receiver for E4 C2 E0. With 8-bit payloads, 256 bytes, 8 spares and one slip in 50 bits, 58 of 500 such messages were delivered, against 164 of 500 for the other color.
3. **A short stream can be read the wrong way up, and `payload()` then succeeds with bits that weren't sent.** Should a narrow win count as a tie? With 64-bit payloads, send "accepts" and flip bit 33. It's called inverted and certain, where `decode` says uncertain. README.md's advice to send two blocks doesn't always help. With 32-bit payloads and three slips, it happened in 6 of 200,000 trials. With 64-bit payloads it didn't happen for three slips, but did in 63 of 150,000 trials that cut 3 to 40 bits off each end.
4. **A tie costs a block that `decode` recovers.** This is the open question in NOTES.md. With 64-bit payloads, "above" without bit 16 is uncertain, as are 22% of lone blocks with a slip. With `BlockCode.new(8, 0)`, even the undamaged block for 01000001 is. If the wires change at bit 1,300 of the stream for the bytes 0 to 255, all of it is lost.

These gaps are as README.md describes them, and NOTES.md already accepts their causes. Each can still hurt a user:
- **A dropout of one block goes unnoticed.** With 64-bit payloads, "Pay 100 to Alice and 900 to Bob." without bits 79 to 158 gives "Pay 100  and 900 to Bob." from `bytes_of`.
- **So can a stream that's cut short.** The first 71 bits of "Voila À bientot" give "Voila " and the byte C3.
- **A repeating payload can come back as another.** With 8-bit payloads and 200 "5"s, `s[..212] + s[302..3782] + s[3872..]` gives 174 "6"s among 17 "5"s, with no repairs.
- **Weak markers are accepted.** With 001, a million bits of noise gave 2,018 certain blocks. With 00000001 and a remainder of 0, a line stuck at 0 gave nothing but certain blocks.
- **Five false packets cost a message of 8 pieces,** if they come first. Four don't.

## 2027-01-08, at 612ba82
A second look at the same code, with the same conventions, from a project that imports the package. It found one more bug of speed, and no wrong answer or panic.

### What I tried
- **Large packets and other markers.** 85,000 packets with several slips or flipped marker bits, with pieces of up to 4,096 bytes, payloads of up to 16,384 bits, and ten markers. They were delivered at least as often as their blocks were recovered as a stream, except in item 3 below.
- **Crowded captures.** 5,000 messages among as many false packets as README.md allows, 65,536 messages in one capture, one message 65,536 times, packets sent as another message's bytes, and one message spliced into another at every bit. All were delivered. One false packet cost a megabyte's message 2.4 s at most.
- **Limits.** Messages of no bytes to 255 pieces, from their last packets in reverse, and the least and greatest Int as arguments.
- **Lines that repeat.** Every pattern of up to 8 bits, with 48 codes, through all three decoders. None was slow.
- **Streams.** A dropout in each repeated byte, and in 80,000 streams of records with a counter, and 120,000 streams filled up to whole bytes. README.md's examples and the demo run as described.

### Bug: with large blocks, plain text that repeats takes over a minute to receive
- **Input:** `PacketCode.new(StreamCode.new(BlockCode.new(32896)), 4096)`, in which a packet is exactly one block. The message is "ja" 500,000 times. Decode `encode(message, 7).flatten()`, with no damage. Unlike the last review's message, this one doesn't hold the sync word, and it gets slower with larger blocks, not smaller ones.
- **Right answer:** the message, in about the time that any other of its size takes. With "ha", or with random bytes, that's under 0.3 s. README.md gives three to five times a stream's time as the slowest that was measured, and these bits take under 0.8 s as a stream.
- **What it did:** it delivered the right bytes after 76 s, and after 92 s in a second run, both on a busy machine. With 4,096 bits of payload in a block it took 9 to 13 s, and with 1,024 it took 2.2 s, against 0.1 s for "ha". With 64 bits there's no difference.

### For the owner to decide
1. **One flipped bit can put a whole repeating stream in doubt, even with 64-bit payloads.** Should an intact row count against a block that's in an intact row itself, far from any damage? Send "ka" 800 times, and flip bit 2. Of the 201 blocks, 200 are uncertain, where "25" loses just one. 19 of the 9,025 pairs of printable characters lose over a fifth of their blocks that way. So does "5" repeated, with 8 or 32 bits of payload. Rule 7 in NOTES.md asks for this, and README.md warns that it "can cost blocks", but not that it can be nearly all of them.
2. **An undamaged stream usually can't be read after it's stored as bytes.** Should README.md say to keep the count of bits? `bits_to_bytes` needs whole bytes, so a caller has to add bits. With 64-bit payloads, add three 0s to the 229 bits for "Meet me at nine.", and `bytes_of` fails as ambiguous. Three in four random messages fail so. None gave wrong bytes.
3. **The last review's item 2 also happens to random bytes, in large blocks.** With 16,384-bit payloads and 4,096-byte pieces, one flipped bit in a marker between blocks lost 3 of 500 packets. A stream repaired all 500.
