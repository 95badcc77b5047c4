# Notes

## Rules that must always hold
1. If I know where a block starts and ends, and it lost or gained at most one bit, I get its exact payload.
2. A block is never accepted unless it's within one slip of what the encoder writes for that payload.
3. An undamaged stream gives me back what was sent, with no repairs and nothing uncertain. When I decode either way up, rule 4 outranks this for a lone block that's intact both ways up.
4. When two readings of a stream fit equally well and disagree about a block, I'm never given one of them as the answer.
5. I'm told of every repair to the blocks that I'm given, and to the markers between them.
6. Damage in one place doesn't cost me the rest of the stream, so long as its markers can be told from its blocks.
7. When I salvage a report that's partly in doubt, no certain block overlaps a block of an intact row that says something else. When I decode either way up, that goes for rows of both ways up. README.md says what an intact row is.
8. Intact rows cost me only the blocks that they contradict, and none if nothing else in the report is in doubt.
9. A delivered message is exactly one that was sent with that number, short of a chance match in the checks.
10. If as many of a message's different packets as it has pieces arrive with one slip at most in each, I get it, whatever else is in the capture, short of too many *false* packets. Those pass their own check and carry the message's number, length and check, but aren't its packets. The receiver tries 1,024 choices of packets, which always gets past one false packet, and past more if the message is short. Beyond that, the message may be reported as corrupt.
11. A packet that arrives with one slip at most, or whose only damage is one flipped bit in a marker, is always found, whatever it holds and whatever is around it. One that fails its check never is.
12. A found packet's repairs turn its span's bits into the packet as it was sent, and an intact packet has none.
13. A packet doesn't depend on the count of spares.
14. Receiving packets never fails, whatever the capture's bits are.
15. With 64-bit payloads and the default marker and remainder, `decode_either_way` gives me what was sent in an undamaged stream, with no repairs, whichever way round the wires are.
16. With the default marker, receiving an undamaged message takes at most about five times as long as decoding the same bits as a stream, even if the message repeats.

## Other rules
- Readings fit equally well when they cost the same. Costs are counted in slips, and a slip is one dropped or extra bit.
- A marker costs the slips that it needs, so a flipped bit costs two. A block that can't be repaired costs the fewest that its size allows, which is two or three.
- In place of a block, a reading may skip any number of bits. That costs three slips, and two more for each block and marker's length that it skips.
- If any best reading skips bits, or two of them count different numbers of blocks, the stretch is lost between the nearest block starts that they all share. In a stream that repeats and mimics its own marker, they may share none.
- A block beside a lost stretch is uncertain, even if it's intact. So is a repaired block beside a marker with more than one slip.
- A report takes its spans and repairs from one of the best readings, and that reading's markers decide whether a block is beside a garbled one. So a slip on each side of a marker can be reported as one garbled marker.
- A lost stretch runs up to the next block's start, so it takes in the marker before that block.
- A stream is inverted only if its best readings cost less with every bit flipped, however narrowly. If both ways up cost exactly the same, it isn't inverted. The best readings of both are lined up together, and a block is certain only if it's certain both ways, with the same payload.
- In such a tie, certain blocks' spans and the repairs are those of the bits as they arrived.
- The streams of `encode` and `encode_bytes` keep their format, with no CRC, block numbers or scrambling.
- An empty payload is an empty stream. An empty message of bytes takes one block.
- A block holds at most 2^31 bits of payload, which keeps its sum of positions within 64 bits.
- A marker needs both a 0 and a 1. The weak markers that README.md warns of are accepted.
- A packet is found however damaged its first and last markers are. Its span takes in the bits that are the fewest slips from those markers, which may be no bits at all.
- Found packets' spans can overlap, as when a dropout leaves two packets with one marker between them.
- A packet that starts inside a found one, before four or more other places in that one that read as the sync word, is only found if its blocks and the markers between them need two slips at most.
- A packet that a delivered message wouldn't have been sent in isn't listed with it, even if it has that message's number, length and check. It counts as another message's.
