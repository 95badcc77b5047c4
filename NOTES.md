# Notes

## Rules that must always hold
1. If I know where a block starts and ends, and it lost or gained at most one bit, I get its exact payload. A block is never accepted unless it's within one slip of what the encoder writes for that payload.
2. An undamaged stream gives me back what was sent, with no repairs and nothing uncertain. When I decode either way up, that goes whichever way round the wires are. There, rule 3 outranks this for a lone block that's intact both ways up, which can't happen with 64-bit payloads and the default remainder.
3. When two readings of a stream fit equally well and disagree about a block, I'm never given one of them as the answer.
4. I'm told of every repair to the blocks that I'm given, and to the markers between them. A found packet's repairs turn its span's bits into the packet as it was sent, and an intact packet has none.
5. Damage in one place doesn't cost me the rest of the stream, so long as its markers can be told from its blocks.
6. When I salvage a report that's partly in doubt, no certain block overlaps a block of an intact row that says something else. When I decode either way up, that goes for rows of both ways up. Rows cost me only the blocks that they contradict, and none if nothing else is in doubt.
7. A delivered message is exactly one that was sent with that number, short of a chance match in the checks.
8. A packet that arrives with one slip at most, or whose only damage is one flipped bit in a marker, is always found, whatever it holds and whatever is around it. One that fails its check never is.
9. If as many of a message's different packets are found as it has pieces, I get it, whatever else is in the capture. Only more false packets than README.md allows can stop that, and one alone never does.
10. A packet doesn't depend on the count of spares.
11. Receiving packets never fails, whatever the capture's bits are.
12. With the default marker, receiving an undamaged message takes at most about five times as long as decoding the same bits as a stream, even if the message repeats.

## Other rules
- Readings fit equally well when they cost the same, and costs are counted in slips. A marker costs the slips that it needs, so a flipped bit costs two. A block that can't be repaired costs the fewest that its size allows, which is two or three.
- In place of a block, a reading may skip any number of bits. That costs three slips, and two more for each block and marker's length that it skips.
- If any best reading skips bits, or two of them count different numbers of blocks, the stretch is lost between the nearest block starts that they all share. So it takes in the marker before the next block. In a stream that repeats and mimics its own marker, they may share none.
- A block beside a lost stretch is uncertain, even if it's intact. So is a repaired block beside a marker with more than one slip.
- A report takes its spans and repairs from one of the best readings, and that reading's markers decide whether a block is beside a garbled one. So a slip on each side of a marker can be reported as one garbled marker.
- A block that an intact row puts in doubt has its own payload as its first candidate, and then those of the rows' blocks that overlap it, each once. Rows of its own way up come first. This doubt doesn't spread to its neighbors.
- An uncertain block's span covers those of all the best readings. No repairs are listed for it, or for the markers beside it.
- A stream is inverted only if it costs less with every bit flipped, however narrowly. Spans and repairs still count the received bits, but payloads, candidates and the bit in a repair are the sender's way up.
- In a tie, the best readings of both ways up are lined up together. A block that's certain both ways, with the same payload, has the span and repair of the bits as they arrived. Any other has the candidates of both ways.
- An empty payload is an empty stream. An empty message of bytes takes one block.
- A block holds at most 2^31 bits of payload, which keeps its sum of positions within 64 bits.
- A marker needs both a 0 and a 1.
- A packet is found however damaged its first and last markers are. Its span takes in the bits that are the fewest slips from those markers, which may be no bits at all.
- Found packets' spans can overlap, as when a dropout leaves two packets with one marker between them.
- Where README.md allows two slips to a packet that starts inside another, those in its first and last markers don't count. The limit only applies if the other packet was found.
- A message's packets are listed in the capture's order, with any repeats. Its rebuilt pieces are listed lowest first, and the leftovers are in order.
- A packet that a delivered message wouldn't have been sent in isn't listed with it, even if it has that message's number, length and check. It counts as another message's.
