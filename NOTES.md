# Notes

## Open questions
- SPEC.md doesn't say when two readings "fit equally well". Here it means that they need the same number of slips, where a slip is one dropped or extra bit.
- SPEC.md doesn't say what becomes of damage that's worse than one slip in a block. Here it's reported, and decoding picks up again after it.

## Rules that must always hold
1. If I know where a block starts and ends, and it lost or gained at most one bit, I get its exact payload.
2. A block is never accepted unless it's within one slip of what the encoder writes for that payload.
3. An undamaged stream gives me back what was sent, with no repairs and nothing uncertain.
4. When two readings of a stream fit equally well and disagree about a block, I'm never given one of them as the answer.
5. I'm told of every repair, and undoing it gives the bits that were sent.
6. Damage in one place doesn't cost me the rest of the stream.
