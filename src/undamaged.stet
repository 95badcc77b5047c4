// Reads an undamaged stream without a search.

import ./layout { is_stream, stream_payload }
import ./reader { Reader }
import ./repairs { lists_every_repair }
import ./report { CertainBlock, Part, Report }
import ./span { Span }

// Only one reading can cost nothing, so if there is one, there's no need to look for its rivals.
pub fn read_undamaged(reader: Reader) -> Report? {
  spec is_undamaged = is_stream(reader.code, reader.marker.bits, reader.received)

  claim never panics
  claim terminates
  claim (result is not none) == is_undamaged
  claim if result is some(decoded) {
    decoded.is_clean(stream_payload(reader.code, reader.marker.bits, reader.received))
  }

  claim if result is some(decoded) {
    reader.bears_out(decoded.parts) and lists_every_repair(reader, decoded.parts, [])
  }

  Reader { code, marker, received } = reader
  if received.is_empty() { return Report { parts: [], repairs: [] } }

  proof if is_undamaged { layout.stream_ends_with_block(code, marker.bits, received) }

  period = code.size() + marker.size()
  if received.size % period != code.size() { return none }

  var parts = List<Part>()
  for start in 0..received.size by period {
    spec done = received[..max(start - marker.size(), 0)]

    invariant is_stream(code, marker.bits, done)
    invariant parts.all(part => part is :certain(_)) and reader.bears_out(parts)
    invariant lists_every_repair(reader, parts, [])
    invariant if parts.last() is some(last) { last.span().end == start - marker.size() }
    invariant parts.flat_map(part => part.certain_bits()) == stream_payload(code, marker.bits, done)

    // The invariants can be proved without these two steps, but only by a long search.
    proof layout.block_fits(code.size(), marker.size(), received.size, start)
    proof layout.with_next_block(code, marker.bits, received, start)
    proof if is_undamaged { layout.stream_can_be_cut(code, marker.bits, received, start) }

    if start > 0 and received[start - marker.size()..start] != marker.bits { return none }
    extent = Span { start, end: start + code.size() }
    decoded = try reader.block_at(extent)
    parts.push(:certain(CertainBlock { span: extent, payload: decoded.payload }))
  }

  Report { parts, repairs: [] }
}
