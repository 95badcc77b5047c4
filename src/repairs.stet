// Lists the repairs to a stream's certain blocks, and to the markers between two of those.

import ./reader { Reader }
import ./report { Part, Repair }
import ./span { Span }

pub fn repairs_of(reader: Reader, parts: [Part]) -> List<Repair> {
  proved require reader.bears_out(parts)
  claim lists_every_repair(reader, parts, result) and invents_no_repair(reader, parts, result)

  var repairs = List<Repair>()
  for index, part in parts {
    invariant every earlier in 0..index { lists_repairs_at(reader, parts, earlier, repairs) }

    :certain(current) = part else continue
    if reader.block_repair(current.span) is some(repair) { repairs.push(repair) }

    some(:certain(next)) = parts.get(index + 1) else continue
    between = Span { start: current.span.end, end: next.span.start }
    if reader.marker_repair(between) is some(repair) { repairs.push(repair) }
  }

  repairs
}

// The claims above are written in these terms.

// Whether each certain block, and each marker between two of those, is intact or has its repair.
pub spec fn lists_every_repair(reader: Reader, parts: [Part], repairs: [Repair]) -> Bool {
  every index in 0..parts.size { lists_repairs_at(reader, parts, index, repairs) }
}

spec fn lists_repairs_at(reader: Reader, parts: [Part], index: Int, repairs: [Repair]) -> Bool {
  some(:certain(found)) = parts.get(index) else return true
  covers_block = reader.mends(found.span, none, found.payload)
    or any repair in repairs { reader.is_block_repair(repair, found.span, found.payload) }

  some(:certain(next)) = parts.get(index + 1) else return covers_block
  if found.span.end > next.span.start { return false }
  between = Span { start: found.span.end, end: next.span.start }
  covers_block
    and (reader.is_marker(between)
      or any repair in repairs { reader.is_marker_repair(repair, between) })
}

// Whether each repair is the right one for a certain block, or for a marker between two of those.
pub spec fn invents_no_repair(reader: Reader, parts: [Part], repairs: [Repair]) -> Bool {
  every repair in repairs {
    any index in 0..parts.size { is_repair_at(reader, parts, index, repair) }
  }
}

spec fn is_repair_at(reader: Reader, parts: [Part], index: Int, repair: Repair) -> Bool {
  some(:certain(found)) = parts.get(index) else return false
  reader.is_block_repair(repair, found.span, found.payload)
    or (parts.get(index + 1) is some(:certain(next))
      and found.span.end <= next.span.start
      and reader.is_marker_repair(repair, Span { start: found.span.end, end: next.span.start }))
}
