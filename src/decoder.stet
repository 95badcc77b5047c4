// Decodes a stream. Unless it's undamaged (undamaged.stet), that takes these steps:
//
//   search.stet      finds the best readings
//   boundaries.stet  lines up their blocks
//   verdicts.stet    decides which blocks they leave certain
//   salvage.stet     doubts those that an intact row contradicts
//   repairs.stet     lists the repairs to the rest

import ./boundaries { Stretch }
import ./layout { is_stream, stream_payload }
import ./reader { Reader }
import ./repairs { invents_no_repair, lists_every_repair, repairs_of }
import ./report { Report }
import ./salvage { doubt_contradicted, salvages_nothing_contradicted }
import ./search { Trellis }
import ./undamaged { read_undamaged }
import ./verdicts { doubts_beside_losses, parts_of }

pub fn decode(reader: Reader) -> Report {
  spec is_undamaged = is_stream(reader.code, reader.marker.bits, reader.received)

  claim if is_undamaged {
    result.is_clean(stream_payload(reader.code, reader.marker.bits, reader.received))
  }

  claim supports(reader, result)

  // An undamaged stream never reaches the search, which isn't proved not to panic.
  claim if is_undamaged { search_for_report never called }

  read_undamaged(reader) else search_for_report(reader)
}

fn search_for_report(reader: Reader) -> Report {
  claim supports(reader, result)

  stretches = best_readings(reader).stretches
  var parts = parts_of(reader, stretches)
  doubt_contradicted(reader, edit parts, stretches)
  repairs = repairs_of(reader, parts)
  Report { parts, repairs }
}

// What the best readings cost, and how they line up.
pub data BestReadings { cost: Int, stretches: List<Stretch> }

pub fn best_readings(reader: Reader) -> BestReadings {
  trellis = Trellis.new(reader.code, reader.marker, reader.received)
  BestReadings { cost: trellis.cost, stretches: boundaries.find(trellis, reader.received.size) }
}

// The claims above are written in these terms.

// Whether a report keeps the promises that `decode` makes for any received bits.
pub spec fn supports(reader: Reader, decoded: Report) -> Bool {
  reader.bears_out(decoded.parts)
    and doubts_beside_losses(decoded.parts)
    and lists_every_repair(reader, decoded.parts, decoded.repairs)
    and invents_no_repair(reader, decoded.parts, decoded.repairs)
    and salvages_nothing_contradicted(reader, decoded.parts)
}
