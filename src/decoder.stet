// Decodes a stream. Unless it's undamaged (undamaged.stet), that takes these steps:
//
//   search.stet      finds the best readings
//   boundaries.stet  lines up their blocks
//   verdicts.stet    decides which blocks they leave certain
//   salvage.stet     doubts those that an intact row contradicts
//   repairs.stet     lists the repairs to the rest

import ./boundaries { Stretch }
import ./layout { is_stream, stream_payload }
import ./reader { Reader }
import ./repairs { invents_no_repair, lists_every_repair, repairs_of }
import ./report { Part, Report }
import ./salvage { are_alike, doubt_contradicted, is_rule_applied, salvages_nothing_contradicted }
import ./search { Trellis }
import ./span { Span }
import ./undamaged { read_undamaged }
import ./verdicts { doubts_beside_losses, parts_of }

pub fn decode(reader: Reader) -> Report {
  spec is_undamaged = is_stream(reader.code, reader.marker.bits, reader.received)

  claim if is_undamaged {
    result.is_clean(stream_payload(reader.code, reader.marker.bits, reader.received))
  }

  claim supports(reader, result)

  // An undamaged stream never reaches the search, which isn't proved not to panic.
  claim if is_undamaged { search_for_report never called }

  read_undamaged(reader) else search_for_report(reader)
}

pub fn search_for_report(reader: Reader) -> Report {
  claim supports(reader, result)

  report_on([reader], best_readings(reader).stretches)
}

// What the best readings cost, and how they line up.
pub data BestReadings { cost: Int, stretches: List<Stretch> }

pub fn best_readings(reader: Reader) -> BestReadings {
  trellis = Trellis.new(reader.code, reader.marker, reader.received)
  BestReadings { cost: trellis.cost, stretches: boundaries.find(trellis, reader.received.size) }
}

// Reports on the best readings of the first of these ways up. Intact rows count in them all.
pub fn report_on(ways: [Reader], stretches: [Stretch]) -> Report {
  proved require are_alike(ways)
  claim all_support(ways, result)

  finish_report(ways, parts_of(ways[0], stretches), stretches.map(stretch => stretch.covered()))
}

// Applies the rule on intact rows, and lists the repairs to what's still certain. `covered` has the
// span that each part takes if it's put in doubt.
pub fn finish_report(ways: [Reader], take parts: List<Part>, covered: [Span]) -> Report {
  proved require are_alike(ways), ways[0].bears_out(parts), doubts_beside_losses(parts)
  claim all_support(ways, result) and is_rule_applied(ways, old parts, result.parts)

  doubt_contradicted(ways, edit parts, covered)
  repairs = repairs_of(ways[0], parts)
  Report { parts, repairs }
}

// The claims above are written in these terms.

// Whether a report keeps the promises that `decode` makes for any received bits.
pub spec fn supports(reader: Reader, decoded: Report) -> Bool {
  reader.bears_out(decoded.parts)
    and doubts_beside_losses(decoded.parts)
    and lists_every_repair(reader, decoded.parts, decoded.repairs)
    and invents_no_repair(reader, decoded.parts, decoded.repairs)
    and salvages_nothing_contradicted(reader, decoded.parts)
}

// Whether it keeps them for the first way up, and the rule on rows for every one.
pub spec fn all_support(ways: [Reader], decoded: Report) -> Bool {
  not ways.is_empty()
    and supports(ways[0], decoded)
    and every way in ways { salvages_nothing_contradicted(way, decoded.parts) }
}
