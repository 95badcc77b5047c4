// What the decoder made of a stream.

import ./slip { Slip }
import ./span { Span }

// Both lists are in the stream's order, and all their indexes are into the received bits.
//
// `repairs` covers each certain block, and each marker between two of those. Readings that agree on
// a payload may differ on whether a slip was in the block or in the marker beside it. Such a slip
// is listed once.
pub data Report { parts: List<Part>, repairs: List<Repair> }

pub type Part =
  | certain(CertainBlock)
  | uncertain(UncertainBlock)
  // A stretch whose blocks couldn't be counted, so that the later ones can't be numbered either.
  | lost(Span)

// A block to which all the best readings give the same payload, and that has no worse damage beside
// it to put that in doubt. If the report has an uncertain or lost part, then no block of an intact
// row overlaps this one with another payload, either.
pub data CertainBlock { span: Span, payload: List<Bool> }

// `candidates` has each payload that a best reading gives this block. There may be none, and the
// one that was sent may not be among them. The span covers all the readings' spans, so it can
// overlap the next.
//
// If it's only intact rows that put the block in doubt, then `candidates` also has the payloads of
// their blocks that overlap it.
pub data UncertainBlock { span: Span, candidates: List<List<Bool>> }

pub type Repair =
  | in_block(Slip)
  | in_marker(Slip)
  // These bits were taken for a marker with more damage than one slip, such as a flipped bit.
  | garbled_marker(Span)

pub Repair is Shown {
  fn text(self) -> Text {
    match self {
      :in_block(found) => "{found}, in a block"
      :in_marker(found) => "{found}, in a marker"
      :garbled_marker(bits) => "garbled marker at bits {bits}"
    }
  }
}

// The span is that of the first part that isn't certain.
pub data Ambiguous { span: Span }

pub Ambiguous is Shown {
  fn text(self) -> Text { "the stream is ambiguous at bits {@span}" }
}

// Returns the whole stream's payload, unless some of it is in doubt.
pub fn Report.payload(self) -> List<Bool> fails Ambiguous {
  claim never panics
  claim terminates
  claim succeeds == @parts.all(part => part is :certain(_))
  claim if succeeds { result == @parts.flat_map(part => part.certain_bits()) }
  claim if fails problem {
    @parts.first_where(part => part is not :certain(_)) is some(first)
      and problem.span == first.span()
  }

  var payload = List<Bool>()
  for part in @parts {
    match part {
      :certain(block) => payload.extend(block.payload)
      :uncertain(block) => fail Ambiguous { span: block.span }
      :lost(stretch) => fail Ambiguous { span: stretch }
    }
  }

  payload
}

// The claims above are written in these terms.

// Whether this report gives the payload, with nothing repaired and nothing in doubt.
pub spec fn Report.is_clean(self, payload: [Bool]) -> Bool {
  @repairs.is_empty()
    and @parts.all(part => part is :certain(_))
    and @parts.flat_map(part => part.certain_bits()) == payload
}

pub spec fn Part.certain_bits(self) -> [Bool] {
  if self is :certain(block) { block.payload } else { [] }
}

pub spec fn Part.span(self) -> Span {
  match self {
    :certain(block) => block.span
    :uncertain(block) => block.span
    :lost(stretch) => stretch
  }
}
