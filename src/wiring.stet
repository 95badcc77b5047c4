// Decodes a stream that may have had every bit flipped, as it does if a pair's wires are swapped.

import ./boundaries { Stretch }
import ./decoder
import ./reader { Reader }
import ./repairs { repairs_of }
import ./report { Part, Report, UncertainBlock }
import ./rows
import ./salvage { candidates_for, is_contradicted, salvages_nothing_contradicted }
import ./span { Span }
import ./undamaged { read_undamaged }
import ./verdicts { parts_of }

// `is_inverted` is true only if the bits fit better with every one flipped. The report's payloads,
// candidates and repaired bits are then those of the flipped bits, which is the sender's way up.
pub data EitherWay { report: Report, is_inverted: Bool }

// Each reader has the other's bits, all flipped.
pub data BothWays { upright: Reader, flipped: Reader }
  where upright.code == flipped.code and upright.received.size == flipped.received.size

pub fn BothWays.decode(self) -> EitherWay {
  // Only an undamaged stream costs nothing, so no search is needed to know that it fits best.
  match (read_undamaged(@upright), read_undamaged(@flipped)) {
    (none, none) => @search()
    (some(own), none) => EitherWay { report: own, is_inverted: false }
    (none, some(rival)) => EitherWay { report: rival, is_inverted: true }
    (some(own), some(rival)) => {
      // A marker is never intact both ways up, so there's one block at most.
      parts = agreed_parts(own.parts, rival.parts, [Span { start: 0, end: @size() }])
      EitherWay { report: Report { parts, repairs: [] }, is_inverted: false }
    }
  }
}

fn BothWays.size(self) -> Size { @upright.received.size }

fn BothWays.search(self) -> EitherWay {
  own = decoder.best_readings(@upright)
  rival = decoder.best_readings(@flipped)
  if rival.cost < own.cost {
    turned_over = BothWays { upright: @flipped, flipped: @upright }
    EitherWay { report: turned_over.report_on_win(rival.stretches), is_inverted: true }
  } else if own.cost < rival.cost {
    EitherWay { report: @report_on_win(own.stretches), is_inverted: false }
  } else {
    EitherWay { report: @report_on_tie(own.stretches, rival.stretches), is_inverted: false }
  }
}

// The upright bits fit better, but a payload that repeats can do that by chance.
fn BothWays.report_on_win(self, stretches: [Stretch]) -> Report {
  claim decoder.supports(@upright, result) and salvages_nothing_contradicted(@flipped, result.parts)

  var parts = parts_of(@upright, stretches)
  @doubt_contradicted(edit parts, stretches.map(stretch => stretch.covered()))
  repairs = repairs_of(@upright, parts)
  Report { parts, repairs }
}

// Neither way up may be given as the answer, so this keeps only what they agree on.
fn BothWays.report_on_tie(self, own: [Stretch], rivals: [Stretch]) -> Report {
  claim decoder.supports(@upright, result) and salvages_nothing_contradicted(@flipped, result.parts)

  own_stretches = boundaries.lined_up_with(own, rivals, @size())
  rival_stretches = boundaries.lined_up_with(rivals, own, @size())
  covered = List.filled_by(
    own_stretches.size,
    index => own_stretches[index].covered().joined(rival_stretches[index].covered()),
  )

  own_parts = parts_of(@upright, own_stretches)
  prove @upright.bears_out(own_parts)
  var parts = agreed_parts(own_parts, parts_of(@flipped, rival_stretches), covered)

  // Intact rows only count once something is in doubt, which may be by a disagreement alone.
  @doubt_contradicted(edit parts, covered)
  repairs = repairs_of(@upright, parts)
  Report { parts, repairs }
}

// Does what `salvage.doubt_contradicted` does, with the intact rows of both ways up.
fn BothWays.doubt_contradicted(self, edit parts: List<Part>, covered: [Span]) {
  proved require @upright.bears_out(parts)
  claim parts.size == (old parts).size
  claim if (old parts).all(part => part is :certain(_)) {
    parts == old parts
  } else {
    every index in 0..parts.size { @follows_rows((old parts)[index], parts[index]) }
  }

  if parts.all(part => part is :certain(_)) { return }

  source = @upright.received
  own_rows = rows.block_starts(@upright.code, @upright.marker.bits, source)
  rival_rows = rows.block_starts(@flipped.code, @flipped.marker.bits, @flipped.received)
  for index in 0..parts.size {
    invariant every earlier in 0..index { @follows_rows((old parts)[earlier], parts[earlier]) }

    :certain(found) = parts[index] else continue
    own = candidates_for(@upright, found, source, own_rows)
    rivals = candidates_for(@flipped, found, source, rival_rows)
    if own.size > 1 or rivals.size > 1 {
      candidates = Set.of(own + rivals).keys()
      parts[index] = :uncertain(UncertainBlock { span: covered[index], candidates })
    }
  }
}

// `covered` has the span that each part takes if it's uncertain.
fn agreed_parts(parts: [Part], rivals: [Part], covered: [Span]) -> List<Part> {
  require rivals.size == parts.size, covered.size >= parts.size
  claim result.size == parts.size
  claim every index, part in result {
    if parts[index] is :lost(_) or agree(parts[index], rivals[index]) {
      part == parts[index]
    } else {
      part is :uncertain(_)
    }
  }

  List.filled_by(parts.size, index => agreed_part(parts[index], rivals[index], covered[index]))
}

// A block stays certain only if its rival is certain of the same payload.
fn agreed_part(own: Part, rival: Part, covered: Span) -> Part {
  match (own, rival) {
    (:lost(_), _) => own
    (:certain(found), :certain(other)) if found.payload == other.payload => own
    else => {
      candidates = Set.of(payloads_of(own) + payloads_of(rival)).keys()
      :uncertain(UncertainBlock { span: covered, candidates })
    }
  }
}

fn payloads_of(part: Part) -> List<List<Bool>> {
  match part {
    :certain(found) => [found.payload]
    :uncertain(found) => found.candidates
    :lost(_) => []
  }
}

// The claims above are written in these terms.

// Whether a part has been put in doubt if any row contradicts it, and is otherwise unchanged.
spec fn BothWays.follows_rows(self, before: Part, after: Part) -> Bool {
  if before is :certain(found)
      and (is_contradicted(@upright, found) or is_contradicted(@flipped, found)) {
    after is :uncertain(_)
  } else {
    after == before
  }
}

// Whether both are certain of one payload.
spec fn agree(own: Part, rival: Part) -> Bool {
  own is :certain(found) and rival is :certain(other) and found.payload == other.payload
}
