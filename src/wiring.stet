// Decodes a stream that may have had every bit flipped, as it does if a pair's wires are swapped.

import ./boundaries { Stretch }
import ./decoder
import ./reader { Reader }
import ./report { Part, Report, UncertainBlock }
import ./salvage { are_alike, loses_only_contradicted }
import ./span { Span }
import ./undamaged { read_undamaged }
import ./verdicts { parts_of }

// `is_inverted` is true only if the bits fit better with every one flipped. The report's payloads,
// candidates and repaired bits are then those of the flipped bits, which is the sender's way up.
pub data EitherWay { report: Report, is_inverted: Bool }

// `upright` has the bits as they arrived, and `flipped` has every one flipped.
pub data BothWays { upright: Reader, flipped: Reader }
  where upright.code == flipped.code and upright.received.size == flipped.received.size

pub fn BothWays.decode(self) -> EitherWay {
  // Only an undamaged stream costs nothing, so no search is needed to know that it fits best.
  match (read_undamaged(@upright), read_undamaged(@flipped)) {
    (none, none) => @search()
    (some(own), none) => EitherWay { report: own, is_inverted: false }
    (none, some(rival)) => EitherWay { report: rival, is_inverted: true }
    (some(own), some(rival)) => {
      // A marker is never intact both ways up, so there's one block at most.
      parts = agreed_parts(own.parts, rival.parts, [Span { start: 0, end: @size() }])
      EitherWay { report: Report { parts, repairs: [] }, is_inverted: false }
    }
  }
}

fn BothWays.size(self) -> Size { @upright.received.size }

fn BothWays.search(self) -> EitherWay {
  claim if result.is_inverted {
    if decoder.search_for_report(@flipped) returns plain {
      loses_only_contradicted(@upright, plain, result.report)
    }
  }

  upright = decoder.best_readings(@upright)
  flipped = decoder.best_readings(@flipped)
  report = if flipped.cost < upright.cost {
    report_on_win(@flipped, @upright, flipped.stretches)
  } else if upright.cost < flipped.cost {
    report_on_win(@upright, @flipped, upright.stretches)
  } else {
    @report_on_tie(upright.stretches, flipped.stretches)
  }

  EitherWay { report, is_inverted: flipped.cost < upright.cost }
}

// A payload that repeats can fit better the wrong way up, so the loser's rows still count.
fn report_on_win(winner: Reader, loser: Reader, stretches: [Stretch]) -> Report {
  proved require are_alike([winner, loser])
  claim decoder.all_support([winner, loser], result)
  claim if decoder.report_on([winner], stretches) returns plain {
    loses_only_contradicted(loser, plain, result)
  }

  decoder.report_on([winner, loser], stretches)
}

// Neither way up may be given as the answer, so this keeps only what they agree on.
fn BothWays.report_on_tie(self, own: [Stretch], rivals: [Stretch]) -> Report {
  claim decoder.all_support([@upright, @flipped], result)

  own_stretches = boundaries.lined_up_with(own, rivals, @size())
  rival_stretches = boundaries.lined_up_with(rivals, own, @size())
  covered = List.filled_by(
    own_stretches.size,
    index => own_stretches[index].covered().joined(rival_stretches[index].covered()),
  )

  own_parts = parts_of(@upright, own_stretches)
  prove @upright.bears_out(own_parts)
  parts = agreed_parts(own_parts, parts_of(@flipped, rival_stretches), covered)

  // Intact rows only count once something is in doubt, which may be by a disagreement alone.
  decoder.finish_report([@upright, @flipped], parts, covered)
}

// `covered` has the span that each part takes if it's uncertain.
fn agreed_parts(parts: [Part], rivals: [Part], covered: [Span]) -> List<Part> {
  require rivals.size == parts.size, covered.size >= parts.size
  claim result.size == parts.size
  claim every index, part in result {
    if parts[index] is :lost(_) or agree(parts[index], rivals[index]) {
      part == parts[index]
    } else {
      part is :uncertain(_)
    }
  }

  List.filled_by(parts.size, index => agreed_part(parts[index], rivals[index], covered[index]))
}

// A block stays certain only if its rival is certain of the same payload.
fn agreed_part(own: Part, rival: Part, covered: Span) -> Part {
  match (own, rival) {
    (:lost(_), _) => own
    (:certain(found), :certain(other)) if found.payload == other.payload => own
    else => {
      candidates = Set.of(payloads_of(own) + payloads_of(rival)).keys()
      :uncertain(UncertainBlock { span: covered, candidates })
    }
  }
}

fn payloads_of(part: Part) -> List<List<Bool>> {
  match part {
    :certain(found) => [found.payload]
    :uncertain(found) => found.candidates
    :lost(_) => []
  }
}

// The claims above are written in these terms.

// Whether both are certain of one payload.
spec fn agree(own: Part, rival: Part) -> Bool {
  own is :certain(found) and rival is :certain(other) and found.payload == other.payload
}
