// Decides what a stream's best readings say of each block: whether it's certain, and if not, which
// payloads it might have.

import ./boundaries { Extents, Stretch }
import ./reader { Reader }
import ./report { CertainBlock, Part, UncertainBlock }
import ./span { Span }

// Returns a part for each stretch, going by the best readings alone. A block is certain exactly
// when nothing beside it puts it in doubt, and all the spans that they give it have one payload.
pub fn parts_of(reader: Reader, stretches: [Stretch]) -> List<Part> {
  claim result.size == stretches.size
  claim every index, part in result {
    match (part, stretches[index]) {
      (:certain(found), :in_step(extents)) =>
        found.span == extents.chosen and all_read_as(reader, extents, found.payload)
      (:uncertain(_), :in_step(_)) => true
      (:lost(lost), :out_of_step(bits)) => lost == bits
      else => false
    }
  }

  claim every index, stretch in stretches {
    if stretch is :in_step(extents) {
      (result[index] is :certain(_))
        == (vouches_for(reader, stretches.get(index - 1), extents.chosen)
          and vouches_for(reader, stretches.get(index + 1), extents.chosen)
          and any payload: List<Bool> { all_read_as(reader, extents, payload) })
    }
  }

  claim doubts_beside_losses(result)

  List.filled_by(stretches.size, index => match stretches[index] {
    :in_step(extents) => judge(reader, extents, is_framed(reader, stretches, index, extents.chosen))
    :out_of_step(bits) => Part.lost(bits)
  })
}

fn judge(reader: Reader, extents: Extents, is_framed: Bool) -> Part {
  claim result is not :lost(_)
  claim if result is :certain(found) {
    is_framed and found.span == extents.chosen and all_read_as(reader, extents, found.payload)
  }

  // Agreement is enough, so a decoder that doubted everything wouldn't pass.
  claim every agreed: List<Bool> {
    if is_framed and all_read_as(reader, extents, agreed) {
      result is :certain(found) and found.payload == agreed
    }
  }

  payloads = extents.all.map(extent => reader.block_at(extent)?.payload)
  if is_framed and agreed_payload(payloads) is some(payload) {
    return :certain(CertainBlock { span: extents.chosen, payload })
  }

  candidates = Set.of(payloads.filter_map(payload => payload)).keys()
  :uncertain(UncertainBlock { span: extents.covered(), candidates })
}

// Each item is one reading's payload for a block, or none if that reading can't repair it.
fn agreed_payload(payloads: [List<Bool>?]) -> List<Bool>? {
  claim if result is not none {
    every payload in payloads { payload == result }
  }

  claim if not payloads.is_empty() and payloads.all(payload => payload == payloads[0]) {
    result == payloads[0]
  }

  if payloads.is_empty() or payloads.any(payload => payload != payloads[0]) { return none }
  payloads[0]
}

// Many random words pass for a block with a slip, so a best reading of noise has such blocks in
// it. They're only believed between markers that have at most one slip each. A block beside a lost
// stretch isn't believed even if it's intact, since the search tried every place for it.
fn is_framed(reader: Reader, stretches: [Stretch], index: Size, extent: Span) -> Bool {
  claim result
    == (vouches_for(reader, stretches.get(index - 1), extent)
      and vouches_for(reader, stretches.get(index + 1), extent))

  [index - 1, index + 1].all(beside => match stretches.get(beside) {
    none => true
    some(:out_of_step(_)) => false
    some(:in_step(neighbor)) => extent.size() == reader.code.size()
      or reader.marker_repair(extent.between(neighbor.chosen)) is not some(:garbled_marker(_))
  })
}

// The claims above are written in these terms.

spec fn all_read_as(reader: Reader, extents: Extents, payload: [Bool]) -> Bool {
  every extent in extents.all { reader.reads_as(extent, payload) }
}

// Whether what's on one side of a block gives no reason to doubt it. One reading's blocks never
// overlap, and the code panics if they do.
spec fn vouches_for(reader: Reader, beside: Stretch?, extent: Span) -> Bool {
  some(stretch) = beside else return true
  :in_step(neighbor) = stretch else return false
  start = min(extent.end, neighbor.chosen.end)
  end = max(extent.start, neighbor.chosen.start)
  extent.end - extent.start == reader.code.size()
    or start > end
    or not reader.is_garbled(Span { start, end })
}

pub spec fn doubts_beside_losses(parts: [Part]) -> Bool {
  every index in 1..parts.size {
    (parts[index - 1], parts[index]) is not (:lost(_), :certain(_)) | (:certain(_), :lost(_))
  }
}
