// What the receiver made of a capture.

import ./report { Repair }
import ./span { Span }

// `messages` are in the order of their first found packets. `leftovers` are the stretches that are
// outside every found packet's span, in order.
pub data Reception { messages: List<Message>, leftovers: List<Span> }

// `length` counts bytes. `packets` are in the capture's order, and include repeats.
pub data Message { number: u16, length: Size, packets: List<FoundPacket>, outcome: Outcome }

// The span and the repairs count the capture's bits. The repairs are in order, and making them from
// last to first turns the span's bits into the packet that was sent.
pub data FoundPacket { index: Size, span: Span, repairs: List<Repair> }

pub type Outcome =
  | delivered(Delivery)
  // How many more different packets the message needs.
  | incomplete(Size)
  // There are enough packets, but the message fails its check.
  | corrupt

// `rebuilt` has the indexes of the pieces whose own packets weren't found, lowest first.
pub data Delivery { bytes: List<u8>, rebuilt: List<Size> }

// Returns the stretches of `size` bits that are outside all these spans.
pub fn leftovers(take spans: List<Span>, size: Size) -> List<Span> {
  require spans.all(found => found.start < found.end <= size)
  claim every at in 0..size { covers(result, at) != covers(old spans, at) }
  claim every stretch in result { stretch.start < stretch.end <= size }
  claim every index in 1..result.size { result[index - 1].end < result[index].start }

  spans.sort_by(found => found.start)
  prove every at in 0..size { covers(spans, at) == covers(old spans, at) }
  var stretches = List<Span>(), covered = 0
  for index, found in spans {
    invariant every at in 0..covered { covers(stretches, at) != covers(spans, at) }
    invariant every earlier in 0..index { spans[earlier].end <= covered }
    invariant every stretch in stretches { stretch.start < stretch.end < covered }

    if covered < found.start { stretches.push(Span { start: covered, end: found.start }) }
    covered = max(covered, found.end)
  }

  if covered < size { stretches.push(Span { start: covered, end: size }) }
  stretches
}

// Whether any of these spans has this bit. It's for use in claims.
spec fn covers(spans: [Span], at: Int) -> Bool {
  any extent in spans { extent.start <= at < extent.end }
}
