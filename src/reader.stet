// Reads a single block or marker, once it's known which of the received bits it takes up.

import ./block { BlockCode, DecodedBlock, is_possible, repaired }
import ./marker { Marker }
import ./report { Part, Repair }
import ./slip { Slip }
import ./span { Span }

// Some received bits, and the code that they were sent in.
pub data Reader { code: BlockCode, marker: read Marker, received: [Bool] }

// Returns none if these bits can't be repaired.
pub fn Reader.block_at(self, extent: Span) -> DecodedBlock? {
  claim if result is some(decoded) { @mends(extent, decoded.repair, decoded.payload) }
  claim every payload: List<Bool> {
    if @reads_as(extent, payload) { result is some(decoded) and decoded.payload == payload }
  }

  @code.decode(@received[extent.start..extent.end]) catch _ { return none }
}

// Returns none for an intact block. The block has to be one that can be repaired.
pub fn Reader.block_repair(self, extent: Span) -> Repair? {
  claim every payload: List<Bool> {
    if @reads_as(extent, payload) {
      if result is some(repair) {
        @is_block_repair(repair, extent, payload)
      } else {
        @mends(extent, none, payload)
      }
    }
  }

  if extent.size() == @code.size() { return none }
  decoded = @block_at(extent) else panic("a certain block has been decoded before")
  :in_block(in_stream(try decoded.repair, extent))
}

// Returns none for an intact marker.
pub fn Reader.marker_repair(self, extent: Span) -> Repair? {
  claim (result is none) == @is_marker(extent)
  claim if result is some(repair) { @is_marker_repair(repair, extent) }

  bits = @received[extent.start..extent.end]
  if bits == @marker.bits { return none }
  match @marker.find_slip(bits) {
    some(found) => :in_marker(in_stream(found, extent))
    none => :garbled_marker(extent)
  }
}

// Turns a slip's index in a block or a marker into an index in the stream.
fn in_stream(found: Slip, extent: Span) -> Slip { Slip { ..found, at: extent.start + found.at } }

// The claims above are written in these terms.

// Whether this repair, if there is one, turns the bits of a span into the block for this payload.
pub spec fn Reader.mends(self, extent: Span, repair: Slip?, payload: [Bool]) -> Bool {
  if extent.end > @received.size { return false }
  bits = @received[extent.start..extent.end]
  is_possible(bits, repair)
    and @code.is_block(repaired(bits, repair))
    and @code.payload_of(repaired(bits, repair)) == payload
}

// Whether the bits of a span are within one slip of the block for this payload.
pub spec fn Reader.reads_as(self, extent: Span, payload: [Bool]) -> Bool {
  any repair: Slip? { @mends(extent, repair, payload) }
}

// Whether the received bits bear out the payload of each certain block.
pub spec fn Reader.bears_out(self, parts: [Part]) -> Bool {
  every part in parts {
    if part is :certain(found) { @reads_as(found.span, found.payload) }
  }
}

pub spec fn Reader.is_block_repair(self, repair: Repair, extent: Span, payload: [Bool]) -> Bool {
  repair is :in_block(found)
    and found.at >= extent.start
    and @mends(extent, Slip { ..found, at: found.at - extent.start }, payload)
}

pub spec fn Reader.is_marker_repair(self, repair: Repair, extent: Span) -> Bool {
  if extent.end > @received.size { return false }
  match repair {
    :in_block(_) => false
    :in_marker(found) => found.at >= extent.start
      and @marker.is_explanation(
        Slip { ..found, at: found.at - extent.start },
        @received[extent.start..extent.end],
      )
    :garbled_marker(bits) => bits == extent and @is_garbled(extent)
  }
}

pub spec fn Reader.is_marker(self, extent: Span) -> Bool {
  extent.end <= @received.size and @received[extent.start..extent.end] == @marker.bits
}

// Whether the bits of a span are more than one slip from the marker.
pub spec fn Reader.is_garbled(self, extent: Span) -> Bool {
  extent.end <= @received.size and not @is_marker(extent) and every actual: Slip {
    not @marker.is_explanation(actual, @received[extent.start..extent.end])
  }
}
