import random
import ./block { BlockCode }
import ./fixtures { usual_stream, with_repairs_made }
import ./helpers {
  all_slips, damaged, random_bits, random_bytes, random_fault, with_dropped, with_flipped,
  with_slip,
}
import ./packet { PacketCode }
import ./spares { Share }

// The only packet of a message that has one piece.
fn packet_for(code: StreamCode, piece: [u8]) -> List<Bool> {
  PacketCode.new(code, piece.size).encode(piece, 7, spares: 0)[0]
}

// Finds a capture's packets, which all have to be the one for this piece once they're repaired.
fn sightings(code: StreamCode, piece: [u8], capture: [Bool]) -> List<Sighting> {
  all = (Finder { code, piece_size: piece.size, capture }).find()
  for found in all {
    expect found.content.share.bytes == piece
    expect with_repairs_made(code, capture, found.span, found.repairs) == packet_for(code, piece)
  }

  all
}

// Half of these have tiny blocks, and most have a weak marker.
fn random_code(edit rng: random.Rng) -> StreamCode {
  payload_size = 1 + rng.below([3, 8, 30, 300][rng.below(4)])
  marker = ["001", "010", "110", "0101", "00000001", "01011001"][rng.below(6)]
  StreamCode.new(BlockCode.new(payload_size, rng.below(payload_size + 3)), marker)
}

// Returns nothing, idle fill, noise, or a part of the packet itself.
fn random_filler(edit rng: random.Rng, sent: [Bool]) -> List<Bool> {
  size = rng.below(sent.size / 3)
  match rng.below(5) {
    0 => []
    1 => random_bits(edit rng, 2).repeat(20)
    2 => random_bits(edit rng, 40)
    3 => sent[..size]
    else => sent[sent.size - size..]
  }
}

test "a packet is found after every slip that it could have, between two that are intact" {
  code = usual_stream()
  sent = packet_for(code, "5")
  for slipped in all_slips(sent) {
    found = sightings(code, "5", sent + slipped + sent)
    expect found.size == 3 and found[1].slips <= 1
    expect found[0].repairs.is_empty() and found[2].repairs.is_empty()

    // An extra bit at either end leaves the packet intact.
    if not slipped.starts_with(sent) and not slipped.ends_with(sent) {
      expect found[1].span == Span { start: sent.size, end: sent.size + slipped.size }
    }
  }
}

test "a packet with one slip is found with any code, whatever is in it or around it" (seed: Int) {
  var rng = random.new(seed)
  code = random_code(edit rng)
  piece = random_bytes(edit rng, 1 + rng.below(3)).repeat(1 + rng.below(4))
  sent = packet_for(code, piece)
  before = random_filler(edit rng, sent)
  after = random_filler(edit rng, sent)

  expect sightings(code, piece, before + sent + after) is [intact]
    and intact.span == Span { start: before.size, end: before.size + sent.size }
    and intact.repairs.is_empty()

  for at in [rng.below(40), rng.below(sent.size), sent.size - 1 - rng.below(20)] {
    expect sightings(code, piece, before + with_slip(edit rng, sent, at) + after) is [found]
      and found.slips <= 1
  }
}

test "whatever is found after worse damage has the right repairs" (seed: Int) {
  var rng = random.new(seed)
  code = random_code(edit rng)
  piece = random_bytes(edit rng, 2)
  faults = List.filled_by(2 + rng.below(3), _ => random_fault(edit rng))
  expect sightings(code, piece, damaged(packet_for(code, piece), faults)).size <= 1
}

test "a slip in every block is repaired, in the middle of noise" (seed: Int) {
  var rng = random.new(seed)
  code = StreamCode.new(BlockCode.new([8, 32, 64, 200][rng.below(4)]))
  piece = random_bytes(edit rng, 32)
  var line = packet_for(code, piece)
  period = code.block.size() + 8
  for block in reverse 0..line.size / period {
    line = with_slip(edit rng, line, 8 + block * period + rng.below(code.block.size()))
  }

  expect sightings(code, piece, random_bits(edit rng, 50) + line + random_bits(edit rng, 50)).size
    == 1
}

test "a flipped bit is repaired in a marker, and loses the packet in a block" {
  code = usual_stream()
  line = with_flipped(packet_for(code, "5"), 82)
  expect sightings(code, "5", line).map(found => found.repairs)
    == [[:garbled_marker(Span { start: 79, end: 87 })]]

  expect sightings(code, "5", with_flipped(line, 120)).is_empty()
}

test "packets are found though they share a marker, or the capture misses their outer ones" {
  code = usual_stream()
  sent = packet_for(code, "5")
  expect sightings(code, "5", sent + sent[8..]).map(found => "{found.span}")
    == ["0..245", "237..482"]
  expect sightings(code, "5", sent[8..237]).map(found => "{found.span}") == ["0..229"]
}

test "a packet that's full of what looks like other packets' starts is found" (seed: Int) {
  var rng = random.new(seed)
  code = StreamCode.new(BlockCode.new([4, 8, 32, 64][rng.below(4)]))
  piece = u32(0xe4c2d000).be_bytes().repeat(6)
  sent = packet_for(code, piece)
  expect sightings(code, piece, with_slip(edit rng, sent, rng.below(sent.size)) + sent).size == 2
}

test "a packet that holds the sync word survives a flipped bit in any marker" {
  code = usual_stream()
  sender = PacketCode.new(code)
  pink = [u8(0xe4), 0xc2, 0xd0].repeat(10)
  sent = sender.encode(pink, 7)[0]
  line = with_flipped(sent, 79 * each(0..7) + each(0..8))
  expect sent.size == 482
    and (Finder { code, piece_size: 32, capture: line }).find() is [found]
    and with_repairs_made(code, line, found.span, found.repairs) == sent
  expect sender.decode(line).messages is [message]
    and message.outcome is :delivered(delivery)
    and delivery.bytes == pink
}

// Returns random bytes, a few that repeat, or the sync word over and over.
fn random_piece(edit rng: random.Rng, size: Size) -> List<u8> {
  unit: List<u8> = match rng.below(4) {
    0 => random_bytes(edit rng, size)
    1 => random_bytes(edit rng, 1 + rng.below(2))
    2 => [0xe4, 0xc2, 0xd0]
    else => [0xe4, 0xc2, 0xde, 0x4c, 0x2d]
  }

  List.filled_by(size, at => unit[at % unit.size])
}

test "a packet with a flipped marker bit is found, whatever is in it or around it" (seed: Int) {
  var rng = random.new(seed)
  code = random_code(edit rng)
  piece = random_piece(edit rng, 1 + rng.below(8 + code.block.payload_size))
  sent = packet_for(code, piece)
  period = code.block.size() + code.marker.size()
  for offset in 0..code.marker.size() {
    line = with_flipped(sent, period * rng.below(sent.size / period + 1) + offset)
    capture = random_filler(edit rng, sent) + line + random_filler(edit rng, sent)
    expect sightings(code, piece, capture) is [found] and found.slips <= 2
  }
}

test "a flipped bit in every marker is repaired as in a stream, whatever is sent" (seed: Int) {
  var rng = random.new(seed)
  code = StreamCode.new(BlockCode.new([20, 24, 40, 64][rng.below(4)]))
  piece = random_piece(edit rng, 60)
  var line = packet_for(code, piece)
  for start in 0..line.size by code.block.size() + 8 {
    line = with_flipped(line, start + rng.below(8))
  }

  // Flipped bits on both sides of a block can fit another payload for it just as well.
  parts = code.decode(line[8..line.size - 8]).parts
  expect sightings(code, piece, line).size == 1
    or parts.any(part => part is :uncertain(block) and block.candidates.size > 1)
}

// Returns two packets of 60-byte pieces that are full of sync words, one starting inside the other.
// The first holds the second's header, so its check is part of the second's piece. The message's
// check doesn't matter to a finder.
fn overlapping_packets(code: StreamCode) -> List<Bool> {
  label = frame.Label { number: 7, length: 60, check: 9 }
  pink = [u8(0xe4), 0xc2, 0xd0].repeat(20)
  header = frame_bytes(label, pink)[..12]
  first = frame_bytes(label, pink[..18] + header + pink[..30])
  second = frame_bytes(label, first[42..] + pink[..26])
  code.marker.bits + code.encode(bit_list.from_bytes(first[..30] + second)) + code.marker.bits
}

fn frame_bytes(label: frame.Label, piece: [u8]) -> List<u8> {
  Packed.of((Frame { label, share: Share { index: 0, bytes: piece } }).to_payload(8)).bytes
}

fn spans_found(code: StreamCode, capture: [Bool]) -> List<Text> {
  (Finder { code, piece_size: 60, capture }).find().map(found => "{found.span}")
}

test "a packet is found though it starts inside another, among many sync words" {
  code = StreamCode.new(BlockCode.new(8))
  sent = overlapping_packets(code)
  for capture in [sent, with_flipped(sent, 80 * 20 + 3), with_dropped(sent, 80 * 20 + 13)] {
    expect spans_found(code, capture) == ["0..1528", "600..{capture.size}"]
  }
}

test "a packet that starts in a crowd survives two slips, and a third only if it's alone" {
  code = StreamCode.new(BlockCode.new(8))
  sent = overlapping_packets(code)
  two_slips = sent[..1613] + sent[1614..1713] + sent[1714..]
  three_slips = sent[..1613] + sent[1614..1713] + sent[1714..1813] + sent[1814..]
  expect sent.size == 2128
  expect spans_found(code, two_slips) == ["0..1528", "600..2126"]
  expect spans_found(code, three_slips) == ["0..1528"]
  expect spans_found(code, three_slips[600..]) == ["0..1525"]
}
