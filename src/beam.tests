import ./block { BlockCode }
import ./helpers { all_slips, all_words, bits, with_flipped }
import ./packed { Packed }
import ./tracer { Tracer }

fn payloads_read(code: StreamCode, capture: [Bool], block_count: Size) -> List<List<Bool>> {
  tallied = Tally.new(code.block, capture)
  var search = Tracer.new(Beam.new(code, tallied, 0, [])), payloads = List<List<Bool>>()
  for rank in 0..search.beam.count_readings(block_count) {
    traced = search.trace(rank, block_count * code.block.payload_size)
    payload =
      traced.blocks().flat_map(span => code.block.decode(capture[span.start..span.end]).payload)
    expect traced.payload == Packed.of(payload)
    payloads.push(payload)
  }

  payloads
}

test "one slip anywhere in three tiny blocks leaves their payload among the readings" {
  code = StreamCode.new(BlockCode.new(1, each(0..4)), each("001", "010", "0101"))
  for payload in all_words(3) {
    for slipped in all_slips(code.encode(payload)) {
      for after in ["", "0", "1"] {
        expect payloads_read(code, slipped + bits(after), 3).has(payload)
      }
    }
  }
}

test "a flipped marker bit in three tiny blocks leaves their payload among the readings" {
  code = StreamCode.new(BlockCode.new(1, each(0..4)), each("001", "010", "110", "0101"))
  size = code.marker.size()
  for payload in all_words(3) {
    for offset in 0..size {
      for at in [3 + offset, 6 + size + offset] {
        expect payloads_read(code, with_flipped(code.encode(payload), at), 3).has(payload)
      }
    }
  }
}

test "intact blocks have just one reading, and too few bits have none" (payload: [Bool; 32]) {
  code = StreamCode.new(BlockCode.new(8))
  sent = code.encode(payload)
  expect payloads_read(code, sent + sent, 4) == [payload[..]]
  expect payloads_read(code, sent, 5).is_empty()
}

fn reads_to_end(code: StreamCode, line: Str, block_count: Size, starts: [Size]) -> Bool {
  capture = bits(line)
  tallied = Tally.new(code.block, capture)
  var beam = Beam.new(code, tallied, 0, starts)
  beam.count_readings(block_count) > 0
}

test "a reading gets past one badly garbled marker, but not far along a stuck line" {
  code = StreamCode.new(BlockCode.new(4))
  expect reads_to_end(code, "1010011 10100110 1010011 01011001 1010011", 3, [])
  expect not reads_to_end(code, "1010011" + "0".repeat(100), 3, [])
}

test "a reading gets past another start, with one slip there or two" {
  code = StreamCode.new(BlockCode.new(4))
  expect reads_to_end(code, "1010011 0101101 1010011", 2, [14])
  expect reads_to_end(code, "1010011 01010001 1010011", 2, [])
  expect reads_to_end(code, "1010011 01010001 1010011", 2, [13])
}

// After this cut, five bits more or six fewer both put the first beam back in step.
test "a beam that has passed a cut is met by one that starts after it" {
  code = StreamCode.new(BlockCode.new(1))
  sent = code.marker.bits + code.encode(bits("111 001 001 100 001 011").repeat(4))
  capture = sent[..28] + sent
  tallied = Tally.new(code.block, capture)
  starts: [Size; 2] = [8, 36 + 20 * 11]
  var first = Beam.new(code, tallied, starts[0], starts)
  var second = Beam.new(code, tallied, starts[1], starts)
  expect first.count_readings(20) == 2 and first.count_readings(30) == 1
  expect second.count_readings(3) == 1 and first.meeting_with(second) is not none
}

test "a reading gets past a flipped bit in every marker" {
  expect reads_to_end(
    StreamCode.new(BlockCode.new(4)),
    "1010011" + "01010001 1010011".repeat(29),
    30,
    [],
  )
}

test "a short marker doesn't let a reading go far along a stuck line" {
  expect not reads_to_end(
    StreamCode.new(BlockCode.new(4), "001"),
    "1010011" + "0".repeat(200),
    12,
    [],
  )
}
