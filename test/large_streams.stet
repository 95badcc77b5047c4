// Sends 4 MB through the search with a slip in every block, at sizes that tests are too slow for.
import dropbits { BlockCode, StreamCode }
import random
import ./helpers { marker_size, random_bytes }

const message_size = 4 << 20

fn survives(payload_size: Size) -> Bool {
  code = StreamCode.new(BlockCode.new(payload_size))
  var rng = random.new(payload_size)
  message = random_bytes(edit rng, message_size)

  var received = List<Bool>(), slips = 0
  for period in code.encode_bytes(message).chunks(code.block.size() + marker_size) {
    at = rng.below(code.block.size())
    received.extend(period[..at])
    if rng.below(2) == 0 {
      received.extend(period[at + 1..])
    } else {
      received.push(rng.below(2) == 1)
      received.extend(period[at..])
    }

    slips += 1
  }

  report = code.decode(received)

  // Slips that touch both ends of a marker fit just as well inside it, and make one garbled marker.
  reported = report.repairs.sum(repair => if repair is :garbled_marker(_) { 2 } else { 1 })
  Console.print("{payload_size} bits in a block: {slips} slips, of which {reported} were reported")
  code.bytes_of(report) == message and reported == slips
}

fn main() -> u8 {
  for payload_size in [64, 4096, 1 << 22] {
    if not survives(payload_size) { return 1 }
  }

  0
}
