// Repairs the largest block, with the largest sum of positions that it can have. This takes about
// 9 GB, so the gate doesn't run it. Build it with
// `stet build slow/largest_block.stet -o tmp/largest`.
import dropbits { BlockCode }

fn main() -> u8 {
  code = BlockCode.new(1 << 31)
  payload = List.filled(code.payload_size, true)
  var line = code.encode(payload)
  at = line.size - 100

  bit = line.remove(at)
  if code.decode(line).payload != payload { return 1 }

  line.insert(at, bit)
  line.insert(at, not bit)
  if code.decode(line).payload != payload { return 1 }

  Console.print("repaired a dropped bit and an extra bit among {code.size()}")
  0
}
