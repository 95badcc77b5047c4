// Times the encoder and the decoders on a megabyte, with three sizes of block.
import dropbits { BlockCode, PacketCode, StreamCode }
import random

const message_size = 1 << 20
const blocks_per_slip = 10

fn print_rate(label: Str, bit_count: Size, start: MonotonicTime) {
  seconds = (Clock.monotonic() - start).float_seconds()
  Console.print("  {(F64(bit_count) / seconds / 1e6).to_fixed(0).pad_start(5)} Mbit/s  {label}")
}

fn time_decoding(code: StreamCode, label: Str, received: [Bool]) {
  start = Clock.monotonic()
  report = code.decode(received)
  print_rate("decoding {label} ({report.repairs.size} repairs)", received.size, start)

  _ = code.decode(received.map(bit => not bit))
  print_rate("  that, and again with the bits flipped", received.size, start)

  restart = Clock.monotonic()
  either = code.decode_either_way(received)
  print_rate("  either way up ({either.report.repairs.size} repairs)", received.size, restart)
}

fn with_slips(code: StreamCode, sent: [Bool]) -> List<Bool> {
  var slipped = List<Bool>()
  for chunk in sent.chunks(blocks_per_slip * code.block.size()) { slipped.extend(chunk[1..]) }
  slipped
}

fn time_packets(stream: StreamCode, bytes: [u8]) {
  code = PacketCode.new(stream)
  var sent = List<Bool>()
  for number, message in bytes.chunks(256).list() {
    sent.append(code.encode(message, number).flatten())
  }

  capture = with_slips(stream, sent)

  start = Clock.monotonic()
  delivered = code.decode(capture).messages.count(message => message.outcome is :delivered(_))
  print_rate("receiving packets with slips ({delivered} messages)", capture.size, start)
  time_decoding(stream, "those as a stream", capture)
}

fn main() {
  var rng = random.new(1)
  message = List.filled_by(message_size, _ => u8(rng.below(256)))
  for payload_size in [8, 64, 4096] {
    Console.print("{payload_size} bits of payload in a block")
    code = StreamCode.new(BlockCode.new(payload_size))
    start = Clock.monotonic()
    sent = code.encode_bytes(message)
    print_rate("encoding", sent.size, start)

    slipped = with_slips(code, sent)
    time_decoding(code, "a clean stream", sent)
    time_decoding(code, "with slips", slipped)
    time_decoding(code, "with slips and a late start", slipped[code.block.size() / 2..])
    time_decoding(code, "noise", List.filled_by(sent.size, _ => rng.below(2) == 1))
    time_decoding(code, "a stuck line", List.filled(sent.size, false))
    time_packets(code, message)
  }
}
