import codec
import sha256
import ./bit_list
import ./block { BlockCode }

const hundred_bytes: List<u8> = List.filled_by(100, at => u8(at))

fn usual_stream() -> StreamCode { StreamCode.new(BlockCode.new(64)) }

fn usual_code() -> PacketCode { PacketCode.new(usual_stream()) }

fn joined(packets: [List<Bool>]) -> List<Bool> { packets.flat_map(bits => bits) }

test "a hundred bytes give four pieces and two spares, and more spares leave those alone" {
  packets = usual_code().encode(hundred_bytes, 7)
  expect packets.map(bits => bits.size) == [482; 6]

  more = usual_code().encode(hundred_bytes, 7, spares: 5)
  expect more.size == 9 and more[..6] == packets
}

test "a message has as few pieces as hold it, and an empty one has one" {
  counts = [0, 1, 32, 33, 64].map(size => usual_code().encode(hundred_bytes[..size], 0, 0).size)
  expect counts == [1, 1, 1, 2, 2]
}

// A sender and a receiver may be built from different versions, so these bits mustn't change. They
// came from a separate sender, written in Python.
test "packets have the layout that README.md gives" {
  stream = usual_stream()
  frames = PacketCode.new(stream, 4).encode("Hello", 7).map(bits => {
    expect bits[..8] == stream.marker.bits and bits.last_items(8) == stream.marker.bits
    payload = stream.decode(bits[8..bits.size - 8]).payload()
    codec.hex(bit_list.to_bytes(payload) else panic("these blocks hold whole bytes"))
  })

  expect frames == [
    "e4c2d00005000700e3b6aa9348656c6c52e0527100000000",
    "e4c2d00005000701e3b6aa936f000000bb2ed1a600000000",
    "e4c2d00005000702e3b6aa9306afb4b45a0c539e00000000",
    "e4c2d00005000703e3b6aa9321cad8d8b3c2d04900000000",
  ]

  line = bit_list.to_text(joined(usual_code().encode(hundred_bytes, 7, spares: 251)))
  expect codec.hex(sha256.sha256(line))
    == "8c1a082406df09581b192a84a2298ba84e7412e8f4cc7785c3a85e88b21e47eb"
}

test "a message has 255 packets at most" {
  code = usual_code()
  expect code.encode("x".repeat(8096), 0).size == 255
  expect code.encode("x".repeat(8097), 0) fails :too_many_packets
  expect code.encode("x".repeat(8097), 0, spares: 1).size == 255
  expect code.encode("x".repeat(8161), 0, spares: 0) fails :too_many_packets
  expect code.encode("", 0, spares: 254).size == 255
  expect code.encode("", 0, spares: 255) fails :too_many_packets
  expect code.encode("", 0, spares: Int.max_value()) fails :too_many_packets
}

test "a number, a count of spares or a piece size that's out of range is refused" {
  expect usual_code().encode("", each(-1, 65_536)) fails :number_out_of_range
  expect usual_code().encode("", 0, spares: -1) fails :negative_spares
  expect PacketCode.new(usual_stream(), each(0, 4097)) fails :piece_size_out_of_range
  expect PacketCode.new(usual_stream(), each(1, 4096)).encode("", 65_535).size == 3
}
