// Encodes and repairs single blocks.
//
// Counting from 1, a block has its check bits at positions 1, 2, 4, 8 and so on, and its payload in
// the rest. Setting a check bit adds its position to the sum, so the encoder just writes in binary
// what the sum is short by.
//
//   position  1 2 3 4 5 6 7 8 9 ...
//   holds     c c p c p p p c p ...

part proofs/block

import ./checksum { Checksum, Sums, ones_in, position_sum }
import ./slip { Slip }

// This keeps a block's sum of positions within 64 bits.
const max_payload_size = 1 << 31

// The largest block has this many check bits.
const max_check_count = 32

// With this remainder, a line that's stuck at 0 or at 1 never looks like an intact block.
const default_remainder = 1

// The shape of a block, which the sender and the receiver have to agree on.
pub type BlockCode {
  pub readonly payload_size: Size,
  check_count: Size,
  internal readonly checksum: Checksum,
}
  claim 1 <= @payload_size <= max_payload_size and @check_count <= max_check_count
  claim @checksum.size == @payload_size + @check_count and @check_count >= 1
  claim pow2(@check_count - 1) <= @checksum.size < pow2(@check_count)

pub type CodeError = payload_size_out_of_range | remainder_out_of_range

pub CodeError is Shown {
  fn text(self) -> Text {
    match self {
      :payload_size_out_of_range => "a block holds from 1 to {max_payload_size} bits of payload"
      :remainder_out_of_range => "the remainder has to be from 0 to the block's size"
    }
  }
}

pub data WrongPayloadSize { size: Size, per_block: Size }

pub WrongPayloadSize is Shown {
  fn text(self) -> Text {
    "got {@size} bits of payload, and each block holds exactly {@per_block}"
  }
}

pub data Unrepairable {}

pub Unrepairable is Shown {
  fn text(self) -> Text { "the block has more damage than one dropped or extra bit" }
}

// `repair` is none if the block was intact.
pub data DecodedBlock { payload: List<Bool>, repair: Slip? }

// Returns the code with the shortest blocks that hold this many bits of payload.
pub fn BlockCode.new(payload_size: Int, remainder: Int = default_remainder) -> BlockCode
    fails CodeError {
  claim if 1 <= payload_size <= max_payload_size and 0 <= remainder <= payload_size { succeeds }
  claim if succeeds {
    result.payload_size == payload_size and result.checksum.remainder == remainder
  }

  if not (1 <= payload_size <= max_payload_size) { fail :payload_size_out_of_range }

  var check_count = 1
  while check_position(check_count) <= payload_size + check_count { check_count += 1 }

  size = payload_size + check_count
  if not (0 <= remainder <= size) { fail :remainder_out_of_range }
  BlockCode { payload_size, check_count, checksum: Checksum { size, remainder } }
}

// The number of bits in a block as it's sent.
pub fn BlockCode.size(self) -> Size { @checksum.size }

pub fn BlockCode.encode(self, payload: [Bool]) -> List<Bool> fails WrongPayloadSize {
  claim never panics
  claim terminates
  claim fails == (payload.size != @payload_size)
  claim if succeeds { @is_block(result) and @payload_of(result) == payload }

  if payload.size != @payload_size {
    fail WrongPayloadSize { size: payload.size, per_block: @payload_size }
  }

  var block = @spread(payload)
  @set_checks(edit block, @checksum.shortfall(Sums.of(block).positions))
  block
}

// Decodes all that's left of one block, which may have lost or gained a bit.
//
// Worse damage isn't always noticed, since it can leave what one slip would leave of another block.
pub fn BlockCode.decode(self, received: [Bool]) -> DecodedBlock fails Unrepairable {
  claim never panics
  claim terminates
  claim if @is_block(received) {
    succeeds and result.payload == @payload_of(received) and result.repair is none
  }

  claim every actual: Slip {
    if actual.is_possible_in(received) and @is_block(actual.undone(received)) {
      succeeds
        and result.payload == @payload_of(actual.undone(received))
        and result.repair is some(found)
        and found.undone(received) == actual.undone(received)
    }
  }

  claim if succeeds {
    is_possible(received, result.repair)
      and @is_block(repaired(received, result.repair))
      and result.payload == @payload_of(repaired(received, result.repair))
  }

  repair = @find_repair(received)
  if not @has_valid_checks(received, repair) { fail Unrepairable {} }

  payload = match repair {
    some(found) => @gather(found.undo(received))
    none => @gather(received)
  }

  DecodedBlock { payload, repair }
}

// Says of each index whether an intact block starts there. The sums slide along, so that the time
// for each bit doesn't grow with the block's size.
internal fn BlockCode.intact_starts(self, received: [Bool]) -> List<Bool> {
  claim result.size == received.size
  claim every start in 0..received.size {
    result[start]
      == (start + @size() <= received.size and @is_block(received[start..start + @size()]))
  }

  var is_intact = List.filled(received.size, false)
  if received.size < @size() { return is_intact }

  var sums = Sums.of(received[..@size()])
  for start in 0..received.size - @size() + 1 {
    invariant if start + @size() <= received.size {
      sums.ones == ones_in(received[start..start + @size()])
        and sums.positions == position_sum(received[start..start + @size()])
    }

    invariant every at in 0..received.size {
      is_intact[at] == (at < start and @is_block(received[at..at + @size()]))
    }

    end = start + @size()
    is_intact[start] =
      @checksum.shortfall(sums.positions) == 0 and @has_valid_checks(received[start..end], none)
    if end < received.size {
      proof sums_slide(received, start, end)
      sums = sums.slid(@size(), received[start], received[end])
    }
  }

  is_intact
}

// Returns how every block starts whose payload starts with these bits. Its check bits are none,
// since they depend on the rest.
internal fn opening_for(payload_start: [Bool]) -> List<Bool?> {
  var opening = List<Bool?>()
  for bit in payload_start {
    while (opening.size + 1).is_power_of_two() { opening.push(none) }
    opening.push(bit)
  }

  opening
}

// Returns none if the bits are a codeword already.
fn BlockCode.find_repair(self, received: [Bool]) -> Slip? fails Unrepairable {
  match received.size - @size() {
    0 if @checksum.shortfall(Sums.of(received).positions) == 0 => none
    -1 => some(@checksum.find_slip(:dropped, received) else fail Unrepairable {})
    1 => some(@checksum.find_slip(:extra, received) else fail Unrepairable {})
    else => fail Unrepairable {}
  }
}

// The encoder never writes a number above the block's size in its check bits. Some codewords have
// one there, and since they can't have been sent, they're a sign of worse damage than one slip.
internal fn BlockCode.has_valid_checks(self, received: [Bool], repair: Slip?) -> Bool {
  spec block = repaired(received, repair)

  claim if block.size == @size() and is_possible(received, repair) {
    result == (check_total(block, @check_count) <= @size())
  }

  var total = 0
  for check in 0..@check_count {
    invariant if block.size == @size() and is_possible(received, repair) {
      total == check_total(block, check)
    }

    position = check_position(check)
    bit = match repair {
      some(found) => found.original_bit(received, position - 1)
      none => received[position - 1]
    }

    total += position * Int(bit)
  }

  total <= @size()
}

// Positions count from 1, so this is also the index of the payload bit that follows the check bit.
fn check_position(check: Size) -> Size {
  require check <= max_check_count
  claim result == pow2(check)

  1 << check
}

// Returns a block that has this payload, and 0 for every check bit.
fn BlockCode.spread(self, payload: [Bool]) -> List<Bool> {
  require payload.size == @payload_size
  claim result.size == @size() and @payload_of(result) == payload
  claim check_total(result, @check_count) == 0

  var block = List<Bool>(), placed = 0
  block.reserve(@size())
  for check in 0..@check_count {
    invariant block.size == placed + check and block.size == min(pow2(check) - 1, @size())
    invariant payload_in(block, check) == payload[..placed] and check_total(block, check) == 0

    run_end = min(placed + check_position(check) - 1, payload.size)
    proof payload_room_grows(check + 1, @check_count - 1)
    proof with_next_run(block, payload[placed..run_end], check)
    block.push(false)
    block.extend(payload[placed..run_end])
    placed = run_end
  }

  block
}

// Sets the check bits whose positions add up to `total`.
fn BlockCode.set_checks(self, edit block: List<Bool>, total: Int) {
  proved require block.size == @size(), check_total(block, @check_count) == 0, 0 <= total <= @size()
  claim block.size == @size() and @payload_of(block) == @payload_of(old block)
  claim check_total(block, @check_count) == total
  claim position_sum(block) == position_sum(old block) + total

  var left = total
  for check in reverse 0..@check_count {
    invariant 0 <= left < pow2(check) and check_total(block, check) == 0
    invariant check_total(block, @check_count) == total - left
    invariant position_sum(block) == position_sum(old block) + total - left

    position = check_position(check)
    if left >= position {
      proof with_check_set(block, check, check)
      proof with_check_set(block, check, @check_count)
      proof sum_with_bit_set(block, position - 1)
      block[position - 1] = true
      left -= position
    }
  }
}

// Returns a block's payload.
fn BlockCode.gather(self, block: [Bool]) -> List<Bool> {
  require block.size == @size()
  claim result == @payload_of(block)

  var payload = List<Bool>()
  payload.reserve(@payload_size)
  for check in 0..@check_count {
    position = check_position(check)
    payload.extend(block[position..min(2 * position - 1, block.size)])
  }

  payload
}

// The claims above are written in these terms.

// Whether the encoder could have written these bits.
pub spec fn BlockCode.is_block(self, bits: [Bool]) -> Bool {
  @checksum.accepts(bits) and check_total(bits, @check_count) <= @size()
}

pub spec fn BlockCode.payload_of(self, block: [Bool]) -> [Bool] { payload_in(block, @check_count) }

// The runs of payload that follow the first `count` check bits.
spec fn payload_in(block: [Bool], count: Int) -> [Bool] {
  if count <= 0 { return [] }
  payload_in(block, count - 1)
    + block[min(pow2(count - 1), block.size)..min(pow2(count) - 1, block.size)]
}

// What the first `count` check bits add to the sum of positions.
spec fn check_total(block: [Bool], count: Int) -> Int {
  claim 0 <= result < pow2(count)

  if count <= 0 { return 0 }
  position = pow2(count - 1)
  check_total(block, count - 1)
    + if position <= block.size and block[position - 1] { position } else { 0 }
}

pub spec fn repaired(received: [Bool], repair: Slip?) -> [Bool] {
  if repair is some(found) { found.undone(received) } else { received }
}

pub spec fn is_possible(received: [Bool], repair: Slip?) -> Bool {
  if repair is some(found) { found.is_possible_in(received) } else { true }
}
