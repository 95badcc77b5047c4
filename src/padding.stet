// Fills a message's last block with a 1 and then zeros, so that the message's size can be
// recovered.

// Always adds at least the 1, even if that takes another block.
pub fn pad(take bits: List<Bool>, per_block: Size) -> List<Bool> {
  require per_block > 0
  claim result.size % per_block == 0 and is_padded(result, old bits, per_block)

  bits.push(true)
  bits.grow_to(bits.size.round_up(per_block), false)
  bits
}

// Returns none if the bits don't end as `pad` would have left them.
pub fn unpad(bits: [Bool], per_block: Size) -> [Bool]? {
  claim if result is some(message) { is_padded(bits, message, per_block) }
  claim every message: List<Bool> {
    if is_padded(bits, message, per_block) { result == message }
  }

  end = try bits.find_last_where(bit => bit)
  if bits.size - end > per_block { return none }
  bits[..end]
}

// Whether these bits are the message, a 1, and less than a block of zeros.
pub spec fn is_padded(bits: [Bool], message: [Bool], per_block: Int) -> Bool {
  message.size < bits.size <= message.size + per_block
    and bits[..message.size] == message
    and bits[message.size]
    and every at in message.size + 1..bits.size { not bits[at] }
}
