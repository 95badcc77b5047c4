// Fills a message's last block with a 1 and then zeros, so that the message's size can be
// recovered.

// Always adds at least the 1, even if that takes another block.
pub fn pad(take bits: List<Bool>, per_block: Size) -> List<Bool> {
  require per_block > 0

  bits.push(true)
  bits.grow_to(bits.size.round_up(per_block), false)
  bits
}

// Returns none if the bits don't end as `pad` would have left them.
pub fn unpad(bits: [Bool], per_block: Size) -> [Bool]? {
  end = try bits.find_last_where(bit => bit)
  if bits.size - end > per_block { return none }
  bits[..end]
}
