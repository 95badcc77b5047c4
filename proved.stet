// The package's promises about a block, stated with only the calls that a user makes. This file is
// here for its proofs, and users can't import it.
import ./src/block { BlockCode }
import ./src/slip { Slip }

pub fn survives_unharmed(code: BlockCode, payload: [Bool]) -> Bool {
  require payload.size == code.payload_size
  claim succeeds and result

  decoded = code.decode(code.encode(payload))
  decoded.payload == payload and decoded.repair is none
}

pub fn survives_a_dropped_bit(code: BlockCode, payload: [Bool], at: Size) -> Bool {
  require payload.size == code.payload_size, at < code.size()
  claim succeeds and result

  sent = code.encode(payload)
  received = sent[..at] + sent[at + 1..]
  prove (Slip { kind: :dropped, at, bit: sent[at] }).undone(received) == sent
  decoded = code.decode(received)
  decoded.payload == payload and decoded.repair is some(found) and found.undo(received) == sent
}

pub fn survives_an_extra_bit(code: BlockCode, payload: [Bool], at: Size, bit: Bool) -> Bool {
  require payload.size == code.payload_size, at <= code.size()
  claim succeeds and result

  sent = code.encode(payload)
  received = sent[..at] + [bit] + sent[at..]
  prove (Slip { kind: :extra, at, bit }).undone(received) == sent
  decoded = code.decode(received)
  decoded.payload == payload and decoded.repair is some(found) and found.undo(received) == sent
}
