// Varshamov-Tenengolts codes, which repair one missing or extra bit in each block.

pub module

import ./src/bit_list
import ./src/block
import ./src/marker
import ./src/slip
import ./src/stream

// Single blocks.
pub type BlockCode = block.BlockCode
pub type DecodedBlock = block.DecodedBlock
pub type Slip = slip.Slip
pub type SlipKind = slip.SlipKind

// Streams.
pub type StreamCode = stream.StreamCode

// Failures.
pub type CodeError = block.CodeError
pub type MarkerError = marker.MarkerError
pub type WrongPayloadSize = block.WrongPayloadSize
pub type Unrepairable = block.Unrepairable

// Reads text such as "0110". Returns none if it has any other character.
pub fn parse_bits(text: Str) -> List<Bool>? { bit_list.parse(text) }

// Writes bits as text such as "0110".
pub fn bits_to_text(bits: [Bool]) -> Text { bit_list.to_text(bits) }

// Returns each byte's bits, starting with its most significant.
pub fn bytes_to_bits(bytes: [u8]) -> List<Bool> { bit_list.from_bytes(bytes) }

// Undoes bytes_to_bits. Returns none unless the bits fill a whole number of bytes.
pub fn bits_to_bytes(bits: [Bool]) -> List<u8>? { bit_list.to_bytes(bits) }
