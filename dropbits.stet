// Codes for links that drop or double bits. A block repairs one missing or extra bit, a stream
// keeps many blocks in step, and packets carry checked messages through noise and dropouts.

pub module

import ./src/bit_list
import ./src/block
import ./src/marker
import ./src/packet
import ./src/reception
import ./src/report
import ./src/slip
import ./src/span
import ./src/stream
import ./src/wiring

// Single blocks.
pub type BlockCode = block.BlockCode
pub type DecodedBlock = block.DecodedBlock
pub type Slip = slip.Slip
pub type SlipKind = slip.SlipKind

// Streams.
pub type StreamCode = stream.StreamCode
pub type Report = report.Report
pub type EitherWay = wiring.EitherWay
pub type Part = report.Part
pub type CertainBlock = report.CertainBlock
pub type UncertainBlock = report.UncertainBlock
pub type Repair = report.Repair
pub type Span = span.Span

// Checked messages in packets.
pub type PacketCode = packet.PacketCode
pub type Reception = reception.Reception
pub type Message = reception.Message
pub type FoundPacket = reception.FoundPacket
pub type Outcome = reception.Outcome
pub type Delivery = reception.Delivery

// Failures.
pub type CodeError = block.CodeError
pub type MarkerError = marker.MarkerError
pub type WrongPayloadSize = block.WrongPayloadSize
pub type Unrepairable = block.Unrepairable
pub type Ambiguous = report.Ambiguous
pub type BadPadding = stream.BadPadding
pub type PacketError = packet.PacketError

// Reads text such as "0110". Returns none if it has any other character.
pub fn parse_bits(text: Str) -> List<Bool>? { bit_list.parse(text) }

// Writes bits as text such as "0110".
pub fn bits_to_text(bits: [Bool]) -> Text { bit_list.to_text(bits) }

// Returns each byte's bits, starting with its most significant.
pub fn bytes_to_bits(bytes: [u8]) -> List<Bool> { bit_list.from_bytes(bytes) }

// Undoes bytes_to_bits. Returns none unless the bits fill a whole number of bytes.
pub fn bits_to_bytes(bits: [Bool]) -> List<u8>? { bit_list.to_bytes(bits) }
