import ./helpers { with_flipped }
import ./packed { Packed }

fn read_back(payload: [Bool]) -> Frame? { Frame.from_payload(Packed.of(payload).bytes, 3) }

fn frame_with(length: Length, index: u8) -> Frame {
  Frame { label: Label { number: 7, length, check: 9 }, share: Share { index, bytes: [1, 2, 3] } }
}

test "a frame reads back as it was written" (number: u16, check: u32, bytes: [u8; 3]) {
  sent = Frame {
    label: Label { number, length: each(0, 765), check },
    share: Share { index: each(0, 254), bytes: bytes[..] },
  }

  expect read_back(sent.to_payload(each(1, 13, 500))) == sent
}

test "a frame is refused if any bit is flipped, even in its padding" {
  payload = frame_with(3, 0).to_payload(64)
  for at in 0..payload.size { expect read_back(with_flipped(payload, at)) is none }
}

test "a frame that no sender would write is refused, though it passes its check" {
  expect read_back(frame_with(766, 0).to_payload(64)) is none
  expect read_back(frame_with(3, 255).to_payload(64)) is none
}
