// These are from the table of powers of 2 that QR codes use, which have the same field.
test power {
  2, 8   => 29
  2, 25  => 3
  2, 100 => 17
  2, 255 => 1
}

test "dividing undoes multiplying, for all bytes" {
  for a in 0..256 {
    for b in 1..256 { expect divide(times(u8(a), u8(b)), u8(b)) == u8(a) }
  }
}
