fn unsigned(width: Width) -> Encoding { Encoding { width, is_signed: false } }

fn signed(width: Width) -> Encoding { Encoding { width, is_signed: true } }

test "fields that cross a byte boundary, worked by hand" {
  packed: List<u8> = [0b101_11111, 0b1110_0100, 0b0000_0001]
  expect unsigned(3).read(packed, 0) == 5
  expect signed(3).read(packed, 0) == -3
  expect unsigned(9).read(packed, 3) == 510
  expect signed(9).read(packed, 3) == -2
  expect signed(12).read(packed, 12) == 1025
  expect signed(1).read(packed, 23) == -1
}

test "a 64-bit field may spread over nine bytes" {
  ones: List<u8> = [0x01, 255, 255, 255, 255, 255, 255, 255, 0xfe]
  expect unsigned(64).read(ones, 7) == 18_446_744_073_709_551_615
  expect signed(64).read(ones, 7) == -1

  top_bit: List<u8> = [0xff, 0, 0, 0, 0, 0, 0, 0, 0x01]
  expect signed(64).read(top_bit, 7) == -9_223_372_036_854_775_808
}

test "every width at every offset agrees with reading a bit at a time" (packed: [u8; 10]) {
  for width in 1..=64 {
    for at in 0..=80 - width {
      var as_unsigned = i128(0), as_signed = i128(0)
      for position in at..at + width {
        bit = i128((packed[position / 8] >> (7 - position % 8)) & 1)
        as_unsigned = 2 * as_unsigned + bit
        as_signed = if position == at { -bit } else { 2 * as_signed + bit }
      }

      expect unsigned(width).read(packed, at) == as_unsigned
      expect signed(width).read(packed, at) == as_signed
    }
  }
}

test "the values that a field can hold" {
  expect [-1, 0, 7, 8].map(n => unsigned(3).can_hold(n)) == [false, true, true, false]
  expect [-5, -4, 3, 4].map(n => signed(3).can_hold(n)) == [false, true, true, false]
}
