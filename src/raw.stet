// Reads a field's raw value from a record's bits. The highest bit of each byte comes first.
must not panic

import cursor/bits

pub type Width = Int where 1 <= it <= 64

// Holds any 64-bit number, signed or not.
pub type Raw = i128 where -0x8000_0000_0000_0000 <= it <= 0xffff_ffff_ffff_ffff

// A signed field is in two's complement.
pub data Encoding { width: Width, is_signed: Bool }

// The first bit of a signed field counts as negative, and all other bits count as usual.
pub spec fn Encoding.number_at(self, packed: [u8], at: Int) -> Int {
  if @is_signed {
    bits.number_at(packed, at + 1, @width - 1) - bits.bit_at(packed, at) * (1 << (@width - 1))
  } else {
    bits.number_at(packed, at, @width)
  }
}

// Reads the field that begins `at` bits into the record.
pub fn Encoding.read(self, packed: [u8], at: Size) -> Raw {
  proved require at + @width <= 8 * packed.size
  claim result == @number_at(packed, at)

  proof number_splits(packed, at, 1, @width - 1)
  proof number_fits(packed, at + 1, @width - 1)
  number = i128(read_unsigned(packed, at, @width))
  if @is_signed and number >= i128(1) << (@width - 1) {
    number - (i128(1) << @width)
  } else {
    number
  }
}

fn read_unsigned(packed: [u8], at: Size, width: Width) -> u64 {
  proved require at + width <= 8 * packed.size
  claim result == bits.number_at(packed, at, width)

  if width <= 32 { return read_short(packed, at, width) }
  proof number_splits(packed, at, width - 32, 32)
  read_short(packed, at, width - 32) * 0x1_0000_0000 + read_short(packed, at + width - 32, 32)
}

// One load is only sure to give 57 bits, so a wide field takes two of these.
fn read_short(packed: [u8], at: Size, width: Width) -> u64 {
  proved require width <= 32
  claim result == bits.number_at(packed, at, width)

  word = bits.peek_at(packed, at)
  proof bits.top_bits_are_number(word, packed, at, width)
  (word >> 1) >> (63 - width)
}

pub fn Encoding.can_hold(self, value: Raw) -> Bool {
  if @is_signed {
    -(i128(1) << (@width - 1)) <= value < i128(1) << (@width - 1)
  } else {
    0 <= value < i128(1) << @width
  }
}

proof fn number_fits(packed: [u8], at: Int, width: Int) {
  require 0 <= width <= 64
  claim bits.number_at(packed, at, width) < 1 << width

  if width > 0 { number_fits(packed, at, width - 1) }
}

proof fn number_splits(packed: [u8], at: Int, high: Int, low: Int) {
  require 0 <= high, 0 <= low <= 64
  claim bits.number_at(packed, at, high + low)
    == bits.number_at(packed, at, high) * (1 << low) + bits.number_at(packed, at + high, low)

  if low > 0 { number_splits(packed, at, high, low - 1) }
}
