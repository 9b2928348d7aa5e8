fn table_of(points: [(Raw, Amount)]) -> Table {
  Table { unit: Frozen.of("V"), points: points.map(((raw, amount)) => Point { raw, amount }) }
}

test "a table that rises and then falls" {
  volts = table_of([(-10, -1), (0, 0.5), (3, -0.5)])
  expect volts.convert(-11) == :below_table
  expect volts.convert(-10) == :amount(-1)
  expect volts.convert(-5) == :amount(-0.25)
  expect volts.convert(0) == :amount(0.5)
  expect volts.convert(1) == :amount(0.166667)
  expect volts.convert(2) == :amount(-0.166667)
  expect volts.convert(3) == :amount(-0.5)
  expect volts.convert(4) == :above_table
}

test "a tie is rounded to the even millionth" {
  volts = table_of([(0, 0.000001), (4, 0.000003)])
  expect volts.convert(1) == :amount(0.000002)
  expect volts.convert(3) == :amount(0.000002)
}

test "the widest table doesn't overflow" {
  lowest: Raw = -0x8000_0000_0000_0000
  highest: Raw = 0xffff_ffff_ffff_ffff
  volts = table_of([(lowest, 1_000_000_000_000), (highest, -1_000_000_000_000)])
  expect volts.convert(0) == :amount(333_333_333_333.333333)
  expect volts.convert(highest - 1) == :amount(-1_000_000_000_000)
}
