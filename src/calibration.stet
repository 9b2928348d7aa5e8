// Converts raw values to units, along the straight lines between a table's points.
must not panic

import ./raw { Raw }

pub type Millionths = Decimal(6)
pub type Amount = Millionths where -1_000_000_000_000 <= it <= 1_000_000_000_000

// Frozen, so that the values that watches remember can share it.
pub type Unit = Frozen<Text>

pub data Point { raw: Raw, amount: Amount }

// The amounts may rise or fall, but the raw values have to rise.
pub data Table { unit: Unit, points: List<Point> }
  where points.size >= 2 and every i in 1..points.size { points[i - 1].raw < points[i].raw }

// A raw value may be below the table's first point, or above its last.
pub type Conversion = amount(Millionths) | below_table | above_table

pub fn Table.convert(self, value: Raw) -> Conversion {
  // The table is never extended or clamped.
  claim (result is :below_table) == (value < @points[0].raw)
  claim (result is :above_table) == (value > @points[@points.size - 1].raw)

  // A point of the table converts to exactly its own amount.
  claim every point in @points {
    if point.raw == value { result == :amount(point.amount) }
  }

  // Between two points, the amount is on their line, and never overshoots either of them.
  claim every i in 1..@points.size {
    if @points[i - 1].raw < value < @points[i].raw {
      result is :amount(amount)
        and is_on_line(@points[i - 1], @points[i], value, amount)
        and is_between(@points[i - 1], @points[i], amount)
    }
  }

  next = @points.partition_point(point => point.raw < value)
  if next == @points.size { return :above_table }
  if @points[next].raw == value { return :amount(@points[next].amount) }
  if next == 0 { return :below_table }
  :amount(interpolate(@points[next - 1], @points[next], value))
}

fn interpolate(left: Point, right: Point, value: Raw) -> Millionths {
  proved require left.raw < value < right.raw
  claim is_on_line(left, right, value, result) and is_between(left, right, result)

  rise = i128(right.amount.units) - left.amount.units
  run = right.raw - left.raw
  scaled = i128(left.amount.units) * run + rise * (value - left.raw)
  Millionths.units(Int(scaled.div_round(run, :half_even) else never))
}

// Whether the amount is within half a millionth of the average of the two points' amounts, with
// each weighted by how near the value is to it.
spec fn is_on_line(left: Point, right: Point, value: Raw, amount: Millionths) -> Bool {
  run = right.raw - left.raw
  weighted = left.amount.units * (right.raw - value) + right.amount.units * (value - left.raw)
  -run <= 2 * (amount.units * run - weighted) <= run
}

spec fn is_between(left: Point, right: Point, amount: Millionths) -> Bool {
  left.amount <= amount <= right.amount or right.amount <= amount <= left.amount
}
