// What a layout means, for the claims in layout.stet. None of this is built into the program.
part of layout

// How many bits the steps so far have taken, which may be more than the record has, and what
// they've read.
pub spec data Progress { at: Int = 0, values: List<Value> = [] }
pub spec data Value { field: Int, indexes: List<Int>, number: Int }

pub spec fn as_values(readings: [Reading]) -> [Value] {
  readings.map(each => Value { field: each.field, indexes: each.indexes, number: each.value })
}

pub spec fn after_steps(steps: [Step], packed: [u8], indexes: [Int], start: Progress) -> Progress {
  claim result.at > start.at or result == start

  if steps.is_empty() { return start }
  after_steps(steps[1..], packed, indexes, after_step(steps[0], packed, indexes, start))
}

spec fn after_step(step: Step, packed: [u8], indexes: [Int], start: Progress) -> Progress {
  claim result.at > start.at or result == start

  match step {
    :read(field, encoding) => Progress {
      at: start.at + encoding.width,
      values: start.values
        + [Value { field, indexes, number: encoding.number_at(packed, start.at) }],
    }
    :skip(bit_count) => Progress { at: start.at + bit_count, values: start.values }

    // In any other mode, the body takes no bits and gives no values.
    :when(mode, values, body) => if any value in values { value == latest(start.values, mode) } {
      after_steps(body, packed, indexes, start)
    } else {
      start
    }
    :repeat(count, body) => after_passes(body, 0, pass_count(count, start), packed, indexes, start)
  }
}

// Makes the passes of a group whose indexes are in first..end.
spec fn after_passes(
  body: [Step],
  first: Int,
  end: Int,
  packed: [u8],
  outer: [Int],
  start: Progress,
) -> Progress {
  claim result.at > start.at or result == start

  if first >= end { return start }
  after_passes(
    body,
    first + 1,
    end,
    packed,
    outer,
    after_steps(body, packed, outer + [first], start),
  )
}

spec fn pass_count(count: Count, progress: Progress) -> Int {
  match count {
    :fixed(n) => n
    :value_of(field) => latest(progress.values, field)
  }
}

// A dictionary never depends on a field that hasn't been read, so the 0 isn't used.
spec fn latest(values: [Value], field: Int) -> Int {
  last = values.last() else return 0
  if last.field == field { last.number } else { latest(values[..values.size - 1], field) }
}
