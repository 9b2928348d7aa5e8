// What a layout means, for the claims in layout.stet. None of this is built into the program.
part of layout

// How many bits the steps so far have taken, which may be more than the record has, and what
// they've read.
pub spec data Progress { at: Int = 0, values: List<Value> = [] }
pub spec data Value { field: FieldId, indexes: List<Int>, number: Int }

// Which record the steps are reading, and which pass of each group around them this is.
pub spec data Place { packed: List<u8>, indexes: List<Int> = [] }

spec fn Place.in_pass(self, index: Int) -> Place {
  Place { packed: @packed, indexes: @indexes + [index] }
}

pub spec fn Reading.as_value(self) -> Value {
  Value { field: @field, indexes: widened(@indexes), number: @value }
}

pub spec fn widened(indexes: [Index]) -> [Int] { indexes.map(index => Int(index)) }

pub spec fn as_values(readings: [Reading]) -> [Value] { readings.map(each => each.as_value()) }

// What a layout finds in a whole record.
pub spec fn Layout.meaning(self, packed: [u8]) -> Progress {
  after_steps(@steps, Place { packed }, Progress {})
}

// Whether the layout ends in the record's last byte.
pub spec fn Layout.fits(self, packed: [u8]) -> Bool {
  8 * packed.size - 8 < @meaning(packed).at <= 8 * packed.size
}

spec fn after_steps(steps: [Step], place: Place, start: Progress) -> Progress {
  claim result.at > start.at or result == start

  if steps.is_empty() { return start }
  after_steps(steps[1..], place, after_step(steps[0], place, start))
}

spec fn after_step(step: Step, place: Place, start: Progress) -> Progress {
  claim result.at > start.at or result == start

  match step {
    :read(field, encoding) => Progress {
      at: start.at + encoding.width,
      values: start.values + [
        Value { field, indexes: place.indexes, number: encoding.number_at(place.packed, start.at) },
      ],
    }
    :skip(bit_count) => Progress { at: start.at + bit_count, values: start.values }

    // In any other mode, the body takes no bits and gives no values.
    :when(mode, values, body) => if any value in values { value == latest(start.values, mode) } {
      after_steps(body, place, start)
    } else {
      start
    }
    :repeat(count, body) => after_passes(body, 0, pass_count(count, start), place, start)
  }
}

// Makes the passes of a group whose indexes are in first..end.
spec fn after_passes(
  body: [Step],
  first: Int,
  end: Int,
  place: Place,
  start: Progress,
) -> Progress {
  claim result.at > start.at or result == start

  if first >= end { return start }
  after_passes(body, first + 1, end, place, after_steps(body, place.in_pass(first), start))
}

spec fn pass_count(count: Count, progress: Progress) -> Int {
  match count {
    :fixed(n) => n
    :value_of(field) => latest(progress.values, field)
  }
}

// No dictionary gets the 0, or an earlier pass's value. layout_scope.stet proves that.
spec fn latest(values: [Value], field: Int) -> Int {
  last = values.last() else return 0
  if last.field == field { last.number } else { latest(values[..values.size - 1], field) }
}

// ## Narrowing

pub spec fn Progress.only(self, kept: Set<FieldId>) -> Progress {
  Progress { at: @at, values: only_kept(@values, kept) }
}

pub spec fn only_kept(values: [Value], kept: Set<FieldId>) -> [Value] {
  values.filter(value => kept.has(value.field))
}

// Whether, on any record, the narrow steps take as many bits as the full ones, and read the same
// values for the kept fields and no others.
pub spec fn stands_for(narrow: [Step], full: [Step], kept: Set<FieldId>) -> Bool {
  every place: Place, start: Progress {
    after_steps(narrow, place, start.only(kept)) == after_steps(full, place, start).only(kept)
  }
}

// Whether every mode and count that the steps depend on is kept.
pub spec fn keeps_controls(steps: [Step], kept: Set<FieldId>) -> Bool {
  every step in steps {
    match step {
      :read(_, _) | :skip(_) => true
      :when(mode, _, body) => kept.has(mode) and keeps_controls(body, kept)
      :repeat(:value_of(count), body) => kept.has(count) and keeps_controls(body, kept)
      :repeat(:fixed(_), body) => keeps_controls(body, kept)
    }
  }
}

spec fn step_stands_for(narrow: Step, full: Step, kept: Set<FieldId>) -> Bool {
  every place: Place, start: Progress {
    after_step(narrow, place, start.only(kept)) == after_step(full, place, start).only(kept)
  }
}

// Whether `whole` does to any record what `first` and then `last` would.
spec fn does_then(whole: [Step], first: [Step], last: Step) -> Bool {
  every place: Place, start: Progress {
    after_steps(whole, place, start) == after_step(last, place, after_steps(first, place, start))
  }
}
