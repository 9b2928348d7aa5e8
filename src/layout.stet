// A layout is the steps that lead from a record's first bit to its last.
part layout_meaning, layout_scope, layout_lemmas

import ./raw { Encoding, Raw }

// A field's position in its dictionary's list of fields.
pub type FieldId = Size

// A step that depends on a field comes after it, in the same list or inside a later step of that
// list. So it always sees a value that has just been read from the same record. The lists are
// boxed to halve a step's size, since a dictionary and its plan have one for each field.
pub type Step =
  | read(field: FieldId, encoding: Encoding)
  | skip(bit_count: Size)
  | when(mode: FieldId, values: Box<List<Raw>>, body: Box<List<Step>>)
  | repeat(count: Count, body: Box<List<Step>>)

pub type Count = fixed(Size) | value_of(FieldId)

pub data Layout { steps: List<Step>, field_count: Size }

// One value from a record. It has an index for each group that its field is in, outermost first.
pub data Reading { field: FieldId, indexes: List<Index>, value: Raw }

// The number of a repeat or of a reading. Each takes at least one of a record's bits, of which
// there are under 65,536. A larger type would take memory that a full broker can't spare.
pub type Index = u16

// The record's size isn't the one that its layout calls for.
pub type Misfit = too_short | too_long

// ## Unpacking

// Returns the readings in the order of their bits. The unused bits of the last byte are ignored.
pub fn Layout.unpack(self, packed: [u8]) -> List<Reading> fails Misfit {
  claim succeeds == @fits(packed)
  claim if succeeds { as_values(result) == @meaning(packed).values }

  var cursor = Cursor { latest: List.filled(@field_count, Raw(0)) }
  cursor.follow(@steps, packed, [])
  if 8 * packed.size - cursor.at >= 8 { fail :too_long }
  cursor.readings
}

type Cursor {
  at: Size = 0,
  latest: List<Raw>,  // Each field's latest value, for the steps that depend on it.
  readings: List<Reading> = [],
}

spec fn Cursor.progress(self) -> Progress { Progress { at: @at, values: as_values(@readings) } }

spec fn Cursor.is_sound(self, packed: [u8]) -> Bool {
  @at <= 8 * packed.size
    and every field in 0..@latest.size { @latest[field] == latest(as_values(@readings), field) }
}

fn Cursor.follow(edit self, steps: [Step], packed: [u8], indexes: [Int]) fails Misfit {
  spec place = Place { packed, indexes }
  spec goal = after_steps(steps, place, (old self).progress())
  proved require @is_sound(packed)
  claim if succeeds { @is_sound(packed) and @progress() == goal } else { goal.at > 8 * packed.size }

  for i, step in steps {
    invariant @is_sound(packed) and after_steps(steps[i..], place, @progress()) == goal

    match step {
      :read(field, encoding) => {
        start = @at
        @advance(encoding.width, packed)
        value = encoding.read(packed, start)
        @latest[field] = value
        @readings.push(Reading { field, indexes: indexes.map(index => Index(index)), value })
      }
      :skip(bit_count) => @advance(bit_count, packed)
      :when(mode, values, body) => if values.has(@latest[mode]) { @follow(body, packed, indexes) }
      :repeat(count, body) => @repeat(count, body, packed, indexes)
    }
  }
}

fn Cursor.repeat(edit self, count: Count, body: [Step], packed: [u8], outer: [Int]) fails Misfit {
  spec place = Place { packed, indexes: outer }
  spec entry = (old self).progress()
  spec goal = after_passes(body, 0, pass_count(count, entry), place, entry)
  proved require @is_sound(packed)
  claim if succeeds { @is_sound(packed) and @progress() == goal } else { goal.at > 8 * packed.size }

  times = match count {
    :fixed(n) => i128(n)
    :value_of(field) => @latest[field]
  }

  var index = 0
  while index < times {
    invariant after_passes(body, index, times, place, @progress()) == goal

    start = @at
    spec before = @progress()
    @follow(body, packed, outer + [index])

    // If this pass took no bits, nor would the rest, and a record may ask for 2^64 of them.
    if @at == start {
      proof passes_are_empty(body, index, times, place, place.in_pass(index), before)
      break
    }

    index += 1
  }
}

fn Cursor.advance(edit self, bit_count: Size, packed: [u8]) fails Misfit {
  if bit_count > 8 * packed.size - @at { fail :too_short }
  @at += bit_count
}

// ## Narrowing

// Adds the modes and the counts to the kept fields. They decide where the other fields are, and how
// long a record has to be.
pub fn Layout.with_controls(self, take wanted: Set<FieldId>) -> Set<FieldId> {
  claim keeps_controls(@steps, result)
  claim every field in wanted { result.has(field) }

  var kept = wanted
  add_controls(edit kept, @steps)
  kept
}

fn add_controls(edit kept: Set<FieldId>, steps: [Step]) {
  claim keeps_controls(steps, kept)
  claim every field in old kept { kept.has(field) }

  for i, step in steps {
    spec before = kept
    match step {
      :read(_, _) | :skip(_) => {}
      :when(mode, _, body) => {
        kept.add(mode)
        add_controls(edit kept, body)
      }
      :repeat(count, body) => {
        if count is :value_of(field) { kept.add(field) }
        add_controls(edit kept, body)
      }
    }

    proof controls_stay_kept(steps[..i], before, kept)
  }
}

// Returns a layout for the same records that reads only the kept fields, and passes over each run
// of the others in one step.
pub fn Layout.narrowed(self, kept: Set<FieldId>) -> Layout {
  proved require keeps_controls(@steps, kept)
  claim stands_for(result.steps, @steps, kept)

  Layout { steps: narrow_steps(@steps, kept), field_count: @field_count }
}

fn narrow_steps(steps: [Step], kept: Set<FieldId>) -> List<Step> {
  proved require keeps_controls(steps, kept)
  claim stands_for(result, steps, kept)

  var narrowed = List<Step>()
  for i, step in steps {
    // What's been built so far can take the place of the steps that have been visited.
    invariant stands_for(narrowed, steps[..i], kept)

    next = narrow_step(step, kept)
    spec (front, last) = (narrowed, next)
    push_step(edit narrowed, next)
    proof stands_for_one_more(narrowed, front, last, steps[..i], step, kept)
  }

  narrowed
}

fn narrow_step(step: Step, kept: Set<FieldId>) -> Step {
  proved require keeps_controls([step], kept)
  claim step_stands_for(result, step, kept)

  match step {
    :read(field, encoding) => if kept.has(field) { step } else { :skip(encoding.width) }
    :skip(_) => step
    :when(mode, values, body) => {
      inner = narrow_steps(body, kept)
      proof when_stands_for(mode, values, inner, body, kept)
      :when(mode, values, Box.of(inner))
    }
    :repeat(count, body) => {
      inner = narrow_steps(body, kept)
      proof repeat_stands_for(count, inner, body, kept)
      repeat_step(count, inner)
    }
  }
}

// A fixed number of skips becomes one skip.
fn repeat_step(count: Count, take body: List<Step>) -> Step {
  claim every place: Place, start: Progress {
    after_step(result, place, start) == after_step(:repeat(count, Box.of(body)), place, start)
  }

  if count is :fixed(times)
      and body is [:skip(each)]
      and times.checked_mul(each) is some(product)
      and Size.of(product) is some(total) {
    prove every place: Place, start: Progress {
      after_passes(body, 0, times, place, start)
        == Progress { at: start.at + total, values: start.values }
    } by {
      skips_add_up(body, each, 0, times, place, start)
    }

    return :skip(total)
  }

  :repeat(count, Box.of(body))
}

// A skip that follows another is merged into it.
fn push_step(edit steps: List<Step>, take step: Step) {
  claim does_then(steps, old steps, step)

  if steps.last() is some(:skip(before))
      and step is :skip(more)
      and Size.of(before + more) is some(total) {
    proof skips_merge(steps, before, more, total)
    steps[steps.size - 1] = :skip(total)
  } else {
    proof last_step_comes_last(steps, step)
    steps.push(step)
  }
}
