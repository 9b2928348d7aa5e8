// Why a mode or a count is never missing or left over from elsewhere, though `latest` would give
// one that was. None of this is built into the program.
part of layout

// ## Scope

// Whether each step depends only on a field that's in scope, and reads none that already is. A
// field is in scope from its own step to the end of that step's list.
pub spec fn is_scoped(steps: [Step], scope: [FieldId]) -> Bool {
  if steps.is_empty() { return true }
  step_is_scoped(steps[0], scope) and is_scoped(steps[1..], scope + field_of(steps[0]))
}

pub spec fn step_is_scoped(step: Step, scope: [FieldId]) -> Bool {
  match step {
    :read(field, _) => not scope.has(field)
    :skip(_) => true
    :when(mode, _, body) => scope.has(mode) and is_scoped(body, scope)
    :repeat(:value_of(count), body) => scope.has(count) and is_scoped(body, scope)
    :repeat(:fixed(_), body) => is_scoped(body, scope)
  }
}

// The fields that these steps bring into scope, which leaves out those of their inner blocks.
pub spec fn fields_of(steps: [Step]) -> [FieldId] { steps.flat_map(step => field_of(step)) }

spec fn field_of(step: Step) -> [FieldId] {
  if step is :read(field, _) { [field] } else { [] }
}

pub proof fn scoped_with_one_more(steps: [Step], last: Step, scope: [FieldId]) {
  require is_scoped(steps, scope), step_is_scoped(last, scope + fields_of(steps))
  claim is_scoped(steps + [last], scope)

  if steps.is_empty() { return }
  scoped_with_one_more(steps[1..], last, scope + field_of(steps[0]))
}

// ## A meaning with no stale values

// The value of each field that's in scope. A bare Int in a map would have only 64 bits.
type Known = SpecMap<FieldId, Number>
spec data Number { value: Int }

// Like `meaning`, but a block's values are forgotten at its end, and after each pass. It's none if
// a step depends on a value that has been forgotten, or was never read.
pub spec fn Layout.strict_meaning(self, packed: [u8]) -> Progress? {
  strict_steps(@steps, Place { packed }, Progress {}, SpecMap<FieldId, Number>())
}

spec fn strict_steps(steps: [Step], place: Place, start: Progress, known: Known) -> Progress? {
  if steps.is_empty() { return start }
  next = try strict_step(steps[0], place, start, known)
  strict_steps(steps[1..], place, next, known_after(steps[0], place, start, known))
}

spec fn known_after(step: Step, place: Place, start: Progress, known: Known) -> Known {
  :read(field, encoding) = step else return known
  known.with_entry(field, Number { value: encoding.number_at(place.packed, start.at) })
}

spec fn strict_step(step: Step, place: Place, start: Progress, known: Known) -> Progress? {
  match step {
    :read(_, _) | :skip(_) => after_step(step, place, start)
    :when(mode, values, body) => {
      current = try known.get(mode)
      if not any value in values { value == current.value } { return start }
      strict_steps(body, place, start, known)
    }
    :repeat(:fixed(count), body) => strict_passes(body, 0, count, place, start, known)
    :repeat(:value_of(count), body) => {
      strict_passes(body, 0, (try known.get(count)).value, place, start, known)
    }
  }
}

spec fn strict_passes(
  body: [Step],
  first: Int,
  end: Int,
  place: Place,
  start: Progress,
  known: Known,
) -> Progress? {
  if first >= end { return start }
  next = try strict_steps(body, place.in_pass(first), start, known)
  strict_passes(body, first + 1, end, place, next, known)
}

// ## The two meanings agree

pub proof fn scoped_layout_is_strict(layout: Layout, packed: [u8]) {
  require is_scoped(layout.steps, [])
  claim layout.strict_meaning(packed) == some(layout.meaning(packed))

  steps_are_strict(layout.steps, [], Place { packed }, Progress {}, SpecMap<FieldId, Number>())
}

spec fn knows_latest(known: Known, scope: [FieldId], progress: Progress) -> Bool {
  every field in scope {
    known.get(field) == Number { value: latest(progress.values, field) }
  }
}

proof fn steps_are_strict(
  steps: [Step],
  scope: [FieldId],
  place: Place,
  start: Progress,
  known: Known,
) {
  require is_scoped(steps, scope), knows_latest(known, scope, start)
  claim strict_steps(steps, place, start, known) == some(after_steps(steps, place, start))
  claim knows_latest(known, scope, after_steps(steps, place, start))

  if steps.is_empty() { return }
  step_is_strict(steps[0], scope, place, start, known)
  steps_are_strict(
    steps[1..],
    scope + field_of(steps[0]),
    place,
    after_step(steps[0], place, start),
    known_after(steps[0], place, start, known),
  )
}

proof fn step_is_strict(step: Step, scope: [FieldId], place: Place, start: Progress, known: Known) {
  require step_is_scoped(step, scope), knows_latest(known, scope, start)
  claim strict_step(step, place, start, known) == some(after_step(step, place, start))
  claim knows_latest(known, scope, after_step(step, place, start))

  if step is :when(_, _, body) { steps_are_strict(body, scope, place, start, known) }
  if step is :repeat(count, body) {
    passes_are_strict(body, 0, pass_count(count, start), scope, place, start, known)
  }
}

proof fn passes_are_strict(
  body: [Step],
  first: Int,
  end: Int,
  scope: [FieldId],
  place: Place,
  start: Progress,
  known: Known,
) {
  require is_scoped(body, scope), knows_latest(known, scope, start)
  claim strict_passes(body, first, end, place, start, known)
    == some(after_passes(body, first, end, place, start))
  claim knows_latest(known, scope, after_passes(body, first, end, place, start))

  if first >= end { return }
  steps_are_strict(body, scope, place.in_pass(first), start, known)
  next = after_steps(body, place.in_pass(first), start)
  passes_are_strict(body, first + 1, end, scope, place, next, known)
}
