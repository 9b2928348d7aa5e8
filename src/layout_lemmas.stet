// The lemmas that layout.stet's proofs use.
part of layout

// ## Steps that take no bits

// Whether steps take any bits doesn't depend on which pass of a group they're in.
proof fn steps_are_empty(steps: [Step], tried: Place, place: Place, start: Progress) {
  require after_steps(steps, tried, start).at == start.at, tried.packed == place.packed
  claim after_steps(steps, place, start) == start

  if steps.is_empty() { return }
  step_is_empty(steps[0], tried, place, start)
  steps_are_empty(steps[1..], tried, place, start)
}

proof fn step_is_empty(step: Step, tried: Place, place: Place, start: Progress) {
  require after_step(step, tried, start).at == start.at, tried.packed == place.packed
  claim after_step(step, place, start) == start

  if step is :when(mode, values, body)
      and any value in values { value == latest(start.values, mode) } {
    steps_are_empty(body, tried, place, start)
  }

  if step is :repeat(count, body) and pass_count(count, start) > 0 {
    passes_are_empty(body, 0, pass_count(count, start), place, tried.in_pass(0), start)
  }
}

proof fn passes_are_empty(
  body: [Step],
  first: Int,
  end: Int,
  place: Place,
  tried: Place,
  start: Progress,
) {
  require after_steps(body, tried, start).at == start.at, tried.packed == place.packed
  claim after_passes(body, first, end, place, start) == start

  if first >= end { return }
  steps_are_empty(body, tried, place.in_pass(first), start)
  passes_are_empty(body, first + 1, end, place, tried, start)
}

// ## Merging skips

proof fn last_step_comes_last(steps: [Step], last: Step) {
  claim does_then(steps + [last], steps, last)
}

proof fn skips_merge(steps: [Step], before: Size, more: Size, total: Size) {
  require steps.last() == some(:skip(before)), total == before + more
  claim does_then(steps[..steps.size - 1] + [:skip(total)], steps, :skip(more))

  front = steps[..steps.size - 1]
  last_step_comes_last(front, :skip(before))
  last_step_comes_last(front, :skip(total))
}

proof fn skips_add_up(
  body: [Step],
  each: Size,
  first: Int,
  end: Int,
  place: Place,
  start: Progress,
) {
  require body == [:skip(each)], first <= end
  claim after_passes(body, first, end, place, start)
    == Progress { at: start.at + (end - first) * each, values: start.values }

  if first == end { return }
  next = Progress { at: start.at + each, values: start.values }
  skips_add_up(body, each, first + 1, end, place, next)
}

// ## Narrowing

pub proof fn narrowing_keeps_meaning(
  narrow: Layout,
  full: Layout,
  kept: Set<FieldId>,
  packed: [u8],
) {
  require stands_for(narrow.steps, full.steps, kept)
  claim narrow.fits(packed) == full.fits(packed)
  claim narrow.meaning(packed).values == only_kept(full.meaning(packed).values, kept)
}

proof fn controls_stay_kept(steps: [Step], fewer: Set<FieldId>, more: Set<FieldId>) {
  require keeps_controls(steps, fewer), every field in fewer { more.has(field) }
  claim keeps_controls(steps, more)

  prove every step in steps {
    match step {
      :read(_, _) | :skip(_) => true
      :when(_, _, body) | :repeat(_, body) => keeps_controls(body, more)
    }
  } by {
    if step is :when(_, _, body) | :repeat(_, body) { controls_stay_kept(body, fewer, more) }
  }
}

proof fn latest_is_kept(values: [Value], field: FieldId, kept: Set<FieldId>) {
  require kept.has(field)
  claim latest(only_kept(values, kept), field) == latest(values, field)

  last = values.last() else return
  prove values == values[..values.size - 1] + [last]
  latest_is_kept(values[..values.size - 1], field, kept)
}

proof fn stands_for_one_more(
  narrow: [Step],
  narrow_front: [Step],
  narrow_last: Step,
  front: [Step],
  last: Step,
  kept: Set<FieldId>,
) {
  require does_then(narrow, narrow_front, narrow_last)
  require stands_for(narrow_front, front, kept), step_stands_for(narrow_last, last, kept)
  claim stands_for(narrow, front + [last], kept)

  last_step_comes_last(front, last)
}

proof fn when_stands_for(
  mode: FieldId,
  values: Box<List<Raw>>,
  narrow: List<Step>,
  full: List<Step>,
  kept: Set<FieldId>,
) {
  require kept.has(mode), stands_for(narrow, full, kept)
  claim step_stands_for(
    :when(mode, values, Box.of(narrow)),
    :when(mode, values, Box.of(full)),
    kept,
  )

  prove every start: Progress {
    latest(start.only(kept).values, mode) == latest(start.values, mode)
  } by {
    latest_is_kept(start.values, mode, kept)
  }
}

proof fn repeat_stands_for(count: Count, narrow: List<Step>, full: List<Step>, kept: Set<FieldId>) {
  require stands_for(narrow, full, kept), if count is :value_of(field) { kept.has(field) }
  claim step_stands_for(:repeat(count, Box.of(narrow)), :repeat(count, Box.of(full)), kept)

  prove every place: Place, start: Progress {
    after_step(:repeat(count, Box.of(narrow)), place, start.only(kept))
      == after_step(:repeat(count, Box.of(full)), place, start).only(kept)
  } by {
    if count is :value_of(field) { latest_is_kept(start.values, field, kept) }
    passes_stand_for(narrow, full, kept, 0, pass_count(count, start), place, start)
  }
}

proof fn passes_stand_for(
  narrow: [Step],
  full: [Step],
  kept: Set<FieldId>,
  first: Int,
  end: Int,
  place: Place,
  start: Progress,
) {
  require stands_for(narrow, full, kept)
  claim after_passes(narrow, first, end, place, start.only(kept))
    == after_passes(full, first, end, place, start).only(kept)

  if first >= end { return }
  next = after_steps(full, place.in_pass(first), start)
  passes_stand_for(narrow, full, kept, first + 1, end, place, next)
}
