// The lemmas that layout.stet's proofs use.
part of layout

// ## Steps that take no bits

// Whether steps take any bits doesn't depend on which pass of a group they're in.
proof fn steps_are_empty(steps: [Step], packed: [u8], tried: [Int], other: [Int], start: Progress) {
  require after_steps(steps, packed, tried, start).at == start.at
  claim after_steps(steps, packed, other, start) == start

  if steps.is_empty() { return }
  step_is_empty(steps[0], packed, tried, other, start)
  steps_are_empty(steps[1..], packed, tried, other, start)
}

proof fn step_is_empty(step: Step, packed: [u8], tried: [Int], other: [Int], start: Progress) {
  require after_step(step, packed, tried, start).at == start.at
  claim after_step(step, packed, other, start) == start

  if step is :when(mode, values, body)
      and any value in values { value == latest(start.values, mode) } {
    steps_are_empty(body, packed, tried, other, start)
  }

  if step is :repeat(count, body) and pass_count(count, start) > 0 {
    passes_are_empty(body, 0, pass_count(count, start), packed, other, tried + [0], start)
  }
}

proof fn passes_are_empty(
  body: [Step],
  first: Int,
  end: Int,
  packed: [u8],
  outer: [Int],
  tried: [Int],
  start: Progress,
) {
  require after_steps(body, packed, tried, start).at == start.at
  claim after_passes(body, first, end, packed, outer, start) == start

  if first >= end { return }
  steps_are_empty(body, packed, tried, outer + [first], start)
  passes_are_empty(body, first + 1, end, packed, outer, tried, start)
}
