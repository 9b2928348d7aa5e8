const byte = Encoding { width: 8, is_signed: false }

fn when(mode: FieldId, take values: List<Raw>, take body: List<Step>) -> Step {
  :when(mode, Box.of(values), Box.of(body))
}

fn repeat(count: Count, take body: List<Step>) -> Step { :repeat(count, Box.of(body)) }

fn rover_layout() -> Layout {
  Layout {
    steps: [
      :read(0, byte),
      :read(1, byte),
      :skip(3),
      repeat(:fixed(6), [:read(2, byte), repeat(:fixed(2), [:read(3, byte)])]),
      :read(4, byte),
      when(0, [1], [:read(5, byte), repeat(:value_of(5), [:read(6, byte)])]),
    ],
    field_count: 7,
  }
}

test "the controls are the modes and the counts" {
  expect rover_layout().with_controls(Set.of([2])) == Set.of([0, 2, 5])
}

test "a run of unwanted fields and fixed groups becomes one skip" {
  expect rover_layout().narrowed(Set.of([0, 5])).steps == [
    :read(0, byte),
    :skip(8 + 3 + 6 * 24 + 8),
    when(0, [1], [:read(5, byte), repeat(:value_of(5), [:skip(8)])]),
  ]
}

test "a group with a wanted field is kept" {
  expect rover_layout().narrowed(Set.of([0, 2, 5])).steps[2]
    == repeat(:fixed(6), [:read(2, byte), :skip(16)])
}

test "groups whose total size would overflow still reject a record" {
  var steps: List<Step> = [:read(0, byte)]
  for _ in 0..8 { steps = [repeat(:fixed(65_536), steps)] }
  expect Layout { steps, field_count: 1 }.narrowed(Set()).unpack([1, 2, 3]) fails :too_short
}
