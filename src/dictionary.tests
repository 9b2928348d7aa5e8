// Returns a record's values as text, for a dictionary with these lines after its version.
fn unpacked(lines: Str, packed: [u8]) -> Text {
  parsed = parse("version 1\n{lines}")
  var text = ""
  for reading in parsed.layout.unpack(packed) {
    parsed.fields[reading.field].add_label(edit text, reading.indexes)
    text.add("={reading.value} ")
  }

  text.trim_end()
}

// Returns what's wrong with a dictionary that has these lines after its version.
fn mistake_in(lines: Str) -> Text {
  _ = parse("version 1\n{lines}") catch e { return "{e.line_number}: {e.reason.unquoted()}" }
  "nothing"
}

// ## Versions

test "comments and blank lines may come before the version" {
  expect parse("# The test rover\r\n\r\n  version 65535  # the last one\r\n").version == 65535
}

test "a dictionary needs one version that fits in a record's header" {
  text = each("", "field a u1", "version", "version -1", "version 65536", "version 1 2")
  expect parse(text) fails Mistake { line_number: 1, .. }
  expect mistake_in("version 2") == "2: unknown kind of line"
}

// ## Sizes

test counted_size {
  ""                             => 1000
  "version 1  # two words\r\n\n" => 1200
  "field abc u1"                 => 1303
  "table t V 0:0 1:1"            => 1500
  "group gg 2\nwhen m 1\nend\nfield a u1\nend\nfield b u1" => 2407
  "end\nfield\ngroup"            => 1300
}

// ## Fields

const flat = """
  field mode u3
  field tilt s9
  spare 2
  field lamp u1
  """

test "fields follow each other with no gaps but the spare bits" {
  expect unpacked(flat, [0b101_11111, 0b1110_00_1_0]) == "mode=5 tilt=-2 lamp=1"
  expect unpacked(flat, [0b101_11111, 0b1110_11_1_1]) == "mode=5 tilt=-2 lamp=1"
}

test "a record has to be exactly as long as its fields need" {
  expect unpacked(flat, [0]) fails layout.Misfit.too_short
  expect unpacked(flat, [0, 0, 0]) fails layout.Misfit.too_long
  expect unpacked("field a u8", [7]) == "a=7"
  expect unpacked("field a u8", [7, 0]) fails layout.Misfit.too_long
  expect unpacked("field a u8\nspare 1", [7]) fails layout.Misfit.too_short
  expect unpacked("", []) == ""
}

test mistake_in {
  "field a u64\nfield b s1" => "nothing"
  "field a"                 => "2: expected: field NAME TYPE [TABLE]"
  "field a u0"              => "2: a type is u1 to u64, or s1 to s64"
  "field a s65"             => "2: a type is u1 to u64, or s1 to s64"
  "field a 8"               => "2: a type is u1 to u64, or s1 to s64"
  "field a u1\nfield a u2"  => "3: there's already a field named a"
  "spare 0"                 => "2: expected a number from 1 to 65536"
  "spare 1 2"               => "2: expected: spare BITS"
}

test "a name can't be mistaken for any other part of a line" {
  name = each("a.b", "a=1", "a[0]", "7", "é", "_a")
  for line in ["field {name} u1", "group {name} 1\nend", "table {name} V 0:0 1:1"] {
    expect mistake_in(line).contains("a name is")
  }
}

test "a name's case matters" {
  expect unpacked("field a_1 u4\nfield A_1 u4", [0x12]) == "a_1=1 A_1=2"
}

test "a record may have a thousand fields" {
  lines = List.filled_by(1000, i => "field f{i} u8").join("\n")
  expect unpacked(lines, List.filled_by(1000, i => u8(i % 251)))
    == List.filled_by(1000, i => "f{i}={i % 251}").join(" ")
}

test "a count or a number of spare bits is at most 65,536" {
  expect mistake_in("spare 65536\ngroup g 65536\nend") == "nothing"
  expect mistake_in(each("spare 65537", "group g 65537\nend"))
    == "2: expected a number from 1 to 65536"
}

// ## Modes

const modes = """
  field mode u2
  when mode 1 2
    field is_reversing u1
    when is_reversing 1
      field rear_range u8
    end
  end
  when mode 2
    field drill_depth s8
  end
  field battery u4
  """

test "an absent field isn't read, and takes up no bits" {
  expect unpacked(modes, [0b00_1001_11]) == "mode=0 battery=9"
  expect unpacked(modes, [0b11_1001_11]) == "mode=3 battery=9"
  expect unpacked(modes, [0b01_0_1001_1]) == "mode=1 is_reversing=0 battery=9"
  expect unpacked(modes, [0b01_1_00000, 0b111_1001_0])
    == "mode=1 is_reversing=1 rear_range=7 battery=9"
  expect unpacked(modes, [0b10_0_11111, 0b101_1001_0])
    == "mode=2 is_reversing=0 drill_depth=-3 battery=9"
}

test "a block is present in just the modes that it lists" (listed: List<u8>, first: u8) {
  lines = "field m u8\nwhen m {first} {listed.map(mode => "{mode}").join(" ")}\nfield a u8\nend"
  for mode in 0..256 {
    if mode == first or listed.has(u8(mode)) {
      expect unpacked(lines, [u8(mode), 7]) == "m={mode} a=7"
    } else {
      expect unpacked(lines, [u8(mode)]) == "m={mode}"
    }
  }
}

test "the mode decides how long a record has to be" {
  expect unpacked(modes, [0b10_0_00000]) fails layout.Misfit.too_short
  expect unpacked(modes, [0b00_0_00000, 0]) fails layout.Misfit.too_long
}

test "a signed field can be a mode" {
  lines = "field gear s4\nwhen gear -1\nfield beep u4\nend"
  expect unpacked(lines, [0xf3]) == "gear=-1 beep=3"
  expect unpacked(lines, [0x13]) == "gear=1"
}

test "nothing may depend on a field that could be absent, or hasn't been read yet" {
  expect mistake_in("{modes}\nwhen is_reversing 1\nend").starts_with("13: no field named")
  expect mistake_in("when a 1\nend\nfield a u1").starts_with("2: no field named")
}

test "mistakes in blocks" {
  expect mistake_in("field a u2\nwhen a 3 4\nend") == "3: the field a can't hold 4"
  expect mistake_in("field a u2\nwhen a\nend") == "3: expected: when FIELD VALUE..."
  expect mistake_in("field a u2\nwhen a on\nend").starts_with("3: expected a whole number")
  expect mistake_in("field a u2\nwhen a 1\nspare 1") == "3: this block has no end"
  expect mistake_in("end") == "2: there's no block to end"
  expect mistake_in("field a u1\n{"when a 1\n".repeat(32)}{"end\n".repeat(32)}") == "nothing"
  expect mistake_in("field a u1\n{"when a 1\n".repeat(33)}").contains("at most 32 deep")
}

// ## Groups

test "a group repeats a fixed number of times" {
  expect unpacked("group wheel 3\nfield slip s5\nend", [0b11111_000, 0b01_10000_0])
    == "wheel[0].slip=-1 wheel[1].slip=1 wheel[2].slip=-16"
}

const nested = """
  field arms u2
  group arm arms
    field joints u2
    group joint joints
      field is_moving u1
      when is_moving 1
        field speed s3
      end
    end
  end
  field last u2
  """

test "each pass of a group has its own counts and modes" {
  expect unpacked(nested, [0b00_11_0000]) == "arms=0 last=3"
  expect unpacked(nested, [0b10_00_10_1_1, 0b10_0_01_000])
    == "arms=2 arm[0].joints=0 arm[1].joints=2 arm[1].joint[0].is_moving=1 "
      + "arm[1].joint[0].speed=-2 arm[1].joint[1].is_moving=0 last=1"
}

test "a name means the nearest field that has it" {
  lines = "field on u1\ngroup g 1\nfield on u1\nwhen on 1\nfield a u1\nend\nend"
  expect unpacked(lines, [0b1_0_000000]) == "on=1 g[0].on=0"
  expect unpacked(lines, [0b0_1_100000]) == "on=0 g[0].on=1 g[0].a=1"
}

test "a name that several blocks around have means the innermost one's field" {
  around = "field n u1\ngroup g 1\nfield n u1\ngroup h 1"
  as_mode = "{around}\nwhen n 1\nfield a u1\nend\nend\nend"
  expect unpacked(as_mode, [0b1_0_100000]) == "n=1 g[0].n=0"
  expect unpacked(as_mode, [0b0_1_100000]) == "n=0 g[0].n=1 g[0].h[0].a=1"

  as_count = "{around}\ngroup i n\nfield a u1\nend\nend\nend"
  expect unpacked(as_count, [0b1_0_100000]) == "n=1 g[0].n=0"
  expect unpacked(as_count, [0b0_1_100000]) == "n=0 g[0].n=1 g[0].h[0].i[0].a=1"
}

test "a huge count is answered at once" {
  lines = "field on u8\nfield n u64\ngroup g n\nwhen on 1\nfield a u1\nend\nend"
  count = List.filled(8, u8(255))
  expect unpacked(lines, [0] + count) == "on=0 n=18446744073709551615"
  expect unpacked(lines, [1] + count + [0]) fails layout.Misfit.too_short
}

test "mistakes in groups" {
  expect mistake_in("group g") == "2: expected: group NAME COUNT"
  expect mistake_in("group g -1\nend") == "2: expected a number from 1 to 65536"
  expect mistake_in("group g.h 1\nend").contains("a name is")
  expect mistake_in("field n s4\ngroup g n\nend") == "3: a count has to be unsigned"
  expect mistake_in("group g 2\nfield n u4\nend\ngroup h n\nend").starts_with("5: no field named")
  expect mistake_in("group g 2\nfield a u4\nend\n".repeat(2))
    == "6: there's already a field named g.a"
}

// ## Calibration tables

test "a field has the table that it names" {
  parsed = parse("version 1\ntable heat °C -8:-40 0:0 7:1.25e2\nfield a s4 heat\nfield b s4")
  heat = parsed.fields[0].calibration else panic("a has a table")
  expect heat.unit.value == "°C"
  expect heat.convert(-1) == :amount(-5)
  expect heat.convert(7) == :amount(125)
  expect parsed.fields[1].calibration is none
}

test "each field gets its own table, with every point as it was written" (
  amounts: List<(i32, i32)>,
) {
  // The first and the last raw value are as far out as any can be.
  var tables = List.filled_by(2, i => Table {
    unit: Frozen.of("unit{i}"),
    points: [
      Point { raw: -0x8000_0000_0000_0000, amount: -1_000_000_000_000 },
      Point { raw: 0xffff_ffff_ffff_ffff, amount: 999_999_999_999.999999 },
    ],
  })

  for i, (a, b) in amounts {
    tables = [with_point(tables[0], i - 3, a), with_point(tables[1], 1000 * i, b)]
  }

  var text = "version 1\n"
  for i, each_table in tables {
    points = each_table.points.map(point => "{point.raw}:{point.amount.text()}")
    text.add("table t{i} {each_table.unit} {points.join(" ")}\n")
  }

  fields = parse("{text}field a u8 t0\nfield b u8 t1\nfield c u8\nfield d u8 t0").fields
  (first, second) = (Frozen.of(tables[0]), Frozen.of(tables[1]))
  expect fields.map(field => field.calibration) == [some(first), some(second), none, some(first)]
}

// Adds a point just before the table's last.
fn with_point(before: Table, raw_value: Int, millionths: Int) -> Table {
  var points = copy before.points
  points.insert(points.size - 1, Point {
    raw: raw_value,
    amount: calibration.Millionths.units(millionths),
  })

  Table { unit: before.unit, points }
}

test "a unit can't break up a subscriber's line" {
  unit = each("a:b", "a\u{a0}b", "a\u{2028}b", "a\u{1b}b")
  expect mistake_in("table t {unit} 0:0 1:1") == "2: a unit is one printable word, with no colon"
}

test "a unit has at most 64 bytes" {
  unit = each("u".repeat(64), "°".repeat(32))
  expect mistake_in("table t {unit} 0:0 1:1") == "nothing"
  expect mistake_in("table t {unit}C 0:0 1:1") == "2: a unit has at most 64 bytes"
}

test "mistakes in tables" {
  expect mistake_in("table t V 0:0").starts_with("2: expected: table")
  expect mistake_in("table t 0:0 1:1 2:2") == "2: a unit is one printable word, with no colon"
  expect mistake_in("table t V 0:0 {each("0", "-1")}:1") == "2: a table's raw values have to rise"
  expect mistake_in("table t V 0:0 1") == "2: expected RAW:AMOUNT, and not 1"
  expect mistake_in("table t V 0:0 1:{each("0.0000001", "2e12", "")}").contains("an amount is")
  expect mistake_in("table t V 0:0 18446744073709551616:1").contains("at most 64 bits")
  expect mistake_in("table t V 0:0 1:1\n".repeat(2)) == "3: there's already a table named t"
  expect mistake_in("field a u8 t") == "2: no table named t comes earlier"
  expect mistake_in("table t V 0:0 1:1\nfield a u8 T") == "3: no table named T comes earlier"
}

// ## Any order of lines

const sample_lines: List<Text> = [
  "field a u2", "field b s3", "field n u64", "spare 5", "when a 0 1", "when b -1", "group g a",
  "group h 2", "group h n", "end",
]

// A line that's refused is left out, so that every dictionary here gets as far as a record.
test "whatever dictionary is accepted, a record is unpacked or rejected" (
  picks: List<u8>,
  packed: List<u8>,
) {
  var lines = "", depth = 0
  for pick in picks {
    line = sample_lines[Int(pick) % sample_lines.size]
    opens = line.starts_with("when") or line.starts_with("group")
    new_depth = if line == "end" { max(depth - 1, 0) } else { depth + Int(opens) }
    if mistake_in("{lines}{line}\n{"end\n".repeat(new_depth)}") != "nothing" { continue }
    lines.add("{line}\n")
    depth = new_depth
  }

  // A record's own bits give its size, so it can't be accepted at two sizes.
  var accepted_sizes = 0
  for size in 0..=packed.size {
    _ = unpacked("{lines}{"end\n".repeat(depth)}", packed[..size]) catch layout.Misfit(_) {
      continue
    }

    accepted_sizes += 1
  }

  expect accepted_sizes <= 1
}
