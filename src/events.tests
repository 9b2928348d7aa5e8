import ./dictionary
import ./watch { Rule }

const repeats = "version 1\ntable t V 0:0 1:5\nfield n u16\ngroup g n\nfield x u1 t\nend"

fn target_of(name: Str, form: Form) -> Target { Target { name: Frozen.of(copy name), form } }

// Returns the items for a record with this many repeats, each of which has this bit.
fn Memory.items_for(
  edit self,
  watches: Watches,
  count: u16,
  bit: u8,
  room: Size = 1 << 20,
) -> Text {
  parsed = dictionary.parse(repeats)
  packed = concat([count.be_bytes(), List.filled((Int(count) + 7) / 8, 255 * bit)])
  readings = parsed.layout.unpack(packed)
  positions = List.filled_by(readings.size, i => Index(i))
  report = @report(watches, parsed.fields, readings, positions, room) else return "too many"
  @remember(report)
  report.items else "too long"
}

fn watching(targets: [Target]) -> Watches { Map.of(targets, target => (target, Rule.any_change)) }

test "each repeat is followed by itself, and one that's absent is remembered" {
  var memory = Memory()
  watches = watching([target_of("g.x", :raw)])
  expect memory.items_for(watches, 2, 0) == " g[0].x=0 g[1].x=0"
  expect memory.items_for(watches, 1, 1) == " g[0].x=1"
  expect memory.items_for(watches, 0, 0) == ""
  expect memory.items_for(watches, 3, 0) == " g[0].x=0 g[2].x=0"
}

test "a raw item comes before a calibrated one, and one with limits has its state" {
  var memory = Memory(), watches = watching([target_of("g.x", :calibrated)])
  watches[target_of("g.x", :raw)] = :within_limits(0, 0, none)
  expect memory.items_for(watches, 2, 1) == " high:g[0].x=1 g[0].x=5:V high:g[1].x=1 g[1].x=5:V"
}

test "4,096 values can be remembered, one for each form and repeat, until a watch is forgotten" {
  var memory = Memory()
  both = watching([target_of("g.x", :raw), target_of("g.x", :calibrated)])
  expect memory.items_for(both, 2048, 0).words().count() == 4096
  expect memory.items_for(both, 2048, 1).words().count() == 4096
  expect memory.items_for(both, 2049, 1) == "too many"

  count = watching([target_of("n", :raw)])
  expect memory.items_for(count, 1, 1) == "too many"
  memory.forget(target_of("g.x", :calibrated))
  expect memory.items_for(count, 1, 1) == " n=1"
  expect memory.items_for(both, 1, 1) == " g[0].x=5:V"
}

test "a value is remembered however many others have changed since, and until it's forgotten" {
  count = each(u16(1), 32, 33, 100)
  target = target_of("g.x", :raw)
  var memory = Memory()
  expect memory.items_for(watching([target]), 100, 0).words().count() == 100
  expect memory.items_for(watching([target]), count, 1).words().count() == count
  expect memory.items_for(watching([target]), count, 1) == ""
  expect memory.items_for(watching([target]), 101, 1).words().count() == 101 - count
  expect memory.items_for(watching([target]), count, 0).words().count() == count

  memory.forget(target)
  expect memory.items_for(watching([target]), count, 0).words().count() == count
}

test "too many values come before too long a line" {
  watches = watching([target_of("g.x", :raw)])
  var memory = Memory()
  expect memory.items_for(watches, 1, 0, room: 9) == " g[0].x=0"
  expect memory.items_for(watches, 1, 1, room: 8) == "too long"
  expect memory.items_for(watches, 4097, 0, room: 8) == "too many"
}
