// Compares the broker with a model rover. The model makes up dictionaries, chooses values, and
// packs them a bit at a time. So it knows what each subscriber should get without unpacking
// anything.
import random { Rng }
import ./catalog { catalog_of }

fn broker_with(texts: [Str]) -> Broker { Broker(catalog_of(texts)) }

fn Broker.run_line(edit self, id: SubscriberId, line: Str) { @run(id, command.parse(line)) }

// ## Made-up dictionaries

type Part =
  | field(ModelField)
  | spare(bit_count: Int)
  | when(mode: Text, values: List<i128>, parts: List<Part>)
  | group(name: Text, count: Text, parts: List<Part>)

// Every field is calibrated to half its raw value, from -100 to 100.
data ModelField { name: Text, full_name: Text, width: Int, is_signed: Bool }

const halves = "-100:-50 0:0 100:50"

// A version with no unit has no tables.
data ModelVersion { number: Int, unit: Text?, parts: List<Part>, names: List<Text>, text: Text }

fn make_up_version(edit rng: Rng, number: Int, take unit: Text?) -> ModelVersion {
  var author = Author { rng: random.new(u32(rng.below(1 << 32))) }
  parts = author.write_parts("", 0, [])
  lines = if unit is none { author.text.replace(" halves", "") } else { author.text }
  text = "version {number}\ntable halves {unit else "V"} {halves}\n{lines}"
  ModelVersion { number, unit, parts, names: author.full_names, text }
}

// The versions use the same names, but for different bits.
type Author { rng: Rng, full_names: List<Text> = [], text: Text = "" }

// `small` has the two-bit fields that a mode or a count may refer to.
fn Author.write_parts(edit self, prefix: Str, depth: Int, take small: List<Text>) -> List<Part> {
  var parts = List<Part>(), controls = small
  for _ in 0..1 + @rng.below(6) {
    kind = @rng.below(if depth < 3 { 7 } else { 5 })
    control = copy (@rng.choice(controls) else "")
    if kind == 0 {
      bit_count = 1 + @rng.below(20)
      @text.add("spare {bit_count}\n")
      parts.push(:spare(bit_count))
    } else if kind == 5 and control != "" {
      values = List.filled_by(2, _ => i128(@rng.below(4)))
      @text.add("when {control} {values[0]} {values[1]}\n")
      parts.push(:when(control, values, @write_parts(prefix, depth + 1, controls)))
      @text.add("end\n")
    } else if kind == 6 {
      count = if control != "" and @rng.below(2) == 0 { control } else { "{1 + @rng.below(3)}" }
      @text.add("group g{depth} {count}\n")
      inner = @write_parts("{prefix}g{depth}.", depth + 1, controls)
      parts.push(:group("g{depth}", count, inner))
      @text.add("end\n")
    } else {
      field = @write_field(prefix, is_small: kind <= 2)
      if kind <= 2 { controls.push(field.name) }
      parts.push(:field(field))
    }
  }

  parts
}

fn Author.write_field(edit self, prefix: Str, is_small: Bool) -> ModelField {
  name = "f{@full_names.size}"
  @full_names.push("{prefix}{name}")
  width = if is_small {
    2
  } else {
    1 + @rng.below(if @rng.below(2) == 0 { 9 } else { 64 })
  }

  is_signed = not is_small and @rng.below(2) == 0
  @text.add("field {name} {if is_signed { "s" } else { "u" }}{width} halves\n")
  ModelField { name, full_name: "{prefix}{name}", width, is_signed }
}

// ## Made-up records

data Sent { full_name: Text, label: Text, value: i128 }

type Rover {
  rng: Rng,
  bits: List<Int> = [],
  values: Map<Text, i128> = Map(),
  sent: List<Sent> = [],
}

fn Rover.pack(edit self, parts: [Part], label_prefix: Str) {
  for part in parts {
    match part {
      :field(field) => {
        var value = i128(0)
        for i in 0..field.width {
          bit = @rng.below(2)
          @bits.push(bit)
          value = 2 * value + if i == 0 and field.is_signed { -bit } else { bit }
        }

        @values[field.name] = value
        @sent.push(Sent { full_name: field.full_name, label: "{label_prefix}{field.name}", value })
      }
      :spare(bit_count) => for _ in 0..bit_count { @bits.push(@rng.below(2)) }
      :when(mode, values, inner) => if values.has(@values[mode]) { @pack(inner, label_prefix) }
      :group(name, count, inner) => for i in 0..(count.to_int() else Int(@values[count])) {
        @pack(inner, "{label_prefix}{name}[{i}].")
      }
    }
  }
}

fn Rover.record(edit self, version: Int) -> List<u8> {
  while @bits.size % 8 != 0 { @bits.push(@rng.below(2)) }
  var bytes: List<u8> = [0, u8(version)]
  for at in 0..@bits.size by 8 {
    var byte = 0
    for bit in @bits[at..at + 8] { byte = 2 * byte + bit }
    bytes.push(u8(byte))
  }

  bytes
}

data ModelRecord { bytes: List<u8>, sent: List<Sent> }

fn ModelVersion.make_up_record(self, edit rng: Rng) -> ModelRecord {
  var rover = Rover { rng: random.new(u32(rng.below(1 << 32))) }
  rover.pack(@parts, "")
  ModelRecord { bytes: rover.record(@number), sent: rover.sent }
}

fn ModelVersion.shown(self, form: Str, value: i128) -> Text {
  if form == "raw" { return "{value}" }
  unit = @unit else return "no-table"
  if value < -100 { return "below-table" }
  if value > 100 { return "above-table" }
  "{F64(Int(value)) / 2.0}:{unit}"
}

// ## Model clients

// A watch works on the text that a DATA line would show. `words` are those after a WATCH's name,
// and `seen` has the last text that was reported for each label, or for limits the last state.
data ModelWatch { words: List<Text>, seen: Map<Text, Text> = Map() }

// The number in `shown`, if it has one in the same unit as this step or limit.
fn measured(shown: Str, like: Str) -> F64? {
  (number, unit) = shown.cut(':')
  if unit == like.cut(':').1 { number.to_float() } else { none }
}

fn number_in(word: Str) -> F64 { measured(word, word) else panic("it's a step or a limit") }

fn ModelWatch.item_for(edit self, label: Str, shown: Str) -> Text {
  last = copy (@seen.get(label) else "")
  if @words is ["within", low, high] {
    state = match measured(shown, low) {
      none => "unknown"
      some(number) if number < number_in(low) => "low"
      some(number) if number > number_in(high) => "high"
      else => "ok"
    }

    if state == last { return "" }
    @seen[label] = state
    return " {state}:{label}={shown}"
  }

  if shown == last { return "" }
  if @words is ["by", step]
      and measured(shown, step) is some(now)
      and measured(last, step) is some(before)
      and (now - before).abs() < number_in(step) {
    return ""
  }

  @seen[label] = shown
  " {label}={shown}"
}

data Client {
  id: SubscriberId,
  wanted: Set<(Text, Text)> = Set(),
  watches: Map<(Text, Text), ModelWatch> = Map(),
}

// Makes up a version for each unit, and returns them with a broker that has them and its clients.
fn set_up(edit rng: Rng, units: [Text?]) -> (List<ModelVersion>, Broker, List<Client>) {
  versions = List.filled_by(units.size, number => make_up_version(edit rng, number, units[number]))
  var state = broker_with(versions.map(version => version.text[..]))
  clients = List.filled_by(3, _ => Client { id: state.join() })
  (versions, state, clients)
}

// Leaves, and comes back as a new client.
fn Client.start_again(edit self, edit state: Broker) {
  state.leave(@id)
  expect not state.outboxes.has(@id) and not state.is_subscribed(@id)
  self = Client { id: state.join() }
}

// Sends a made-up SUB or UNSUB, and keeps the model in step. Every version has to have its tables.
fn Client.change_subscription(
  edit self,
  edit state: Broker,
  edit rng: Rng,
  versions: [ModelVersion],
) {
  name = copy (rng.choice(versions.flat_map(version => version.names)) else return)
  verb = if rng.below(4) == 0 { "UNSUB" } else { "SUB" }
  form = ["raw", "cal"][rng.below(2)]
  state.run_line(@id, "{verb} {form} {name}")
  expect state.take_output(@id).text == "OK\n"
  if verb == "SUB" { @wanted.add((form, name)) }
  if verb == "UNSUB" { @wanted.swap_remove((form, name)) }
}

// The same for any change of interests. The versions have to be in V, in mV and with no tables.
fn Client.send_command(edit self, edit state: Broker, edit rng: Rng, versions: [ModelVersion]) {
  names = versions.map(version => version.names[..])
  name = copy (rng.choice(names[rng.below(3)]) else return)
  form = ["raw", "cal"][rng.below(2)]
  unit_version = rng.below(2)
  unit = if form == "raw" { "" } else { [":V", ":mV"][unit_version] }
  low = rng.below(5) - 2
  (verb, words): (Str, List<Text>) = match rng.below(8) {
    0 => (["SUB", "UNSUB"][rng.below(2)], [])
    1 => ("UNWATCH", [])
    2 | 3 => ("WATCH", [])
    4 | 5 => ("WATCH", ["by", "{1 + rng.below(3)}{unit}"])
    else => ("WATCH", ["within", "{low}{unit}", "{low + rng.below(3)}{unit}"])
  }

  state.run_line(@id, "{verb} {form} {name} {words.join(" ")}")
  reply = state.take_output(@id).text
  if form == "cal" and not names[0].has(name) and not names[1].has(name) {
    expect reply == "ERR no-table {name}\n"
  } else if form == "cal" and not words.is_empty() and not names[unit_version].has(name) {
    expect reply == "ERR wrong-unit {name}\n"
  } else {
    expect reply == "OK\n"
    if verb == "SUB" { @wanted.add((form, name)) }
    if verb == "UNSUB" { @wanted.swap_remove((form, name)) }
    if verb == "WATCH" { @watches[(form, name)] = ModelWatch { words } }
    if verb == "UNWATCH" { @watches.swap_remove((form, name)) }
  }
}

fn Client.lines_for(edit self, number: Int, version: ModelVersion, sent: [Sent]) -> Text {
  var values = "", items = ""
  for each in sent {
    for form in ["raw", "cal"] {
      shown = version.shown(form, each.value)
      if @wanted.has((form, each.full_name)) { values.add(" {each.label}={shown}") }
      if edit @watches.get((form, each.full_name)) is some(own) {
        items.add(own.item_for(each.label, shown))
      }
    }
  }

  (if values == "" { "" } else { "DATA {number} v{version.number}{values}\n" })
    + if items == "" { "" } else { "EVENT {number} v{version.number}{items}\n" }
}

// Reads a few names from any of the versions. `sent` is what the latest record had.
fn Client.check_read(
  self,
  edit state: Broker,
  edit rng: Rng,
  versions: [ModelVersion],
  number: Int,
  version: ModelVersion,
  sent: [Sent],
) {
  form = ["raw", "cal"][rng.below(2)]
  known =
    versions.filter(each => form == "raw" or each.unit is not none).flat_map(each => each.names)
  if known.is_empty() { return }
  asked = List.filled_by(1 + rng.below(4), _ => known[rng.below(known.size)])
  items = sent
    .filter(each => asked.has(each.full_name))
    .map(each => " {each.label}={version.shown(form, each.value)}")
  state.run_line(@id, "READ {form} {asked.join(" ")}")
  expect state.take_output(@id).text == "OK {number} v{version.number}{items.join("")}\n"
}

// ## The comparisons

test "each subscriber gets what the rover packed, however interests change" (seed: u32) {
  var rng = random.new(seed), tx = Tx.for_test()
  var (versions, state, clients) = set_up(edit rng, ["V", "V", "V"])
  for number in 1..=40 {
    edit changed = clients[rng.below(3)]
    if rng.below(20) == 0 {
      changed.start_again(edit state)
    } else {
      changed.change_subscription(edit state, edit rng, versions)
    }

    version = versions[rng.below(3)]
    ModelRecord { bytes, sent } = version.make_up_record(edit rng)
    if bytes.size > 2 {
      cut = bytes[..2 + rng.below(bytes.size - 2)]
      expect state.publish(edit tx, cut) == :rejected(:too_short)
    }

    expect state.publish(edit tx, bytes + [0]) == :rejected(:too_long)
    expect state.publish(edit tx, bytes) == :accepted(number)
    for edit client in clients {
      expect state.take_output(client.id).text == client.lines_for(number, version, sent)
    }
  }
}

test "each watcher hears of just what it asked about, across versions, commands and reads" (
  seed: u32,
) {
  var rng = random.new(seed), tx = Tx.for_test(), in_use = 0
  var (versions, state, clients) = set_up(edit rng, ["V", "mV", none])
  for number in 1..=80 {
    edit changed = clients[rng.below(3)]
    if rng.below(40) == 0 {
      changed.start_again(edit state)
    } else {
      changed.send_command(edit state, edit rng, versions)
    }

    if rng.below(3) == 0 { in_use = rng.below(3) }
    version = versions[in_use]
    ModelRecord { bytes, sent } = version.make_up_record(edit rng)
    expect state.publish(edit tx, bytes + [0]) == :rejected(:too_long)
    expect state.publish(edit tx, bytes) == :accepted(number)
    for edit client in clients {
      expect state.take_output(client.id).text == client.lines_for(number, version, sent)
    }

    expect state.publish(edit tx, [0, 3] + bytes[2..]) == :rejected(:unknown_version)
    clients[rng.below(3)].check_read(edit state, edit rng, versions, number, version, sent)
  }
}

// ## Leaving

test "a client that leaves takes its outbox and its interests with it" {
  var state = broker_with(["version 1\nfield lamp u8"]), tx = Tx.for_test()
  (ann, bo) = (state.join(), state.join())
  state.run_line(ann, each("STATUS", "SUB raw lamp", "WATCH raw lamp", "PUBLISH", "HELLO"))
  state.run_line(bo, "SUB raw lamp")
  expect state.publish(edit tx, [0, 1, 7]) == :accepted(1)

  state.leave(ann)
  expect state.outboxes.keys() == [bo] and state.planner.interests.keys() == [bo]
  expect state.memories.get(ann) is none
  expect state.publish(edit tx, [0, 1, 8]) == :accepted(2)
  expect state.take_output(bo).text == "OK\nDATA 1 v1 lamp=7\nDATA 2 v1 lamp=8\n"
}

// ## The longest line

// A connection's names are too short to fill a line by themselves, so a group repeats one of them.
// `lines` are for a dictionary, and `packed` gives the values that `items` has.
data Filler { lines: Text, names: List<Text>, packed: List<u8>, items: Text }

// Returns fields whose items have exactly `size` bytes. Each item has `state` before its name.
fn filler(letter: Str, size: Int, state: Str = "") -> Filler {
  (count, repeated) = (size / 8000, letter.repeat(7900))
  repeats = List.filled_by(count, i => " {state}{letter}[{i}].{repeated}=0").join("")
  last = letter.repeat(size - repeats.size - " {state}=0".size)
  group = if count == 0 { "" } else { "group {letter} {count}\nfield {repeated} u8\nend\n" }
  Filler {
    lines: "{group}field {last} u8\n",
    names: if count == 0 { [last] } else { ["{letter}.{repeated}", last] },
    packed: List.filled(count + 1, u8(0)),
    items: "{repeats} {state}{last}=0",
  }
}

test "a line may have 1 MiB, whichever of its values goes past that" {
  // An excess of over 6 bytes is in the calibrated value, or before it.
  excess = each(-1, 0, 1, 6, 7, 1 << 20)
  bulk = filler("b", 1_048_576 + excess - "DATA 2 v2 heat=1:K end=0\n".size)
  others = "table t K 0:0 1:1\nfield heat u4 t\nfield lamp u4\nfield end u8"
  var state = broker_with(["version 1\nfield end u8", "version 2\n{bulk.lines}{others}"])
  var tx = Tx.for_test()
  (ann, bo) = (state.join(), state.join())
  for line in ["SUB cal heat", "SUB raw {bulk.names.join(" ")} end"] { state.run_line(ann, line) }

  state.run_line(bo, "SUB raw lamp end")
  expect state.publish(edit tx, [0, 1, 7]) == :accepted(1)
  expect state.publish(edit tx, [0, 2] + bulk.packed + [0x11, 0]) == :accepted(2)
  expect state.publish(edit tx, [0, 1, 8]) == :accepted(3)

  rest = if excess <= 0 {
    "DATA 2 v2{bulk.items} heat=1:K end=0\nDATA 3 v1 end=8\n"
  } else {
    "BYE data-too-long\n"
  }

  expect state.take_output(ann).text == "OK\nOK\nDATA 1 v1 end=7\n{rest}"
  expect state.take_output(bo).text
    == "OK\nDATA 1 v1 end=7\nDATA 2 v2 lamp=1 end=0\nDATA 3 v1 end=8\n"
}

test "a record's two lines share the 1 MiB, and a subscriber gets both or neither" {
  excess = each(-1, 0, 1, 1 << 20)
  size = 1_048_576 + excess - "DATA 1 v1\nEVENT 1 v1\n".size
  data_size = each(" d=0".size, size / 2, size - " ok:e=0".size)
  (in_data, in_event) = (filler("d", data_size), filler("e", size - data_size, "ok:"))
  var state = broker_with(["version 1\n{in_data.lines}{in_event.lines}"]), tx = Tx.for_test()
  ann = state.join()
  commands = in_data.names.map(name => "SUB raw {name}")
    + in_event.names.map(name => "WATCH raw {name} within 0 0")
  for line in commands { state.run_line(ann, line) }
  expect state.take_output(ann).text == "OK\n".repeat(commands.size)

  expect state.publish(edit tx, [0, 1] + in_data.packed + in_event.packed) == :accepted(1)
  expect state.take_output(ann).text
    == if excess <= 0 {
      "DATA 1 v1{in_data.items}\nEVENT 1 v1{in_event.items}\n"
    } else {
      "BYE data-too-long\n"
    }
}

test "a subscriber that's too far behind is still told if its lines would be too long" {
  (excess, watch_line) = (each(0, 1), each("", "EVENT 6 v1 e=1\n"))
  bulk = filler("b", 1_048_576 + excess - "DATA 6 v1\n".size - watch_line.size)
  earlier = filler("c", 1_000_000)
  var state = broker_with(["version 1\n{bulk.lines}field e u8", "version 2\n{earlier.lines}"])
  var tx = Tx.for_test()
  ann = state.join()
  for name in bulk.names + earlier.names { state.run_line(ann, "SUB raw {name}") }
  if watch_line != "" { state.run_line(ann, "WATCH raw e") }
  _ = state.take_output(ann)

  for n in 1..=5 {
    expect state.publish(edit tx, [0, 2] + earlier.packed) == :accepted(n)
  }

  expect state.publish(edit tx, [0, 1] + bulk.packed + [1]) == :accepted(6)
  lines = List.filled_by(5, i => "DATA {i + 1} v2{earlier.items}\n").join("")
  expect List.filled_by(5, _ => state.take_output(ann).text).join("")
    == lines + if excess == 0 { "BYE too-slow\n" } else { "BYE data-too-long\n" }
}

test "a READ's reply may have 1 MiB, with its newline" {
  excess = each(-1, 0, 1, 1 << 20)
  bulk = filler("b", 1_048_576 + excess - "OK 1 v10\n".size)
  var state = broker_with(["version 10\n{bulk.lines}"]), tx = Tx.for_test()
  ann = state.join()
  expect state.publish(edit tx, [0, 10] + bulk.packed) == :accepted(1)
  state.run_line(ann, "READ raw {bulk.names.join(" ")}")
  expect state.take_output(ann).text
    == if excess <= 0 { "OK 1 v10{bulk.items}\n" } else { "ERR data-too-long\n" }
}

// ## The most values

test "a record with too many values gives no lines, however long they would be" {
  name = "x".repeat(each(1, 300))
  var state = broker_with(["version 1\ngroup g 4104\nfield {name} u1\nend"]), tx = Tx.for_test()
  ann = state.join()
  for verb in ["SUB", "WATCH"] { state.run_line(ann, "{verb} raw g.{name}") }
  expect state.publish(edit tx, [0, 1] + List.filled(513, u8(0))) == :accepted(1)
  expect state.take_output(ann).text == "OK\nOK\nBYE too-many-values\n"
}

test "ending or replacing a watch frees its values, and a command that fails doesn't" {
  (line, is_freed) = each(
    ("UNWATCH raw g.x", true),
    ("WATCH raw g.x", true),
    ("WATCH raw g.x by 0", false),
    ("UNSUB raw g.x", false),
  )
  var state = broker_with(["version 1\ngroup g 4096\nfield x u1\nend", "version 2\nfield lamp u8"])
  var tx = Tx.for_test()
  ann = state.join()
  for name in ["g.x", "lamp"] { state.run_line(ann, "WATCH raw {name}") }
  expect state.publish(edit tx, [0, 1] + List.filled(512, u8(0))) == :accepted(1)
  state.run_line(ann, line)
  expect state.take_output(ann).ending is none

  expect state.publish(edit tx, [0, 2, 7]) == :accepted(2)
  expect state.take_output(ann).text
    == if is_freed { "EVENT 2 v2 lamp=7\n" } else { "BYE too-many-values\n" }
}
