// A dictionary describes the records of one version. README.md gives the format of its file.
part dictionary_scope

import ./calibration { Point, Table }
import ./layout {
  Count, FieldId, Index, Layout, Step, fields_of, is_scoped, step_is_scoped, widened,
}
import ./literal { parse_amount, parse_version, parse_whole, unit_mistake }
import ./raw { Encoding, Raw, Width }

// In bytes, counting the two that name the record's version.
pub const max_record_size = 8192

pub type Version = u16

// A field in a group is named after it, as in wheel.current. A name can be long, so watches share
// it.
pub data Field { name: Frozen<Text>, encoding: Encoding, calibration: Frozen<Table>? }

// Returns what follows the name in a reply to FIELDS, as in :s11:A.
pub fn Field.type_and_unit(self) -> Text {
  sign = if @encoding.is_signed { "s" } else { "u" }
  unit = if @calibration is some(table) { ":{table.unit}" } else { "" }
  ":{sign}{@encoding.width}{unit}"
}

// Adds the name of one of the field's readings, as in wheel[2].current.
pub inline fn Field.add_label(self, edit line: Text, indexes: [Index]) {
  claim line.bytes == old line.bytes + label(@name.bytes, widened(indexes))

  var rest = @name[..]
  for i, index in indexes {
    invariant line.bytes + label(rest.bytes, widened(indexes)[i..])
      == old line.bytes + label(@name.bytes, widened(indexes))

    (group, inner) = rest.cut('.')
    line.add("{group}[{index}].")
    rest = inner else panic("a reading has one index for each group")
  }

  line.add(rest)
}

// A field's name, with an index after the name of each group.
pub spec fn label(name: [u8], indexes: [Int]) -> [u8] {
  index = indexes.first() else return name
  (group, inner) = name.cut('.')
  group + ['['] + signed_decimal(index) + [']', '.'] + label(inner else [], indexes[1..])
}

pub type Dictionary {
  pub readonly version: Version,
  pub readonly fields: Frozen<List<Field>>,
  pub readonly layout: Layout,
  ids: Map<Frozen<Text>, FieldId>,
}
  claim is_scoped(@layout.steps, [])
  claim is_index_of(@ids, @fields)

// Whether each field is listed under its own name, and nothing else is. So no two share a name.
spec fn is_index_of(ids: Map<Frozen<Text>, FieldId>, fields: [Field]) -> Bool {
  (every id, field in fields { ids.get(field.name) == id })
    and every name, id in ids { id < fields.size and fields[id].name == name }
}

// Every mode and count that decides what a record holds was read from that record, in the current
// pass of each group around it, and not from a block that has ended.
pub proof fn no_mode_or_count_is_stale(named: Dictionary, packed: [u8]) {
  claim named.layout.strict_meaning(packed) == some(named.layout.meaning(packed))

  layout.scoped_layout_is_strict(named.layout, packed)
}

pub fn Dictionary.id_of(self, name: Frozen<Text>) -> FieldId? { @ids.get(name) }

pub fn Dictionary.field_named(self, name: Frozen<Text>) -> read Field? {
  claim never panics
  claim if result is some(found) { found.name == name and @fields.has(found) }
  claim every field in @fields {
    if field.name == name { result == field }
  }

  @fields[try @ids.get(name)]
}

// What's wrong with a dictionary's file, and where.
pub data Mistake { line_number: Int, reason: LogLine }

pub fn parse(contents: [u8]) -> Dictionary fails Mistake {
  text = contents.utf8() else fail not_utf8(contents)
  var parser = Parser {}
  for index, line in text.lines() {
    parser.line_number = index + 1
    words = line.cut('#').0.words().list()
    if not words.is_empty() { parser.add_line(words) }
  }

  parser.finish()
}

// The most memory that a file's dictionary and its plan could take. README.md gives this rule. It's
// worked out before the file is parsed, so it has to cope with any mistake.
pub fn counted_size(contents: [u8]) -> Size {
  var size: Size = 1000, prefix_sizes = List<Size>()
  for line in contents.split('\n') {
    text = line.cut('#').0
    size += 100 * text.words().count()
    keyword = text.words().first() else continue
    prefix_size = prefix_sizes.last() else 0
    name_size = prefix_size + (text.words().get(1)?.size else 0)
    if keyword == "field" or keyword == "group" { size += name_size }
    if keyword == "group" { prefix_sizes.push(name_size + ".".size) }
    if keyword == "when" { prefix_sizes.push(prefix_size) }
    if keyword == "end" { _ = prefix_sizes.pop() }
  }

  size
}

fn not_utf8(contents: [u8]) -> Mistake {
  at = contents.find_invalid_utf8() else panic("the contents aren't UTF-8")
  Mistake { line_number: 1 + contents[..at].count(c => c == '\n'), reason: "this isn't UTF-8 text" }
}

const no_version: LogLine = "a dictionary begins with: version NUMBER, from 0 to 65535"

type Parser {
  line_number: Int = 1,
  version: Version? = none,
  tables: Map<Text, Frozen<Table>> = Map(),
  fields: List<Field> = [],
  ids: Map<Frozen<Text>, FieldId> = Map(),
  block: Block = Block { kind: :record, line_number: 1 },  // The one that new lines go in.
  outer_blocks: List<Block> = [],                          // Those around it, outermost first.
}
  claim @block.is_sound(@outer_blocks)
  claim every id in @scope() { id < @fields.size }
  claim is_index_of(@ids, @fields)

// A block that hasn't reached its `end` yet. Only the lines inside it may depend on its fields.
type Block {
  kind: BlockKind,
  line_number: Int,
  prefix: Text = "",  // What its fields' full names begin with.
  steps: List<Step> = [],
  fields: Map<Text, FieldId> = Map(),
}

fn Block.add_step(edit self, take step: Step, around: ProofOnly<List<Block>>) {
  proved require @is_sound(around), step_is_scoped(step, scope_of(around) + fields_of(@steps))
  claim @is_sound(around) and @steps == old @steps + [step]

  proof layout.scoped_with_one_more(@steps, step, scope_of(around))
  @steps.push(step)
}

type BlockKind = record | when(mode: FieldId, values: List<Raw>) | group(Count)

fn Parser.mistake(self, take reason: LogLine) -> Mistake {
  Mistake { line_number: @line_number, reason }
}

fn Parser.add_line(edit self, words: [Str]) fails Mistake {
  if @version is none {
    ["version", number] = words else fail @mistake(no_version)
    @version = parse_version(number) else fail @mistake(no_version)
    return
  }

  match words {
    ["field", name, encoding] => @add_field(name, encoding, none)
    ["field", name, encoding, table_name] => @add_field(name, encoding, table_name)
    ["field", ..] => fail @mistake("expected: field NAME TYPE [TABLE]")
    ["table", name, unit, _, _, ..] => @add_table(name, unit, words[3..])
    ["table", ..] => fail @mistake("expected: table NAME UNIT RAW:AMOUNT RAW:AMOUNT...")
    ["spare", bit_count] => @add_spare(bit_count)
    ["spare", ..] => fail @mistake("expected: spare BITS")
    ["when", mode, _, ..] => @open_when(mode, words[2..])
    ["when", ..] => fail @mistake("expected: when FIELD VALUE...")
    ["group", name, count] => @open_group(name, count)
    ["group", ..] => fail @mistake("expected: group NAME COUNT")
    ["end"] => @close_block()
    else => fail @mistake("unknown kind of line")
  }
}

fn Parser.finish(take self) -> Dictionary fails Mistake {
  if @block.kind is not :record {
    fail Mistake { line_number: @block.line_number, reason: "this block has no end" }
  }

  Dictionary {
    version: @version else fail @mistake(no_version),
    layout: Layout { steps: @block.steps, field_count: @fields.size },
    fields: Frozen.of(@fields),
    ids: @ids,
  }
}

// ## Fields

fn Parser.add_field(edit self, name: Str, type_word: Str, table_name: Str?) fails Mistake {
  @check_name(name)
  encoding = parse_encoding(type_word) else fail @mistake("a type is u1 to u64, or s1 to s64")
  full_name = Frozen.of("{@block.prefix}{name}")
  if @ids.has(full_name) {
    fail @mistake("there's already a field named {full_name.value}")
  }

  table = if table_name is some(word) { some(@earlier_table(word)) } else { none }
  id: FieldId = @fields.size
  @ids[full_name] = id
  @fields.push(Field { name: full_name, encoding, calibration: table })
  @block.add_step(:read(id, encoding), proof_only(@outer_blocks))
  @block.fields[name] = id
}

fn Parser.add_spare(edit self, count_word: Str) fails Mistake {
  bit_count = @parse_count(count_word)
  @block.add_step(:skip(bit_count), proof_only(@outer_blocks))
}

fn parse_encoding(word: Str) -> Encoding? {
  digits = try (word.strip_prefix("u") else word.strip_prefix("s"))
  Encoding { width: try Width.of(try digits.parse_digits(10)), is_signed: word.starts_with("s") }
}

// Finds a field that's sure to have been read whenever the current line is reached.
fn Parser.earlier_field(self, name: Str) -> FieldId fails Mistake {
  spec meant = nearest(name, @block, @outer_blocks)
  claim if succeeds { meant == result and @scope().has(result) } else { meant is none }

  proof nearest_is_in_scope(name, @block, @outer_blocks)
  if @block.fields.get(name) is some(id) { return id }
  for i, outer in reverse @outer_blocks {
    invariant meant
      == if i == 0 { none } else { nearest(name, @outer_blocks[i - 1], @outer_blocks[..i - 1]) }

    if outer.fields.get(name) is some(id) { return id }
  }

  fail @mistake("no field named {name} comes earlier in this block, or in one around it")
}

// ## Calibration tables

fn Parser.add_table(edit self, name: Str, unit: Str, point_words: [Str]) fails Mistake {
  @check_name(name)
  if @tables.has(name) { fail @mistake("there's already a table named {name}") }

  if unit_mistake(unit) is some(reason) { fail @mistake(reason) }

  points = point_words.map(word => @parse_point(word))
  if any i in 1..points.size { points[i - 1].raw >= points[i].raw } {
    fail @mistake("a table's raw values have to rise")
  }

  @tables[name] = Frozen.of(Table { unit: Frozen.of(copy unit), points })
}

fn Parser.parse_point(self, word: Str) -> Point fails Mistake {
  (raw_word, rest) = word.cut(':')
  amount_word = rest else fail @mistake("expected RAW:AMOUNT, and not {word}")
  amount = parse_amount(amount_word)
    else fail @mistake("an amount is within 1e12 of zero, with at most six decimal places")
  Point { raw: @parse_raw(raw_word), amount }
}

fn Parser.earlier_table(self, name: Str) -> Frozen<Table> fails Mistake {
  @tables.get(name) else fail @mistake("no table named {name} comes earlier")
}

// ## Blocks

// Unpacking recurses once for each level.
const max_block_depth = 32

fn Parser.open_when(edit self, name: Str, value_words: [Str]) fails Mistake {
  mode = @earlier_field(name)
  values = value_words.map(word => @parse_raw(word))
  if values.first_where(value => not @fields[mode].encoding.can_hold(value)) is some(value) {
    fail @mistake("the field {name} can't hold {value}")
  }

  @open_block(:when(mode, values), @block.prefix)
}

fn Parser.open_group(edit self, name: Str, count_word: Str) fails Mistake {
  @check_name(name)
  count: Count = if is_name(count_word) {
    field = @earlier_field(count_word)
    if @fields[field].encoding.is_signed { fail @mistake("a count has to be unsigned") }
    :value_of(field)
  } else {
    :fixed(@parse_count(count_word))
  }

  @open_block(:group(count), "{@block.prefix}{name}.")
}

fn Parser.open_block(edit self, take kind: BlockKind, take prefix: Text) fails Mistake {
  proved require kind is not :record and kind.is_in(@scope())

  if @outer_blocks.size >= max_block_depth {
    fail @mistake("blocks may be nested at most {max_block_depth} deep")
  }

  inner = Block { kind, line_number: @line_number, prefix }
  @outer_blocks.push(replace(edit @block, inner))
}

fn Parser.close_block(edit self) fails Mistake {
  outer = @outer_blocks.pop() else fail @mistake("there's no block to end")
  Block { kind, steps, .. } = replace(edit @block, outer)
  step: Step = match kind {
    :when(mode, values) => :when(mode, Box.of(values), Box.of(steps))
    :group(count) => :repeat(count, Box.of(steps))
    :record => panic("the record's own block has none around it")
  }

  @block.add_step(step, proof_only(@outer_blocks))
}

// ## Names and numbers

fn Parser.check_name(self, word: Str) fails Mistake {
  if not is_name(word) {
    fail @mistake("a name is a letter, and then any letters, digits and underscores")
  }
}

fn is_name(word: Str) -> Bool {
  word.get(0) is some(first)
    and first.is_letter()
    and word.bytes.all(c => c.is_letter() or c.is_digit() or c == '_')
}

// No record has room for a larger count of anything than this.
const max_count = 8 * max_record_size

fn Parser.parse_count(self, word: Str) -> Size fails Mistake {
  if word.parse_digits(10) is some(count) and 1 <= count <= max_count { return count }
  fail @mistake("expected a number from 1 to {max_count}")
}

fn Parser.parse_raw(self, word: Str) -> Raw fails Mistake {
  parse_whole(word) else fail @mistake("expected a whole number of at most 64 bits, and not {word}")
}
