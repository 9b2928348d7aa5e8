// A dictionary describes the records of one version. README.md gives the format of its file.
import ./layout { FieldId, Layout, Step }
import ./raw { Encoding, Width }

// In bytes, counting the two that name the record's version.
pub const max_record_size = 8192

pub type Version = u16

pub data Field { name: Text, encoding: Encoding }

pub type Dictionary {
  pub readonly version: Version,
  pub readonly fields: List<Field>,
  pub readonly layout: Layout,
}

// What's wrong with a dictionary's file, and where.
pub data Mistake { line_number: Int, reason: LogLine }

pub fn parse(text: Str) -> Dictionary fails Mistake {
  var parser = Parser {}
  for index, line in text.lines() {
    parser.line_number = index + 1
    words = line.cut('#').0.words().list()
    if not words.is_empty() { parser.add_line(words) }
  }

  parser.finish()
}

pub fn parse_version(word: Str) -> Version? { u16.of(try word.parse_digits(10)) }

const no_version: LogLine = "a dictionary begins with: version NUMBER, from 0 to 65535"

type Parser {
  line_number: Int = 1,
  version: Version? = none,
  fields: List<Field> = [],
  names: Set<Text> = Set(),
  steps: List<Step> = [],
}

fn Parser.mistake(self, take reason: LogLine) -> Mistake {
  Mistake { line_number: @line_number, reason }
}

fn Parser.add_line(edit self, words: [Str]) fails Mistake {
  if @version is none {
    ["version", number] = words else fail @mistake(no_version)
    @version = parse_version(number) else fail @mistake(no_version)
    return
  }

  match words {
    ["field", name, encoding] => @add_field(name, encoding)
    ["field", ..] => fail @mistake("expected: field NAME TYPE")
    ["spare", bit_count] => @steps.push(:skip(@parse_count(bit_count)))
    ["spare", ..] => fail @mistake("expected: spare BITS")
    else => fail @mistake("unknown kind of line")
  }
}

fn Parser.finish(take self) -> Dictionary fails Mistake {
  Dictionary {
    version: @version else fail @mistake(no_version),
    layout: Layout { steps: @steps, field_count: @fields.size },
    fields: @fields,
  }
}

// ## Fields

fn Parser.add_field(edit self, name: Str, type_word: Str) fails Mistake {
  @check_name(name)
  encoding = parse_encoding(type_word) else fail @mistake("a type is u1 to u64, or s1 to s64")
  if not @names.add(name) { fail @mistake("there's already a field named {name}") }

  id: FieldId = @fields.size
  @fields.push(Field { name, encoding })
  @steps.push(:read(id, encoding))
}

fn parse_encoding(word: Str) -> Encoding? {
  digits = try (word.strip_prefix("u") else word.strip_prefix("s"))
  Encoding { width: try Width.of(try digits.parse_digits(10)), is_signed: word.starts_with("s") }
}

// ## Names and counts

fn Parser.check_name(self, word: Str) fails Mistake {
  if not is_name(word) {
    fail @mistake("a name is a letter, and then any letters, digits and underscores")
  }
}

fn is_name(word: Str) -> Bool {
  word.get(0) is some(first)
    and first.is_letter()
    and word.bytes.all(c => c.is_letter() or c.is_digit() or c == '_')
}

// No record has room for a larger count of anything than this.
const max_count = 8 * max_record_size

fn Parser.parse_count(self, word: Str) -> Size fails Mistake {
  if word.parse_digits(10) is some(count) and 1 <= count <= max_count { return count }
  fail @mistake("expected a number from 1 to {max_count}")
}
