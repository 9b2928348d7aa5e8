// A dictionary describes the records of one version. README.md gives the format of its file.

pub type Version = u16

pub type Dictionary { pub readonly version: Version }

// What's wrong with a dictionary's file, and where.
pub data Mistake { line_number: Int, reason: LogLine }

pub fn parse(text: Str) -> Dictionary fails Mistake {
  var version: Version? = none
  for index, line in text.lines() {
    words = line.cut('#').0.words().list()
    if words.is_empty() { continue }
    line_number = index + 1
    if version is not none { fail Mistake { line_number, reason: "unknown kind of line" } }
    version = parse_version_line(words) else fail Mistake { line_number, reason: no_version }
  }

  Dictionary { version: version else fail Mistake { line_number: 1, reason: no_version } }
}

const no_version: LogLine = "a dictionary begins with: version NUMBER, from 0 to 65535"

fn parse_version_line(words: [Str]) -> Version? {
  ["version", number] = words else return none
  parse_version(number)
}

pub fn parse_version(word: Str) -> Version? { u16.of(try word.parse_digits(10)) }
