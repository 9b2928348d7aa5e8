// Reads numbers and units, which a command writes just as a dictionary does.
import ./calibration { Amount, Millionths }
import ./raw { Raw }

pub fn parse_version(word: Str) -> u16? { u16.of(try word.parse_digits(10)) }

pub fn parse_whole(word: Str) -> Raw? {
  Raw.of(i128.parse(word) catch _ { return none })
}

pub fn parse_amount(word: Str) -> Amount? { Amount.of(try Millionths.read(word)) }

const max_unit_size = 64

pub fn unit_mistake(unit: Str) -> LogLine? {
  // A colon suggests that the unit was left out, and the first point has taken its place.
  if unit.is_empty()
      or unit.char_list().any(c => c == ':' or c.is_space() or c.is_unsafe_to_print()) {
    return "a unit is one printable word, with no colon"
  }

  if unit.size > max_unit_size { "a unit has at most {max_unit_size} bytes" } else { none }
}
