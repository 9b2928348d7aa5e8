// Parses a client's line. README.md lists the commands.
import ./calibration { Unit }
import ./dictionary { Version }
import ./item { Form }
import ./literal { parse_amount, parse_version, parse_whole, unit_mistake }
import ./raw { Raw }
import ./wants { Target }
import ./watch { Rule, Step }

pub type Command =
  | subscribe(form: Form, names: List<Text>)
  | unsubscribe(form: Form, names: List<Text>)
  | watch(Target, Rule)
  | unwatch(Target)
  | read(form: Form, names: List<Text>)
  | versions
  | fields(Version)
  | plan(Version)
  | status
  | publish
  | bad_arguments
  | unknown

pub fn Command.changes_interests(self) -> Bool {
  self is :subscribe(_, _) | :unsubscribe(_, _) | :watch(_, _) | :unwatch(_)
}

pub fn parse(line: [u8]) -> Command {
  words = (line.utf8() else return :unknown).words().list()
  if parse_words(words) is some(parsed) { return parsed }
  match words {
    ["SUB" | "UNSUB" | "WATCH" | "UNWATCH" | "READ", ..] => :bad_arguments
    ["VERSIONS" | "FIELDS" | "PLAN" | "STATUS" | "PUBLISH", ..] => :bad_arguments
    else => :unknown
  }
}

fn parse_words(words: [Str]) -> Command? {
  match words {
    ["SUB", form, _, ..] => :subscribe(try parse_form(form), words[2..].map(word => copy word))
    ["UNSUB", form, _, ..] => :unsubscribe(try parse_form(form), words[2..].map(word => copy word))
    ["WATCH", form, name, ..] => {
      target = try parse_target(form, name)
      :watch(target, try parse_rule(target.form, words[3..]))
    }
    ["UNWATCH", form, name] => :unwatch(try parse_target(form, name))
    ["READ", form, _, ..] => :read(try parse_form(form), words[2..].map(word => copy word))
    ["VERSIONS"] => :versions
    ["FIELDS", version] => :fields(try parse_version(version))
    ["PLAN", version] => :plan(try parse_version(version))
    ["STATUS"] => :status
    ["PUBLISH"] => :publish
    else => none
  }
}

table parse_form(word: Str) -> Form? {
  "raw" => :raw
  "cal" => :calibrated
  else  => none
}

fn parse_target(form: Str, name: Str) -> Target? {
  Target { name: Frozen.of(copy name), form: try parse_form(form) }
}

fn parse_rule(form: Form, words: [Str]) -> Rule? {
  match words {
    [] => :any_change
    ["by", step_word] => {
      (step, unit) = try parse_quantity(form, step_word)
      :by_step(try Step.of(step), unit)
    }
    ["within", low_word, high_word] => {
      (low, unit) = try parse_quantity(form, low_word)
      (high, high_unit) = try parse_quantity(form, high_word)
      if low <= high and unit == high_unit { :within_limits(low, high, unit) } else { none }
    }
    else => none
  }
}

// Reads a whole number, or AMOUNT:UNIT as a number of millionths.
fn parse_quantity(form: Form, word: Str) -> (Raw, Unit?)? {
  if form is :raw { return (try parse_whole(word), none) }
  (amount_word, rest) = word.cut(':')
  (amount, unit) = (try parse_amount(amount_word), try rest)
  if unit_mistake(unit) is none { (amount.units, Frozen.of(copy unit)) } else { none }
}
