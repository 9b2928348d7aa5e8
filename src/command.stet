// Parses a client's line. README.md lists the commands.
import ./dictionary { Version, parse_version }
import ./plan { Form }

pub type Command =
  | subscribe(form: Form, names: List<Text>)
  | unsubscribe(form: Form, names: List<Text>)
  | versions
  | fields(Version)
  | plan(Version)
  | status
  | publish
  | bad_arguments
  | unknown

pub fn parse(line: [u8]) -> Command {
  words = (line.utf8() else return :unknown).words().list()
  if parse_words(words) is some(parsed) { return parsed }
  match words {
    ["SUB" | "UNSUB" | "VERSIONS" | "FIELDS" | "PLAN" | "STATUS" | "PUBLISH", ..] => :bad_arguments
    else => :unknown
  }
}

fn parse_words(words: [Str]) -> Command? {
  match words {
    ["SUB", form, _, ..] => :subscribe(try parse_form(form), words[2..].map(word => copy word))
    ["UNSUB", form, _, ..] => :unsubscribe(try parse_form(form), words[2..].map(word => copy word))
    ["VERSIONS"] => :versions
    ["FIELDS", version] => :fields(try parse_version(version))
    ["PLAN", version] => :plan(try parse_version(version))
    ["STATUS"] => :status
    ["PUBLISH"] => :publish
    else => none
  }
}

table parse_form(word: Str) -> Form? {
  "raw" => :raw
  "cal" => :calibrated
  else  => none
}
