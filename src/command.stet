// Parses a client's line. README.md lists the commands.

pub type Command = publish | versions | status

pub fn parse(line: [u8]) -> Command? {
  match (try line.utf8()).words().list() {
    ["PUBLISH"] => :publish
    ["VERSIONS"] => :versions
    ["STATUS"] => :status
    else => none
  }
}
