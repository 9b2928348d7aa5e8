fn parsed(line: Str) -> Command { parse(line) }

test parsed {
  "SUB raw tilt"             => :subscribe(:raw, ["tilt"])
  "  SUB\tcal  Tilt g.a_1 "  => :subscribe(:calibrated, ["Tilt", "g.a_1"])
  "UNSUB cal Tilt lamp Tilt" => :unsubscribe(:calibrated, ["Tilt", "lamp", "Tilt"])
  "SUB raw raw cal"          => :subscribe(:raw, ["raw", "cal"])
  "VERSIONS"                 => :versions
  "FIELDS 0"                 => :fields(0)
  "PLAN 65535"               => :plan(65535)
  "STATUS"                   => :status
  "PUBLISH"                  => :publish
}

test "every name on a long line counts" {
  names = List.filled_by(1000, i => "Name{i}")
  expect parse("SUB raw {names.join(" ")}") == :subscribe(:raw, names)
  expect parse("UNSUB raw {names.join(" ")}") == :unsubscribe(:raw, names)
}

test "a command with the wrong arguments is only an error" {
  for verb in ["SUB", "UNSUB"] {
    for rest in ["", "raw", "cal", "tilt", "RAW tilt"] {
      expect parse("{verb} {rest}") == :bad_arguments
    }
  }

  for verb in ["FIELDS", "PLAN"] {
    for rest in ["", "-1", "65536", "v1", "1 2"] { expect parse("{verb} {rest}") == :bad_arguments }
  }

  for verb in ["VERSIONS", "STATUS", "PUBLISH"] { expect parse("{verb} 1") == :bad_arguments }
}

test "anything else isn't a command" {
  expect parse(each("sub raw tilt", "SUBSCRIBE raw tilt", "x STATUS", "GET / HTTP/1.1")) == :unknown
}
