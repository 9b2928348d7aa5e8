fn parsed(line: Str) -> Command { parse(line) }

test parsed {
  "SUB raw tilt"             => :subscribe(:raw, ["tilt"])
  "  SUB\tcal  Tilt g.a_1 "  => :subscribe(:calibrated, ["Tilt", "g.a_1"])
  "UNSUB cal Tilt lamp Tilt" => :unsubscribe(:calibrated, ["Tilt", "lamp", "Tilt"])
  "SUB raw raw cal"          => :subscribe(:raw, ["raw", "cal"])
  "READ raw tilt"            => :read(:raw, ["tilt"])
  "READ cal g.a Tilt g.a"    => :read(:calibrated, ["g.a", "Tilt", "g.a"])
  "VERSIONS"                 => :versions
  "FIELDS 0"                 => :fields(0)
  "PLAN 65535"               => :plan(65535)
  "STATUS"                   => :status
  "PUBLISH"                  => :publish
}

test "every name on a long line counts" {
  names = List.filled_by(1000, i => "Name{i}")
  expect parse("SUB raw {names.join(" ")}") == :subscribe(:raw, names)
  expect parse("UNSUB raw {names.join(" ")}") == :unsubscribe(:raw, names)
  expect parse("READ raw {names.join(" ")}") == :read(:raw, names)
}

test "a command with the wrong arguments is only an error" {
  for verb in ["SUB", "UNSUB", "READ"] {
    for rest in ["", "raw", "cal", "tilt", "RAW tilt"] {
      expect parse("{verb} {rest}") == :bad_arguments
    }
  }

  for verb in ["FIELDS", "PLAN"] {
    for rest in ["", "-1", "65536", "v1", "1 2"] { expect parse("{verb} {rest}") == :bad_arguments }
  }

  for verb in ["VERSIONS", "STATUS", "PUBLISH"] { expect parse("{verb} 1") == :bad_arguments }
}

fn rule_in(line: Str) -> Rule? {
  if parse(line) is :watch(_, rule) { rule } else { none }
}

test "a watch names one field in one form" {
  target = Target { name: Frozen.of("g.by"), form: :calibrated }
  expect parse("WATCH cal g.by") == :watch(target, :any_change)
  expect parse("UNWATCH cal g.by") == :unwatch(target)
}

test "a step or a limit has a table's forms and ranges" {
  expect rule_in("WATCH raw a by +1") == :by_step(1, none)
  expect rule_in("WATCH raw a within 7 7") == :within_limits(7, 7, none)
  expect rule_in("WATCH raw a within -9223372036854775808 18446744073709551615")
    == :within_limits(-0x8000_0000_0000_0000, 0xffff_ffff_ffff_ffff, none)

  unit = each("V", "°".repeat(32))
  expect rule_in("WATCH cal a by 0.000001:{unit}") == :by_step(1, Frozen.of(unit))
  expect rule_in("WATCH cal a within -1e12:{unit} .5:{unit}")
    == :within_limits(-1_000_000_000_000_000_000, 500_000, Frozen.of(unit))
}

test "a watch with the wrong arguments is only an error" {
  lines = [
    "WATCH", "WATCH raw", "WATCH a", "WATCH RAW a", "WATCH raw a b", "WATCH raw a BY 1", "UNWATCH",
    "UNWATCH raw", "UNWATCH raw a b", "UNWATCH raw a by 1",
  ]
  for line in lines { expect parse(line) == :bad_arguments }

  for step in ["", "0", "-1", "1 2", "1.0", "1e3", "1:V", "18446744073709551616"] {
    expect parse("WATCH raw a by {step}") == :bad_arguments
  }

  for step in ["1", "1:", ":V", "0:V", "-1:V", "1:V:V", "0.0000001:V", "2e12:V"] {
    expect parse("WATCH cal a by {step}") == :bad_arguments
  }

  expect parse("WATCH cal a by 1:{"u".repeat(65)}") == :bad_arguments
  for limits in ["1", "2 1", "1 2 3", "-9223372036854775809 0"] {
    expect parse("WATCH raw a within {limits}") == :bad_arguments
  }

  for limits in ["1:V", "1 2:V", "1:V 2", "1:V 2:mV", "1.000001:V 1:V"] {
    expect parse("WATCH cal a within {limits}") == :bad_arguments
  }
}

test "anything else isn't a command" {
  expect parse(each("sub raw tilt", "SUBSCRIBE raw tilt", "x STATUS", "GET / HTTP/1.1")) == :unknown
}
