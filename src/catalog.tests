const loaded = """
  version 1
  table volts V 0:0 9:1
  field mode u2
  field taps u2
  spare 3
  when mode 1
    group wheel 2
      field current s8 volts
    end
  end
  group tap taps
    field force u4
  end
  """

pub fn catalog_of(texts: [Str]) -> Catalog {
  var catalog = Catalog()
  for text in texts { catalog.add_text(text) }
  catalog
}

fn Catalog.add_text(edit self, text: Str) {
  @add(dictionary.parse(text), dictionary.counted_size(text))
}

test "two dictionaries of one version conflict if they differ in any one thing" {
  (before, after) = each(
    ("spare 3", "spare 4"),
    ("spare 3", ""),
    ("field taps u2\nspare 3", "spare 3\nfield taps u2"),
    ("when mode 1", "when mode 2"),
    ("when mode 1", "when mode 1 2"),
    ("when mode 1", "when taps 1"),
    ("wheel 2", "wheel 3"),
    ("tap taps", "tap mode"),
    ("tap taps", "tap 1"),
    ("force u4", "force u5"),
    ("force u4", "force s4"),
    ("force u4", "power u4"),
    ("force u4", "force u4 volts"),
    ("volts V", "volts mV"),
    ("9:1", "8:1"),
    ("9:1", "9:1.000001"),
  )
  var catalog = catalog_of([loaded])
  expect catalog.add_text(loaded.replace(before, after)) fails Conflict { version: 1 }
  expect catalog == catalog_of([loaded])
}

test "comments, spacing and a table's name make no difference" {
  var catalog = catalog_of([loaded])
  catalog.add_text("# Again\n\n{loaded.replace("volts", "v").replace(" ", "  ")}")
  expect catalog == catalog_of([loaded])
}
