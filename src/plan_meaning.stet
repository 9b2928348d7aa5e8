// What a subscriber has to be told of a record. None of this is built into the program.
part of plan

// Each wanted value, in the order given, with its raw form before its calibrated one.
pub spec fn wanted_text(values: [Value], fields: [Field], wanted: Set<Target>) -> [u8] {
  last = values.last() else return []
  wanted_text(values[..values.size - 1], fields, wanted)
    + item_if_wanted(last, fields, wanted, :raw)
    + item_if_wanted(last, fields, wanted, :calibrated)
}

spec fn item_if_wanted(value: Value, fields: [Field], wanted: Set<Target>, form: Form) -> [u8] {
  field = fields.get(value.field) else return []
  if wanted.has(Target { name: field.name, form }) { item_text(value, field, form) } else { [] }
}

// The fields that a plan passes over would have added nothing to any subscriber's text.
pub proof fn nothing_wanted_is_skipped(
  built: Plan,
  named: Dictionary,
  interests: Interests,
  position: Size,
  values: [Value],
) {
  require built.is_for(named, interests), position < interests.size

  spec wanted = interests.values()[position].subscribed
  claim wanted_text(only_kept(values, built.kept), named.fields, wanted)
    == wanted_text(values, named.fields, wanted)

  last = values.last() else return
  prove values == values[..values.size - 1] + [last]
  nothing_wanted_is_skipped(built, named, interests, position, values[..values.size - 1])
}

// ## Watches

// The values whose fields the client watches, in either form.
pub spec fn only_watched(values: [Value], fields: [Field], wanted: Wants) -> [Value] {
  claim result.is_empty() or any field in fields { wanted.is_watching(field.name) }

  last = values.last() else return []
  earlier = only_watched(values[..values.size - 1], fields, wanted)
  if fields.get(last.field) is some(field) and wanted.is_watching(field.name) {
    earlier + [last]
  } else {
    earlier
  }
}

// The values of the readings at these positions.
pub spec fn picked(readings: [Reading], positions: [Index]) -> [Value] {
  last = positions.last() else return []
  earlier = picked(readings, positions[..positions.size - 1])
  if readings.get(last) is some(reading) { earlier + [reading.as_value()] } else { earlier }
}

pub spec fn list_at(lists: Map<Size, List<Index>>, key: Size) -> [Index] {
  if lists.get(key) is some(list) { list } else { [] }
}

// Whether each subscriber's list picks out just what it watches of the first `count` readings.
pub spec fn lists_watched(
  lists: Map<Size, List<Index>>,
  readings: [Reading],
  count: Int,
  fields: [Field],
  interests: Interests,
) -> Bool {
  0 <= count <= readings.size and every position in 0..interests.size {
    picked(readings, list_at(lists, position))
      == only_watched(as_values(readings[..count]), fields, interests.values()[position])
  }
}

// Nobody watches the fields that a plan passes over.
pub proof fn nothing_watched_is_skipped(
  built: Plan,
  named: Dictionary,
  interests: Interests,
  position: Size,
  values: [Value],
) {
  require built.is_for(named, interests), position < interests.size

  spec wanted = interests.values()[position]
  claim only_watched(only_kept(values, built.kept), named.fields, wanted)
    == only_watched(values, named.fields, wanted)

  last = values.last() else return
  prove values == values[..values.size - 1] + [last]
  nothing_watched_is_skipped(built, named, interests, position, values[..values.size - 1])
}
