// What a subscriber has to be told of a record. None of this is built into the program.
part of plan

// Each wanted value, in the order given, with its raw form before its calibrated one.
pub spec fn wanted_text(values: [Value], fields: [Field], wanted: Set<Interest>) -> [u8] {
  last = values.last() else return []
  wanted_text(values[..values.size - 1], fields, wanted)
    + item_if_wanted(last, fields, wanted, :raw)
    + item_if_wanted(last, fields, wanted, :calibrated)
}

spec fn item_if_wanted(value: Value, fields: [Field], wanted: Set<Interest>, form: Form) -> [u8] {
  field = fields.get(value.field) else return []
  if wanted.has(Interest { name: field.name, form }) { item_text(value, field, form) } else { [] }
}

spec fn item_text(value: Value, field: Field, form: Form) -> [u8] {
  [' '] + value_text(value, field, form)
}

// Something like wheel[2].current=-250.
pub spec fn value_text(value: Value, field: Field, form: Form) -> [u8] {
  opaque
  label(field.name.bytes, value.indexes) + ['='] + match form {
    :raw => signed_decimal(value.number)
    :calibrated => if Raw.of(value.number) is some(raw) {
      calibrated_text(field, raw).bytes
    } else {
      []
    }
  }
}

// The fields that a plan passes over would have added nothing to any subscriber's text.
pub proof fn nothing_wanted_is_skipped(
  built: Plan,
  named: Dictionary,
  interests: Interests,
  position: Size,
  values: [Value],
) {
  require built.is_for(named, interests), position < interests.size

  spec wanted = interests.values()[position].subscribed
  claim wanted_text(only_kept(values, built.kept), named.fields, wanted)
    == wanted_text(values, named.fields, wanted)

  last = values.last() else return
  prove values == values[..values.size - 1] + [last]
  nothing_wanted_is_skipped(built, named, interests, position, values[..values.size - 1])
}
