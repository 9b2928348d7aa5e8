// Writes a value as a line shows it. With the space before it, that's an item.
import ./dictionary { Field, label }
import ./layout { Reading, Value }
import ./raw { Raw }

pub type Form = raw | calibrated

pub spec fn item_text(value: Value, field: Field, form: Form) -> [u8] {
  [' '] + value_text(value, field, form)
}

// Something like wheel[2].current=-250.
pub spec fn value_text(value: Value, field: Field, form: Form) -> [u8] {
  opaque
  label(field.name.bytes, value.indexes) + ['='] + match form {
    :raw => signed_decimal(value.number)
    :calibrated => if Raw.of(value.number) is some(raw) {
      calibrated_text(field, raw).bytes
    } else {
      []
    }
  }
}

pub fn write_item(edit text: Text, field: Field, reading: Reading, form: Form) {
  claim text.bytes == item_text(reading.as_value(), field, form)

  text.clear()
  text.push(' ')
  add_value(edit text, field, reading, form)
}

pub inline fn add_value(edit text: Text, field: Field, reading: Reading, form: Form) {
  claim text.bytes == old text.bytes + value_text(reading.as_value(), field, form)

  field.add_label(edit text, reading.indexes)
  match form {
    :raw => text.add("={reading.value}")
    :calibrated => text.add("={calibrated_text(field, reading.value)}")
  }
}

fn calibrated_text(field: Field, value: Raw) -> Text {
  // A number is shown just when the field's own table covers the value, and it's in that unit.
  claim if field.calibration is some(own) {
    if value < own.points[0].raw {
      result == "below-table"
    } else if value > own.points[own.points.size - 1].raw {
      result == "above-table"
    } else {
      own.convert(value) is :amount(amount)
        and result == "{amount.text().without_trailing_zeros()}:{own.unit}"
    }
  } else {
    result == "no-table"
  }

  // A subscriber may ask for this because the field has a table in some other version.
  table = field.calibration else return "no-table"
  match table.convert(value) {
    :amount(amount) => "{amount.text().without_trailing_zeros()}:{table.unit}"
    :below_table => "below-table"
    :above_table => "above-table"
  }
}
