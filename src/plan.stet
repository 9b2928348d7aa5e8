// An extraction plan says what to read from the records of one version, and who gets each value.
import ./dictionary { Dictionary, Field }
import ./layout { FieldId, Layout, Reading }
import ./raw { Raw }

pub type SubscriberId = distinct Int
pub type Form = raw | calibrated

// Interests go by name, since a field may be somewhere else in each version.
pub data Interest { name: Text, form: Form }
pub type Interests = Map<SubscriberId, Frozen<Set<Interest>>>

pub type Plan {
  pub readonly layout: Layout,
  pub readonly fields: Frozen<List<Field>>,
  pub readonly kept: Set<FieldId>,  // The fields that the layout reads.
  subscribers: List<SubscriberId>,
  audiences: List<Audience>,  // One for each of the dictionary's fields.
}

// Who wants a field in each form, as positions in the plan's subscribers.
data Audience { raw: List<Size>, calibrated: List<Size> }

pub fn Plan.new(named: Dictionary, interests: Interests) -> Plan {
  wishes = interests.values()
  audiences = named.fields.map(field => Audience {
    raw: who_wants(wishes, Interest { name: field.name, form: :raw }),
    calibrated: who_wants(wishes, Interest { name: field.name, form: :calibrated }),
  })

  var wanted = Set<FieldId>()
  for id, audience in audiences {
    if not (audience.raw.is_empty() and audience.calibrated.is_empty()) { wanted.add(id) }
  }

  kept = named.layout.with_controls(wanted)
  Plan {
    layout: named.layout.narrowed(kept),
    fields: named.fields,
    kept,
    subscribers: interests.keys(),
    audiences,
  }
}

fn who_wants(wishes: [Frozen<Set<Interest>>], interest: Interest) -> List<Size> {
  var positions = List<Size>()
  for position, wanted in wishes {
    if wanted.has(interest) { positions.push(position) }
  }

  positions
}

// One subscriber's part of a record. Each value in it has a space before it.
pub data Share { subscriber: SubscriberId, values: Text }

// Divides up a record's readings, and leaves out the subscribers that want none of them. A value is
// converted and written just once, however many subscribers want it.
pub fn Plan.shares(self, readings: [Reading]) -> List<Share> {
  var shares = @subscribers.map(subscriber => Share { subscriber, values: "" }), item = ""
  for reading in readings {
    audience = @audiences[reading.field]
    for form in Form.all {
      positions = if form is :raw { audience.raw } else { audience.calibrated }
      if positions.is_empty() { continue }

      item.clear()
      add_item(edit item, @fields[reading.field], reading, form)
      for position in positions { shares[position].values.add(item) }
    }
  }

  shares.retain(share => not share.values.is_empty())
  shares
}

fn add_item(edit text: Text, field: Field, reading: Reading, form: Form) {
  text.push(' ')
  field.add_label(edit text, reading.indexes)
  match form {
    :raw => text.add("={reading.value}")
    :calibrated => text.add("={calibrated_text(field, reading.value)}")
  }
}

fn calibrated_text(field: Field, value: Raw) -> Text {
  // A subscriber may ask for this because the field has a table in some other version.
  table = field.calibration else return "no-table"
  match table.convert(value) {
    :amount(amount) => "{amount.text().without_trailing_zeros()}:{table.unit}"
    :below_table => "below-table"
    :above_table => "above-table"
  }
}
