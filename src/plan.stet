// An extraction plan says what to read from the records of one version, and who gets each value.
import ./dictionary { Dictionary, Field, Version }
import ./layout { FieldId, Layout, Reading, stands_for }
import ./raw { Raw }

pub type SubscriberId = distinct Int
pub type Form = raw | calibrated

// Interests go by name, since a field may be somewhere else in each version.
pub data Interest { name: Text, form: Form }
pub type Interests = Map<SubscriberId, Frozen<Set<Interest>>>

pub type Plan {
  pub readonly version: Version,
  pub readonly layout: Layout,
  pub readonly fields: Frozen<List<Field>>,
  pub readonly kept: Set<FieldId>,  // The fields that the layout reads.
  subscribers: List<SubscriberId>,
  audiences: List<Audience>,  // One for each of the dictionary's fields.
}

// Who wants a field in each form, as positions in the plan's subscribers.
data Audience { raw: List<Size>, calibrated: List<Size> }

fn Audience.is_empty(self) -> Bool { @raw.is_empty() and @calibrated.is_empty() }

// Whether the plan reads what the dictionary's own layout would for every field that's wanted, and
// lists as each field's audience exactly those who want it.
pub spec fn Plan.is_for(self, named: Dictionary, interests: Interests) -> Bool {
  @version == named.version
    and identical(@fields, named.fields)
    and stands_for(@layout.steps, named.layout.steps, @kept)
    and @subscribers == interests.keys()
    and @audiences.size == @fields.size
    and every id in 0..@fields.size {
      lists_who_wants(@audiences[id].raw, interests, @fields[id].name, :raw)
        and lists_who_wants(@audiences[id].calibrated, interests, @fields[id].name, :calibrated)
        and (@audiences[id].is_empty() or @kept.has(id))
    }
}

spec fn lists_who_wants(positions: [Size], interests: Interests, name: Text, form: Form) -> Bool {
  every position: Size {
    positions.count_of(position) == Int(
      position < interests.size and interests.values()[position].has(Interest { name, form })
    )
  }
}

pub fn Plan.new(named: Dictionary, interests: Interests) -> Plan {
  claim result.is_for(named, interests)

  audiences = named.fields.map(field => Audience {
    raw: who_wants(interests, field.name, :raw),
    calibrated: who_wants(interests, field.name, :calibrated),
  })

  var wanted = Set<FieldId>()
  for id, audience in audiences {
    invariant every done in 0..id { audiences[done].is_empty() or wanted.has(done) }

    if not audience.is_empty() { wanted.add(id) }
  }

  kept = named.layout.with_controls(wanted)
  Plan {
    version: named.version,
    layout: named.layout.narrowed(kept),
    fields: named.fields,
    kept,
    subscribers: interests.keys(),
    audiences,
  }
}

fn who_wants(interests: Interests, name: Text, form: Form) -> List<Size> {
  claim lists_who_wants(result, interests, name, form)

  interest = Interest { name, form }
  var positions = List<Size>()
  for position in 0..interests.size {
    invariant every other: Size {
      positions.count_of(other) == Int(other < position and interests.values()[other].has(interest))
    }

    if interests.value_at(position).has(interest) { positions.push(position) }
  }

  positions
}

// One subscriber's part of a record. Each value in it has a space before it.
pub data Share { subscriber: SubscriberId, values: Text }

// Divides up a record's readings, and leaves out the subscribers that want none of them. A value is
// converted and written just once, however many subscribers want it.
pub fn Plan.shares(self, readings: [Reading]) -> List<Share> {
  var shares = @subscribers.map(subscriber => Share { subscriber, values: "" }), item = ""
  for reading in readings {
    audience = @audiences[reading.field]
    for form in Form.all {
      positions = if form is :raw { audience.raw } else { audience.calibrated }
      if positions.is_empty() { continue }

      item.clear()
      add_item(edit item, @fields[reading.field], reading, form)
      for position in positions { shares[position].values.add(item) }
    }
  }

  shares.retain(share => not share.values.is_empty())
  shares
}

fn add_item(edit text: Text, field: Field, reading: Reading, form: Form) {
  text.push(' ')
  field.add_label(edit text, reading.indexes)
  match form {
    :raw => text.add("={reading.value}")
    :calibrated => text.add("={calibrated_text(field, reading.value)}")
  }
}

fn calibrated_text(field: Field, value: Raw) -> Text {
  // A subscriber may ask for this because the field has a table in some other version.
  table = field.calibration else return "no-table"
  match table.convert(value) {
    :amount(amount) => "{amount.text().without_trailing_zeros()}:{table.unit}"
    :below_table => "below-table"
    :above_table => "above-table"
  }
}
