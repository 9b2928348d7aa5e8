// Unpacks a record that has already been accepted, for a READ.
import ./audience { Audiences }
import ./dictionary { Dictionary, Field }
import ./item { Form, value_text }
import ./layout { Value }
import ./plan { Plan, wanted_text }
import ./share
import ./wants { Interests, SubscriberId, Target, Wants }

// Returns the items that a subscriber to these names would get of a record, each with a space
// before it. Returns none if they'd have over `room` bytes.
pub fn items(named: Dictionary, packed: [u8], form: Form, names: [Text], room: Size) -> Text? {
  spec values = named.layout.meaning(packed).values
  spec text = text_of(values, named.fields, form, names)
  proved require room <= 1 << 20
  claim if result is some(written) {
    written.bytes == text and text.size <= room
  } else {
    text.size > room
  }

  // The reader has a plan of its own, so the subscribers' plans stay as they are.
  interests = one_subscriber(form, names)
  var audiences = Audiences()
  own = Plan(named, interests, edit audiences)
  readings = own.layout.unpack(packed) catch _ { panic("an accepted record fits its layout") }
  proof {
    plan.nothing_wanted_is_skipped(own, named, interests, 0, values)
    is_as_subscribed(values, named.fields, form, names, interests.values()[0].subscribed)
  }

  share.divide(own, readings, room, _ => false, proof_only(interests))[0].values
}

fn one_subscriber(form: Form, names: [Text]) -> Interests {
  claim result.size == 1 and is_just(result.values()[0].subscribed, form, names)

  subscribed = Set.of(names.map(name => Target { name: Frozen.of(name), form }))
  var interests: Interests = Map()
  interests[SubscriberId(0)] = Wants {
    subscribed: Frozen.of(subscribed),
    watches: Frozen.of(Map()),
  }

  interests
}

// ## What a reader has to be told

// Each value whose field has one of these names, once, in the order given.
pub spec fn text_of(values: [Value], fields: [Field], form: Form, names: [Text]) -> [u8] {
  last = values.last() else return []
  earlier = text_of(values[..values.size - 1], fields, form, names)
  if fields.get(last.field) is some(field) and names.has(field.name.value) {
    earlier + [' '] + value_text(last, field, form)
  } else {
    earlier
  }
}

spec fn is_just(subscribed: Set<Target>, form: Form, names: [Text]) -> Bool {
  every target: Target {
    subscribed.has(target) == (target.form == form and names.has(target.name.value))
  }
}

// A reader's items are, byte for byte, those of a subscriber to the same names.
proof fn is_as_subscribed(
  values: [Value],
  fields: [Field],
  form: Form,
  names: [Text],
  subscribed: Set<Target>,
) {
  require is_just(subscribed, form, names)
  claim text_of(values, fields, form, names) == wanted_text(values, fields, subscribed)

  if not values.is_empty() {
    is_as_subscribed(values[..values.size - 1], fields, form, names, subscribed)
  }
}
