// Unpacks a record that has already been accepted, for a READ.
import ./dictionary { Dictionary }
import ./plan { Form, Interest, Interests, Plan, SubscriberId, Wants }

// Returns the items that a subscriber to these names would get of a record, each with a space
// before it. Returns none if they'd have over `room` bytes.
pub fn items(named: Dictionary, packed: [u8], form: Form, names: [Text], room: Size) -> Text? {
  proved require room <= 1 << 20

  // The reader has a plan of its own, so the subscribers' plans stay as they are.
  interests = one_subscriber(form, names)
  own = Plan(named, interests)
  readings = own.layout.unpack(packed) catch _ { panic("an accepted record fits its layout") }
  own.shares(readings, room, _ => false, proof_only(interests))[0].values
}

fn one_subscriber(form: Form, names: [Text]) -> Interests {
  subscribed = Set.of(names.map(name => Interest { name, form }))
  var interests: Interests = Map()
  interests[SubscriberId(0)] = Wants {
    subscribed: Frozen.of(subscribed),
    watches: Frozen.of(Map()),
  }

  interests
}
