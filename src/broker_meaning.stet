// The terms that the claims in broker.stet use. None of this is built into the program.
part of broker

// ## Subscribers

// Whether every subscriber has an outbox, and no id that's yet to be given out has one. This can't
// be a claim of the type itself, since the library doesn't claim that a visit keeps a table's rows.
spec fn Broker.is_sound(self) -> Bool {
  every id: SubscriberId {
    (@outboxes.has(id) or not @planner.interests.has(id))
      and (Int(id) <= @joined_count or not @outboxes.has(id))
  }
}

// Whether the broker has stopped, or else no outbox ends with the news that it has.
spec fn Broker.is_stopped_if_said_so(self) -> Bool {
  every id: SubscriberId {
    if @outboxes.get(id) is some(own) and own.ending == :shutting_down { @stopped_at is not none }
  }
}

// Whether every client but this one has the outbox and the interests that it had before.
spec fn Broker.spares_others(self, id: SubscriberId, before: Broker) -> Bool {
  @planner.spares_others(id, before.planner.value) and every other: SubscriberId {
    other == id or identical(@outboxes.get(other), before.outboxes.get(other))
  }
}

// If all the names are known, the interests have been set and the reply is OK. Otherwise nothing
// has changed, and the reply is an error.
spec fn Broker.has_tried_to_set(
  self,
  id: SubscriberId,
  form: Form,
  names: [Text],
  is_wanted: Bool,
  before: Broker,
) -> Bool {
  if before.planner.knows_all(form, names) {
    @planner.has_set(id, form, names, is_wanted, before.planner.value) and @has_said_ok(id, before)
  } else {
    @has_refused(id, before)
  }
}

// The same, for a WATCH, or for an UNWATCH if there's no rule.
spec fn Broker.has_tried_to_watch(
  self,
  id: SubscriberId,
  target: Target,
  rule: Rule?,
  before: Broker,
) -> Bool {
  if before.planner.allows(target, rule) {
    @planner.has_set_watch(id, target, rule, before.planner.value) and @has_said_ok(id, before)
  } else {
    @has_refused(id, before)
  }
}

spec fn Broker.has_said_ok(self, id: SubscriberId, before: Broker) -> Bool {
  before.outboxes.get(id) is some(earlier)
    and @outboxes.get(id) is some(later)
    and later.was_given("OK\n", earlier)
}

spec fn Broker.has_refused(self, id: SubscriberId, before: Broker) -> Bool {
  identical(@planner.interests, before.planner.interests)
    and before.outboxes.get(id) is some(earlier)
    and @outboxes.get(id) is some(later)
    and (later.ending is not none or (earlier.queued() + "ERR ".bytes).is_prefix_of(later.queued()))
}

// ## Records

spec fn is_acceptable(dictionaries: Catalog, bytes: [u8]) -> Bool {
  2 <= bytes.size <= 8192
    and dictionaries.get(u16(256 * bytes[0] + bytes[1])) is some(named)
    and named.layout.fits(bytes[2..])
}

// What a client with these interests wants of all the values that the dictionary finds in a record.
spec fn values_for(interests: Wants?, named: Dictionary, packed: [u8]) -> [u8] {
  wanted = interests else return []
  wanted_text(named.layout.meaning(packed).values, named.fields, wanted.subscribed)
}

spec fn heading_of(number: Int, version: Version) -> [u8] {
  "DATA ".bytes + signed_decimal(number) + " v".bytes + signed_decimal(version)
}

// Whether an outbox has been given the line for these values, or ended if that's over 1 MiB.
spec fn was_told(outbox: Outbox?, heading: [u8], values: [u8], before: Outbox?) -> Bool {
  if heading.size + values.size + 1 > 1_048_576 {
    was_refused_line(outbox, before)
  } else {
    was_given_line(outbox, heading, values, before)
  }
}

// There's no line if there are no values.
spec fn was_given_line(outbox: Outbox?, heading: [u8], values: [u8], before: Outbox?) -> Bool {
  if values.is_empty() { return identical(outbox, before) }
  outbox is some(later)
    and before is some(earlier)
    and later.was_given(heading + values + ['\n'], earlier)
}

spec fn was_refused_line(outbox: Outbox?, before: Outbox?) -> Bool {
  outbox is some(later)
    and before is some(earlier)
    and later.queued() == earlier.queued()
    and later.ending == (earlier.ending else :data_too_long)
}
