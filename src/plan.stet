// An extraction plan says what to read from the records of one version, and who gets each value.
part plan_meaning

import ./dictionary { Dictionary, Field, Version }
import ./item { Form, item_text, write_item }
import ./layout { FieldId, Index, Layout, Reading, Value, as_values, only_kept, stands_for }
import ./wants { Interests, SubscriberId, Target, Wants, Watches }

pub type Plan {
  pub readonly version: Version,
  pub readonly layout: Layout,
  pub readonly fields: Frozen<List<Field>>,
  pub readonly kept: Set<FieldId>,  // The fields that the layout reads.
  subscribers: List<SubscriberId>,
  is_watched: Bool,                   // Whether any of the fields is.
  audiences: List<Frozen<Audience>>,  // One for each of the dictionary's fields.
}

// Who wants a field in each form, and who watches it, as positions in the plan's subscribers.
data Audience { raw: List<Size> = [], calibrated: List<Size> = [], watchers: List<Size> = [] }

// Plans share their equal audiences. Otherwise each version would take memory for every
// subscriber's every name.
pub type Audiences { known: Set<Frozen<Audience>> = Set() }

pub fn Audiences.new() -> Audiences { Audiences {} }

fn Audiences.share(edit self, audiences: [Audience]) -> List<Frozen<Audience>> {
  claim result.size == audiences.size
    and every id, shared in result { shared.value == audiences[id] }

  var all = List<Frozen<Audience>>()
  for audience in audiences {
    if all.last() is some(last) and last.value == audience {
      all.push(last)
    } else {
      key = Frozen.of(audience)
      @known.add(key)
      all.push(@known.key_at(@known.position(key) else never))
    }
  }

  all
}

fn Audience.is_empty(self) -> Bool {
  @raw.is_empty() and @calibrated.is_empty() and @watchers.is_empty()
}

// Whether the plan reads what the dictionary's own layout would for every field that's wanted, and
// lists as each field's audience exactly those who want it.
pub spec fn Plan.is_for(self, named: Dictionary, interests: Interests) -> Bool {
  @version == named.version
    and identical(@fields, named.fields)
    and stands_for(@layout.steps, named.layout.steps, @kept)
    and @serves(interests)
}

pub spec fn Plan.serves(self, interests: Interests) -> Bool {
  @subscribers == interests.keys()
    and @audiences.size == @fields.size
    and every id in 0..@fields.size {
      @audiences[id].is_of(@fields[id].name, interests, interests.size)
        and (@is_watched or @audiences[id].watchers.is_empty())
        and (@audiences[id].is_empty() or @kept.has(id))
    }
}

// Whether this lists just those of the first `count` subscribers who want the name, once each.
spec fn Audience.is_of(self, name: Frozen<Text>, interests: Interests, count: Int) -> Bool {
  count <= interests.size and every position: Size {
    @raw.count_of(position)
        == Int(position < count and interests.values()[position].is_subscribed(name, :raw))
      and @calibrated.count_of(position)
        == Int(position < count and interests.values()[position].is_subscribed(name, :calibrated))
      and @watchers.count_of(position)
        == Int(position < count and interests.values()[position].is_watching(name))
  }
}

pub fn Plan.new(named: Dictionary, interests: Interests, edit known: Audiences) -> Plan {
  claim result.is_for(named, interests)

  audiences = audiences_of(named, interests)
  var wanted = Set<FieldId>()
  for id, audience in audiences {
    invariant every done in 0..id { audiences[done].is_empty() or wanted.has(done) }

    if not audience.is_empty() { wanted.add(id) }
  }

  kept = named.layout.with_controls(wanted)
  Plan {
    version: named.version,
    layout: named.layout.narrowed(kept),
    fields: named.fields,
    kept,
    subscribers: interests.keys(),
    is_watched: audiences.any(audience => not audience.watchers.is_empty()),
    audiences: known.share(audiences),
  }
}

// Each change of interests has this run again while a rover waits, so it doesn't ask every
// subscriber about every field.
fn audiences_of(named: Dictionary, interests: Interests) -> List<Audience> {
  claim result.size == named.fields.size and every id, audience in result {
    audience.is_of(named.fields[id].name, interests, interests.size)
  }

  var audiences = List.filled(named.fields.size, Audience {})
  for position in 0..interests.size {
    invariant audiences.size == named.fields.size and every id, audience in audiences {
      audience.is_of(named.fields[id].name, interests, position)
    }

    wanted = interests.value_at(position)
    if wanted.subscribed.size + wanted.watches.size <= 4 * named.fields.size {
      add_by_name(edit audiences, named, wanted, position)
    } else {
      add_by_field(edit audiences, named.fields, wanted, position)
    }
  }

  audiences
}

// Adds the subscriber at this position to the audience of each field that it wants.
fn add_by_name(edit audiences: List<Audience>, named: Dictionary, wanted: Wants, position: Size) {
  proved require audiences.size == named.fields.size
  claim has_joined(audiences, old audiences, named.fields, wanted, position)

  for target in wanted.subscribed {
    invariant audiences.size == named.fields.size and every id, field in named.fields {
      (raw, calibrated) =
        (Target { name: field.name, form: :raw }, Target { name: field.name, form: :calibrated })
      audiences[id].has_gained(
        (old audiences)[id],
        position,
        wanted.subscribed.has(raw) and not _rest.has(raw),
        wanted.subscribed.has(calibrated) and not _rest.has(calibrated),
        false,
      )
    }

    id = named.id_of(target.name) else continue
    match target.form {
      :raw => audiences[id].raw.push(position)
      :calibrated => audiences[id].calibrated.push(position)
    }
  }

  spec before = audiences
  for target, _ in wanted.watches {
    invariant audiences.size == named.fields.size and every id, field in named.fields {
      first = first_watch(wanted.watches, field.name)
      audiences[id].has_gained(
        before[id],
        position,
        false,
        false,
        wanted.watches.has(first) and not _rest.has(first),
      )
    }

    id = named.id_of(target.name) else continue
    if target.form is :raw or not wanted.watches.has(Target { ..target, form: :raw }) {
      audiences[id].watchers.push(position)
    }
  }
}

// The same, for a subscriber that has far more names than the version has fields.
fn add_by_field(edit audiences: List<Audience>, fields: [Field], wanted: Wants, position: Size) {
  proved require audiences.size == fields.size
  claim has_joined(audiences, old audiences, fields, wanted, position)

  for id, field in fields {
    edit audience = audiences[id]
    if wanted.is_subscribed(field.name, :raw) { audience.raw.push(position) }
    if wanted.is_subscribed(field.name, :calibrated) { audience.calibrated.push(position) }
    if wanted.is_watching(field.name) { audience.watchers.push(position) }
  }
}

// For each subscriber that watches any of these readings, returns the positions of those that it
// does. The keys are positions in the plan's subscribers.
pub fn Plan.watched(
  self,
  readings: [Reading],
  interests: ProofOnly<Interests>,
) -> Map<Size, List<Index>> {
  proved require @serves(interests)
  claim lists_watched(result, readings, readings.size, @fields, interests)

  var watched = Map<Size, List<Index>>()
  if not @is_watched { return watched }
  for i, reading in readings {
    invariant lists_watched(watched, readings, i, @fields, interests)

    add_to_each(edit watched, @audiences[reading.field].watchers, Index(i))
  }

  watched
}

fn add_to_each(edit lists: Map<Size, List<Index>>, keys: [Size], item: Index) {
  proved require every key: Size { keys.count_of(key) <= 1 }
  claim every key: Size {
    list_at(lists, key)
      == list_at(old lists, key) + if keys.count_of(key) > 0 { [item] } else { [] }
  }

  for i, next in keys {
    invariant every key: Size {
      list_at(lists, key)
        == list_at(old lists, key) + if keys[..i].count_of(key) > 0 { [item] } else { [] }
    }

    lists.get_or_insert(next, []).push(item)
  }
}

// One subscriber's part of a record, or none if there's no room for it. Each value in it has a
// space before it. If the subscriber's outbox is full, the line will be refused and only its size
// matters, so `values` may lack the first `dropped_size` bytes.
pub data Share { subscriber: SubscriberId, values: Text?, dropped_size: Size = 0 }

// A full broker has no room for a long share beside each full outbox.
const size_to_drop = 16 << 10

// Whether the share has this text, or just its size if that's allowed, or else has none because the
// text is too long.
pub spec fn Share.holds(self, text: [u8], room: Int, may_drop: Bool) -> Bool {
  if @values is some(values) {
    @dropped_size + values.size == text.size
      and text.size <= room
      and if @dropped_size == 0 { values.bytes == text } else { may_drop and not values.is_empty() }
  } else {
    text.size > room
  }
}

fn Share.add(edit self, item: Str, room: Size, is_full: pure fn(SubscriberId) -> Bool) {
  edit values = @values else return
  if item.size > room - @dropped_size - values.size {
    @values = none
    return
  }

  if values.size < size_to_drop <= values.size + item.size and is_full(@subscriber) {
    @dropped_size += values.size
    values.clear()
  }

  // Left to grow by doubling, a long share could take twice its room.
  if values.size < room / 4 <= values.size + item.size { values.reserve(room - values.size) }
  values.add(item)
}

// Divides up a record's readings, and gives a share to each subscriber, even if it wants none of
// them. A value is converted and written just once, however many subscribers want it. A share is
// given up as soon as it outgrows `room` bytes, and takes no more memory or time.
pub fn Plan.shares(
  self,
  readings: [Reading],
  room: Size,
  is_full: pure fn(SubscriberId) -> Bool,
  interests: ProofOnly<Interests>,
) -> List<Share> {
  proved require @serves(interests), room <= 1 << 20

  // Each subscriber gets all the values that it wants, and no others.
  claim result.size == interests.size and every position, share in result {
    share.subscriber == interests.keys()[position]
      and share.holds(
        wanted_text(as_values(readings), @fields, interests.values()[position].subscribed),
        room,
        is_full(share.subscriber),
      )
  }

  // Whatever a subscriber asks for, at most 1 MiB is ever held for it.
  claim every share in result {
    if share.values is some(values) { values.size <= 1 << 20 }
  }

  var shares = @subscribers.map(subscriber => Share { subscriber, values: "" }), item = ""
  for i, reading in readings {
    invariant shares.size == interests.size and every position, share in shares {
      share.subscriber == interests.keys()[position]
        and share.holds(
          wanted_text(as_values(readings[..i]), @fields, interests.values()[position].subscribed),
          room,
          is_full(share.subscriber),
        )
    }

    (audience, field) = (@audiences[reading.field], @fields[reading.field])
    hand_out(edit shares, audience.raw, edit item, field, reading, :raw, room, is_full)
    hand_out(
      edit shares,
      audience.calibrated,
      edit item,
      field,
      reading,
      :calibrated,
      room,
      is_full,
    )
  }

  shares
}

// Adds a reading to the shares at these positions. `item` is only a buffer, which saves allocating.
inline fn hand_out(
  edit shares: List<Share>,
  positions: [Size],
  edit item: Text,
  field: Field,
  reading: Reading,
  form: Form,
  room: Size,
  is_full: pure fn(SubscriberId) -> Bool,
) {
  spec added = item_text(reading.as_value(), field, form)
  proved require every position: Size { positions.count_of(position) <= 1 }
  claim has_added(shares, old shares, positions, added, room)
  claim every position, share in shares {
    share.dropped_size == (old shares)[position].dropped_size or is_full(share.subscriber)
  }

  if positions.all(position => shares[position].values is none) { return }
  write_item(edit item, field, reading, form)
  for position in positions { shares[position].add(item, room, is_full) }
}

spec fn has_added(
  shares: [Share],
  before: [Share],
  positions: [Size],
  item: [u8],
  room: Int,
) -> Bool {
  shares.size == before.size and every position: Size {
    if position < shares.size {
      shares[position].subscriber == before[position].subscriber
        and if positions.count_of(position) > 0 and before[position].values is some(values) {
          shares[position].has_grown(before[position].dropped_size, values.bytes, item, room)
        } else {
          shares[position] == before[position]
        }
    }
  }
}

// Whether the item has gone behind the values that the share had, or in their place, or else the
// share has been given up.
spec fn Share.has_grown(self, dropped_size: Int, values: [u8], item: [u8], room: Int) -> Bool {
  if dropped_size + values.size + item.size > room { return @values is none }
  @values is some(now)
    and ((@dropped_size == dropped_size and now.bytes == values + item)
      or (@dropped_size == dropped_size + values.size and now.bytes == item))
}
