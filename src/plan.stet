// An extraction plan says what to read from the records of one version, and who gets each value.
part plan_meaning

import ./audience { Audience, Audiences, audiences_of }
import ./dictionary { Dictionary, Field, Version }
import ./item { Form, item_text, write_item }
import ./layout { FieldId, Index, Layout, Reading, Value, as_values, only_kept, stands_for }
import ./wants { Interests, SubscriberId, Target, Wants }

pub type Plan {
  pub readonly version: Version,
  pub readonly layout: Layout,
  pub readonly fields: Frozen<List<Field>>,
  pub readonly kept: Set<FieldId>,  // The fields that the layout reads.
  subscribers: List<SubscriberId>,
  is_watched: Bool,                   // Whether any of the fields is.
  audiences: List<Frozen<Audience>>,  // One for each of the dictionary's fields.
}

// Whether the plan reads what the dictionary's own layout would for every field that's wanted, and
// lists as each field's audience exactly those who want it.
pub spec fn Plan.is_for(self, named: Dictionary, interests: Interests) -> Bool {
  @version == named.version
    and identical(@fields, named.fields)
    and stands_for(@layout.steps, named.layout.steps, @kept)
    and @serves(interests)
}

pub spec fn Plan.serves(self, interests: Interests) -> Bool {
  @subscribers == interests.keys()
    and @audiences.size == @fields.size
    and every id in 0..@fields.size {
      @audiences[id].is_of(@fields[id].name, interests, interests.size)
        and (@is_watched or @audiences[id].watchers.is_empty())
        and (@audiences[id].is_empty() or @kept.has(id))
    }
}

pub fn Plan.new(named: Dictionary, interests: Interests, edit known: Audiences) -> Plan {
  claim result.is_for(named, interests)

  audiences = audiences_of(named, interests)
  var wanted = Set<FieldId>()
  for id, audience in audiences {
    invariant every done in 0..id { audiences[done].is_empty() or wanted.has(done) }

    if not audience.is_empty() { wanted.add(id) }
  }

  kept = named.layout.with_controls(wanted)
  Plan {
    version: named.version,
    layout: named.layout.narrowed(kept),
    fields: named.fields,
    kept,
    subscribers: interests.keys(),
    is_watched: audiences.any(audience => not audience.watchers.is_empty()),
    audiences: known.share(audiences),
  }
}

// For each subscriber that watches any of these readings, returns the positions of those that it
// does. The keys are positions in the plan's subscribers.
pub fn Plan.watched(
  self,
  readings: [Reading],
  interests: ProofOnly<Interests>,
) -> Map<Size, List<Index>> {
  proved require @serves(interests)
  claim lists_watched(result, readings, readings.size, @fields, interests)

  var watched = Map<Size, List<Index>>()
  if not @is_watched { return watched }
  for i, reading in readings {
    invariant lists_watched(watched, readings, i, @fields, interests)

    add_to_each(edit watched, @audiences[reading.field].watchers, Index(i))
  }

  watched
}

fn add_to_each(edit lists: Map<Size, List<Index>>, keys: [Size], item: Index) {
  proved require every key: Size { keys.count_of(key) <= 1 }
  claim every key: Size {
    list_at(lists, key)
      == list_at(old lists, key) + if keys.count_of(key) > 0 { [item] } else { [] }
  }

  for i, next in keys {
    invariant every key: Size {
      list_at(lists, key)
        == list_at(old lists, key) + if keys[..i].count_of(key) > 0 { [item] } else { [] }
    }

    lists.get_or_insert(next, []).push(item)
  }
}

// One subscriber's part of a record, or none if there's no room for it. Each value in it has a
// space before it. If the subscriber's outbox is full, the line will be refused and only its size
// matters, so `values` may lack the first `dropped_size` bytes.
pub data Share { subscriber: SubscriberId, values: Text?, dropped_size: Size = 0 }

// A full broker has no room for a long share beside each full outbox.
const size_to_drop = 16 << 10

// Whether the share has this text, or just its size if that's allowed, or else has none because the
// text is too long.
pub spec fn Share.holds(self, text: [u8], room: Int, may_drop: Bool) -> Bool {
  if @values is some(values) {
    @dropped_size + values.size == text.size
      and text.size <= room
      and if @dropped_size == 0 { values.bytes == text } else { may_drop and not values.is_empty() }
  } else {
    text.size > room
  }
}

fn Share.add(edit self, item: Str, room: Size, is_full: pure fn(SubscriberId) -> Bool) {
  edit values = @values else return
  if item.size > room - @dropped_size - values.size {
    @values = none
    return
  }

  if values.size < size_to_drop <= values.size + item.size and is_full(@subscriber) {
    @dropped_size += values.size
    values.clear()
  }

  // Left to grow by doubling, a long share could take twice its room.
  if values.size < room / 4 <= values.size + item.size { values.reserve(room - values.size) }
  values.add(item)
}

// Divides up a record's readings, and gives a share to each subscriber, even if it wants none of
// them. A value is converted and written just once, however many subscribers want it. A share is
// given up as soon as it outgrows `room` bytes, and takes no more memory or time.
pub fn Plan.shares(
  self,
  readings: [Reading],
  room: Size,
  is_full: pure fn(SubscriberId) -> Bool,
  interests: ProofOnly<Interests>,
) -> List<Share> {
  proved require @serves(interests), room <= 1 << 20

  // Each subscriber gets all the values that it wants, and no others.
  claim result.size == interests.size and every position, share in result {
    share.subscriber == interests.keys()[position]
      and share.holds(
        wanted_text(as_values(readings), @fields, interests.values()[position].subscribed),
        room,
        is_full(share.subscriber),
      )
  }

  // Whatever a subscriber asks for, at most 1 MiB is ever held for it.
  claim every share in result {
    if share.values is some(values) { values.size <= 1 << 20 }
  }

  var shares = @subscribers.map(subscriber => Share { subscriber, values: "" }), item = ""
  for i, reading in readings {
    invariant shares.size == interests.size and every position, share in shares {
      share.subscriber == interests.keys()[position]
        and share.holds(
          wanted_text(as_values(readings[..i]), @fields, interests.values()[position].subscribed),
          room,
          is_full(share.subscriber),
        )
    }

    (audience, field) = (@audiences[reading.field], @fields[reading.field])
    hand_out(edit shares, audience.raw, edit item, field, reading, :raw, room, is_full)
    hand_out(
      edit shares,
      audience.calibrated,
      edit item,
      field,
      reading,
      :calibrated,
      room,
      is_full,
    )
  }

  shares
}

// Adds a reading to the shares at these positions. `item` is only a buffer, which saves allocating.
inline fn hand_out(
  edit shares: List<Share>,
  positions: [Size],
  edit item: Text,
  field: Field,
  reading: Reading,
  form: Form,
  room: Size,
  is_full: pure fn(SubscriberId) -> Bool,
) {
  spec added = item_text(reading.as_value(), field, form)
  proved require every position: Size { positions.count_of(position) <= 1 }
  claim has_added(shares, old shares, positions, added, room)
  claim every position, share in shares {
    share.dropped_size == (old shares)[position].dropped_size or is_full(share.subscriber)
  }

  if positions.all(position => shares[position].values is none) { return }
  write_item(edit item, field, reading, form)
  for position in positions { shares[position].add(item, room, is_full) }
}

spec fn has_added(
  shares: [Share],
  before: [Share],
  positions: [Size],
  item: [u8],
  room: Int,
) -> Bool {
  shares.size == before.size and every position: Size {
    if position < shares.size {
      shares[position].subscriber == before[position].subscriber
        and if positions.count_of(position) > 0 and before[position].values is some(values) {
          shares[position].has_grown(before[position].dropped_size, values.bytes, item, room)
        } else {
          shares[position] == before[position]
        }
    }
  }
}

// Whether the item has gone behind the values that the share had, or in their place, or else the
// share has been given up.
spec fn Share.has_grown(self, dropped_size: Int, values: [u8], item: [u8], room: Int) -> Bool {
  if dropped_size + values.size + item.size > room { return @values is none }
  @values is some(now)
    and ((@dropped_size == dropped_size and now.bytes == values + item)
      or (@dropped_size == dropped_size + values.size and now.bytes == item))
}
