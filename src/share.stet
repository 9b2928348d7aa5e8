// Divides a record's readings among the subscribers, as the text of their DATA lines.
import ./dictionary { Field }
import ./item { Form, item_text, write_item }
import ./layout { Reading, as_values }
import ./plan { Plan, wanted_text }
import ./wants { Interests, SubscriberId }

// One subscriber's part of a record, or none if there's no room for it. Each value in it has a
// space before it. If the subscriber's outbox is full, the line will be refused and only its size
// matters, so `values` may lack the first `dropped_size` bytes.
pub data Share { subscriber: SubscriberId, values: Text?, dropped_size: Size = 0 }

// A full broker has no room for a long share beside each full outbox.
const size_to_drop = 16 << 10

// Whether the share has this text, or just its size if that's allowed, or else has none because the
// text is too long.
pub spec fn Share.holds(self, text: [u8], room: Int, may_drop: Bool) -> Bool {
  if @values is some(values) {
    @dropped_size + values.size == text.size
      and text.size <= room
      and if @dropped_size == 0 { values.bytes == text } else { may_drop and not values.is_empty() }
  } else {
    text.size > room
  }
}

fn Share.add(edit self, item: Str, room: Size, is_full: pure fn(SubscriberId) -> Bool) {
  edit values = @values else return
  if item.size > room - @dropped_size - values.size {
    @values = none
    return
  }

  if values.size < size_to_drop <= values.size + item.size and is_full(@subscriber) {
    @dropped_size += values.size
    values.clear()
  }

  // Left to grow by doubling, a long share could take twice its room.
  if values.size < room / 4 <= values.size + item.size { values.reserve(room - values.size) }
  values.add(item)
}

// Divides up a record's readings, and gives a share to each subscriber, even if it wants none of
// them. A value is converted and written just once, however many subscribers want it. A share is
// given up as soon as it outgrows `room` bytes, and takes no more memory or time.
pub fn divide(
  by_plan: Plan,
  readings: [Reading],
  room: Size,
  is_full: pure fn(SubscriberId) -> Bool,
  interests: ProofOnly<Interests>,
) -> List<Share> {
  proved require by_plan.serves(interests), room <= 1 << 20

  // Each subscriber gets all the values that it wants, and no others.
  claim result.size == interests.size and every position, share in result {
    share.subscriber == interests.keys()[position]
      and share.holds(
        wanted_text(as_values(readings), by_plan.fields, interests.values()[position].subscribed),
        room,
        is_full(share.subscriber),
      )
  }

  // Whatever a subscriber asks for, at most 1 MiB is ever held for it.
  claim every share in result {
    if share.values is some(values) { values.size <= 1 << 20 }
  }

  var shares = Shares {
    all: by_plan.subscribers.map(subscriber => Share { subscriber, values: "" }),
    room,
  }

  for i, reading in readings {
    invariant shares.room == room
    invariant shares.all.size == interests.size and every position, share in shares.all {
      share.subscriber == interests.keys()[position]
        and share.holds(
          wanted_text(
            as_values(readings[..i]),
            by_plan.fields,
            interests.values()[position].subscribed,
          ),
          room,
          is_full(share.subscriber),
        )
    }

    (audience, field) = (by_plan.audiences[reading.field], by_plan.fields[reading.field])
    shares.hand_out(audience.raw, field, reading, :raw, is_full)
    shares.hand_out(audience.calibrated, field, reading, :calibrated, is_full)
  }

  take shares.all
}

// The shares of a record that's being divided up.
type Shares {
  all: List<Share>,
  room: Size,       // For each of them.
  item: Text = "",  // This is only a buffer, which saves allocating.
}

// Adds a reading to the shares at these positions.
inline fn Shares.hand_out(
  edit self,
  positions: [Size],
  field: Field,
  reading: Reading,
  form: Form,
  is_full: pure fn(SubscriberId) -> Bool,
) {
  spec added = item_text(reading.as_value(), field, form)
  proved require every position: Size { positions.count_of(position) <= 1 }
  claim has_added(@all, old @all, positions, added, @room)
  claim every position, share in @all {
    share.dropped_size == (old @all)[position].dropped_size or is_full(share.subscriber)
  }

  if positions.all(position => @all[position].values is none) { return }
  write_item(edit @item, field, reading, form)
  for position in positions { @all[position].add(@item, @room, is_full) }
}

spec fn has_added(
  shares: [Share],
  before: [Share],
  positions: [Size],
  item: [u8],
  room: Int,
) -> Bool {
  shares.size == before.size and every position: Size {
    if position < shares.size {
      shares[position].subscriber == before[position].subscriber
        and if positions.count_of(position) > 0 and before[position].values is some(values) {
          shares[position].has_grown(before[position].dropped_size, values.bytes, item, room)
        } else {
          shares[position] == before[position]
        }
    }
  }
}

// Whether the item has gone behind the values that the share had, or in their place, or else the
// share has been given up.
spec fn Share.has_grown(self, dropped_size: Int, values: [u8], item: [u8], room: Int) -> Bool {
  if dropped_size + values.size + item.size > room { return @values is none }
  @values is some(now)
    and ((@dropped_size == dropped_size and now.bytes == values + item)
      or (@dropped_size == dropped_size + values.size and now.bytes == item))
}
