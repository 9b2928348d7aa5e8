// Gives each subscriber its lines for an accepted record.
part of broker

// A record's DATA and EVENT lines may have this many bytes together, counting their newlines. So
// may a READ's reply.
const max_lines_size = 1 << 20

type Outboxes = Table<SubscriberId, Outbox>

// `stamp` is the record's number and version, as its lines give them.
fn deliver(
  edit outboxes: Outboxes,
  edit memories: Memories,
  edit tx: Tx,
  stamp: Str,
  decoded: Decoded,
  interests: Interests,
) {
  spec values = as_values(decoded.readings)
  proved require decoded.by_plan.serves(interests)
  claim every id: SubscriberId {
    was_told(
      client(id, outboxes, memories),
      stamp.bytes,
      owed_to(id, interests, old memories, decoded.by_plan.fields, values),
      client(id, old outboxes, old memories),
    )
  }

  room: Size = max_lines_size - "DATA \n".size - stamp.size
  shares = share.divide(
    decoded.by_plan,
    decoded.readings,
    room,
    id => is_full(outboxes, id),
    proof_only(interests),
  )
  watched = decoded.by_plan.watched(decoded.readings, proof_only(interests))
  for position, share in take shares {
    invariant every id: SubscriberId {
      if interests.position(id) is some(at) and at < position {
        was_told(
          client(id, outboxes, memories),
          stamp.bytes,
          owed_to(id, interests, old memories, decoded.by_plan.fields, values),
          client(id, old outboxes, old memories),
        )
      } else {
        identical(client(id, outboxes, memories), client(id, old outboxes, old memories))
      }
    }

    proof {
      if memories.get(share.subscriber) is some(memory) {
        events.only_watched_values_count(
          memory,
          values,
          decoded.by_plan.fields,
          interests.values()[position],
        )
      }
    }

    if not watched.is_empty() and watched.get(position) is some(positions) {
      wanted = interests.value_at(position)
      tell_watcher(edit outboxes, edit memories, edit tx, stamp, decoded, share, wanted, positions)
    } else {
      give_data(edit outboxes, edit tx, stamp, share)
    }
  }
}

fn is_full(outboxes: Outboxes, id: SubscriberId) -> Bool {
  outboxes.get(id) is some(own) and own.is_full()
}

// `watched` has the positions of the readings that the subscriber watches.
fn tell_watcher(
  edit outboxes: Outboxes,
  edit memories: Memories,
  edit tx: Tx,
  stamp: Str,
  decoded: Decoded,
  share: Share,
  wanted: Wants,
  watched: [Index],
) {
  spec text = wanted_text(as_values(decoded.readings), decoded.by_plan.fields, wanted.subscribed)
  claim if is_share_of(share, stamp.bytes, text, old outboxes) {
    (old memories).get(share.subscriber) is some(before)
      and was_told(
        client(share.subscriber, outboxes, memories),
        stamp.bytes,
        Owed {
          values: text,
          found: before.findings(
            picked(decoded.readings, watched),
            decoded.by_plan.fields,
            wanted.watches,
          ),
        },
        client(share.subscriber, old outboxes, old memories),
      )
  }

  claim spares_other_outboxes(share.subscriber, outboxes, old outboxes)
  claim memories.spares_others(share.subscriber, old memories)

  id = share.subscriber
  memory = memories.get(id) else panic("a watcher has a memory")
  report = memory.report(
    wanted.watches, decoded.by_plan.fields, decoded.readings, watched, max_lines_size,
  ) else return cut_off(edit outboxes, edit tx, id, :too_many_values)
  if report.is_empty() { return give_data(edit outboxes, edit tx, stamp, share) }

  lines =
    both_lines(stamp, share, report) else return cut_off(edit outboxes, edit tx, id, :data_too_long)

  // The two lines are added as one, so a subscriber that's too slow never gets just the first.
  outboxes.at_to_edit(id).add(lines)
  memories.remember(id, report)
  tx.wake_all(output_signal(id))
}

// Returns none if they're too long.
fn both_lines(stamp: Str, share: Share, report: Report) -> Text? {
  values = share.values else return none
  items = report.items else return none
  data_line = if values.is_empty() { "" } else { "DATA {stamp}{values}\n" }
  lines = "{data_line}EVENT {stamp}{items}\n"
  if share.dropped_size + lines.size <= max_lines_size { lines } else { none }
}

// Gives a subscriber that has no events its DATA line, if it has one.
inline fn give_data(edit outboxes: Outboxes, edit tx: Tx, stamp: Str, share: Share) {
  id = share.subscriber
  values = share.values else return cut_off(edit outboxes, edit tx, id, :data_too_long)
  if values.is_empty() { return }
  outboxes.at_to_edit(id).add("DATA {stamp}{values}\n")
  tx.wake_all(output_signal(id))
}

fn cut_off(edit outboxes: Outboxes, edit tx: Tx, id: SubscriberId, reason: Ending) {
  outboxes.at_to_edit(id).end(reason)
  tx.wake_all(output_signal(id))
}
