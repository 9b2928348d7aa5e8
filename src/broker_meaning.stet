// The terms that the claims in broker.stet use. None of this is built into the program.
part of broker

// ## Subscribers

// Whether every subscriber and every client with a memory has an outbox, every watcher has a
// memory, and no id that's yet to be given out has an outbox. This can't be a claim of the type
// itself, since the library doesn't claim that a visit keeps a table's rows.
spec fn Broker.is_sound(self) -> Bool {
  every id: SubscriberId {
    (@outboxes.has(id) or not @planner.interests.has(id))
      and (@outboxes.has(id) or @memories.get(id) is none)
      and (@memories.get(id) is not none
        or every target: Target { @planner.rule_for(id, target) is none })
      and (Int(id) <= @joined_count or not @outboxes.has(id))
  }
}

// Whether the broker has stopped, or else no outbox ends with the news that it has.
spec fn Broker.is_stopped_if_said_so(self) -> Bool {
  every id: SubscriberId {
    if @outboxes.get(id) is some(own) and own.ending == :shutting_down { @stopped_at is not none }
  }
}

// Whether every client but this one has the outbox, the interests and the memory that it had
// before.
spec fn Broker.spares_others(self, id: SubscriberId, before: Broker) -> Bool {
  @planner.spares_others(id, before.planner.value)
    and spares_other_outboxes(id, @outboxes, before.outboxes)
    and @memories.spares_others(id, before.memories)
}

// If all the names are known, and there's room for any new ones, the interests have been set and
// the reply is OK. Otherwise nothing has changed, and the reply is an error.
spec fn Broker.has_tried_to_set(
  self,
  id: SubscriberId,
  form: Form,
  names: [Text],
  is_wanted: Bool,
  before: Broker,
) -> Bool {
  is_allowed = if is_wanted {
    before.planner.can_subscribe(id, form, names)
  } else {
    before.planner.knows_all(form, names)
  }

  if is_allowed {
    @planner.has_set(id, form, names, is_wanted, before.planner.value)
      and @has_said(id, "OK\n".bytes, before)
  } else {
    @has_refused(id, before)
  }
}

// The same, for a WATCH, or for an UNWATCH if there's no rule. Either frees the watch's values.
spec fn Broker.has_tried_to_watch(
  self,
  id: SubscriberId,
  target: Target,
  rule: Rule?,
  before: Broker,
) -> Bool {
  if before.planner.allows(id, target, rule) {
    @planner.has_set_watch(id, target, rule, before.planner.value)
      and @memories.get(id) is some(own)
      and own.has_forgotten(target, before.memories.get(id))
      and @has_said(id, "OK\n".bytes, before)
  } else {
    @has_refused(id, before)
  }
}

// Whether the client has been given a READ's reply, or else the first error that applies.
spec fn Broker.has_answered(
  self,
  id: SubscriberId,
  form: Form,
  names: [Text],
  before: Broker,
) -> Bool {
  if not before.planner.knows_all(form, names) { return @has_refused(id, before) }
  bytes = before.latest else return @has_said(id, "ERR no-record\n".bytes, before)
  if bytes.size < 2 { return false }
  named = before.planner.catalog.get(u16(256 * bytes[0] + bytes[1])) else return false
  values = named.layout.meaning(bytes[2..]).values
  reply = "OK ".bytes
    + stamp_of(before.accepted_count, named.version)
    + current.text_of(values, named.fields, form, names)
    + ['\n']
  @has_said(id, if reply.size <= 1_048_576 { reply } else { "ERR data-too-long\n".bytes }, before)
}

spec fn Broker.has_said(self, id: SubscriberId, reply: [u8], before: Broker) -> Bool {
  before.outboxes.get(id) is some(earlier)
    and @outboxes.get(id) is some(later)
    and later.queued() == earlier.queued() + reply
}

spec fn Broker.has_refused(self, id: SubscriberId, before: Broker) -> Bool {
  identical(@planner.interests, before.planner.interests)
    and identical(@memories, before.memories)
    and before.outboxes.get(id) is some(earlier)
    and @outboxes.get(id) is some(later)
    and (earlier.queued() + "ERR ".bytes).is_prefix_of(later.queued())
}

// ## Records

spec fn is_acceptable(dictionaries: Catalog, bytes: [u8]) -> Bool {
  2 <= bytes.size <= 8192
    and dictionaries.get(u16(256 * bytes[0] + bytes[1])) is some(named)
    and named.layout.fits(bytes[2..])
}

spec fn stamp_of(number: Int, version: Version) -> [u8] {
  signed_decimal(number) + " v".bytes + signed_decimal(version)
}

// The values for a client's DATA line, and what its watches have to report.
spec data Owed { values: List<u8> = [], found: Findings = Findings {} }

spec fn owed_to(
  id: SubscriberId,
  interests: Interests,
  memories: Memories,
  fields: [Field],
  values: [Value],
) -> Owed {
  wanted = interests.get(id) else return Owed {}
  Owed {
    values: wanted_text(values, fields, wanted.subscribed),
    found: if memories.get(id) is some(memory) {
      memory.findings(values, fields, wanted.watches)
    } else {
      Findings {}
    },
  }
}

// All that a record can change for one client.
spec data ClientState { outbox: Outbox?, memory: Memory? }

spec fn client(id: SubscriberId, outboxes: Outboxes, memories: Memories) -> ClientState {
  ClientState { outbox: outboxes.get(id), memory: memories.get(id) }
}

// Whether a client has been given what it's owed, or else has been cut off for passing a limit.
spec fn was_told(now: ClientState, stamp: [u8], owed: Owed, before: ClientState) -> Bool {
  if before.memory is some(earlier) and not earlier.has_room_for(owed.found.news) {
    return was_ended(now.outbox, :too_many_values, before.outbox)
      and identical(now.memory, before.memory)
  }

  lines =
    line_of("DATA ".bytes, stamp, owed.values) + line_of("EVENT ".bytes, stamp, owed.found.text)
  was_given_lines(now.outbox, lines, before.outbox)
    and if owed.found.news.is_empty() or lines.size > 1_048_576 {
      identical(now.memory, before.memory)
    } else {
      before.memory is some(earlier)
        and now.memory is some(later)
        and later.has_learned(owed.found.news, earlier)
    }
}

// There's no line if there are no values.
spec fn line_of(word: [u8], stamp: [u8], values: [u8]) -> [u8] {
  if values.is_empty() { [] } else { word + stamp + values + ['\n'] }
}

// Whether an outbox has been given these lines, or ended if they're over 1 MiB.
spec fn was_given_lines(outbox: Outbox?, lines: [u8], before: Outbox?) -> Bool {
  if lines.is_empty() { return identical(outbox, before) }
  if lines.size > 1_048_576 { return was_ended(outbox, :data_too_long, before) }
  outbox is some(later) and before is some(earlier) and later.was_given(lines, earlier)
}

spec fn was_ended(outbox: Outbox?, reason: Ending, before: Outbox?) -> Bool {
  outbox is some(later)
    and before is some(earlier)
    and later.queued() == earlier.queued()
    and later.ending == (earlier.ending else reason)
}

// Whether the share has this text, unless that makes a DATA line of over 1 MiB. For a full outbox,
// its size will do.
spec fn is_share_of(share: Share, stamp: [u8], text: [u8], outboxes: Outboxes) -> Bool {
  room = 1_048_576 - "DATA \n".size - stamp.size
  room >= 0 and share.holds(text, room, is_full(outboxes, share.subscriber))
}

spec fn spares_other_outboxes(id: SubscriberId, outboxes: Outboxes, before: Outboxes) -> Bool {
  every other: SubscriberId {
    other == id or identical(outboxes.get(other), before.get(other))
  }
}

// The fields that a plan passes over would have added nothing to any client's lines.
proof fn nothing_owed_is_skipped(
  id: SubscriberId,
  built: Plan,
  named: Dictionary,
  interests: Interests,
  memories: Memories,
  values: [Value],
) {
  require built.is_for(named, interests)
  claim owed_to(id, interests, memories, named.fields, only_kept(values, built.kept))
    == owed_to(id, interests, memories, named.fields, values)

  position = interests.position(id) else return
  plan.nothing_wanted_is_skipped(built, named, interests, position, values)
  plan.nothing_watched_is_skipped(built, named, interests, position, values)

  // With or without those fields, the findings are those of the watched values, which are the same.
  memory = memories.get(id) else return
  wanted = interests.values()[position]
  events.only_watched_values_count(memory, values, named.fields, wanted)
}
