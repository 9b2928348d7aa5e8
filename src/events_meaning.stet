// What a connection's watches have to report of a record. None of this is built into the program.
part of events

// The values to report, and their items.
pub spec data Findings { news: List<News> = [], text: List<u8> = [] }

// Goes through the values in the order given, with each one's raw form before its calibrated one.
pub spec fn Memory.findings(self, values: [Value], fields: [Field], watches: Watches) -> Findings {
  claim result.news.is_empty() == result.text.is_empty()

  last = values.last() else return Findings {}
  earlier = @findings(values[..values.size - 1], fields, watches)
  field = fields.get(last.field) else return earlier
  @with_value(@with_value(earlier, last, field, :raw, watches), last, field, :calibrated, watches)
}

// Adds a value if it's watched in this form, and the watch's rule reports it.
spec fn Memory.with_value(
  self,
  earlier: Findings,
  value: Value,
  field: Field,
  form: Form,
  watches: Watches,
) -> Findings {
  target = Target { name: field.name, form }
  rule = watches.get(target) else return earlier
  spot = spot_of(target, value.indexes) else return earlier
  raw = Raw.of(value.number) else return earlier
  sample = sample_of(field, form, raw)
  if not rule.reports(sample, @last(spot)) { return earlier }

  Findings {
    news: earlier.news + [News { spot, sample }],
    text: earlier.text + [' '] + state_text(rule.state_of(sample)) + value_text(value, field, form),
  }
}

// No record has indexes for which this is none. The code would panic at one.
spec fn spot_of(target: Target, indexes: [Int]) -> Frozen<Spot>? {
  if indexes.size > 1 << 48 or any index in indexes { not (0 <= index <= 0xffff) } { return none }
  Frozen.of(Spot { target, indexes: indexes.map(index => u16.wrap(index)) })
}

spec fn state_text(state: State?) -> [u8] {
  match state {
    none => []
    :low => "low:".bytes
    :ok => "ok:".bytes
    :high => "high:".bytes
    :unknown => "unknown:".bytes
  }
}

// Whether the report has just these findings, or else has no items because they're too long.
pub spec fn Report.holds(self, found: Findings, room: Int) -> Bool {
  @news == found.news
    and if @items is some(items) {
      items.bytes == found.text and found.text.size <= room
    } else {
      found.text.size > room
    }
}

// ## Remembering

spec fn Memory.count_unseen(self, news: [News]) -> Int {
  news.count(each => not @settled.has(each.spot))
}

pub spec fn Memory.has_room_for(self, news: [News]) -> Bool {
  @settled.size + @count_unseen(news) <= 4096
}

pub spec fn Report.fits(self, memory: Memory) -> Bool {
  @first_count == memory.count_unseen(@news) and memory.has_room_for(@news)
}

spec fn has_put(samples: Samples, news: [News], before: Samples) -> Bool {
  samples.size <= before.size + news.count(each => not before.has(each.spot))
    and every spot: Frozen<Spot> {
      samples.get(spot) == (latest(news, spot) else before.get(spot))
    }
}

// Whether each spot's last value is the one that has just been reported, or else is as it was.
pub spec fn Memory.has_learned(self, news: [News], before: Memory) -> Bool {
  every spot: Frozen<Spot> { @last(spot) == (latest(news, spot) else before.last(spot)) }
}

spec fn latest(news: [News], spot: Frozen<Spot>) -> Sample? {
  claim result is none or any each in news { each.spot == spot }

  last = news.last() else return none
  if last.spot == spot { last.sample } else { latest(news[..news.size - 1], spot) }
}

// Whether this has none of the target's values, and all the others that it had before.
pub spec fn Memory.has_forgotten(self, target: Target, before: Memory?) -> Bool {
  every spot: Frozen<Spot> {
    if spot.target != target and before is some(earlier) {
      @last(spot) == earlier.last(spot)
    } else {
      @last(spot) is none
    }
  }
}

pub spec fn Memories.spares_others(self, id: SubscriberId, before: Memories) -> Bool {
  every other: SubscriberId { other == id or identical(@get(other), before.get(other)) }
}

// ## Lemmas

// The values that a client doesn't watch would have added nothing to its findings.
pub proof fn only_watched_values_count(
  memory: Memory,
  values: [Value],
  fields: [Field],
  wanted: Wants,
) {
  claim memory.findings(only_watched(values, fields, wanted), fields, wanted.watches)
    == memory.findings(values, fields, wanted.watches)

  if not values.is_empty() {
    only_watched_values_count(memory, values[..values.size - 1], fields, wanted)
  }
}

proof fn unseen_only_grow(
  memory: Memory,
  watches: Watches,
  fields: [Field],
  readings: [Reading],
  positions: [Index],
  done: Size,
) {
  require done <= positions.size
  claim memory.count_unseen(
    memory.findings(picked(readings, positions[..done]), fields, watches).news
  ) <= memory.count_unseen(memory.findings(picked(readings, positions), fields, watches).news)

  if done < positions.size {
    unseen_only_grow(memory, watches, fields, readings, positions[..positions.size - 1], done)
  }
}
