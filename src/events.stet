// What a connection's watches remember, and what they have to report of a record.
part events_meaning

import shared_state { Table, Visitor }
import ./dictionary { Field }
import ./item { Form, add_value, value_text }
import ./layout { Index, Reading, Value }
import ./plan { only_watched, picked }
import ./raw { Raw }
import ./wants { SubscriberId, Target, Wants, Watches }
import ./watch { Sample, State, sample_of }

const max_values = 4096

// One repeat of a watched field.
pub data Spot { target: Target, indexes: List<Index> }

type Samples = Map<Frozen<Spot>, Sample>

// The last value that was reported for each spot. A change copies all of this that isn't Frozen,
// and a Frozen part if it edits that. A Table would hold each changed value three times over at the
// commit, which a full broker has no room for.
pub type Memory {
  settled: Frozen<Samples> = Frozen.of(Map()),  // Has every spot.
  recent: Samples = Map(),                      // A few newer values, which come before those.
}
  claim every spot, _ in @recent { @settled.has(spot) }
  claim @settled.size <= 4096

const max_recent = 32

fn Memory.new() -> Memory { Memory {} }

fn Memory.last(self, spot: Frozen<Spot>) -> read Sample? {
  @recent.get(spot) else @settled.get(spot)
}

fn Memory.forget(edit self, target: Target) {
  claim @has_forgotten(target, old self)

  @recent.retain((spot, _) => spot.target != target)
  @settled.edit_value(all => all.retain((spot, _) => spot.target != target))
}

pub data News { spot: Frozen<Spot>, sample: Sample }

fn Memory.remember(edit self, report: Report) {
  proved require report.fits(self)
  claim @has_learned(report.news, old self)

  if report.first_count == 0 and @recent.size + report.news.size <= max_recent {
    return put_all(edit @recent, report.news)
  }

  recent = replace(edit @recent, Map())
  @settled.edit_value(all => {
    update(edit all, recent)
    put_all(edit all, report.news)
  })
}

fn update(edit samples: Samples, newer: Samples) {
  proved require every spot, _ in newer { samples.has(spot) }
  claim samples.size == old samples.size
  claim every spot: Frozen<Spot> {
    samples.get(spot) == (newer.get(spot) else (old samples).get(spot))
  }

  for spot, sample in newer { samples[spot] = sample }
}

fn put_all(edit samples: Samples, news: [News]) {
  claim has_put(samples, news, old samples)

  for i, each in news {
    invariant has_put(samples, news[..i], old samples)

    samples[each.spot] = each.sample
  }
}

// ## Every client's memory

// Each Table in the broker adds to the cost of every record, so there's none until someone watches.
pub type Memories { rows: Table<SubscriberId, Memory>? = none }

pub fn Memories.new() -> Memories {
  claim every id: SubscriberId { result.get(id) is none }

  Memories {}
}

pub fn Memories.visit_tables(edit self, edit visitor: Visitor) {
  if edit @rows is some(rows) { rows.visit(edit visitor) }
}

pub fn Memories.get(self, id: SubscriberId) -> read Memory? { (try @rows).get(id) }

// Frees a watch's values. A client has a memory from its first call of this.
pub fn Memories.start_afresh(edit self, id: SubscriberId, target: Target) {
  claim @get(id) is some(own) and own.has_forgotten(target, (old self).get(id))
  claim @spares_others(id, old self)

  if @rows is none { @rows = Table() }
  edit rows = @rows else never
  if not rows.has(id) { rows.put(id, Memory()) }
  rows.at_to_edit(id).forget(target)
}

pub fn Memories.remember(edit self, id: SubscriberId, report: Report) {
  proved require @get(id) is some(own) and report.fits(own)
  claim (old self).get(id) is some(before)
    and @get(id) is some(after)
    and after.has_learned(report.news, before)
  claim @spares_others(id, old self)

  edit rows = @rows else panic("a watcher has a memory")
  rows.at_to_edit(id).remember(report)
}

pub fn Memories.remove(edit self, id: SubscriberId) {
  claim @get(id) is none and @spares_others(id, old self)

  if edit @rows is some(rows) { rows.remove(id) }
}

// ## Reports

// What one connection's watches have to report of one record.
pub type Report {
  pub readonly news: List<News> = [],
  first_count: Size = 0,           // How many of those spots haven't been seen before.
  pub readonly items: Text? = "",  // Each has a space before it. None if there's no room for them.
}

pub fn Report.is_empty(self) -> Bool { @news.is_empty() }

// Looks at the readings at these positions. Returns none if there would be too many values to
// remember. That comes before the items' being too long, so it goes on counting after they are.
pub fn Memory.report(
  self,
  watches: Watches,
  fields: [Field],
  readings: [Reading],
  positions: [Index],
  room: Size,
) -> Report? {
  spec found = @findings(picked(readings, positions), fields, watches)
  claim (result is not none) == @has_room_for(found.news)
  claim if result is some(made) { made.holds(found, room) and made.fits(self) }

  var report = Report {}
  for i, position in positions {
    invariant report.holds(@findings(picked(readings, positions[..i]), fields, watches), room)
    invariant report.fits(self)

    reading = readings[position]
    @consider(edit report, watches, fields[reading.field], reading, :raw, room)
    @consider(edit report, watches, fields[reading.field], reading, :calibrated, room)
    if @settled.size + report.first_count > max_values {
      proof unseen_only_grow(self, watches, fields, readings, positions, i + 1)
      return none
    }
  }

  report
}

fn Memory.consider(
  self,
  edit report: Report,
  watches: Watches,
  field: Field,
  reading: Reading,
  form: Form,
  room: Size,
) {
  spec added = @with_value(Findings {}, reading.as_value(), field, form, watches)
  claim report.news == old report.news + added.news
  claim report.first_count == old report.first_count + @count_unseen(added.news)
  claim if old report.items is some(before) and added.news.size > 0 {
    report.holds(Findings { news: report.news, text: before.bytes + added.text }, room)
  } else {
    report.items == old report.items
  }

  target = Target { name: field.name, form }
  rule = watches.get(target) else return
  spot = Frozen.of(Spot { target, indexes: reading.indexes })
  sample = sample_of(field, form, reading.value)
  last = @last(spot)
  if not rule.reports(sample, last) { return }

  if last is none { report.first_count += 1 }
  if edit report.items is some(items) {
    items.push(' ')
    if rule.state_of(sample) is some(state) { items.add("{state.name}:") }
    add_value(edit items, field, reading, form)
    if items.size > room { report.items = none }
  }

  report.news.push(News { spot, sample })
}
