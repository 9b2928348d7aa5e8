// What a connection's watches remember, and what they have to report of a record.
import shared_state { Table, Visitor }
import ./dictionary { Field }
import ./layout { Reading }
import ./plan { Form, SubscriberId, add_value }
import ./watch { Sample, Target, Watches, sample_of }

const max_values = 4096

// One repeat of a watched field. A place has little memory to spare beside its two backlogs, so the
// indexes are kept small. A record has fewer than 65,536 bits, and each repeat takes at least one.
data Spot { target: Target, indexes: List<u16> }

type Samples = Map<Frozen<Spot>, Sample>

// The last value that was reported for each spot. A change copies all of this that isn't Frozen,
// and a Frozen part if it edits that. A Table would hold each changed value three times over at the
// commit, which a full broker has no room for.
pub type Memory {
  settled: Frozen<Samples> = Frozen.of(Map()),  // Has every spot.
  recent: Samples = Map(),                      // A few newer values, which come before those.
}

const max_recent = 32

fn Memory.new() -> Memory { Memory {} }

fn Memory.last(self, spot: Frozen<Spot>) -> read Sample? {
  @recent.get(spot) else @settled.get(spot)
}

fn Memory.forget(edit self, target: Target) {
  @recent.retain((spot, _) => spot.target != target)
  @settled.edit_value(all => all.retain((spot, _) => spot.target != target))
}

data News { spot: Frozen<Spot>, sample: Sample }

fn Memory.remember(edit self, report: Report) {
  for each in report.news { @recent[each.spot] = each.sample }
  if report.first_count == 0 and @recent.size <= max_recent { return }

  recent = replace(edit @recent, Map())
  @settled.edit_value(all => for spot, sample in recent { all[spot] = sample })
}

// ## Every client's memory

// Each Table in the broker adds to the cost of every record, so there's none until someone watches.
pub type Memories { rows: Table<SubscriberId, Memory>? = none }

pub fn Memories.new() -> Memories { Memories {} }

pub fn Memories.visit_tables(edit self, edit visitor: Visitor) {
  if edit @rows is some(rows) { rows.visit(edit visitor) }
}

pub fn Memories.get(self, id: SubscriberId) -> read Memory? { (try @rows).get(id) }

// Frees a watch's values. A client has a memory from its first call of this.
pub fn Memories.start_afresh(edit self, id: SubscriberId, target: Target) {
  if @rows is none { @rows = Table() }
  edit rows = @rows else never
  if not rows.has(id) { rows.put(id, Memory()) }
  rows.at_to_edit(id).forget(target)
}

pub fn Memories.remember(edit self, id: SubscriberId, report: Report) {
  edit rows = @rows else panic("a watcher has a memory")
  rows.at_to_edit(id).remember(report)
}

pub fn Memories.remove(edit self, id: SubscriberId) {
  if edit @rows is some(rows) { rows.remove(id) }
}

// ## Reports

// What one connection's watches have to report of one record.
pub type Report {
  news: List<News> = [],
  first_count: Size = 0,           // How many of those spots haven't been seen before.
  pub readonly items: Text? = "",  // Each has a space before it. None if there's no room for them.
}

pub fn Report.is_empty(self) -> Bool { @news.is_empty() }

// Looks at the readings at these positions. Returns none if there would be too many values to
// remember. That comes before the items' being too long, so it goes on counting after they are.
pub fn Memory.report(
  self,
  watches: Watches,
  fields: [Field],
  readings: [Reading],
  positions: [Size],
  room: Size,
) -> Report? {
  var report = Report {}
  for position in positions {
    reading = readings[position]
    @consider(edit report, watches, fields[reading.field], reading, :raw, room)
    @consider(edit report, watches, fields[reading.field], reading, :calibrated, room)
    if report.first_count > 0 and @settled.size + report.first_count > max_values { return none }
  }

  report
}

fn Memory.consider(
  self,
  edit report: Report,
  watches: Watches,
  field: Field,
  reading: Reading,
  form: Form,
  room: Size,
) {
  target = Target { name: field.name, form }
  rule = watches.get(target) else return
  spot = Frozen.of(Spot { target, indexes: reading.indexes.map(index => u16(index)) })
  sample = sample_of(field, form, reading.value)
  last = @last(spot)
  if not rule.reports(sample, last) { return }

  if last is none { report.first_count += 1 }
  if edit report.items is some(items) {
    items.push(' ')
    if rule.state_of(sample) is some(state) { items.add("{state.name}:") }
    add_value(edit items, field, reading, form)
    if items.size > room { report.items = none }
  }

  report.news.push(News { spot, sample })
}
