// What a connection's watches remember, and what they have to report of a record.
import shared_state { Table, Visitor }
import ./dictionary { Field }
import ./layout { Reading }
import ./plan { Form, SubscriberId, add_value }
import ./watch { Sample, Target, Watches, sample_of }

const max_values = 4096

// One repeat of a watched field. A place has little memory to spare beside its two backlogs, so the
// indexes are kept small. A record has fewer than 65,536 bits, and each repeat takes at least one.
data Spot { target: Target, indexes: List<u16> }

// The last value that was reported for each spot. It's a Table, so that a record only copies the
// values that it changes.
pub type Memory { reported: Table<Spot, Sample> = Table() }

fn Memory.new() -> Memory { Memory {} }

fn Memory.visit_tables(edit self, edit visitor: Visitor) { @reported.visit(edit visitor) }

fn Memory.forget(edit self, target: Target) { @reported.retain((spot, _) => spot.target != target) }

data News { spot: Spot, sample: Sample }

fn Memory.remember(edit self, report: Report) {
  for each in report.news { @reported.put(each.spot, each.sample) }
}

// ## Every client's memory

// Each Table in the broker adds to the cost of every record, so there's none until someone watches.
pub type Memories { rows: Table<SubscriberId, Memory>? = none }

pub fn Memories.new() -> Memories { Memories {} }

pub fn Memories.visit_tables(edit self, edit visitor: Visitor) {
  if edit @rows is some(rows) { rows.visit_with_rows(edit visitor, Memory.visit_tables) }
}

pub fn Memories.get(self, id: SubscriberId) -> read Memory? { (try @rows).get(id) }

// Frees a watch's values. A client has a memory from its first call of this.
pub fn Memories.start_afresh(edit self, id: SubscriberId, target: Target) {
  if @rows is none { @rows = Table() }
  edit rows = @rows else never
  if not rows.has(id) { rows.put(id, Memory()) }
  rows.at_to_edit(id).forget(target)
}

pub fn Memories.remember(edit self, id: SubscriberId, report: Report) {
  edit rows = @rows else panic("a watcher has a memory")
  rows.at_to_edit(id).remember(report)
}

pub fn Memories.remove(edit self, id: SubscriberId) {
  if edit @rows is some(rows) { rows.remove(id) }
}

// ## Reports

// What one connection's watches have to report of one record.
pub type Report {
  news: List<News> = [],
  first_count: Size = 0,           // How many of those spots haven't been seen before.
  pub readonly items: Text? = "",  // Each has a space before it. None if there's no room for them.
}

pub fn Report.is_empty(self) -> Bool { @news.is_empty() }

// Looks at the readings at these positions. Returns none if there would be too many values to
// remember. That comes before the items' being too long, so it goes on counting after they are.
pub fn Memory.report(
  self,
  watches: Watches,
  fields: [Field],
  readings: [Reading],
  positions: [Size],
  room: Size,
) -> Report? {
  var report = Report {}
  for position in positions {
    reading = readings[position]
    @consider(edit report, watches, fields[reading.field], reading, :raw, room)
    @consider(edit report, watches, fields[reading.field], reading, :calibrated, room)
    if report.first_count > 0 and @reported.size() + report.first_count > max_values { return none }
  }

  report
}

fn Memory.consider(
  self,
  edit report: Report,
  watches: Watches,
  field: Field,
  reading: Reading,
  form: Form,
  room: Size,
) {
  target = Target { name: field.name, form }
  rule = watches.get(target) else return
  spot = Spot { target, indexes: reading.indexes.map(index => u16(index)) }
  sample = sample_of(field, form, reading.value)
  last = @reported.get(spot)
  if not rule.reports(sample, last) { return }

  if last is none { report.first_count += 1 }
  if edit report.items is some(items) {
    items.push(' ')
    if rule.state_of(sample) is some(state) { items.add("{state.name}:") }
    add_value(edit items, field, reading, form)
    if items.size > room { report.items = none }
  }

  report.news.push(News { spot, sample })
}
