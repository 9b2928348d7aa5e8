// The state that all connections share. A change runs on a draft, so if it fails or panics, the
// state stays as it was and the other connections carry on.
import shared_state { SharedState, Table, Tx, Visitor }
import tasks
import ./catalog { Catalog }
import ./command { Command }
import ./dictionary { Version }
import ./layout { Reading, as_values, only_kept }
import ./outbox { Outbox, Output }
import ./plan { Plan, SubscriberId }
import ./planner { Planner }
import ./record { Rejection }

pub shared port Shared = SharedState<Broker>

pub type Broker {
  planner: Frozen<Planner>,  // Frozen, so that the change for each record doesn't copy it.
  outboxes: Table<SubscriberId, Outbox> = Table(),
  joined_count: Int = 0,
  accepted_count: Int = 0,
  rejected_count: Int = 0,
}

fn Broker.visit_tables(edit self, edit visitor: Visitor) {
  @outboxes.visit_with_rows(edit visitor, Outbox.visit_tables)
}

pub fn new(take dictionaries: Catalog) -> SharedState<Broker> {
  shared_state.new(Broker { planner: Frozen.of(Planner(dictionaries)) }, Broker.visit_tables)
}

// ## Dictionaries

pub fn Broker.dictionaries(self) -> Catalog { @planner.catalog.value }

pub fn Broker.set_dictionaries(edit self, loaded: Catalog) {
  @planner.edit_value(edited => edited.set_catalog(loaded))
}

// ## Subscribers

const output_added = tasks.Notify.new()

// What a subscriber's task waits on for a record's values.
pub fn output_signal(id: SubscriberId) -> tasks.Notify { output_added.derive(Int(id)) }

pub fn Broker.join(edit self) -> SubscriberId {
  @joined_count += 1
  id = SubscriberId(@joined_count)
  @outboxes.put(id, Outbox())
  id
}

pub fn Broker.leave(edit self, id: SubscriberId) {
  @outboxes.remove(id)
  if @is_subscribed(id) { @planner.edit_value(edited => edited.forget(id)) }
}

pub fn Broker.is_subscribed(self, id: SubscriberId) -> Bool { @planner.interests.has(id) }

pub fn Broker.has_output(self, id: SubscriberId) -> Bool { @outboxes.at(id).has_output() }

pub fn Broker.take_output(edit self, id: SubscriberId) -> Output {
  @outboxes.at_to_edit(id).take_output()
}

// ## Commands

// Carries out a command, and puts its reply in the client's outbox.
pub fn Broker.run(edit self, id: SubscriberId, given: Command) {
  reply = match given {
    :subscribe(form, names) => @edit_interests(edited => edited.subscribe(id, form, names))
    :unsubscribe(form, names) => @edit_interests(edited => edited.unsubscribe(id, form, names))
    :versions => ok(@planner.catalog.versions().map(version => "{version}"))
    :fields(version) => @list_fields(version)
    :plan(version) => @list_planned_fields(version)
    :status => ok(["accepted={@accepted_count}", "rejected={@rejected_count}"])
    :publish => return @outboxes.at_to_edit(id).end(:publishing)
    :bad_arguments => "ERR bad-arguments"

    // The client may be speaking some other protocol, so its later lines mustn't run as commands.
    :unknown => return @outboxes.at_to_edit(id).end(:bad_command)
  }

  @outboxes.at_to_edit(id).add("{reply}\n")
}

fn ok(words: [Text]) -> Text { "OK{words.map(word => " {word}").join("")}" }

const unknown_version = "ERR unknown-version"

fn Broker.list_fields(self, version: Version) -> Text {
  named = @planner.catalog.get(version) else return unknown_version
  ok(named.fields.map(field => field.description()))
}

fn Broker.list_planned_fields(edit self, version: Version) -> Text {
  current = @plan_for(version) else return unknown_version
  ok(current.kept.keys().sorted().map(id => current.fields[id].name))
}

fn Broker.edit_interests(
  edit self,
  make_edit: nonblocking fn(edit Planner) fails planner.Refusal,
) -> Text {
  @planner.edit_value(make_edit) catch refusal {
    return match refusal {
      :unknown_name(name) => "ERR unknown-name {name}"
      :no_table(name) => "ERR no-table {name}"
    }
  }

  "OK"
}

// ## Records

// Accepted records are numbered from 1.
pub type Verdict = accepted(number: Int) | rejected(Rejection)

pub fn Broker.publish(edit self, edit tx: Tx, bytes: [u8]) -> Verdict {
  // Only the version that a record names decides whether it's accepted. Interests play no part.
  claim (result is :accepted(_)) == is_acceptable(old @planner.catalog, bytes)

  // Nobody is sent any part of a rejected record.
  claim if result is :rejected(_) { identical(@outboxes, old @outboxes) }

  Decoded { by_plan, readings } = @decode(bytes) catch reason {
    @rejected_count += 1
    return :rejected(reason)
  }

  @accepted_count += 1
  heading = "DATA {@accepted_count} v{by_plan.version}"
  for share in by_plan.shares(readings) {
    @outboxes.at_to_edit(share.subscriber).add("{heading}{share.values}\n")
    tx.wake_all(output_signal(share.subscriber))
  }

  :accepted(@accepted_count)
}

spec fn is_acceptable(dictionaries: Catalog, bytes: [u8]) -> Bool {
  2 <= bytes.size <= 8192
    and dictionaries.get(u16(256 * bytes[0] + bytes[1])) is some(named)
    and named.layout.fits(bytes[2..])
}

data Decoded { by_plan: Frozen<Plan>, readings: List<Reading> }

fn Broker.decode(edit self, bytes: [u8]) -> Decoded fails Rejection {
  claim succeeds == is_acceptable(old @planner.catalog, bytes)
  claim identical(@outboxes, old @outboxes)

  // The readings are those that the named version's whole layout gives for the plan's fields, and
  // the plan is for the current interests.
  claim if succeeds {
    (old @planner.catalog).get(u16(256 * bytes[0] + bytes[1])) is some(named)
      and result.by_plan.is_for(named, old @planner.interests)
      and as_values(result.readings)
        == only_kept(named.layout.meaning(bytes[2..]).values, result.by_plan.kept)
  }

  opened = record.open(bytes)
  by_plan = @plan_for(opened.version) else fail :unknown_version
  proof {
    if @planner.catalog.get(opened.version) is some(named) {
      layout.narrowing_keeps_meaning(by_plan.layout, named.layout, by_plan.kept, opened.packed)
    }
  }

  readings = by_plan.layout.unpack(opened.packed) catch misfit {
    match misfit {
      :too_short => fail :too_short
      :too_long => fail :too_long
    }
  }

  Decoded { by_plan, readings }
}

fn Broker.plan_for(edit self, version: Version) -> Frozen<Plan>? {
  if @planner.catalog.get(version) is none { return none }
  if not @planner.plans.has(version) { @planner.edit_value(edited => edited.build_plan(version)) }
  @planner.plans[version]
}
