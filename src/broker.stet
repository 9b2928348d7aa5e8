// The state that all connections share. A change runs on a draft, so if it fails or panics, the
// state stays as it was and the other connections carry on.
part broker_delivery, broker_meaning

import shared_state { SharedState, Table, Tx, Visitor }
import tasks
import ./catalog { Catalog }
import ./command { Command }
import ./current
import ./dictionary { Dictionary, Field, Version }
import ./events { Findings, Memories, Memory, Report }
import ./item { Form }
import ./layout { Index, Reading, Value, as_values, only_kept }
import ./listing { Listing }
import ./outbox { Ending, Outbox, Output }
import ./pace { Pace }
import ./plan { Plan, picked, wanted_text }
import ./planner { Planner }
import ./record { Rejection }
import ./share { Share }
import ./wants { Interests, SubscriberId, Target, Wants }
import ./watch { Rule }

pub shared port Shared = SharedState<Broker>

pub type Broker {
  planner: Frozen<Planner>,  // Frozen, so that the change for each record doesn't copy it.
  outboxes: Table<SubscriberId, Outbox> = Table(),
  memories: Memories = Memories(),
  joined_count: Int = 0,
  accepted_count: Int = 0,
  rejected_count: Int = 0,
  latest: Frozen<List<u8>>? = none,   // The last accepted record. It's only unpacked for a READ.
  stopped_at: MonotonicTime? = none,  // When it stopped judging records.
  pub readonly pace: Pace = Pace(),
}
  claim every method except [visit_tables] {
    if (old self).is_sound() { @is_sound() }
  }

  // Once any client is to be told of a shutdown, no record is ever accepted again.
  claim every method except [visit_tables] {
    if (old self).is_stopped_if_said_so() { @is_stopped_if_said_so() }
  }

  claim every method {
    if old @stopped_at is not none {
      @stopped_at == old @stopped_at and @accepted_count == old @accepted_count
    }
  }

  // Only a record changes what there is to read.
  claim every method except [publish] {
    identical(@latest, old @latest) and @accepted_count == old @accepted_count
  }

fn Broker.visit_tables(edit self, edit visitor: Visitor) {
  @outboxes.visit_with_rows(edit visitor, Outbox.visit_tables)
  @memories.visit_tables(edit visitor)
}

fn Broker.new(take dictionaries: Catalog) -> Broker {
  claim result.is_sound() and result.is_stopped_if_said_so() and result.stopped_at is none
  claim result.latest is none

  Broker { planner: Frozen.of(Planner(dictionaries)) }
}

pub fn new(take dictionaries: Catalog) -> SharedState<Broker> {
  shared_state.new(Broker(dictionaries), Broker.visit_tables)
}

// ## Dictionaries

pub fn Broker.dictionaries(self) -> Catalog { @planner.catalog.value }

pub fn Broker.set_dictionaries(edit self, loaded: Catalog) {
  claim identical(@planner.catalog.value, loaded)
  claim identical(@planner.interests, old @planner.interests)
    and identical(@outboxes, old @outboxes)
    and identical(@memories, old @memories)

  @planner.edit_value(edited => edited.set_catalog(loaded))
}

// ## Subscribers

const output_added = tasks.Notify.new()

// What a subscriber's task waits on for a record's values.
pub fn output_signal(id: SubscriberId) -> tasks.Notify { output_added.derive(Int(id)) }

pub fn Broker.join(edit self) -> SubscriberId {
  // A new client never takes over the lines or the interests of another.
  claim if (old self).is_sound() {
    not (old @outboxes).has(result) and not @is_subscribed(result) and @memories.get(result) is none
  }

  claim @outboxes.get(result) is some(added) and added.is_drained() and added.ending is none
  claim @spares_others(result, old self)

  @joined_count += 1
  id = SubscriberId(@joined_count)
  @outboxes.put(id, Outbox())
  id
}

pub fn Broker.leave(edit self, id: SubscriberId) {
  claim not @outboxes.has(id) and not @planner.interests.has(id) and @memories.get(id) is none
  claim @spares_others(id, old self)

  @outboxes.remove(id)
  @memories.remove(id)
  if @is_subscribed(id) { @planner.edit_value(edited => edited.forget(id)) }
}

pub fn Broker.is_subscribed(self, id: SubscriberId) -> Bool { @planner.interests.has(id) }

pub fn Broker.has_output(self, id: SubscriberId) -> Bool {
  // A client's task never sleeps while a line or a goodbye is waiting.
  claim result
    or (@outboxes.get(id) is some(own) and own.queued().is_empty() and own.ending is none)

  @outboxes.at(id).has_output()
}

pub fn Broker.can_answer(self, id: SubscriberId) -> Bool {
  @outboxes.get(id) is some(own) and own.has_room_for_reply()
}

pub fn Broker.take_output(edit self, id: SubscriberId) -> Output {
  claim (old @outboxes).get(id) is some(before)
    and @outboxes.get(id) is some(after)
    and result.was_taken(before, after)
  claim @spares_others(id, old self)
    and identical(@planner, old @planner)
    and identical(@memories, old @memories)

  @outboxes.at_to_edit(id).take_output()
}

// ## Shutting down

// What a rover's task waits on for the broker to stop.
pub const stop_signal = tasks.Notify.new()

// Stops judging records, and wakes every client's task. Returns the time of the first call.
pub fn Broker.stop(edit self, edit tx: Tx, now: MonotonicTime) -> MonotonicTime {
  claim result == (old @stopped_at else now)
  claim identical(self, Broker { ..old self, stopped_at: result })

  if @stopped_at is some(earlier) { return earlier }
  @stopped_at = now
  tx.wake_all(stop_signal)
  for id in @outboxes.keys() { tx.wake_all(output_signal(id)) }
  now
}

// Puts the goodbye behind all of a client's lines. If it tells of a shutdown, this sees to it that
// there are no more records.
pub fn Broker.dismiss(
  edit self,
  edit tx: Tx,
  id: SubscriberId,
  ending: Ending,
  now: MonotonicTime,
) {
  claim (old @outboxes).get(id) is some(before)
    and @outboxes.get(id) is some(after)
    and after.queued() == before.queued()
    and after.ending == (before.ending else ending)
  claim @spares_others(id, old self)

  if ending is :shutting_down { _ = @stop(edit tx, now) }
  @outboxes.at_to_edit(id).end(ending)
}

// ## Commands

// Carries out a command, and puts its reply in the client's outbox.
pub fn Broker.run(edit self, id: SubscriberId, given: Command) {
  proved require @can_answer(id)
  claim @spares_others(id, old self) and identical(@planner.catalog, old @planner.catalog)

  // Only these four commands change any interests.
  claim match given {
    :subscribe(form, names) => @has_tried_to_set(id, form, names, true, old self)
    :unsubscribe(form, names) => @has_tried_to_set(id, form, names, false, old self)
    :watch(target, rule) => @has_tried_to_watch(id, target, rule, old self)
    :unwatch(target) => @has_tried_to_watch(id, target, none, old self)
    else => identical(@planner.interests, old @planner.interests)
  }

  // Only a WATCH or an UNWATCH makes a watch forget anything.
  claim given is :watch(_, _) | :unwatch(_) or identical(@memories, old @memories)

  // A READ is answered from the latest record, and changes nothing but the reader's own outbox.
  claim if given is :read(form, names) {
    @has_answered(id, form, names, old self)
      and identical(self, Broker { ..old self, outboxes: @outboxes })
  }

  // No reply gets a client dropped, now or by counting toward its backlog. Only these two commands
  // end the exchange.
  claim @outboxes.get(id)?.backlog() == (old @outboxes).get(id)?.backlog()
  claim @outboxes.get(id)?.ending == match given {
    :publish => some(Ending.publishing)
    :unknown => some(Ending.bad_command)
    else => none
  }

  // No command loses a line that's waiting, or gets ahead of one.
  claim (old @outboxes).get(id) is some(before)
    and @outboxes.get(id) is some(after)
    and before.queued().is_prefix_of(after.queued())

  answer: Answer = match given {
    :subscribe(form, names) => {
      :line(edit_interests(edit @planner, edited => edited.subscribe(id, form, names)))
    }
    :unsubscribe(form, names) => {
      :line(edit_interests(edit @planner, edited => edited.unsubscribe(id, form, names)))
    }
    :watch(target, rule) => :line(set_watch(edit @planner, edit @memories, id, target, rule))
    :unwatch(target) => :line(set_watch(edit @planner, edit @memories, id, target, none))
    :read(form, names) => :line(@read(form, names))
    :versions => :line(ok(@planner.catalog.versions().map(version => "{version}")))
    :fields(version) => @list_fields(version)
    :plan(version) => @list_plan(version)
    :status => :line(ok(["accepted={@accepted_count}", "rejected={@rejected_count}"]))
    :publish => :ending(:publishing)
    :bad_arguments => :line("ERR bad-arguments")

    // The client may be speaking some other protocol, so its later lines mustn't run as commands.
    :unknown => :ending(:bad_command)
  }

  edit own = @outboxes.at_to_edit(id)
  match take answer {
    :line(text) => own.add_reply("{text}\n")
    :listing(listed) => own.add_listing(listed)
    :ending(ending) => own.end(ending)
  }
}

// What a command leaves in its client's outbox. A line doesn't have its newline yet.
type Answer = line(Text) | listing(Listing) | ending(Ending)

fn Broker.list_fields(self, version: Version) -> Answer {
  named = @planner.catalog.get(version) else return :line(unknown_version)
  :listing(listing.of_all(named.fields))
}

fn Broker.list_plan(edit self, version: Version) -> Answer {
  built = @plan_for(version) else return :line(unknown_version)
  :listing(listing.of_planned(built.fields, built.kept))
}

fn set_watch(
  edit current: Frozen<Planner>,
  edit memories: Memories,
  id: SubscriberId,
  target: Target,
  rule: Rule?,
) -> Text {
  current.edit_value(edited => edited.set_watch(id, target, rule)) catch refusal {
    return error_for(refusal)
  }

  memories.start_afresh(id, target)
  "OK"
}

fn Broker.read(self, form: Form, names: [Text]) -> Text {
  @planner.check_names(form, names) catch refusal { return error_for(refusal) }
  bytes = @latest else return "ERR no-record"
  opened = record.open(bytes) catch _ { panic("an accepted record has a version") }
  named = @planner.catalog.get(opened.version) else panic("a version is never unloaded")
  start = "OK {@accepted_count} v{named.version}"
  room: Size = max_lines_size - start.size - "\n".size
  items = current.items(named, opened.packed, form, names, room) else return "ERR data-too-long"
  "{start}{items}"
}

fn ok(words: [Text]) -> Text { "OK{words.map(word => " {word}").join("")}" }

const unknown_version = "ERR unknown-version"

fn edit_interests(
  edit current: Frozen<Planner>,
  make_edit: nonblocking fn(edit Planner) fails planner.Refusal,
) -> Text {
  current.edit_value(make_edit) catch refusal { return error_for(refusal) }
  "OK"
}

fn error_for(refusal: planner.Refusal) -> Text {
  match refusal {
    :unknown_name(name) => "ERR unknown-name {name}"
    :no_table(name) => "ERR no-table {name}"
    :wrong_unit(name) => "ERR wrong-unit {name}"
    :too_many_names => "ERR too-many-names"
  }
}

// ## Records

// Accepted records are numbered from 1. One that comes after the broker has stopped isn't judged.
pub type Verdict = accepted(number: Int) | rejected(Rejection) | too_late

pub fn Broker.publish(edit self, edit tx: Tx, bytes: [u8]) -> Verdict {
  claim (result is :too_late) == (old @stopped_at is not none)
  claim if result is :too_late { identical(self, old self) }

  // Only the version that a record names decides whether it's accepted. Interests play no part.
  claim if result is not :too_late {
    (result is :accepted(_)) == is_acceptable(old @planner.catalog, bytes)
  }

  // Nobody is sent any part of a rejected record, and no watch learns or forgets anything.
  claim if result is :rejected(_) {
    identical(@outboxes, old @outboxes) and identical(@memories, old @memories)
  }

  // Each client is given a line with just the values that it wants of an accepted record, and one
  // with just what its watches have to report, which they then remember. There's no line without
  // values, and a goodbye in place of both if they're past a limit. That depends on no plan, and on
  // nobody else's interests.
  claim if result is :accepted(number) {
    (old @planner.catalog).get(u16(256 * bytes[0] + bytes[1])) is some(named)
      and every id: SubscriberId {
        values = named.layout.meaning(bytes[2..]).values
        was_told(
          client(id, @outboxes, @memories),
          stamp_of(number, named.version),
          owed_to(id, old @planner.interests, old @memories, named.fields, values),
          client(id, old @outboxes, old @memories),
        )
      }
  }

  // Whatever a client asks for, a record adds at most 1 MiB to what's waiting for it.
  claim every id: SubscriberId {
    if (old @outboxes).get(id) is some(before) and @outboxes.get(id) is some(after) {
      after.queued().size <= before.queued().size + 1_048_576
    }
  }

  // Accepted records are numbered one after another, and no record changes anyone's interests.
  claim @accepted_count == old @accepted_count + Int(result is :accepted(_))
  claim if result is :accepted(number) { number == @accepted_count }
  claim identical(@planner.interests, old @planner.interests)
    and identical(@planner.catalog, old @planner.catalog)

  // A reader gets the record that has the latest number, and never one that was rejected.
  claim if result is :accepted(_) {
    @latest is some(kept) and kept.value == bytes
  } else {
    identical(@latest, old @latest)
  }

  if @stopped_at is not none { return :too_late }
  decoded = @decode(bytes) catch reason {
    @rejected_count += 1
    return :rejected(reason)
  }

  @accepted_count += 1
  @latest = Frozen.of(copy bytes)
  stamp = "{@accepted_count} v{decoded.by_plan.version}"
  proof {
    if @planner.catalog.get(u16(256 * bytes[0] + bytes[1])) is some(named) {
      values = named.layout.meaning(bytes[2..]).values
      prove every id: SubscriberId {
        owed_to(id, @planner.interests, @memories, named.fields, as_values(decoded.readings))
          == owed_to(id, @planner.interests, @memories, named.fields, values)
      } by {
        nothing_owed_is_skipped(
          id, decoded.by_plan.value, named, @planner.interests, @memories, values,
        )
      }
    }
  }

  deliver(edit @outboxes, edit @memories, edit tx, stamp, decoded, @planner.interests)
  :accepted(@accepted_count)
}

data Decoded { by_plan: Frozen<Plan>, readings: List<Reading> }

fn Broker.decode(edit self, bytes: [u8]) -> Decoded fails Rejection {
  claim succeeds == is_acceptable(old @planner.catalog, bytes)
  claim identical(@outboxes, old @outboxes) and identical(@memories, old @memories)

  // The readings are those that the named version's whole layout gives for the plan's fields, and
  // the plan is for the current interests.
  claim if succeeds {
    (old @planner.catalog).get(u16(256 * bytes[0] + bytes[1])) is some(named)
      and result.by_plan.is_for(named, old @planner.interests)
      and as_values(result.readings)
        == only_kept(named.layout.meaning(bytes[2..]).values, result.by_plan.kept)
  }

  opened = record.open(bytes)
  by_plan = @plan_for(opened.version) else fail :unknown_version
  proof {
    if @planner.catalog.get(opened.version) is some(named) {
      layout.narrowing_keeps_meaning(by_plan.layout, named.layout, by_plan.kept, opened.packed)
    }
  }

  readings = by_plan.layout.unpack(opened.packed) catch misfit {
    match misfit {
      :too_short => fail :too_short
      :too_long => fail :too_long
    }
  }

  Decoded { by_plan, readings }
}

fn Broker.plan_for(edit self, version: Version) -> Frozen<Plan>? {
  if @planner.catalog.get(version) is none { return none }
  if not @planner.plans.has(version) {
    start = Clock.monotonic()
    @planner.edit_value(edited => edited.build_plan(version))
    @pace.note_build(start, Clock.monotonic())
  }

  @planner.plans[version]
}
