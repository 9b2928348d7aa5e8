// Works out who is to be given each of a version's fields.
import ./dictionary { Dictionary, Field }
import ./wants { Interests, Target, Wants, Watches }

// Who wants a field in each form, and who watches it, as positions in the plan's subscribers.
pub data Audience { raw: List<Size> = [], calibrated: List<Size> = [], watchers: List<Size> = [] }

pub fn Audience.is_empty(self) -> Bool {
  @raw.is_empty() and @calibrated.is_empty() and @watchers.is_empty()
}

// Whether this lists just those of the first `count` subscribers who want the name, once each.
pub spec fn Audience.is_of(self, name: Frozen<Text>, interests: Interests, count: Int) -> Bool {
  count <= interests.size and every position: Size {
    @raw.count_of(position)
        == Int(position < count and interests.values()[position].is_subscribed(name, :raw))
      and @calibrated.count_of(position)
        == Int(position < count and interests.values()[position].is_subscribed(name, :calibrated))
      and @watchers.count_of(position)
        == Int(position < count and interests.values()[position].is_watching(name))
  }
}

// Plans share their equal audiences. Otherwise each version would take memory for every
// subscriber's every name.
pub type Audiences { known: Set<Frozen<Audience>> = Set() }

pub fn Audiences.new() -> Audiences { Audiences {} }

pub fn Audiences.share(edit self, audiences: [Audience]) -> List<Frozen<Audience>> {
  claim result.size == audiences.size
    and every id, shared in result { shared.value == audiences[id] }

  var all = List<Frozen<Audience>>()
  for audience in audiences {
    if all.last() is some(last) and last.value == audience {
      all.push(last)
    } else {
      key = Frozen.of(audience)
      @known.add(key)
      all.push(@known.key_at(@known.position(key) else never))
    }
  }

  all
}

// The most that add_by_field looks up for one field: a subscription and a watch, in each form.
const lookups_per_field = 4

// Each change of interests has this run again while a rover waits, so it doesn't ask every
// subscriber about every field.
pub fn audiences_of(named: Dictionary, interests: Interests) -> List<Audience> {
  claim result.size == named.fields.size and every id, audience in result {
    audience.is_of(named.fields[id].name, interests, interests.size)
  }

  var audiences = List.filled(named.fields.size, Audience {})
  for position in 0..interests.size {
    invariant audiences.size == named.fields.size and every id, audience in audiences {
      audience.is_of(named.fields[id].name, interests, position)
    }

    // Going by name takes one lookup for each name, so this chooses the way that takes fewer.
    wanted = interests.value_at(position)
    if wanted.subscribed.size + wanted.watches.size <= lookups_per_field * named.fields.size {
      add_by_name(edit audiences, named, wanted, position)
    } else {
      add_by_field(edit audiences, named.fields, wanted, position)
    }
  }

  audiences
}

// Adds the subscriber at this position to the audience of each field that it wants.
fn add_by_name(edit audiences: List<Audience>, named: Dictionary, wanted: Wants, position: Size) {
  proved require audiences.size == named.fields.size
  claim has_joined(audiences, old audiences, named.fields, wanted, position)

  for target in wanted.subscribed {
    invariant audiences.size == named.fields.size and every id, field in named.fields {
      (raw, calibrated) =
        (Target { name: field.name, form: :raw }, Target { name: field.name, form: :calibrated })
      audiences[id].has_gained(
        (old audiences)[id],
        position,
        wanted.subscribed.has(raw) and not _rest.has(raw),
        wanted.subscribed.has(calibrated) and not _rest.has(calibrated),
        false,
      )
    }

    id = named.id_of(target.name) else continue
    match target.form {
      :raw => audiences[id].raw.push(position)
      :calibrated => audiences[id].calibrated.push(position)
    }
  }

  spec before = audiences
  for target, _ in wanted.watches {
    invariant audiences.size == named.fields.size and every id, field in named.fields {
      first = first_watch(wanted.watches, field.name)
      audiences[id].has_gained(
        before[id],
        position,
        false,
        false,
        wanted.watches.has(first) and not _rest.has(first),
      )
    }

    id = named.id_of(target.name) else continue
    if target.form is :raw or not wanted.watches.has(Target { ..target, form: :raw }) {
      audiences[id].watchers.push(position)
    }
  }
}

// The same, for a subscriber that has far more names than the version has fields.
fn add_by_field(edit audiences: List<Audience>, fields: [Field], wanted: Wants, position: Size) {
  proved require audiences.size == fields.size
  claim has_joined(audiences, old audiences, fields, wanted, position)

  for id, field in fields {
    edit audience = audiences[id]
    if wanted.is_subscribed(field.name, :raw) { audience.raw.push(position) }
    if wanted.is_subscribed(field.name, :calibrated) { audience.calibrated.push(position) }
    if wanted.is_watching(field.name) { audience.watchers.push(position) }
  }
}

// ## Terms for the claims

// Whether the position has been added to the audience of just the fields that are wanted.
spec fn has_joined(
  audiences: [Audience],
  before: [Audience],
  fields: [Field],
  wanted: Wants,
  position: Size,
) -> Bool {
  audiences.size == fields.size and before.size == fields.size and every id, field in fields {
    audiences[id].has_gained(
      before[id],
      position,
      wanted.is_subscribed(field.name, :raw),
      wanted.is_subscribed(field.name, :calibrated),
      wanted.is_watching(field.name),
    )
  }
}

spec fn Audience.has_gained(
  self,
  before: Audience,
  position: Size,
  is_raw: Bool,
  is_calibrated: Bool,
  is_watcher: Bool,
) -> Bool {
  @raw == before.raw + (if is_raw { [position] } else { [] })
    and @calibrated == before.calibrated + (if is_calibrated { [position] } else { [] })
    and @watchers == before.watchers + (if is_watcher { [position] } else { [] })
}

// A name that's watched in both forms only counts once.
spec fn first_watch(watches: Watches, name: Frozen<Text>) -> Target {
  Target { name, form: if watches.has(Target { name, form: :raw }) { :raw } else { :calibrated } }
}
