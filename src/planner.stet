// Keeps the plans in step with what the subscribers want. A change of interests discards them all,
// and each is built again when a record of its version next arrives.
import ./catalog { Catalog }
import ./dictionary { Version }
import ./plan { Form, Interest, Interests, Plan, SubscriberId }

pub type Planner {
  pub readonly catalog: Frozen<Catalog>,
  pub readonly interests: Interests = Map(),
  pub readonly plans: Map<Version, Frozen<Plan>> = Map(),
}
  // No plan is ever out of date, or filed under the wrong version.
  claim every version, built in @plans {
    @catalog.get(version) is some(named) and built.is_for(named, @interests)
  }

  // A client that wants nothing isn't a subscriber.
  claim every _, wanted in @interests { not wanted.is_empty() }

pub fn Planner.new(take dictionaries: Catalog) -> Planner {
  claim result.interests.is_empty()

  Planner { catalog: Frozen.of(dictionaries) }
}

pub fn Planner.set_catalog(edit self, take dictionaries: Catalog) {
  claim identical(@catalog.value, dictionaries) and identical(@interests, old @interests)

  @plans.clear()
  @catalog = Frozen.of(dictionaries)
}

// Builds a version's plan, if the version is known.
pub fn Planner.build_plan(edit self, version: Version) {
  claim identical(@catalog, old @catalog) and identical(@interests, old @interests)
  claim @plans.has(version) == (@catalog.get(version) is not none)

  named = @catalog.get(version) else return
  @plans[version] = Frozen.of(Plan(named, @interests))
}

// ## Interests

// No version has the field, or none has a table for it. It's most likely a typing mistake.
pub type Refusal = unknown_name(Text) | no_table(Text)

pub spec fn Planner.wants(self, id: SubscriberId, interest: Interest) -> Bool {
  @interests.get(id) is some(wanted) and wanted.has(interest)
}

pub spec fn Planner.knows_all(self, form: Form, names: [Text]) -> Bool {
  every name in names { @catalog.offers(name, needs_table: form is :calibrated) }
}

// Whether this client's interest in these names, in this form, is now as `is_wanted` says, and
// every other interest of every client is as it was before.
pub spec fn Planner.has_set(
  self,
  id: SubscriberId,
  form: Form,
  names: [Text],
  is_wanted: Bool,
  before: Planner,
) -> Bool {
  every client: SubscriberId, interest: Interest {
    is_set = client == id and is_named(interest, form, names)
    @wants(client, interest) == if is_set { is_wanted } else { before.wants(client, interest) }
  }
}

spec fn is_named(interest: Interest, form: Form, names: [Text]) -> Bool {
  interest.form == form and names.has(interest.name)
}

pub fn Planner.subscribe(edit self, id: SubscriberId, form: Form, names: [Text]) fails Refusal {
  claim succeeds == (old self).knows_all(form, names)
  claim if succeeds { @has_set(id, form, names, true, old self) } else { identical(self, old self) }
  claim @spares_others(id, old self) and identical(@catalog, old @catalog)

  @check_names(form, names)
  var wanted = @interests_of(id)
  for i, name in names {
    invariant every interest: Interest {
      wanted.has(interest) == (@wants(id, interest) or is_named(interest, form, names[..i]))
    }

    wanted.add(Interest { name, form })
  }

  @set_interests(id, wanted)
}

pub fn Planner.unsubscribe(edit self, id: SubscriberId, form: Form, names: [Text]) fails Refusal {
  claim succeeds == (old self).knows_all(form, names)
  claim if succeeds {
    @has_set(id, form, names, false, old self)
  } else {
    identical(self, old self)
  }

  claim @spares_others(id, old self) and identical(@catalog, old @catalog)

  @check_names(form, names)
  var wanted = @interests_of(id)
  for i, name in names {
    invariant every interest: Interest {
      wanted.has(interest) == (@wants(id, interest) and not is_named(interest, form, names[..i]))
    }

    wanted.swap_remove(Interest { name, form })
  }

  @set_interests(id, wanted)
}

pub fn Planner.forget(edit self, id: SubscriberId) {
  claim not @interests.has(id) and identical(@catalog, old @catalog)
  claim @spares_others(id, old self)

  @set_interests(id, Set())
}

// Whether every client but this one has the interests that it had before.
pub spec fn Planner.spares_others(self, id: SubscriberId, before: Planner) -> Bool {
  every other: SubscriberId {
    other == id or identical(@interests.get(other), before.interests.get(other))
  }
}

fn Planner.check_names(self, form: Form, names: [Text]) fails Refusal {
  claim succeeds == @knows_all(form, names)

  for name in names {
    if not @catalog.has_field(name, _ => true) { fail :unknown_name(name) }
    if form is :calibrated
        and not @catalog.has_field(name, field => field.calibration is not none) {
      fail :no_table(name)
    }
  }
}

fn Planner.interests_of(self, id: SubscriberId) -> Set<Interest> {
  if @interests.get(id) is some(wanted) { wanted.value } else { Set() }
}

fn Planner.set_interests(edit self, id: SubscriberId, take wanted: Set<Interest>) {
  claim every interest: Interest { @wants(id, interest) == wanted.has(interest) }
  claim @interests.has(id) == not wanted.is_empty()
  claim @spares_others(id, old self) and identical(@catalog, old @catalog)

  if wanted == @interests_of(id) { return }
  @plans.clear()
  if wanted.is_empty() { @interests.swap_remove(id) } else { @interests[id] = Frozen.of(wanted) }
}
