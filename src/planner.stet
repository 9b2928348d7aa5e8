// Keeps the plans in step with what the subscribers want. A change of interests discards them all,
// and each is built again when a record of its version next arrives.
import ./audience { Audiences }
import ./catalog { Catalog }
import ./dictionary { Version }
import ./item { Form }
import ./plan { Plan }
import ./wants { Interests, SubscriberId, Target, Wants, Watches }
import ./watch { Rule }

pub type Planner {
  pub readonly catalog: Frozen<Catalog>,
  pub readonly interests: Interests = Map(),
  pub readonly plans: Map<Version, Frozen<Plan>> = Map(),
  audiences: Frozen<Audiences> = Frozen.of(Audiences()),  // Those of the plans.
}
  // No plan is ever out of date, or filed under the wrong version.
  claim every version, built in @plans {
    @catalog.get(version) is some(named) and built.is_for(named, @interests)
  }

  // A client that wants nothing isn't a subscriber.
  claim every _, wanted in @interests { not wanted.is_empty() }

  // No client ever has too many names.
  claim every _, wanted in @interests { has_room(wanted.subscribed, wanted.watches, []) }

pub fn Planner.new(take dictionaries: Catalog) -> Planner {
  claim result.interests.is_empty()

  Planner { catalog: Frozen.of(dictionaries) }
}

pub fn Planner.set_catalog(edit self, take dictionaries: Catalog) {
  claim identical(@catalog.value, dictionaries) and identical(@interests, old @interests)

  @discard_plans()
  @catalog = Frozen.of(dictionaries)
}

fn Planner.discard_plans(edit self) {
  @plans.clear()
  @audiences = Frozen.of(Audiences())
}

// Builds a version's plan, if the version is known.
pub fn Planner.build_plan(edit self, version: Version) {
  claim identical(@catalog, old @catalog) and identical(@interests, old @interests)
  claim @plans.has(version) == (@catalog.get(version) is not none)

  named = @catalog.get(version) else return
  var audiences = @audiences.value
  @plans[version] = Frozen.of(Plan(named, @interests, edit audiences))
  @audiences = Frozen.of(audiences)
}

// ## Interests

// No version has the field, or none has a table for it, or none has it in a watch's unit. Those are
// most likely typing mistakes. Or else the client has no room for more names.
pub type Refusal = unknown_name(Text) | no_table(Text) | wrong_unit(Text) | too_many_names

pub spec fn Planner.wants(self, id: SubscriberId, target: Target) -> Bool {
  @interests.get(id) is some(wanted) and wanted.subscribed.has(target)
}

pub spec fn Planner.knows_all(self, form: Form, names: [Text]) -> Bool {
  every name in names { @catalog.offers(name, needs_table: form is :calibrated) }
}

// Whether this client's interest in these names, in this form, is now as `is_wanted` says, and
// every other interest and every watch of every client is as it was before.
pub spec fn Planner.has_set(
  self,
  id: SubscriberId,
  form: Form,
  names: [Text],
  is_wanted: Bool,
  before: Planner,
) -> Bool {
  @has_same_watches(before) and every client: SubscriberId, target: Target {
    is_set = client == id and is_named(target, form, names)
    @wants(client, target) == if is_set { is_wanted } else { before.wants(client, target) }
  }
}

spec fn is_named(target: Target, form: Form, names: [Text]) -> Bool {
  target.form == form and names.has(target.name.value)
}

pub spec fn Planner.can_subscribe(self, id: SubscriberId, form: Form, names: [Text]) -> Bool {
  own = @wants_of(id)
  @knows_all(form, names)
    and has_room(own.subscribed, own.watches, new_names(own.subscribed, form, names))
}

// Each of the names that isn't yet subscribed to in this form, once.
spec fn new_names(subscribed: Set<Target>, form: Form, names: [Text]) -> [Text] {
  name = names.last() else return []
  earlier = names[..names.size - 1]
  is_new = not subscribed.has(Target { name: Frozen.of(name), form }) and not earlier.has(name)
  new_names(subscribed, form, earlier) + if is_new { [name] } else { [] }
}

pub fn Planner.subscribe(edit self, id: SubscriberId, form: Form, names: [Text]) fails Refusal {
  claim succeeds == (old self).can_subscribe(id, form, names)
  claim if succeeds { @has_set(id, form, names, true, old self) } else { identical(self, old self) }
  claim @spares_others(id, old self) and identical(@catalog, old @catalog)

  @check_names(form, names)
  var wanted = @wants_of(id).subscribed.value
  spec before = wanted
  for i, name in names {
    invariant every target: Target {
      wanted.has(target) == (@wants(id, target) or is_named(target, form, names[..i]))
    }

    invariant wanted.size == before.size + new_names(before, form, names[..i]).size
    invariant subscribed_size(wanted)
      == subscribed_size(before) + new_names(before, form, names[..i]).sum(added => added.size)

    wanted.add(Target { name: @catalog.shared_name(Frozen.of(name)), form })
  }

  check_room(wanted, @wants_of(id).watches)
  @set_wants(id, Wants { ..@wants_of(id), subscribed: Frozen.of(wanted) })
}

pub fn Planner.unsubscribe(edit self, id: SubscriberId, form: Form, names: [Text]) fails Refusal {
  claim succeeds == (old self).knows_all(form, names)
  claim if succeeds {
    @has_set(id, form, names, false, old self)
  } else {
    identical(self, old self)
  }

  claim @spares_others(id, old self) and identical(@catalog, old @catalog)

  @check_names(form, names)
  var wanted = @wants_of(id).subscribed.value
  for i, name in names {
    invariant every target: Target {
      wanted.has(target) == (@wants(id, target) and not is_named(target, form, names[..i]))
    }

    invariant has_room(wanted, @wants_of(id).watches, [])

    wanted.swap_remove(Target { name: Frozen.of(name), form })
  }

  @set_wants(id, Wants { ..@wants_of(id), subscribed: Frozen.of(wanted) })
}

// ## Watches

pub spec fn Planner.rule_for(self, id: SubscriberId, target: Target) -> Rule? {
  if @interests.get(id) is some(wanted) and wanted.watches.get(target) is some(rule) {
    rule
  } else {
    none
  }
}

spec fn Planner.has_same_watches(self, before: Planner) -> Bool {
  every client: SubscriberId, target: Target {
    @rule_for(client, target) == before.rule_for(client, target)
  }
}

pub spec fn Planner.allows(self, id: SubscriberId, target: Target, rule: Rule?) -> Bool {
  own = @wants_of(id)
  @catalog.offers(target.name, needs_table: target.form is :calibrated)
    and (rule is none
      or own.watches.has(target)
      or has_room(own.subscribed, own.watches, [target.name.value]))
    and if rule is some(given) and given.unit() is some(unit) {
      @catalog.offers_in(target.name, unit)
    } else {
      true
    }
}

// Whether this client's watch of the target now has this rule, and every other watch and every
// interest of every client is as it was before.
pub spec fn Planner.has_set_watch(
  self,
  id: SubscriberId,
  target: Target,
  rule: Rule?,
  before: Planner,
) -> Bool {
  every client: SubscriberId, other: Target {
    is_set = client == id and other == target
    @rule_for(client, other) == (if is_set { rule } else { before.rule_for(client, other) })
      and @wants(client, other) == before.wants(client, other)
  }
}

// Starts or replaces a watch, or ends it if there's no rule.
pub fn Planner.set_watch(edit self, id: SubscriberId, target: Target, rule: Rule?) fails Refusal {
  claim succeeds == (old self).allows(id, target, rule)
  claim if succeeds {
    @has_set_watch(id, target, rule, old self)
  } else {
    identical(self, old self)
  }

  claim @spares_others(id, old self) and identical(@catalog, old @catalog)

  @check_names(target.form, [target.name.value])
  if rule?.unit() is some(unit)
      and not @catalog.has_field(target.name, field => field.calibration?.unit == unit) {
    fail :wrong_unit(target.name.value)
  }

  var watches = @wants_of(id).watches.value
  if rule is some(given) {
    name = @catalog.shared_name(target.name)
    shared_unit = given.unit().map(unit => @catalog.shared_unit(name, unit))
    watches[Target { ..target, name }] = given.with_unit(shared_unit)
    check_room(@wants_of(id).subscribed, watches)
  } else {
    watches.swap_remove(target)
  }

  @set_wants(id, Wants { ..@wants_of(id), watches: Frozen.of(watches) })
}

// ## Either kind

pub fn Planner.forget(edit self, id: SubscriberId) {
  claim not @interests.has(id) and identical(@catalog, old @catalog)
  claim @spares_others(id, old self)

  @set_wants(id, no_wants())
}

// Whether every client but this one has the interests that it had before.
pub spec fn Planner.spares_others(self, id: SubscriberId, before: Planner) -> Bool {
  every other: SubscriberId {
    other == id or identical(@interests.get(other), before.interests.get(other))
  }
}

pub fn Planner.check_names(self, form: Form, names: [Text]) fails Refusal {
  claim succeeds == @knows_all(form, names)

  for name in names {
    key = Frozen.of(name)
    if not @catalog.has_field(key, _ => true) { fail :unknown_name(name) }
    if form is :calibrated and not @catalog.has_field(key, field => field.calibration is not none) {
      fail :no_table(name)
    }
  }
}

// A connection's subscriptions and watches share these limits.
const max_names = 8192
const max_names_size = 256 << 10

// Whether a client could have these subscriptions and watches, and one for each added name too.
spec fn has_room(subscribed: Set<Target>, watches: Watches, added: [Text]) -> Bool {
  subscribed.size + watches.size + added.size <= 8192
    and subscribed_size(subscribed) + watched_size(watches) + added.sum(name => name.size)
      <= 262_144
}

spec fn subscribed_size(subscribed: Set<Target>) -> Int {
  subscribed.keys().sum(target => target.name.size)
}

spec fn watched_size(watches: Watches) -> Int { watches.keys().sum(target => target.name.size) }

fn check_room(subscribed: Set<Target>, watches: Watches) fails Refusal {
  claim succeeds == has_room(subscribed, watches, [])

  var size = 0
  for target in subscribed { size += target.name.size }
  for target, _ in watches { size += target.name.size }
  if subscribed.size + watches.size > max_names or size > max_names_size { fail :too_many_names }
}

fn no_wants() -> Wants {
  Wants { subscribed: Frozen.of(Set()), watches: Frozen.of(Map()) }
}

fn Planner.wants_of(self, id: SubscriberId) -> Wants { @interests.get(id) else no_wants() }

fn Planner.set_wants(edit self, id: SubscriberId, take wanted: Wants) {
  proved require has_room(wanted.subscribed, wanted.watches, [])
  claim every target: Target { @wants(id, target) == wanted.subscribed.has(target) }
  claim every target: Target { @rule_for(id, target) == wanted.watches.get(target) }
  claim @interests.has(id) == not wanted.is_empty()
  claim @spares_others(id, old self) and identical(@catalog, old @catalog)

  if wanted == @wants_of(id) { return }
  @discard_plans()
  if wanted.is_empty() { @interests.swap_remove(id) } else { @interests[id] = wanted }
}
