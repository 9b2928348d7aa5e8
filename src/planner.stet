// Keeps the plans in step with what the subscribers want. A change of interests discards them all,
// and each is built again when a record of its version next arrives.
import ./catalog { Catalog }
import ./dictionary { Version }
import ./plan { Form, Interest, Interests, Plan, SubscriberId }

pub type Planner {
  pub readonly catalog: Frozen<Catalog>,
  pub readonly interests: Interests = Map(),
  pub readonly plans: Map<Version, Frozen<Plan>> = Map(),
}
  // No plan is ever out of date, or filed under the wrong version.
  claim every version, built in @plans {
    @catalog.get(version) is some(named) and built.is_for(named, @interests)
  }

pub fn Planner.new(take dictionaries: Catalog) -> Planner {
  Planner { catalog: Frozen.of(dictionaries) }
}

pub fn Planner.set_catalog(edit self, take dictionaries: Catalog) {
  @plans.clear()
  @catalog = Frozen.of(dictionaries)
}

// Builds a version's plan, if the version is known.
pub fn Planner.build_plan(edit self, version: Version) {
  claim identical(@catalog, old @catalog) and identical(@interests, old @interests)
  claim @plans.has(version) == (@catalog.get(version) is not none)

  named = @catalog.get(version) else return
  @plans[version] = Frozen.of(Plan(named, @interests))
}

// ## Interests

// No version has the field, or none has a table for it. It's most likely a typing mistake.
pub type Refusal = unknown_name(Text) | no_table(Text)

pub fn Planner.subscribe(edit self, id: SubscriberId, form: Form, names: [Text]) fails Refusal {
  @check_names(form, names)
  var wanted = @interests_of(id)
  for name in names { wanted.add(Interest { name, form }) }
  @set_interests(id, wanted)
}

pub fn Planner.unsubscribe(edit self, id: SubscriberId, form: Form, names: [Text]) fails Refusal {
  @check_names(form, names)
  var wanted = @interests_of(id)
  for name in names { wanted.swap_remove(Interest { name, form }) }
  @set_interests(id, wanted)
}

pub fn Planner.forget(edit self, id: SubscriberId) { @set_interests(id, Set()) }

fn Planner.check_names(self, form: Form, names: [Text]) fails Refusal {
  for name in names {
    if not @catalog.has_field(name, _ => true) { fail :unknown_name(name) }
    if form is :calibrated
        and not @catalog.has_field(name, field => field.calibration is not none) {
      fail :no_table(name)
    }
  }
}

fn Planner.interests_of(self, id: SubscriberId) -> Set<Interest> {
  if @interests.get(id) is some(wanted) { wanted.value } else { Set() }
}

fn Planner.set_interests(edit self, id: SubscriberId, take wanted: Set<Interest>) {
  if wanted == @interests_of(id) { return }
  @plans.clear()
  if wanted.is_empty() { @interests.swap_remove(id) } else { @interests[id] = Frozen.of(wanted) }
}
