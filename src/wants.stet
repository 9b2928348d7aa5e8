// What clients have subscribed to, and what they watch.
import ./item { Form }
import ./watch { Rule }

pub type SubscriberId = distinct Int

// What a subscription or a watch is for. It goes by name, since a field may be somewhere else in
// each version. A client has at most one subscription and one watch for each.
pub data Target { name: Frozen<Text>, form: Form }

pub type Watches = Map<Target, Rule>
pub data Wants { subscribed: Frozen<Set<Target>>, watches: Frozen<Watches> }
pub type Interests = Map<SubscriberId, Wants>

pub fn Wants.is_empty(self) -> Bool { @subscribed.is_empty() and @watches.is_empty() }

pub fn Wants.is_subscribed(self, name: Frozen<Text>, form: Form) -> Bool {
  @subscribed.has(Target { name, form })
}

// Whether the field is watched in either form.
pub fn Wants.is_watching(self, name: Frozen<Text>) -> Bool {
  @watches.has(Target { name, form: :raw }) or @watches.has(Target { name, form: :calibrated })
}
