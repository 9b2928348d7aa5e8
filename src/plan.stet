// An extraction plan says what to read from the records of one version, and who gets each value.
part plan_meaning

import ./audience { Audience, Audiences, audiences_of }
import ./dictionary { Dictionary, Field, Version }
import ./item { Form, item_text }
import ./layout { FieldId, Index, Layout, Reading, Value, as_values, only_kept, stands_for }
import ./wants { Interests, SubscriberId, Target, Wants }

pub type Plan {
  pub readonly version: Version,
  pub readonly layout: Layout,
  pub readonly fields: Frozen<List<Field>>,
  pub readonly kept: Set<FieldId>,  // The fields that the layout reads.
  pub readonly subscribers: List<SubscriberId>,
  pub readonly audiences: List<Frozen<Audience>>,  // One for each of the dictionary's fields.
  is_watched: Bool,                                // Whether any of the fields is.
}

// Whether the plan reads what the dictionary's own layout would for every field that's wanted, and
// lists as each field's audience exactly those who want it.
pub spec fn Plan.is_for(self, named: Dictionary, interests: Interests) -> Bool {
  @version == named.version
    and identical(@fields, named.fields)
    and stands_for(@layout.steps, named.layout.steps, @kept)
    and @serves(interests)
}

pub spec fn Plan.serves(self, interests: Interests) -> Bool {
  @subscribers == interests.keys()
    and @audiences.size == @fields.size
    and every id in 0..@fields.size {
      @audiences[id].is_of(@fields[id].name, interests, interests.size)
        and (@is_watched or @audiences[id].watchers.is_empty())
        and (@audiences[id].is_empty() or @kept.has(id))
    }
}

pub fn Plan.new(named: Dictionary, interests: Interests, edit known: Audiences) -> Plan {
  claim result.is_for(named, interests)

  audiences = audiences_of(named, interests)
  var wanted = Set<FieldId>()
  for id, audience in audiences {
    invariant every done in 0..id { audiences[done].is_empty() or wanted.has(done) }

    if not audience.is_empty() { wanted.add(id) }
  }

  kept = named.layout.with_controls(wanted)
  Plan {
    version: named.version,
    layout: named.layout.narrowed(kept),
    fields: named.fields,
    kept,
    subscribers: interests.keys(),
    is_watched: audiences.any(audience => not audience.watchers.is_empty()),
    audiences: known.share(audiences),
  }
}

// For each subscriber that watches any of these readings, returns the positions of those that it
// does. The keys are positions in the plan's subscribers.
pub fn Plan.watched(
  self,
  readings: [Reading],
  interests: ProofOnly<Interests>,
) -> Map<Size, List<Index>> {
  proved require @serves(interests)
  claim lists_watched(result, readings, readings.size, @fields, interests)

  var watched = Map<Size, List<Index>>()
  if not @is_watched { return watched }
  for i, reading in readings {
    invariant lists_watched(watched, readings, i, @fields, interests)

    add_to_each(edit watched, @audiences[reading.field].watchers, Index(i))
  }

  watched
}

fn add_to_each(edit lists: Map<Size, List<Index>>, keys: [Size], item: Index) {
  proved require every key: Size { keys.count_of(key) <= 1 }
  claim every key: Size {
    list_at(lists, key)
      == list_at(old lists, key) + if keys.count_of(key) > 0 { [item] } else { [] }
  }

  for i, next in keys {
    invariant every key: Size {
      list_at(lists, key)
        == list_at(old lists, key) + if keys[..i].count_of(key) > 0 { [item] } else { [] }
    }

    lists.get_or_insert(next, []).push(item)
  }
}
