// The dictionaries that the broker knows, by version.
import ./calibration { Unit }
import ./dictionary { Dictionary, Field, Version }

pub type Catalog {
  dictionaries: Map<Version, Frozen<Dictionary>> = Map(),  // Frozen, so that a reload shares them.
  pub readonly size: Size = 0,                             // The sum of their counted sizes.
}
  // A dictionary is only ever found under its own version.
  claim every version, found in @dictionaries { found.version == version }

// Two different dictionaries have this version.
pub data Conflict { version: Version }

pub fn Catalog.new() -> Catalog { Catalog {} }

pub fn Catalog.get(self, version: Version) -> read Dictionary? {
  (try @dictionaries.get(version)).value
}

pub fn Catalog.versions(self) -> List<Version> { @dictionaries.keys().sorted() }

// Whether each of the earlier catalog's versions is here, and means just what it did.
pub spec fn Catalog.keeps_all_of(self, earlier: Catalog) -> Bool {
  every version: Version {
    earlier.get(version) is none or identical(@get(version), earlier.get(version))
  }
}

// Whether any version has a field of this name, with a table if that's asked for.
pub spec fn Catalog.offers(self, name: Str, needs_table: Bool) -> Bool {
  any _, each in @dictionaries {
    any field in each.fields {
      field.name.value == name and (not needs_table or field.calibration is not none)
    }
  }
}

// Whether any version has a field of this name that passes the test.
pub fn Catalog.has_field(self, name: Frozen<Text>, is_suitable: fn(Field) -> Bool) -> Bool {
  @dictionaries.any((_, each) => each.field_named(name) is some(field) and is_suitable(field))
}

// Whether any version has a field of this name in this unit.
pub spec fn Catalog.offers_in(self, name: Str, unit: Unit) -> Bool {
  any _, each in @dictionaries {
    any field in each.fields {
      field.name.value == name and field.calibration is some(table) and table.unit == unit
    }
  }
}

// Returns a field's own name, which costs nothing to keep.
pub fn Catalog.shared_name(self, name: Frozen<Text>) -> Frozen<Text> {
  claim result == name

  for _, each in @dictionaries {
    if each.field_named(name) is some(field) { return field.name }
  }

  panic("the name has been checked")
}

// The same, for the unit that some version gives the field.
pub fn Catalog.shared_unit(self, name: Frozen<Text>, unit: Unit) -> Unit {
  claim result == unit

  for _, each in @dictionaries {
    if each.field_named(name)?.calibration?.unit is some(own) and own == unit { return own }
  }

  panic("the unit has been checked")
}

// Adding the same dictionary again does nothing, so it's only counted once.
pub fn Catalog.add(edit self, take added: Dictionary, counted_size: Size) fails Conflict {
  // A version never changes its meaning, and no other version is affected.
  claim every version: Version {
    if (old self).get(version) is not none or version != added.version {
      identical(@get(version), (old self).get(version))
    }
  }

  // A new version is always accepted.
  claim if (old self).get(added.version) is none {
    succeeds and identical(@get(added.version), some(added))
  }

  // A version that's already there is accepted just when the two agree in everything.
  claim if (old self).get(added.version) is some(known) { succeeds == (known == added) }

  claim @size == old @size + if (old self).get(added.version) is none { counted_size } else { 0 }

  if @get(added.version) is some(known) {
    if known != added { fail Conflict { version: added.version } }
  } else {
    @dictionaries[added.version] = Frozen.of(added)
    @size += counted_size
  }
}
