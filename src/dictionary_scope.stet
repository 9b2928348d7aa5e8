// What the parser keeps true of its open blocks. None of this is built into the program.
part of dictionary

// The fields that a line inside all of these blocks may depend on.
spec fn scope_of(blocks: [Block]) -> [FieldId] {
  last = blocks.last() else return []
  scope_of(blocks[..blocks.size - 1]) + fields_of(last.steps)
}

// Whether this block, and each of those around it, depends only on fields that are in scope.
spec fn Block.is_sound(self, around: [Block]) -> Bool {
  decreases around.size

  is_scoped(@steps, scope_of(around))
    and (every _, id in @fields { fields_of(@steps).has(id) })
    and @kind.is_in(scope_of(around))
    and (@kind is :record) == around.is_empty()
    and if around.last() is some(outer) { outer.is_sound(around[..around.size - 1]) }
}

spec fn BlockKind.is_in(self, scope: [FieldId]) -> Bool {
  match self {
    :when(field, _) | :group(:value_of(field)) => scope.has(field)
    :record | :group(:fixed(_)) => true
  }
}

// The fields that the next line may depend on.
spec fn Parser.scope(self) -> [FieldId] { scope_of(@outer_blocks) + fields_of(@block.steps) }

// The field of this name in the innermost block that has one.
spec fn nearest(name: Str, block: Block, around: [Block]) -> FieldId? {
  decreases around.size

  block.fields.get(name) else nearest(name, try around.last(), around[..around.size - 1])
}

proof fn nearest_is_in_scope(name: Str, block: Block, around: [Block]) {
  require block.is_sound(around)
  decreases around.size
  claim if nearest(name, block, around) is some(id) {
    (scope_of(around) + fields_of(block.steps)).has(id)
  }

  if around.last() is some(outer) { nearest_is_in_scope(name, outer, around[..around.size - 1]) }
}
