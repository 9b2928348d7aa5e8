// A reply to FIELDS or PLAN. It can be as long as all of a dictionary's names, and a broker has no
// room for a copy of those for each client. So it's written a piece at a time, as it's sent.
import ./dictionary { Field }
import ./layout { FieldId }

const piece_size = 64 << 10

pub type Listing {
  fields: Frozen<List<Field>>,
  is_planned: Frozen<List<Bool>>?,  // For PLAN, which lists only these, and just their names.
  next: FieldId = 0,
  name_offset: Size = 0,  // How much of the next field's name has been written.
}

pub fn of_all(fields: Frozen<List<Field>>) -> Listing { Listing { fields, is_planned: none } }

pub fn of_planned(fields: Frozen<List<Field>>, planned: Set<FieldId>) -> Listing {
  var is_planned = List.filled(fields.size, false)
  for id in planned { is_planned[id] = true }
  Listing { fields, is_planned: Frozen.of(is_planned) }
}

// Only the last piece ends in a newline.
pub fn Listing.next_piece(edit self) -> Text {
  var text = if @next == 0 and @name_offset == 0 { "OK" } else { "" }
  while @next < @fields.size {
    if text.size >= piece_size { return text }
    if @is_planned is some(is_planned) and not is_planned[@next] {
      @next += 1
      continue
    }

    field = @fields[@next]
    if @name_offset == 0 { text.push(' ') }
    part = field.name[@name_offset..].first_bytes(piece_size)
    text.add(part)
    @name_offset += part.size
    if @name_offset == field.name.size {
      if @is_planned is none { text.add(field.type_and_unit()) }
      (@next, @name_offset) = (@next + 1, 0)
    }
  }

  text.push('\n')
  text
}
