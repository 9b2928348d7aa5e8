import ./dictionary

// Returns the whole reply, having checked that each piece of it is short.
fn whole(take listing: Listing) -> Text {
  var rest = listing, text = ""
  while not text.ends_with("\n") {
    piece = rest.next_piece()
    expect 0 < piece.size < 3 * piece_size
    text.add(piece)
  }

  text
}

// A name has this many half pieces, give or take a few letters.
data Drawn { halves: Halves, extra: Extra, is_planned: Bool }
type Halves = Int where 0 <= it <= 7
type Extra = Int where -8 <= it <= 1

test "the pieces make up the reply, however long its names are" (drawn: [Drawn; 4], count: Halves) {
  chosen = drawn.first_items(count)
  names = List.filled_by(chosen.size, i => {
    "f{i}".pad_end(max(chosen[i].halves * piece_size / 2 + chosen[i].extra, 0), 'x')
  })

  lines = names.map(name => "field {name} s3 t\n").join("")
  fields = dictionary.parse("version 1\ntable t °C 0:0 1:1\n{lines}").fields
  expect whole(of_all(fields)) == "OK{names.map(name => " {name}:s3:°C").join("")}\n"

  planned = List.filled_by(chosen.size, i => FieldId(i)).filter(id => chosen[id].is_planned)
  expect whole(of_planned(fields, Set.of(planned)))
    == "OK{planned.map(id => " {names[id]}").join("")}\n"
}
