// A layout is the steps that lead from a record's first bit to its last.
import ./raw { Encoding, Raw }

// A field's position in its dictionary's list of fields.
pub type FieldId = Size

// A step that depends on a field comes after it, in the same list or inside a later step of that
// list. So it always sees a value that has just been read from the same record.
pub type Step =
  | read(field: FieldId, encoding: Encoding)
  | skip(bit_count: Size)
  | when(mode: FieldId, values: List<Raw>, body: List<Step>)

pub data Layout { steps: List<Step>, field_count: Size }

// One value from a record.
pub data Reading { field: FieldId, value: Raw }

// The record's size isn't the one that its layout calls for.
pub type Misfit = too_short | too_long

// Returns the readings in the order of their bits. The unused bits of the last byte are ignored.
pub fn Layout.unpack(self, packed: [u8]) -> List<Reading> fails Misfit {
  var cursor = Cursor { latest: List.filled(@field_count, Raw(0)) }
  cursor.follow(@steps, packed)
  if 8 * packed.size - cursor.at >= 8 { fail :too_long }
  cursor.readings
}

type Cursor {
  at: Size = 0,
  latest: List<Raw>,  // Each field's latest value, for the steps that depend on it.
  readings: List<Reading> = [],
}

fn Cursor.follow(edit self, steps: [Step], packed: [u8]) fails Misfit {
  for step in steps {
    match step {
      :read(field, encoding) => {
        start = @at
        @advance(encoding.width, packed)
        value = encoding.read(packed, start)
        @latest[field] = value
        @readings.push(Reading { field, value })
      }
      :skip(bit_count) => @advance(bit_count, packed)
      :when(mode, values, body) => if values.has(@latest[mode]) { @follow(body, packed) }
    }
  }
}

fn Cursor.advance(edit self, bit_count: Size, packed: [u8]) fails Misfit {
  if bit_count > 8 * packed.size - @at { fail :too_short }
  @at += bit_count
}
