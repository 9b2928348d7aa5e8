// A record is a two-byte dictionary version, and then its packed fields.
import ./dictionary { Version, max_record_size }

pub data Record { version: Version, packed: [u8] }

// Why a record was rejected, and the word that tells the rover so.
pub table Rejection | word: Str {
  too_large         | "too-large"
  no_version        | "no-version"
  unknown_version   | "unknown-version"
  too_short         | "too-short"
  too_long          | "too-long"
}

pub fn open(bytes: [u8]) -> Record fails Rejection {
  claim succeeds == (2 <= bytes.size <= max_record_size)
  claim if succeeds {
    result.version == 256 * bytes[0] + bytes[1] and result.packed == bytes[2..]
  }

  if bytes.size > max_record_size { fail :too_large }
  Record { version: bytes.be16(0) else fail :no_version, packed: bytes[2..] }
}
