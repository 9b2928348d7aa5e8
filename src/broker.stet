// The state that all connections share. A change runs on a draft, so if it fails or panics, the
// state stays as it was and the other connections carry on.
import shared_state { SharedState }
import ./catalog { Catalog }
import ./layout { Reading }
import ./record { Rejection }

pub shared port Shared = SharedState<Broker>

pub type Broker {
  pub readonly catalog: Frozen<Catalog>,
  pub readonly accepted_count: Int = 0,
  pub readonly rejected_count: Int = 0,
}

pub fn new(take dictionaries: Catalog) -> SharedState<Broker> {
  shared_state.new(Broker { catalog: Frozen.of(dictionaries) })
}

// ## Records

// Accepted records are numbered from 1.
pub type Verdict = accepted(number: Int) | rejected(Rejection)

pub fn Broker.publish(edit self, bytes: [u8]) -> Verdict {
  _ = @decode(bytes) catch reason {
    @rejected_count += 1
    return :rejected(reason)
  }

  @accepted_count += 1
  :accepted(@accepted_count)
}

fn Broker.decode(self, bytes: [u8]) -> List<Reading> fails Rejection {
  opened = record.open(bytes)
  named = @catalog.get(opened.version) else fail :unknown_version
  named.layout.unpack(opened.packed) catch misfit {
    match misfit {
      :too_short => fail :too_short
      :too_long => fail :too_long
    }
  }
}
