// The state that all connections share. A change runs on a draft, so if it fails or panics, the
// state stays as it was and the other connections carry on.
import shared_state { SharedState }
import ./catalog { Catalog }

pub shared port Shared = SharedState<Broker>

pub type Broker { pub readonly catalog: Frozen<Catalog> }

pub fn new(take dictionaries: Catalog) -> SharedState<Broker> {
  shared_state.new(Broker { catalog: Frozen.of(dictionaries) })
}
