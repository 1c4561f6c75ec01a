// Who may do what. Everyone with an account was invited, and may read the whole book. An export
// that takes `Staff` is only for coordinators.
import calls
import ../share/station { Station }
import ./state { State }

pub fn station(db: State, id: Str) -> Station {
  db.stations.get(id) else fail calls.not_found("That station has been removed.")
}
