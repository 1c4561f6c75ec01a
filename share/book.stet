// The antenna book as it stands at one moment. Everyone who is signed in is sent all of it, so
// nothing that's private belongs in these types.
import ./station { Station }

pub data Book { now: Moment, stations: List<Station> = [] }

pub fn Book.station(self, id: Str) -> read Station? { @stations.first_where(it => it.id == id) }
