// What coordinators do to the list of ground stations.
import calls { Edit }
import server/backend { Staff, Tx }
import ../share/station { Station, StationName }
import ./access
import ./slots
import ./state { State }

export mutation add(_: Staff, edit db: State, edit tx: Tx, name: StationName) -> Text {
  id = tx.new_id()
  check_name_is_free(db, id, name)
  db.stations.insert(id, Station { id, name })
  id
}

export mutation rename(_: Staff, edit db: State, id: Text, name: Edit<StationName>) -> StationName {
  saved = access.station(db, id)
  new_name = name.over(saved.name)
  check_name_is_free(db, id, new_name)
  db.stations.put(id, Station { ..saved, name: new_name })
  new_name
}

export mutation remove(_: Staff, edit db: State, edit tx: Tx, id: Text) {
  its_slots = db.slots_at(id)
  if its_slots.any(slot => tx.now < slot.ends) {
    fail calls.invalid("This station still has slots to come. Remove those first.")
  }

  for slot in its_slots { slots.remove_if_free(edit db, slot.id) }
  db.stations.remove(id)
}

// One station that was entered twice would pass for two, and could be its own backup.
fn check_name_is_free(db: State, id: Str, name: Str) {
  if db.stations_named(name).first_where(it => it.id != id) is some(other) {
    fail calls.invalid("{other.name} is already in the book.", field: "name")
  }
}
