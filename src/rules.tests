// These tests break each rule on purpose. The mutations never do, so nothing else would notice if a
// rule were weakened or removed.
import ../share/slot { Slot }
import ../share/station { Station }

// A ten-minute slot whose id is its station and its starting minute, as in "troll 60".
fn slot(station_id: Str, minute: Int) -> Slot {
  starts = Moment.epoch() + 1m * minute
  Slot { id: "{station_id} {minute}", station_id, antenna: "A1", starts, ends: starts + 10m }
}

fn put_slot(edit db: State, added: Slot) { db.slots.put(added.id, added) }

// Returns the rule that the edit breaks, if any. Cora is a coordinator, and the rest are operators.
fn broken_by(user_id: Str, make_edit: fn(edit State)) -> Text? {
  role: Role = if user_id == "cora" { :coordinator } else { :operator }
  var before = State {}
  put_slot(edit before, slot("troll", 60))
  var after = copy before, tx = saved_state.fake_tx(user_id, Moment.epoch(), role.rank())
  make_edit(edit after)
  saved_state.run_rules(before, after, edit tx)
  tx.broken_rule.map(rule => "{rule.text()}")
}

test "only a coordinator sets someone else's name" {
  expect broken_by(each("ann", "cora"), db => db.names.put("ann", "Ann")) is none
  expect broken_by("bo", db => db.names.put("ann", "Ann"))
    == "only a coordinator sets someone else's name"
}

test "only a coordinator changes stations and slots" {
  expect broken_by("ann", db => put_slot(edit db, slot("troll", 90)))
    == "only a coordinator changes stations and slots"
  troll = Station { id: "troll", name: "Troll" }
  expect broken_by("cora", db => db.stations.put("troll", troll)) is none
  expect broken_by("ann", db => db.stations.put("troll", troll))
    == "only a coordinator changes stations and slots"
}

test "a slot never changes" {
  moved = Slot { ..slot("troll", 90), id: "troll 60" }
  expect broken_by("cora", db => put_slot(edit db, moved)) == "a slot never changes"
}

test "an antenna's slots never overlap" {
  expect broken_by("cora", db => put_slot(edit db, slot("troll", each(50, 70)))) is none
  expect broken_by("cora", db => put_slot(edit db, slot("troll", each(51, 69))))
    == "an antenna's slots never overlap"
}
