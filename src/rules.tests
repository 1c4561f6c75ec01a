// These tests break each rule on purpose. The mutations never do, so nothing else would notice if a
// rule were weakened or removed.
import ../share/station { Station }

// Returns the rule that the edit breaks, if any. Cora is a coordinator, and the rest are operators.
fn broken_by(user_id: Str, make_edit: fn(edit State)) -> Text? {
  role: Role = if user_id == "cora" { :coordinator } else { :operator }
  before = State {}
  var after = copy before, tx = saved_state.fake_tx(user_id, Moment.epoch(), role.rank())
  make_edit(edit after)
  saved_state.run_rules(before, after, edit tx)
  tx.broken_rule.map(rule => "{rule.text()}")
}

test "only a coordinator sets someone else's name" {
  expect broken_by(each("ann", "cora"), db => db.names.put("ann", "Ann")) is none
  expect broken_by("bo", db => db.names.put("ann", "Ann"))
    == "only a coordinator sets someone else's name"
}

test "only a coordinator changes stations" {
  troll = Station { id: "troll", name: "Troll" }
  expect broken_by("cora", db => db.stations.put("troll", troll)) is none
  expect broken_by("ann", db => db.stations.put("troll", troll))
    == "only a coordinator changes stations and slots"
}
