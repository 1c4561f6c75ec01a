// These tests break each rule on purpose. The mutations never do, so nothing else would notice if a
// rule were weakened or removed.
import server/private_rows { Private }
import ../share/examples { book_of, minute, reserved, slot_at, waiting }
import ../share/notice { Change, Notice }
import ../share/slot { Slot }
import ../share/station { Outage, Station }

// Ann's command 1 has "kiruna 30", with "troll 60" as its backup.
fn sample_state() -> State {
  book = book_of([
    waiting(0, ["inuvik 10", "inuvik 20", "kiruna 30", "kiruna 40", "troll 60", "inuvik 90"]),
  ])
  var db = State {}
  for station in book.stations { db.stations.put(station.id, station) }
  for slot in book.slots { put_slot(edit db, slot) }
  db.commands.put(1, reserved(1, "kiruna 30", "troll 60"))
  db
}

fn put_slot(edit db: State, slot: Slot) { db.slots.put(slot.id, slot) }

// Returns the rule that an edit at minute 10 breaks, if any. Only Cora is a coordinator.
pub fn broken_from(user_id: Str, before: State, make_edit: fn(edit State)) -> Text? {
  role: Role = if user_id == "cora" { :coordinator } else { :operator }
  var after = copy before, tx = saved_state.fake_tx(user_id, minute(10), role.rank())
  make_edit(edit after)
  saved_state.run_rules(before, after, edit tx)
  tx.broken_rule.map(rule => "{rule.text()}")
}

fn broken_by(user_id: Str, make_edit: fn(edit State)) -> Text? {
  broken_from(user_id, sample_state(), make_edit)
}

fn broken_by_reserving(main: Str, backup: Str) -> Text? {
  broken_by("ann", db => db.commands.put(2, reserved(2, main, backup)))
}

test "only a coordinator sets someone else's name" {
  expect broken_by(each("ann", "cora"), db => db.names.put("ann", "Ann")) is none
  expect broken_by("bo", db => db.names.put("ann", "Ann"))
    == "only a coordinator sets someone else's name"
}

test "only a coordinator changes stations and slots" {
  rule = "only a coordinator changes stations and slots"
  awarua = Station { id: "awarua", name: "Awarua" }
  expect broken_by("cora", db => db.stations.put("awarua", awarua)) is none
  expect broken_by("ann", db => db.stations.put("awarua", awarua)) == rule
  expect broken_by("ann", db => put_slot(edit db, slot_at("troll 90"))) == rule
}

test "a slot never changes" {
  moved = Slot { ..slot_at("troll 90"), id: "troll 60" }
  expect broken_by("cora", db => put_slot(edit db, moved)) == "a slot never changes"
}

test "an antenna's slots never overlap" {
  expect broken_by("cora", db => put_slot(edit db, slot_at(each("troll 50", "troll 70")))) is none
  expect broken_by("cora", db => put_slot(edit db, slot_at(each("troll 51", "troll 69"))))
    == "an antenna's slots never overlap"
}

test "only its operator or a coordinator changes a command" {
  rule = "only its operator or a coordinator changes a command"
  expect broken_by(each("ann", "cora"), db => db.commands.remove(1)) is none
  expect broken_by("bo", db => db.commands.remove(1)) == rule
  expect broken_by("bo", db => db.commands.put(2, waiting(2, []))) == rule
  given_to_bo = Command { ..waiting(1, []), operator_id: "bo" }
  expect broken_by(each("bo", "cora"), db => db.commands.put(1, given_to_bo)) == rule
}

// Cora's notice on command 1, which says that it had the sample's slots.
fn cora_notice(at: Int = 10) -> Notice {
  Notice {
    latest: Change { id: "a change", by_id: "cora", at: minute(at) },
    old_slots: reserved(1, "kiruna 30", "troll 60").pair(),
  }
}

test "nobody else changes a command's slots without leaving its operator a notice" {
  rule = "nobody else changes a command's slots without leaving its operator a notice"
  (changed, right) = (each(waiting(1, []), reserved(1, "kiruna 40", "troll 60")), cora_notice())
  expect broken_by("ann", db => db.commands.put(1, changed)) is none
  expect broken_by("cora", db => db.commands.put(1, changed)) == rule
  expect broken_by("cora", db => db.commands.put(1, Command { ..changed, notice: right })) is none
  for wrong in [
    cora_notice(at: 9),
    Notice { ..right, old_slots: none },
    Notice { ..right, latest: Change { ..right.latest, by_id: "bo" } },
  ] {
    expect broken_by("cora", db => db.commands.put(1, Command { ..changed, notice: wrong })) == rule
  }

  // The old slots are those of a notice that's already there.
  var before = sample_state()
  _ = before.commands.update(1, it => { it.notice = Notice { ..right, old_slots: none } })
  expect broken_from("cora", before, db => db.commands.put(1, Command { ..changed, notice: right }))
    == rule
}

test "only its operator clears an unsent command's notice" {
  var before = sample_state()
  _ = before.commands.update(1, it => { it.notice = cora_notice() })
  cleared = reserved(1, "kiruna 30", "troll 60")
  expect broken_from("ann", before, db => db.commands.put(1, cleared)) is none
  expect broken_from("cora", before, db => db.commands.put(1, cleared))
    == "only its operator clears an unsent command's notice"
}

test "nobody fills the book" {
  var before = sample_state()
  before.commands.put(2, sent_in(2, "inuvik 10"))
  for id in 3..=500 { before.commands.put(id, waiting(id, [])) }
  expect broken_from("ann", before, db => db.commands.put(501, waiting(501, []))) is none

  before.commands.put(501, waiting(501, []))
  expect broken_from("ann", before, db => db.commands.put(502, waiting(502, [])))
    == "nobody fills the book"

  // An earlier release may have saved more, and those can still be looked after.
  before.commands.put(502, waiting(502, []))
  expect broken_from("ann", before, db => db.commands.put(1, waiting(1, []))) is none
}

test "a command ticks a slot only once" {
  twice = waiting(2, ["kiruna 40", "inuvik 20", "kiruna 40"])
  expect broken_by("ann", db => db.commands.put(2, twice)) == "a command ticks a slot only once"

  // An earlier release may have saved such a command, and it can still be given slots.
  var before = sample_state()
  before.commands.put(2, twice)
  given_slots = Command { ..twice, stage: reserved(2, "inuvik 20", "kiruna 40").stage }
  expect broken_from("ann", before, db => db.commands.put(2, given_slots)) is none
}

test "nobody reserves a slot that has begun" {
  expect broken_by_reserving("inuvik 10", "troll 60") == "nobody reserves a slot that has begun"
}

test "reservations fit together" {
  rule = "reservations fit together"
  expect broken_by_reserving("inuvik 20", "troll 60") is none
  expect broken_by_reserving("kiruna 40", "troll 60") == rule
  expect broken_by_reserving("troll 60", "inuvik 90") == rule
  expect broken_by_reserving("kiruna 30", "inuvik 90") == rule
  expect broken_by_reserving("inuvik 20", "kiruna 30") == rule
}

test "a command's slots are in the book" {
  rule = "a command's slots are in the book"
  expect broken_by_reserving("inuvik 20", "troll 75") == rule
  expect broken_by("cora", db => db.slots.remove(each("kiruna 30", "troll 60"))) == rule
  expect broken_by("cora", db => db.slots.remove("inuvik 90")) is none
}

test "a station is saved under its id" {
  expect broken_by("cora", db => db.stations.put("awarua", Station { id: "troll", name: "Awarua" }))
    == "a station is saved under its id"
}

test "nobody reserves at a station that's down" {
  var before = sample_state()
  _ = before.stations.update(each("inuvik", "troll"), it => it.outages.push(Outage {
    from: minute(0),
  }))

  expect broken_from("ann", before, db => db.commands.put(2, reserved(2, "inuvik 20", "troll 60")))
    == "nobody reserves at a station that's down"
}

test "nobody reserves a backup that's in use" {
  rule = "nobody reserves a backup that's in use"
  sharing = reserved(2, "inuvik 20", "troll 60")
  var lost = sample_state(), missed = sample_state(), sent = sample_state()
  _ = lost.stations.update("kiruna", it => it.outages.push(Outage { from: minute(0) }))
  missed.commands.put(1, reserved(1, "kiruna 0", "troll 60"))
  sent.commands.put(1, sent_in(1, "troll 60"))
  for before in [copy lost, missed, sent] {
    expect broken_from("ann", before, db => db.commands.put(2, sharing)) == rule
  }

  // Command 1 gives up its claim by moving.
  expect broken_from("ann", lost, db => db.commands.put(1, Command { ..sharing, id: 1 })) is none
}

test "no outage passes a backup that has begun to another command" {
  var begun = sample_state(), to_come = sample_state()
  for slot in ["kiruna -20", "inuvik -10", "troll 10"] { put_slot(edit begun, slot_at(slot)) }
  begun.commands.put(2, reserved(2, "kiruna -20", "troll 10"))
  begun.commands.put(3, reserved(3, "inuvik -10", "troll 10"))
  to_come.commands.put(2, reserved(2, "inuvik -10", "troll 60"))
  expect broken_by_outage(begun, "inuvik", since: -1)
    == "no outage passes a backup that has begun to another command"
  expect broken_by_outage(begun, "inuvik", since: 0) is none
  expect broken_by_outage(begun, "kiruna", since: -15) is none
  expect broken_by_outage(to_come, "kiruna", since: -1) is none
}

fn broken_by_outage(before: State, station_id: Str, since: Int = 0) -> Text? {
  broken_from("cora", before, db => {
    _ = db.stations.update(station_id, it => it.outages.push(Outage { from: minute(since) }))
  })
}

fn sent_in(id: Int, slot_id: Str) -> Command {
  Command { ..waiting(id, []), stage: :sent(slot_at(slot_id)) }
}

test "a command is sent in a slot of its own that has begun" {
  rule = "a command is sent in a slot of its own that has begun"
  var before = sample_state()
  before.commands.put(2, reserved(2, "inuvik 10", "troll 60"))
  expect broken_from("ann", before, db => db.commands.put(2, sent_in(2, "inuvik 10"))) is none
  expect broken_from("ann", before, db => db.commands.put(2, sent_in(2, "troll 60"))) == rule
  other_id = each(1, 3)
  expect broken_from("ann", before, db => db.commands.put(other_id, sent_in(other_id, "inuvik 10")))
    == rule
}

test "only a coordinator marks a command as sent where the station was down throughout" {
  var throughout = sample_state()
  throughout.commands.put(2, reserved(2, "inuvik 5", "troll 60"))
  var partly = copy throughout
  _ = throughout.stations.update("inuvik", it => it.outages.push(Outage { from: minute(5) }))
  _ = partly.stations.update("inuvik", it => it.outages.push(Outage { from: minute(6) }))
  sent = sent_in(2, "inuvik 5")
  expect broken_from("ann", throughout, db => db.commands.put(2, sent))
    == "only a coordinator marks a command as sent where the station was down throughout"
  expect broken_from("cora", throughout, db => db.commands.put(2, sent)) is none
  expect broken_from("ann", partly, db => db.commands.put(2, sent)) is none
}

test "a sent command never changes" {
  var before = sample_state()
  before.commands.put(1, sent_in(1, "inuvik 10"))
  expect broken_from("cora", before, db => db.commands.remove(1)) == "a sent command never changes"
}

test "only its operator or a coordinator changes a note" {
  var before = sample_state()
  before.notes.put(1, Private("ann", state.Note { text: "Burn early" }))
  expect broken_from(each("ann", "cora"), before, db => db.notes.remove(1)) is none
  expect broken_from("bo", before, db => db.notes.remove(1))
    == "only its operator or a coordinator changes a note"
}

test "a note belongs to its command's operator" {
  rule = "a note belongs to its command's operator"
  note = state.Note { text: "Burn early" }
  expect broken_by("cora", db => db.notes.put(1, Private("ann", note))) is none
  expect broken_by("cora", db => db.notes.put(1, Private("cora", note))) == rule
  expect broken_by("cora", db => db.notes.put(2, Private("ann", note))) == rule

  var before = sample_state()
  before.notes.put(1, Private("ann", note))
  expect broken_from("ann", before, db => db.commands.remove(1)) == rule
}
